import calls { Edit, Seen }
import server/access_test { Customer }
import server/request_search
import server/scenarios { TestClient, anonymous }
import server/two_worlds
import ../share/dishes { Dish }
import ./account { joined, signed_in }
import ./cast { pick, vote }
import ./cook_offs { Details }
import ./main { play }
import ./people { invited }
import ./pots { Entry }
import ./organizing
import ./prizes
import ./voting
import ./tasters

// This fails if a user can see or change what's another's, or use what's only for staff. It finds
// each export by itself.
test "each route keeps users apart" with scenarios {
  set_time_limit(5m)
  access_test.run(play, set_up_users, [
    :shared("/_calls/account/join"),
    :shared("/_calls/reset/*"),
    :shared_input("/_calls/cook_offs/invitation /_calls/cook_offs/join", "code"),
  ])
}

// The test above lets a `:shared` route send anything. This one plays a scene twice, changing only
// a secret, and fails if any route then sends an outsider something different. secrets.tests
// does the same for a cook-off's secrets.
test "only staff can tell what a member's email address is" with scenarios {
  set_time_limit(5m)
  two_worlds.run(play, worlds => {
    (admin, (bo, _)) = (signed_in("admin"), invited("bo"))
    _ = worlds.secretly_either(
      owner: admin,
      outsiders: [bo, anonymous()],
      () => admin.post_call(Server.people.invite("Ann", "ann@example.com", :member)),
      () => admin.post_call(Server.people.invite("Ann", "amy@example.com", :member)),
    )
  })
}

// List what a lower role may use after `except`, so that a route that's added later is refused too.
const only_for_admins = """
  /_calls/people/* except /_calls/people/list /_calls/people/invite /_calls/people/withdraw
  /_calls/people/set_disabled
  """

// This is called for each of two users, on one server. If the test can't make an export work, it
// prints a line to add here, and a release waits for that.
fn set_up_users(name: Str) -> Customer {
  (user, signed_out, admin) = (joined(name), joined("old-{name}"), signed_in("admin"))
  expect signed_out.post("/_calls/sign_out", "").status() == 204
  ((clerk, _), (leaver, leaver_id)) =
    (invited("clerk-{name}", :staff), invited("left-{name}", :staff))
  host_cook_off(user, leaver, name)
  Customer {
    people: [user],
    staff: [copy admin, copy clerk],  // They may see every user's data.
    staff_only: ["/_calls/people/*"],
    refused: [(signed_out, "/_calls/account/my_name"), (clerk, only_for_admins)],
    leavers: [(leaver, admin.new_call(Server.people.set_disabled(leaver_id, true)))],
  }
}

fn host_cook_off(host: TestClient, guest: TestClient, name: Str) {
  id = host.send(Server.cook_offs.host(Details { title: "{name} chili", description: name }))
  joining = Server.cook_offs.join(host.send(Server.cook_offs.overview(id)).code)
  _ = guest.send(joining)
  entry = Entry { dish: Dish { name: "{name} pot", diets: [:vegan, :has_nuts] } }
  for _ in 0..3 { host.send(Server.pots.add(id, entry)) }
  _ = host.send(Server.pots.change(id, 1, Edit.of(entry, entry)))
  host.send(Server.prizes.add(id, "{name} prize"))
  _ = host.send(Server.prizes.rename(id, 1, Edit.of("{name} prize", "{name} cup")))
  host.send(Server.prizes.delete(id, Seen.of(host.send(Server.prizes.list(id))[0])))
  host.send(Server.prizes.add(id, "{name} medal"))
  host.send(Server.prizes.set_entered(id, 2, [1, 2, 3], true))
  host.send(Server.prizes.add(id, "{name} ribbon"))
  host.send(Server.prizes.set_entered(id, 3, [2], true))
  host.send(Server.pots.add(id, entry, [2, 3]))
  host.send(Server.organizing.open_voting(id))
  vote(host, id, [1, 2, 3], 2)
  pick(host, id, 2, 3)
  host.send(Server.voting.set_tried(id, 1, false))
  _ = host.send(Server.voting.write_note(id, 2, Edit.of("", "{name} note")))
  gatecrasher = joined("extra-{name}")
  _ = gatecrasher.send(joining)
  vote(gatecrasher, id, [2, 3], 3)
  host.send(Server.prizes.take_out(id, Seen.of(host.send(Server.prizes.list(id))[1]), 2))
  for taster in host.send(Server.tasters.list(id)) {
    if taster.name.starts_with("extra") {
      host.send(Server.tasters.set_removed(id, taster.id, true))
    }
  }
}

test "no request breaks a rule, or goes without a proper refusal" (seed: request_search.Seed)
    with scenarios {
  set_time_limit(15m)
  request_search.run(play, seed, set_up_users)
}
