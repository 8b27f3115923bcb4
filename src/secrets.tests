// Each test plays a scene twice, changing only a secret, and fails if any route then sends an
// outsider something different.
import calls { Edit }
import server/scenarios
import server/two_worlds
import ../share/dishes { Dish }
import ./cast { Event, taste, under_way, vote }
import ./main { play }
import ./pots { Entry }
import ./voting

with scenarios

test "until voting closes, nobody can tell which pot is someone's favorite" {
  set_time_limit(5m)
  two_worlds.run(
    play,
    worlds => {
      Event { id, ann, bo, cy, .. } = under_way()
      taste(bo, id, [2, 3, 4])
      _ = worlds.secretly_either(
        owner: bo,
        outsiders: [ann, cy],
        () => bo.post_call(Server.voting.pick_favorite(id, 2)),
        () => bo.post_call(Server.voting.pick_favorite(id, 4)),
      )
    },
    except: ["POST /_calls/organizing/close_voting"],
  )
}

test "nobody can tell what's in someone's notes" {
  set_time_limit(5m)
  two_worlds.run(play, worlds => {
    Event { id, ann, bo, cy, .. } = under_way()
    _ = worlds.secretly(owner: bo, outsiders: [ann, cy], () => {
      bo.post_call(Server.voting.write_note(id, 2, Edit.of("", "Too salty")))
    })

    for outsider in [ann, cy] { vote(outsider, id, [3, 4], 3) }
  })
}

test "until voting closes, a taster can't tell who cooked someone else's pot" {
  set_time_limit(5m)
  two_worlds.run(play, worlds => {
    Event { id, ann, bo, .. } = under_way()
    dish = Dish { name: "Mystery" }
    _ = worlds.secretly_either(
      owner: ann,
      outsiders: [bo],
      () => ann.post_call(Server.pots.add(id, Entry { dish, cooks: ["cy@example.com"] })),
      () => ann.post_call(Server.pots.add(id, Entry { dish, cooks: ["ann@example.com"] })),
    )

    vote(bo, id, [2, 5], 5)
  })
}
