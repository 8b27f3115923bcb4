// Each test plays a scene twice, changing only a secret, and fails if any route then sends an
// outsider something different.
import calls { Edit }
import server/scenarios { TestClient }
import server/two_worlds
import ../share/dishes { Dish }
import ./account { joined_at }
import ./cast { Event, guest, pick, taste, vote, with_pots, write_note }
import ./cook_offs
import ./main { play }
import ./pots { Entry }
import ./prizes
import ./voting

with scenarios

const hottest = 1

// Voting is open, and all four pots are entered in a prize, so that the calls about prizes are
// compared too.
fn voting_for_hottest() -> Event {
  event = with_pots()
  event.add_prize("Hot")
  _ = event.ann.send(Server.prizes.rename(event.id, hottest, Edit.of("Hot", "Hottest")))
  event.enter(hottest, [1, 2, 3, 4])
  event.opened()
}

fn vote_and_pick(taster: TestClient, id: Str, tried: [Int]) {
  vote(taster, id, tried, tried[0])
  pick(taster, id, hottest, tried[0])
}

test "until voting closes, nobody can tell which pot is someone's favorite" {
  set_time_limit(5m)
  two_worlds.run(
    play,
    worlds => {
      Event { id, ann, bo, cy, .. } = voting_for_hottest()
      taste(bo, id, [2, 3, 4])
      _ = worlds.secretly_either(
        owner: bo,
        outsiders: [ann, cy],
        () => bo.post_call(Server.voting.pick_favorite(id, 2)),
        () => bo.post_call(Server.voting.pick_favorite(id, 4)),
      )

      vote_and_pick(ann, id, [2, 4])
    },
    except: ["POST /_calls/organizing/close_voting"],
  )
}

test "nobody can tell what's in someone's notes" {
  set_time_limit(5m)
  two_worlds.run(play, worlds => {
    Event { id, ann, bo, cy, .. } = voting_for_hottest()
    _ = worlds.secretly(owner: bo, outsiders: [ann, cy], () => {
      bo.post_call(Server.voting.write_note(id, 2, Edit.of("", "Too salty")))
    })

    for outsider in [ann, cy] { vote_and_pick(outsider, id, [3, 4]) }
  })
}

test "until voting closes, a taster can't tell who cooked someone else's pot" {
  set_time_limit(5m)
  two_worlds.run(play, worlds => {
    Event { id, ann, bo, .. } = voting_for_hottest()
    dish = Dish { name: "Mystery" }
    _ = worlds.secretly_either(
      owner: ann,
      outsiders: [bo],
      () => ann.post_call(Server.pots.add(id, Entry { dish, cooks: ["cy@example.com"] })),
      () => ann.post_call(Server.pots.add(id, Entry { dish, cooks: ["ann@example.com"] })),
    )

    vote_and_pick(bo, id, [2, 3])
    vote(bo, id, [2, 5], 5)
  })
}

test "nobody can tell whether someone has a notice" {
  set_time_limit(5m)
  is_closed = each(false, true)
  two_worlds.run(play, worlds => {
    event = voting_for_hottest()
    Event { id, ann, bo, cy, .. } = event
    event.remove("Bo")
    event.let_back_in("Bo")
    taste(bo, id, [2, 3])
    _ = worlds.secretly(owner: bo, outsiders: [ann, cy], () => {
      bo.send(Server.voting.pick_favorite(id, 2))
      bo.post_call(Server.voting.withdraw(id))
    })

    for outsider in [ann, cy] {
      write_note(outsider, id, 4, "Hot")
      vote_and_pick(outsider, id, [3, 4])
    }

    if is_closed { event.close() }
  })
}

// ## What one taster can tell of another
// Everyone sees the totals. So in these tests the totals are equal, and the secret is whose they
// are.

// An outsider makes each kind of change, so that those replies are compared too.
fn take_part(taster: TestClient, id: Str) {
  vote_and_pick(taster, id, [2, 4])
  taster.send(Server.voting.withdraw(id))
  write_note(taster, id, 4, "Smoky")
}

// Someone called Ed signs up, with an address that has this before the @.
fn ed_at(mailbox: Str) -> TestClient { joined_at(mailbox, "Ed") }

test "a taster can't tell what another's address is" {
  set_time_limit(5m)
  is_closed = each(false, true)
  two_worlds.run(play, worlds => {
    (event, ed, eddy) = (voting_for_hottest(), ed_at("ed"), ed_at("eddy"))
    _ = worlds.secretly_either(
      owner: event.ann,
      outsiders: [event.bo],
      () => ed.post_call(Server.cook_offs.join(event.code)),
      () => eddy.post_call(Server.cook_offs.join(event.code)),
    )

    take_part(event.bo, event.id)
    if is_closed { event.close() }
  })
}

test "the standings don't give away a cook's whole address, whether or not they've joined" {
  set_time_limit(5m)
  two_worlds.run(play, worlds => {
    event = voting_for_hottest()
    for cook in [ed_at("ed"), ed_at("eddy")] { _ = cook.send(Server.cook_offs.join(event.code)) }
    first = Entry { dish: Dish { name: "Mystery" }, cooks: ["ed@example.com", "zed@example.com"] }
    second = Entry { ..first, cooks: ["eddy@example.com", "zed@example.org"] }
    _ = worlds.secretly_either(
      owner: event.ann,
      outsiders: [event.bo],
      () => event.ann.post_call(Server.pots.add(event.id, first)),
      () => event.ann.post_call(Server.pots.add(event.id, second)),
    )

    take_part(event.bo, event.id)
    event.close()
  })
}

test "a taster can't tell which of two others has voted" {
  set_time_limit(5m)
  is_closed = each(false, true)
  two_worlds.run(play, worlds => {
    event = voting_for_hottest()
    Event { id, code, bo, cy, .. } = event
    di = guest("Di", code)
    for taster in [bo, cy] { taste(taster, id, [3, 4]) }
    _ = worlds.secretly_either(
      owner: bo,
      outsiders: [di],
      () => bo.post_call(Server.voting.pick_favorite(id, 3)),
      () => cy.post_call(Server.voting.pick_favorite(id, 3)),
    )

    take_part(di, id)
    if is_closed { event.close() }
  })
}

test "a taster can't tell which of two others has ticked a pot, even one that they cooked" {
  set_time_limit(5m)
  is_closed = each(false, true)
  two_worlds.run(play, worlds => {
    event = voting_for_hottest()
    Event { id, code, bo, cy, .. } = event
    di = guest("Di", code)
    _ = worlds.secretly_either(
      owner: bo,
      outsiders: [di],
      () => bo.post_call(Server.voting.set_tried(id, 3, true)),
      () => cy.post_call(Server.voting.set_tried(id, 3, true)),
    )

    expect taste(di, id, [3]) fails _
    take_part(di, id)
    if is_closed { event.close() }
  })
}

test "after the close, not even the organizer can tell which of two ballots is whose" {
  set_time_limit(5m)
  two_worlds.run(play, worlds => {
    event = voting_for_hottest()
    Event { id, code, ann, bo, cy } = event
    di = guest("Di", code)
    for taster in [bo, cy] { vote(taster, id, [3, 4], 3) }
    _ = worlds.secretly_either(
      owner: bo,
      outsiders: [ann, di],
      () => bo.post_call(Server.voting.pick_favorite(id, 4)),
      () => cy.post_call(Server.voting.pick_favorite(id, 4)),
    )

    for outsider in [ann, di] { take_part(outsider, id) }
    event.close()
  })
}

// ## Picks

test "until voting closes, nobody can tell which pot someone picked for a prize" {
  set_time_limit(5m)
  two_worlds.run(
    play,
    worlds => {
      Event { id, ann, bo, cy, .. } = voting_for_hottest()
      vote(bo, id, [2, 3, 4], 4)
      _ = worlds.secretly_either(
        owner: bo,
        outsiders: [ann, cy],
        () => bo.post_call(Server.voting.set_pick(id, hottest, 2)),
        () => bo.post_call(Server.voting.set_pick(id, hottest, 3)),
      )

      _ = ann.post_call(Server.prizes.set_entered(id, hottest, [2], false))
      for outsider in [ann, cy] { vote_and_pick(outsider, id, [3, 4]) }
    },
    except: ["POST /_calls/organizing/close_voting"],
  )
}

test "not even the organizer can tell which of two tasters made a pick, before or after the close" {
  set_time_limit(5m)
  is_closed = each(false, true)
  two_worlds.run(play, worlds => {
    event = voting_for_hottest()
    Event { id, code, ann, bo, cy } = event
    di = guest("Di", code)
    for taster in [bo, cy] { vote(taster, id, [3, 4], 3) }
    _ = worlds.secretly_either(
      owner: bo,
      outsiders: [ann, di],
      () => bo.post_call(Server.voting.set_pick(id, hottest, 4)),
      () => cy.post_call(Server.voting.set_pick(id, hottest, 4)),
    )

    for outsider in [ann, di] { take_part(outsider, id) }
    if is_closed { event.close() }
  })
}

test "taking a pot out of a prize doesn't show whether someone had picked it" {
  set_time_limit(5m)

  // With pot 4 too, a pick of pot 3 would still be valid without pot 2.
  tried: List<Int> = if each(true, false) { [2, 3, 4] } else { [2, 3] }
  two_worlds.run(play, worlds => {
    event = voting_for_hottest()
    Event { id, ann, bo, cy, .. } = event
    vote(bo, id, tried, 3)
    _ = worlds.secretly_either(
      owner: bo,
      outsiders: [ann, cy],
      () => bo.post_call(Server.voting.set_pick(id, hottest, 2)),
      () => bo.post_call(Server.voting.set_pick(id, hottest, 3)),
    )

    // Bo reads his pick now, since afterwards not even he can tell the two worlds apart.
    _ = bo.send(Server.voting.sheet(id))
    event.take_out(hottest, 2)
    for outsider in [ann, cy] {
      write_note(outsider, id, 4, "Hot")
      vote(outsider, id, [3, 4], 3)
      outsider.send(Server.voting.withdraw(id))
      vote_and_pick(outsider, id, [3, 4])
    }
  })
}
