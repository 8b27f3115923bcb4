// The organizer takes a ticked pot out of a prize. These call the server directly.
import calls { Edit, Seen }
import tasks
import server/scenarios { TestClient, kill, start }
import ./account { joined }
import ./cast {
  Event, best_name, card_of, guest, lines, pick, picks_of, taste, vegetarian, vote, with_prizes,
  write_note,
}
import ./main { play }
import ./pots
import ./prizes
import ./turnout
import ./voting

with scenarios

// For each prize, the pot that the taster is told cost them their pick.
fn lost_picks_of(taster: TestClient, id: Str) -> List<Int?> {
  taster.send(Server.voting.sheet(id)).prizes.map(prize => prize.taken_out)
}

test "a pot that's taken out stays in the rest of the contest, and the prize is scored without it" {
  play(() => {
    event = with_prizes().opened()
    Event { id, code, cy, .. } = event
    vote(cy, id, [1, 2, 3], 3)
    write_note(cy, id, 3, "Smoky")
    pick(cy, id, best_name, 3)
    event.take_out(vegetarian, 3)
    sheet = cy.send(Server.voting.sheet(id))
    expect card_of(cy, id) == ([1, 2, 3], some(3)) and sheet.pots[2].note == "Smoky"
    expect picks_of(cy, id) == [none, some(3)] and lost_picks_of(cy, id) == [none, none]
    expect cy.send(Server.turnout.so_far(id)).pots[2].visitors == 1
    expect sheet.pots[2].prizes == ["Best name"] and sheet.prizes[0].choices == [1, 2]
    expect pick(cy, id, vegetarian, 3) fails e and e.message.contains("one of its pots")

    pick(cy, id, vegetarian, 2)
    di = guest("Di", code)
    vote(di, id, [1, 2, 3, 4], 4)
    pick(di, id, vegetarian, 2)
    kill()
    start([])
    outcome = event.close_and_count()
    expect lines(outcome.prizes[0].placings)
      == ["pot 2 wins 1: 2/2 - 1.00 = 1.00", "pot 1 is 2: 0/2 - 1.00 = -1.00"]
    expect lines(outcome.prizes[1].placings)[0] == "pot 3 wins 1: 1/1 - 0.33 = 0.67"
    expect lines(outcome.placings) == [
      "pot 4 wins 1: 1/1 - 0.25 = 0.75",
      "pot 3 is 2: 1/2 - 0.58 = 0.42",
      "pot 5 is 3: 0/0 - 0.00 = 0.00",
      "pot 1 is 4: 0/2 - 0.58 = -0.58",
      "pot 2 is 4: 0/2 - 0.58 = -0.58",
    ]
  })
}

test "someone who hasn't ticked the pot keeps their pick, and has no notice" {
  play(() => {
    event = with_prizes().opened()
    Event { id, code, ann, bo, cy } = event
    di = guest("Di", code)
    vote(di, id, [1, 2], 1)
    pick(di, id, vegetarian, 1)
    vote(cy, id, [3, 4], 4)
    event.take_out(vegetarian, 3)
    expect card_of(di, id) == ([1, 2], some(1)) and picks_of(di, id) == [some(1), none]
    for taster in [ann, bo, cy, di] {
      so_far = taster.send(Server.turnout.so_far(id))
      expect so_far.ballots == 2 and so_far.prizes.map(it => it.picks) == [1, 0]
      expect lost_picks_of(taster, id) == [none, none]
        and taster.send(Server.voting.sheet(id)).notice is none
    }

    expect lines(event.close_and_count().prizes[0].placings)
      == ["pot 1 wins 1: 1/1 - 0.50 = 0.50", "pot 2 is 2: 0/1 - 0.50 = -0.50"]
  })
}

test "everyone who ticked the pot loses that one pick, whichever pot it was for, and is told" {
  play(() => {
    event = with_prizes().opened()
    Event { id, ann, cy, .. } = event
    taster = if each(false, true) { ann } else { cy }
    tried: List<Int> = if each(false, true) { [2, 3] } else { [1, 2, 3] }
    vote(taster, id, tried, 3)
    pick(taster, id, vegetarian, each(2, 3))
    pick(taster, id, best_name, 3)
    event.take_out(vegetarian, 3)
    kill()
    start([])
    expect card_of(taster, id) == (tried, some(3)) and picks_of(taster, id) == [none, some(3)]
    expect lost_picks_of(taster, id) == [some(3), none]
    expect event.close_and_count().prizes.map(it => it.ballots) == [0, 1]
  })
}

test "taking out a pot that's out already costs nobody a pick" {
  play(() => {
    event = with_prizes().opened()
    Event { id, ann, cy, .. } = event
    vote(cy, id, [1, 2, 3, 4], 4)
    taking = Server.prizes.take_out(id, event.seen_prize(vegetarian), 3)
    ann.send(taking)
    pick(cy, id, vegetarian, 2)
    ann.send(taking)
    event.take_out(vegetarian, 4)
    expect picks_of(cy, id) == [some(2), none]
  })
}

test "only the organizer takes a pot out, until the close, and it can't go back while it's ticked" {
  play(() => {
    event = with_prizes().opened()
    Event { id, ann, bo, cy, .. } = event
    taste(cy, id, [3, 4])
    taking = Server.prizes.take_out(id, event.seen_prize(vegetarian), 3)
    expect bo.send(taking) fails e and e.kind is :forbidden
    expect joined("Mal").send(taking) fails e and e.kind is :not_found
    ann.send(taking)
    expect event.enter(vegetarian, [each(3, 4)]) fails e and e.message.contains("can't be entered")
    third = Seen.of(ann.send(Server.pots.list(id))[2])
    expect ann.send(Server.pots.remove(id, third)) fails e and e.message.contains("has to stay")
    cy.send(Server.voting.set_tried(id, 3, false))
    event.enter(vegetarian, [3])
    _ = event.close_and_count()
    expect event.take_out(vegetarian, 1) fails e and e.message.contains("Voting has closed")
    expect ann.send(Server.prizes.list(id))[0].pots == [1, 2, 3]
  })
}

test "nobody can pick for a prize that's left with one pot, and it has no winner" {
  play(() => {
    event = with_prizes().opened()
    Event { id, cy, .. } = event
    vote(cy, id, [2, 3], 2)
    for pot in [2, 3] { event.take_out(vegetarian, pot) }
    taste(cy, id, [1])
    expect pick(cy, id, vegetarian, 1) fails e and e.message.contains("at least two")
    outcome = event.close_and_count()
    expect lines(outcome.prizes[0].placings) == ["pot 1 is 1: 0/0 - 0.00 = 0.00"]
    expect lines(outcome.placings)[0] == "pot 2 wins 1: 1/1 - 0.33 = 0.67"
  })
}

test "a pick that races a pot's being taken out is counted without it, refused, or explained" {
  play(() => {
    event = with_prizes().opened()
    Event { id, code, ann, cy, .. } = event
    di = guest("Di", code)
    for taster in [cy, di] { vote(taster, id, [1, 2, 3], 1) }
    racers = [
      (cy, Server.voting.set_pick(id, vegetarian, 3)),
      (ann, Server.prizes.take_out(id, event.seen_prize(vegetarian), 3)),
      (di, Server.voting.set_pick(id, vegetarian, 2)),
    ]

    simulate(only: [], () => {
      statuses = tasks.map_index(3, i => racers[i].0.post_call(racers[i].1).status())
      expect statuses[1..] == [200, 200] and picks_of(cy, id)[0] is none
      expect (statuses[0], lost_picks_of(cy, id)[0]) is (200, some(3)) | (400, none)
      expect (picks_of(di, id)[0], lost_picks_of(di, id)[0]) is (some(2), none) | (none, some(3))
    })
  })
}
