// A taster's picks for the extra prizes. These call the server directly, as anyone could.
import tasks
import server/scenarios { TestClient, kill, start }
import ./account { joined }
import ./cast { Event, best_name, card_of, pick, picks_of, taste, vegetarian, vote, with_prizes }
import ./main { play }
import ./prizes
import ./turnout
import ./voting

with scenarios

fn counts(taster: TestClient, id: Str) -> List<Int> {
  taster.send(Server.turnout.so_far(id)).prizes.map(prize => prize.picks)
}

fn untick(taster: TestClient, id: Str, pot: Int) {
  taster.send(Server.voting.set_tried(id, pot, false))
}

test "a pick needs a favorite, and is one of at least two entered pots that were ticked" {
  play(() => {
    Event { id, cy, .. } = with_prizes().opened()
    taste(cy, id, [2, 4])
    expect pick(cy, id, best_name, 2) fails e and e.message.contains("Pick your favorite")
    vote(cy, id, [], 4)
    pick(cy, id, best_name, 2)
    expect pick(cy, id, vegetarian, 2) fails e and e.message.contains("at least two")
    taste(cy, id, [3])
    for pot in [4, 1] {
      expect pick(cy, id, vegetarian, pot) fails e and e.message.contains("that you've tried")
    }

    expect pick(cy, id, 3, 2) fails e and e.message == "That prize has been deleted."
    pick(cy, id, vegetarian, 2)
    vote(cy, id, [], 3)
    expect picks_of(cy, id) == [some(2), some(2)]
  })
}

test "a pick is changed or cleared by itself, and outlasts a restart" {
  play(() => {
    Event { id, ann, cy, .. } = with_prizes().opened()
    vote(cy, id, [2, 3, 4], 4)
    for prize in [vegetarian, best_name] { pick(cy, id, prize, 2) }
    pick(cy, id, vegetarian, 3)
    expect picks_of(cy, id) == [some(3), some(2)] and counts(ann, id) == [1, 1]
    for _ in 0..2 { pick(cy, id, best_name, none) }
    kill()
    start([])
    expect picks_of(cy, id) == [some(3), none] and card_of(cy, id) == ([2, 3, 4], some(4))
    expect picks_of(ann, id) == [none, none] and counts(ann, id) == [1, 0]
    expect pick(joined("Mal"), id, vegetarian, none) fails e and e.kind is :not_found
  })
}

test "an untick that would spoil a pick is refused, naming the prize" {
  play(() => {
    Event { id, cy, .. } = with_prizes().opened()
    vote(cy, id, [2, 3, 4, 5], 4)
    pick(cy, id, vegetarian, 2)
    for pot in [2, 3] {
      expect untick(cy, id, pot) fails e and e.message.contains("for “Best vegetarian”.")
    }

    taste(cy, id, [1])
    untick(cy, id, 3)

    // Each such prize is named, even if the pot is the favorite too.
    vote(cy, id, [], 1)
    pick(cy, id, best_name, 1)
    expect untick(cy, id, 1) fails e and e.message.contains("“Best vegetarian” and “Best name”")
    expect card_of(cy, id) == ([1, 2, 4, 5], some(1)) and picks_of(cy, id) == [some(2), some(1)]
  })
}

test "whenever the favorite goes, all picks go too, and don't return" {
  play(() => {
    event = with_prizes().opened()
    Event { id, ann, cy, .. } = event
    vote(cy, id, [2, 3, 4, 5], 4)
    pick(cy, id, vegetarian, 2)
    pick(cy, id, best_name, 3)
    match each(0..3) {
      0 => cy.send(Server.voting.withdraw(id))
      1 => event.name_cooks(5, ["cy@example.com"])
      else => {
        event.remove("Cy")
        event.let_back_in("Cy")
      }
    }

    expect picks_of(cy, id) == [none, none] and counts(ann, id) == [0, 0]
    vote(cy, id, [2, 3, 4], 4)
    expect picks_of(cy, id) == [none, none] and counts(ann, id) == [0, 0]
  })
}

test "a pick can't be made or cleared after the close" {
  play(() => {
    event = with_prizes().opened()
    Event { id, cy, .. } = event
    vote(cy, id, [2, 3], 2)
    pick(cy, id, vegetarian, 2)
    event.close()
    expect pick(cy, id, best_name, 2) fails e and e.message.contains("Voting has closed")
    expect pick(cy, id, vegetarian, none) fails e and e.message.contains("Voting has closed")
    expect picks_of(cy, id) == [some(2), none]
  })
}

test "picking on one device while unticking on another can't spoil the pick" {
  play(() => {
    Event { id, cy, .. } = with_prizes().opened()
    vote(cy, id, [2, 3, 4], 4)
    racing = [Server.voting.set_pick(id, vegetarian, 2), Server.voting.set_tried(id, 3, false)]
    simulate(only: [], () => {
      replies = tasks.map_index(2, i => cy.post_call(racing[i]))
      statuses = replies.map(reply => reply.status())
      if statuses == [200, 400] {
        expect card_of(cy, id).0 == [2, 3, 4] and picks_of(cy, id) == [some(2), none]
      } else {
        expect statuses == [400, 200]
        expect card_of(cy, id).0 == [2, 4] and picks_of(cy, id) == [none, none]
      }
    })
  })
}

test "a pot that's ticked as it's taken out of a prize is either still in it, or was out first" {
  play(() => {
    Event { id, ann, cy, .. } = with_prizes().opened()
    vote(cy, id, [2, 4], 4)
    simulate(only: [], () => {
      (picked, taken_out) = tasks.all(
        () => {
          _ = cy.post_call(Server.voting.set_tried(id, 3, true))
          cy.post_call(Server.voting.set_pick(id, vegetarian, 3))
        },
        () => ann.post_call(Server.prizes.set_entered(id, vegetarian, [3], false)),
      )

      is_entered = ann.send(Server.prizes.list(id))[0].pots.has(3)
      expect (picked.status(), taken_out.status())
        == if is_entered { (200, 400) } else { (400, 200) }
      expect (picks_of(cy, id)[0] == 3) == is_entered
    })
  })
}
