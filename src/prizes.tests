import server/scenarios
import ./cast { Event, gathered, with_prizes }
import ./main { play }
import ./organizing

with scenarios

fn names(event: Event) -> List<Text> {
  event.ann.send(Server.prizes.list(event.id)).map(it => copy it.name)
}

test "a prize's name is trimmed, has 1 to 40 characters, and isn't another's" {
  play(() => {
    event = with_prizes()
    Event { id, ann, .. } = event
    refused: [(Text, Str)] = [
      (" best NAME ", "Another prize has that name."),
      ("", "Enter a name of up to 40 characters."),
      (" \u{a0} ", "Enter a name of up to 40 characters."),
      ("x".repeat(41), "Enter a name of up to 40 characters."),
    ]

    for (name, why) in refused {
      expect event.add_prize(name) fails e and e.message == why
      expect ann.send(Server.prizes.rename(id, 1, Edit.of("Best vegetarian", name))) fails e
        and e.message == why
    }

    longest = "é".repeat(40)
    event.add_prize("  {longest}\u{a0}")
    expect event.add_prize("É".repeat(40)) fails e and e.message == "Another prize has that name."
    expect ann.send(Server.prizes.rename(id, 2, Edit.of("Best name", " Best NAME"))) == "Best NAME"
    expect names(event) == ["Best vegetarian", "Best NAME", longest]
  })
}

test "there's room for five prizes, which stay in the order added, and no number is used twice" {
  play(() => {
    event = gathered()
    Event { id, ann, .. } = event
    for name in ["E", "D", "C", "B", "A"] { event.add_prize(name) }
    expect event.add_prize("F") fails e and e.message == "A cook-off can have up to 5 prizes."
    listed = ann.send(Server.prizes.list(id))
    for at in [0, 4, 4] { ann.send(Server.prizes.delete(id, Seen.of(listed[at]))) }
    event.add_prize("A")
    _ = ann.send(Server.prizes.rename(id, 2, Edit.of("D", "Z")))
    expect ann.send(Server.prizes.list(id)).map(it => "{it.number} {it.name}")
      == ["2 Z", "3 C", "4 B", "6 A"]
    expect ann.send(Server.prizes.rename(id, 5, Edit.of("A", "Y"))) fails e
      and e.message == "That prize has been deleted."
  })
}

test "only the organizer adds, renames or deletes a prize, and only until voting opens" {
  play(() => {
    event = with_prizes()
    Event { id, ann, bo, .. } = event
    first = copy ann.send(Server.prizes.list(id))[0]
    is_open = each(false, true)
    if is_open { ann.send(Server.organizing.open_voting(id)) }
    (caller, status) = if is_open { (ann, 400) } else { (bo, 403) }
    expect caller.post_call(Server.prizes.add(id, "Hottest")).status() == status
    expect caller.post_call(Server.prizes.rename(id, 1, Edit.of(first.name, "A"))).status()
      == status
    expect caller.post_call(Server.prizes.delete(id, Seen.of(first))).status() == status
    expect names(event) == ["Best vegetarian", "Best name"]
  })
}
