import server/scenarios
import ../share/dishes { Dish, DishName }
import ./cast { Event, best_name, gathered, taste, vegetarian, with_prizes }
import ./cook_offs { Details }
import ./main { play }
import ./pots { Entry }
import ./voting

with scenarios

fn names(event: Event) -> List<Text> {
  event.ann.send(Server.prizes.list(event.id)).map(it => copy it.name)
}

test "a prize's name is trimmed, has 1 to 40 characters, and isn't another's" {
  play(() => {
    event = with_prizes()
    Event { id, ann, .. } = event
    refused: [(Text, Str)] = [
      (" best NAME ", "Another prize has that name."),
      ("", "Enter a name of up to 40 characters."),
      (" \u{a0} ", "Enter a name of up to 40 characters."),
      ("x".repeat(41), "Enter a name of up to 40 characters."),
    ]

    for (name, why) in refused {
      expect event.add_prize(name) fails e and e.message == why
      expect ann.send(Server.prizes.rename(id, 1, Edit.of("Best vegetarian", name))) fails e
        and e.message == why
    }

    longest = "é".repeat(40)
    event.add_prize("  {longest}\u{a0}")
    expect event.add_prize("É".repeat(40)) fails e and e.message == "Another prize has that name."
    expect ann.send(Server.prizes.rename(id, 2, Edit.of("Best name", " Best NAME"))) == "Best NAME"
    expect names(event) == ["Best vegetarian", "Best NAME", longest]
  })
}

test "a prize's name can't be invisible, any more than a pot's can" {
  play(() => {
    event = gathered()
    Event { id, ann, .. } = event
    event.add_prize("Hottest")
    why = "Enter a name of up to 40 characters."
    blanks: [Str] = ["\u{200b}", " \u{200b}\u{200b} ", "\u{200c} \u{200d}", "\u{2060}\u{feff}"]
    for name in blanks {
      expect DishName.of(name) is none
      expect event.add_prize(name) fails e and e.message == why
      expect ann.send(Server.prizes.rename(id, 1, Edit.of("Hottest", Text(name)))) fails e
        and e.message == why
    }

    for name in [Text("🌶"), Text("👩\u{200d}🍳")] { event.add_prize(name) }
    expect names(event) == ["Hottest", "🌶", "👩\u{200d}🍳"]
  })
}

test "a soft hyphen or a direction mark is a name, for a cook-off, a pot or a prize" {
  play(() => {
    event = gathered()
    name = Text(each("\u{ad}", "\u{200e}"))
    _ = event.ann.send(Server.cook_offs.host(Details { title: name, description: "" }))
    event.add_pot(name, [])
    event.add_prize(name)
    expect names(event) == [name]
  })
}

test "there's room for five prizes, which stay in the order added, and no number is used twice" {
  play(() => {
    event = gathered()
    Event { id, ann, .. } = event
    for name in ["E", "D", "C", "B", "A"] { event.add_prize(name) }
    expect event.add_prize("F") fails e and e.message == "A cook-off can have up to 5 prizes."
    listed = ann.send(Server.prizes.list(id))
    for at in [0, 4, 4] { ann.send(Server.prizes.delete(id, Seen.of(listed[at]))) }
    event.add_prize("A")
    _ = ann.send(Server.prizes.rename(id, 2, Edit.of("D", "Z")))
    expect ann.send(Server.prizes.list(id)).map(it => "{it.number} {it.name}")
      == ["2 Z", "3 C", "4 B", "6 A"]
    expect ann.send(Server.prizes.rename(id, 5, Edit.of("A", "Y"))) fails e
      and e.message == "That prize has been deleted."
  })
}

test "only the organizer adds, renames or deletes a prize, and only until voting opens" {
  play(() => {
    event = with_prizes()
    Event { id, ann, bo, .. } = event
    first = copy ann.send(Server.prizes.list(id))[0]
    is_open = each(false, true)
    if is_open { event.open() }
    (caller, status) = if is_open { (ann, 400) } else { (bo, 403) }
    expect caller.post_call(Server.prizes.add(id, "Hottest")).status() == status
    expect caller.post_call(Server.prizes.rename(id, 1, Edit.of(first.name, "A"))).status()
      == status
    expect caller.post_call(Server.prizes.delete(id, Seen.of(first))).status() == status
    expect names(event) == ["Best vegetarian", "Best name"]
  })
}

// Each prize's pots, as in "1 2 3".
fn entries(event: Event) -> List<Text> {
  event.ann.send(Server.prizes.list(event.id)).map(it => it.pots.map(pot => "{pot}").join(" "))
}

fn remove_pot(event: Event, at: Size) {
  listed = event.ann.send(Server.pots.list(event.id))
  event.ann.send(Server.pots.remove(event.id, Seen.of(listed[at])))
}

test "voting won't open while a prize has fewer than two pots, and the refusal names it" {
  play(() => {
    event = with_prizes()
    for name in ["Hottest", "Mildest"] { event.add_prize(name) }
    event.enter(3, [4, 4])
    expect event.open() fails e
      and e.message == "Enter at least two pots in “Hottest” and “Mildest” before you open voting."

    // A removed pot leaves its prizes, and so doesn't count.
    event.enter(3, [5])
    event.enter(4, [1, 2])
    remove_pot(event, 4)
    expect entries(event) == ["1 2 3", "1 2 3 4", "4", "1 2"]
    expect event.open() fails e
      and e.message == "Enter at least two pots in “Hottest” before you open voting."
    expect event.enter(3, [5]) fails e and e.message == "That pot has been removed."
    event.enter(3, [1])
    event.open()
  })
}

test "until the close, a pot's entries change with no question just while nobody has it ticked" {
  play(() => {
    event = with_prizes().opened()
    Event { id, ann, bo, cy, .. } = event
    taste(cy, id, [3, 4])
    expect ann.send(Server.prizes.set_entered(id, vegetarian, [3], false)) fails e
      and e.message == "Someone has already tried pot 3, so taking it out has to be confirmed."
    expect event.enter(vegetarian, [4]) fails e
      and e.message == "Someone has already tried pot 4, so it can't be entered."
    expect event.enter(vegetarian, [5, 4]) fails e and e.message.contains("tried pot 4")
    expect bo.send(Server.prizes.set_entered(id, vegetarian, [5], true)) fails e
      and e.kind is :forbidden
    third = copy ann.send(Server.pots.list(id))[2].entry
    _ = ann.send(Server.pots.change(id, 3, Edit.of(third, Entry { dish: Dish { name: "Bean" } })))
    expect entries(event) == ["1 2 3", "1 2 3 4 5"]

    // Pot 3 is entered already, so its tick isn't in the way.
    event.enter(vegetarian, [3, 5])
    ann.send(Server.prizes.set_entered(id, vegetarian, [2], false))
    late = Entry { dish: Dish { name: "Late" } }
    expect ann.send(Server.pots.add(id, late, [vegetarian, 3])) fails e
      and e.message == "That prize has been deleted."
    ann.send(Server.pots.add(id, late, [vegetarian, best_name]))
    event.add_pot("Later", [])
    expect entries(event) == ["1 3 5 6", "1 2 3 4 5 6"]

    cy.send(Server.voting.set_tried(id, 4, false))
    event.enter(vegetarian, [4])
    event.close()
    expect event.enter(vegetarian, [7]) fails e and e.message.contains("Voting has closed")
    expect entries(event) == ["1 3 4 5 6", "1 2 3 4 5 6"]
  })
}
