import test_tabs { css }
import server/scenarios
import ./account { joined_at }
import ./cook_offs
import ./cast { Event, card_of, gathered, guest, taste, vote, with_no_cooks, with_pots }
import ./main { play }
import ./tasters
import ./voting

with scenarios

test "the organizer lists a pot, edits it and removes it" with test_tabs {
  play(() => {
    Event { id, ann, .. } = gathered()
    tab = ann.open_tab("/cook-offs/{id}/pots")
    tab.click("Add a pot")
    tab.type("Name", "Verde")
    tab.type("Heat", "hot")
    tab.click("Has pork")
    tab.type("Cooks", "bo")
    tab.click(css("[role=option]"))
    tab.type("Cooks", "Di@Example.com")
    tab.press("enter")
    tab.click("Save pot")
    expect tab.texts(css("tbody .cooks")) == ["Bo di@example.com hasn't joined"]
    expect ann.send(Server.pots.list(id))[0].entry.dish
      == Dish { name: "Verde", heat: :hot, diets: [:has_pork] }

    tab.click("Edit Verde")
    tab.type("Name", "Rojo")
    tab.click("Save pot")
    expect tab.texts(css("tbody .cooks")) == ["Bo di@example.com hasn't joined"]
    tab.click("Remove Rojo")
    tab.click("Remove pot")
    expect ann.send(Server.pots.list(id)).is_empty()
  })
}

test "a cook can be typed by name, but only if they've joined" with test_tabs {
  play(() => {
    Event { id, ann, .. } = gathered()
    tab = ann.open_tab("/cook-offs/{id}/pots")
    tab.click("Add a pot")
    tab.type("Name", "Verde")
    tab.type("Cooks", "Grandma")
    tab.click("Save pot")
    expect tab.is_visible("Pick “Grandma” from the list, or enter their email address.")
    tab.click(css(".chip-remove"))
    tab.type("Cooks", "cy,")
    tab.click("Save pot")
    expect ann.send(Server.pots.list(id))[0].entry.cooks == ["cy@example.com"]
  })
}

test "a cook's address isn't taken for a longer one that contains it" with test_tabs {
  play(() => {
    Event { id, code, ann, .. } = gathered()
    _ = guest("Heidi", code)
    tab = ann.open_tab("/cook-offs/{id}/pots")
    tab.click("Add a pot")
    tab.type("Name", "Verde")
    for _ in 0..each(1, 2) {
      tab.type("Cooks", "di@example.com")
      tab.press("enter")
    }

    tab.click("Save pot")
    expect ann.send(Server.pots.list(id))[0].entry.cooks == ["di@example.com"]
  })
}

test "a cook can be selected from the tasters whose names contain what's typed" with test_tabs {
  play(() => {
    Event { id, code, ann, .. } = gathered()
    _ = guest("Heidi", code)
    tab = ann.open_tab("/cook-offs/{id}/pots")
    tab.click("Add a pot")
    tab.type("Name", "Verde")
    tab.type("Cooks", "Hei")
    expect tab.texts(css("[role=option]")) == ["“Hei”", "Heidi (heidi@example.com)"]
    for key in ["down", "enter"] { tab.press(key) }
    tab.click("Save pot")
    expect ann.send(Server.pots.list(id))[0].entry.cooks == ["heidi@example.com"]
  })
}

// Each taster's mailbox and name, in the order in which they join.
const lookalikes: List<(Text, Text)> = [
  ("heidi", "Heidi"),
  ("mal", "ed@example.com"),
  ("joanna", "Joanna"),
  ("anna", "Anna"),
  ("sam.k", "Sam"),
  ("sam.t", "Sam"),
]

test "a typed cook is the one person with that whole address or name, or else is refused"
    with test_tabs {
  set_time_limit(5m)
  play(() => {
    Event { id, code, ann, .. } = gathered()
    for (mailbox, name) in lookalikes {
      _ = joined_at(mailbox, name).send(Server.cook_offs.join(code))
    }

    typed = each("di@example.com", "ed@example.com", "anna@example.com", "Anna", "Sam", "Hei")
    tab = ann.open_tab("/cook-offs/{id}/pots")
    tab.click("Add a pot")
    tab.type("Cooks", typed)
    tab.press(each("enter", "tab"))
    tab.type("Name", "Verde")
    tab.click("Save pot")

    expected: List<Text> = if typed.has('@') {
      [typed]
    } else if lookalikes.filter(it => it.1 == typed) is [(mailbox, _)] {
      ["{mailbox}@example.com"]
    } else {
      []
    }

    expect ann.send(Server.pots.list(id)).map(pot => pot.entry.cooks.join(" ")) == expected
  })
}

test "a cook isn't named with a +tag, since they'd join without it and could vote for their pot"
    with test_tabs {
  play(() => {
    event = with_no_cooks().opened()
    Event { id, ann, bo, .. } = event
    listed = ann.send(Server.pots.list(id))
    refusal = "“bo+chili@example.com” has a +tag. Leave the tag out, and try again."
    tab = ann.open_tab("/cook-offs/{id}/pots")
    tab.click(each("Edit Texas Red", "Add a pot"))
    tab.type("Name", "Rojo")
    tab.type("Cooks", "bo+chili@example.com,")
    tab.click("Save pot")
    expect tab.is_visible(refusal)
    expect event.name_cooks(1, ["cy@example.com", " Bo+Chili@example.com"]) fails e
      and e.message == refusal
    expect ann.send(Server.pots.list(id)) == listed

    event.name_cooks(1, ["bo@example.com"])
    expect taste(bo, id, [1]) fails e and e.message == "Your own pot can't be on your ballot."
  })
}

test "a cook who is named twice is saved once, and a pot has up to eight" {
  play(() => {
    event = with_no_cooks().opened()
    listing = Server.pots.list(event.id)
    event.name_cooks(1, ["bo@example.com", "BO@Example.com"])
    expect event.ann.send(listing)[0].entry.cooks == ["bo@example.com"]
    nine = List.filled_by(9, i => Text("cook{i}@example.com"))
    expect event.name_cooks(1, nine) fails e and e.message == "A pot can have up to 8 cooks."
    expect event.ann.send(listing)[0].entry.cooks == ["bo@example.com"]
  })
}

fn remove_taster(event: Event, mailbox: Str) {
  for taster in event.ann.send(Server.tasters.list(event.id)) {
    if taster.email == "{mailbox}@example.com" {
      event.ann.send(Server.tasters.set_removed(event.id, taster.id, true))
    }
  }
}

test "the organizer is warned of a cook who has been removed" with test_tabs {
  play(() => {
    event = with_pots().opened()
    remove_taster(event, "bo")
    tab = event.ann.open_tab("/cook-offs/{event.id}/pots")
    expect tab.texts(css(".cooks .warning"))
      == ["bo@example.com was removed", "di@example.com hasn't joined", "No cook named"]
  })
}

test "a name alone stands for a cook just if they're the only taster left who has it"
    with test_tabs {
  set_time_limit(2m)
  play(() => {
    event = with_pots().opened()
    Event { id, code, ann, .. } = event
    _ = joined_at("bo.home", "Bo").send(Server.cook_offs.join(code))
    var left = List<Text>()
    for mailbox in [Text("bo"), Text("bo.home")] {
      if each(false, true) {
        remove_taster(event, mailbox)
      } else {
        left.push("{mailbox}@example.com")
      }
    }

    tab = ann.open_tab("/cook-offs/{id}/pots")
    expect (tab.texts(css(".cooks"))[0] == "Bo") == (left == ["bo@example.com"])

    tab.click("Edit White")
    tab.type("Cooks", "Bo,")
    tab.press_in("Name", "enter")
    expected: List<Text> = if left.size == 1 { left } else { [] }
    expect ann.send(Server.pots.list(id))[3].entry.cooks == expected
  })
}

test "a taster can't read or change the organizer's lists" {
  play(() => {
    Event { id, ann, bo, .. } = with_pots()
    own = copy ann.send(Server.pots.list(id))[0]
    disowned = Edit.of(own.entry, Entry { dish: own.entry.dish })
    expect bo.send(Server.pots.list(id)) fails e and e.kind is :forbidden
    expect bo.send(Server.tasters.list(id)) fails e and e.kind is :forbidden
    expect bo.send(Server.pots.add(id, own.entry)) fails e and e.kind is :forbidden
    expect bo.send(Server.pots.change(id, 1, disowned)) fails e and e.kind is :forbidden
    expect bo.send(Server.pots.remove(id, Seen.of(own))) fails e and e.kind is :forbidden
  })
}

test "a number isn't used twice, and there's room for 40 pots" {
  play(() => {
    event = with_pots()
    Event { id, ann, .. } = event
    ann.send(Server.pots.remove(id, Seen.of(ann.send(Server.pots.list(id))[3])))
    for _ in 0..37 { event.add_pot("More", []) }
    expect ann.send(Server.pots.list(id))[..4].map(pot => pot.number) == [1, 2, 3, 5]
    expect event.add_pot("Too many", []) fails e and e.message.contains("up to 40 pots")
  })
}

test "a cook who is named after voting gets their ballot back, without their own pot" {
  play(() => {
    event = with_pots().opened()
    Event { id, ann, bo, cy, .. } = event

    // Either favorite ends the same way, so the organizer can't learn which it was.
    vote(bo, id, [2, 3, 4], each(2, 4))
    vote(cy, id, [1, 3], 3)
    vote(ann, id, [1, 4], 4)
    event.name_cooks(4, ["bo@example.com", "cy@example.com"])
    expect card_of(bo, id) == ([2, 3], none)
    expect bo.send(Server.voting.sheet(id)).notice == :named_cook(4)
    expect card_of(cy, id) == ([1, 3], some(3))
    expect card_of(ann, id) == ([1, 4], some(4))
  })
}

test "a pot can't be removed once someone has tried it" {
  play(() => {
    Event { id, ann, bo, .. } = with_pots().opened()
    listed = ann.send(Server.pots.list(id))
    taste(bo, id, [4])
    expect ann.send(Server.pots.remove(id, Seen.of(listed[3]))) fails e
      and e.message.contains("has to stay")
    ann.send(Server.pots.remove(id, Seen.of(listed[2])))
    expect taste(bo, id, [3]) fails e and e.message == "That pot has been removed."
  })
}

test "each pot gets a sign with the link to join, and without its cooks" with test_tabs {
  play(() => {
    Event { id, code, ann, .. } = with_pots()
    tab = ann.open_tab("/cook-offs/{id}/pots")
    tab.click("Print signs")
    signs = tab.texts(css(".sign"))
    expect signs.size == 4 and signs[1].starts_with("2 Verde Medium Tried it? Tick it at http")
    expect signs.all(sign => sign.ends_with("/join/{code}"))
  })
}

test "a sign's link has a line to itself, half as large again as the words that lead to it"
    with test_tabs {
  play(() => {
    Event { id, ann, .. } = with_pots()
    tab = ann.open_tab("/cook-offs/{id}/signs")
    both = tab.bounding_boxes(css(".sign .muted"))[0].height
    link = tab.bounding_boxes(css(".sign strong"))[0].height
    expect 1.49 < link / (both - link) < 1.51
  })
}
