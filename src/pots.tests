import test_tabs { css }
import server/scenarios { wait }
import ./cast { Event, gathered, with_pots }
import ./main { play }
import ./tasters

with scenarios

test "the organizer lists a pot, edits it and removes it" with test_tabs {
  play(() => {
    Event { id, ann, .. } = gathered()
    tab = ann.open_tab("/cook-offs/{id}/pots")
    tab.click("Add a pot")
    tab.type("Name", "Verde")
    tab.type("Heat", "hot")
    tab.click("Has pork")
    tab.type("Cooks", "bo")
    tab.click(css("[role=option]"))
    tab.type("Cooks", "Di@Example.com")
    tab.press("enter")
    tab.click("Save pot")
    expect tab.texts(css("tbody .cooks")) == ["Bo di@example.com hasn't joined"]
    expect ann.send(Server.pots.list(id))[0].entry.dish
      == Dish { name: "Verde", heat: :hot, diets: [:has_pork] }

    tab.click("Edit Verde")
    tab.type("Name", "Rojo")
    tab.click("Save pot")
    expect tab.texts(css("tbody .cooks")) == ["Bo di@example.com hasn't joined"]
    tab.click("Remove Rojo")
    tab.click("Remove pot")
    expect ann.send(Server.pots.list(id)).is_empty()
  })
}

test "a cook who is neither a taster nor an address is explained" with test_tabs {
  play(() => {
    Event { id, ann, .. } = gathered()
    tab = ann.open_tab("/cook-offs/{id}/pots")
    tab.click("Add a pot")
    tab.type("Name", "Verde")
    tab.type("Cooks", "Grandma")
    tab.click("Save pot")
    expect tab.is_visible("Pick “Grandma” from the list, or enter their email address.")
  })
}

test "a taster can't read or change the organizer's lists" {
  play(() => {
    Event { id, ann, bo, .. } = with_pots()
    own = copy ann.send(Server.pots.list(id))[0]
    disowned = Edit.of(own.entry, Entry { dish: own.entry.dish })
    expect bo.send(Server.pots.list(id)) fails e and e.kind is :forbidden
    expect bo.send(Server.tasters.list(id)) fails e and e.kind is :forbidden
    expect bo.send(Server.pots.add(id, own.entry)) fails e and e.kind is :forbidden
    expect bo.send(Server.pots.change(id, 1, disowned)) fails e and e.kind is :forbidden
    expect bo.send(Server.pots.remove(id, Seen.of(own))) fails e and e.kind is :forbidden
  })
}

test "a number isn't used twice, and there's room for 40 pots" {
  play(() => {
    event = with_pots()
    Event { id, ann, .. } = event
    ann.send(Server.pots.remove(id, Seen.of(ann.send(Server.pots.list(id))[3])))
    for _ in 0..37 { event.add_pot("More", []) }
    expect ann.send(Server.pots.list(id))[..4].map(pot => pot.number) == [1, 2, 3, 5]
    expect event.add_pot("Too many", []) fails e and e.message.contains("up to 40 pots")
  })
}
