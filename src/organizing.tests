import test_tabs { css }
import server/scenarios { becomes_true }
import ./cast { Event, gathered, with_pots }
import ./main { play }

with scenarios

test "the organizer opens and closes voting, and a taster's screen follows" with test_tabs {
  play(() => {
    Event { id, ann, bo, .. } = with_pots()
    (host, taster) = (ann.open_tab("/cook-offs/{id}"), bo.open_tab("/cook-offs/{id}"))
    expect taster.is_visible("Setting up") and not taster.is_visible("Open voting")
    host.click("Open voting")
    expect becomes_true(5s, () => taster.is_visible("Voting is open"))
    host.click("Close voting")
    host.click("Close and reveal")
    expect becomes_true(5s, () => taster.is_visible("Results are in"))
  })
}

test "voting needs two pots, and once it's closed nothing changes" {
  play(() => {
    event = gathered()
    Event { id, ann, .. } = event
    (open, close) = (Server.organizing.open_voting(id), Server.organizing.close_voting(id))
    event.add_pot("Red", [])
    expect ann.send(open) fails e and e.message.contains("at least two pots")
    expect ann.send(close) fails e and e.message == "Voting hasn't opened yet."
    event.add_pot("Green", [])
    ann.send(open)
    expect ann.send(Server.organizing.delete(id)) fails e and e.message.contains("can't be deleted")
    ann.send(close)
    ann.send(close)
    expect ann.send(open) fails e and e.message.contains("Voting has closed")
    expect event.add_pot("Late", []) fails e and e.message.contains("Voting has closed")
  })
}

test "a taster can't run the cook-off" {
  play(() => {
    Event { id, bo, .. } = with_pots()
    details = copy bo.send(Server.cook_offs.overview(id)).details
    expect bo.send(Server.organizing.describe(id, Edit.of(details, details))) fails e
      and e.kind is :forbidden
    expect bo.send(Server.organizing.open_voting(id)) fails e and e.kind is :forbidden
    expect bo.send(Server.organizing.close_voting(id)) fails e and e.kind is :forbidden
    expect bo.send(Server.organizing.delete(id)) fails e and e.kind is :forbidden
  })
}

test "the organizer renames a cook-off, and then deletes it for everyone" with test_tabs {
  play(() => {
    Event { id, ann, bo, .. } = with_pots()
    tab = ann.open_tab("/cook-offs/{id}")
    tab.click("Edit cook-off")
    tab.type("Name", "Chili Monday")
    tab.click("Save")
    expect tab.texts(css("h1")) == ["Chili Monday"]
    tab.click("Edit cook-off")
    tab.click("Delete")
    tab.click("Delete cook-off")
    expect tab.address() == "/" and bo.send(Server.cook_offs.mine()).is_empty()
  })
}
