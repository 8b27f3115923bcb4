// test/store_before_notices has the data folder that commit d3e5860 saved in a scene. It's
// `with_one_cook().opened()`, and Di, at di+chili@example.com, has joined and is the cook of pot 4.
// Bo ticked 2 and 3, and chose 3 as his favorite. Cy ticked 1, 2 and 3, chose 1, and was then named
// as the cook of pot 2. Ed voted, and was removed. Bo also hosts Pie Day.
import test_tabs { css }
import server/scenarios
import ./account { signed_in }
import ./cast { Event, card_of, taste, vote }
import ./cook_offs { Details }
import ./earlier_releases { play_saved }
import ./voting

with scenarios

const saved = embed "../test/store_before_notices/"

test "cards that were saved before there were notices are kept" with test_tabs {
  play_saved(saved, event => {
    Event { id, bo, cy, .. } = event
    expect card_of(bo, id) == ([2, 3], some(3)) and card_of(cy, id) == ([1, 3], none)
    expect bo.send(Server.voting.sheet(id)).notice is none
    expect cy.open_tab("/cook-offs/{id}").texts(css(".loss"))
      == ["You were named as a cook of a pot, so you lost your tick on it, and any favorite."]
  })
}

test "someone who was removed before there were notices is told so when they're let back in" {
  play_saved(saved, event => {
    event.let_back_in("Ed")
    expect signed_in("ed").send(Server.voting.sheet(event.id)).notice == :removed
  })
}

test "an account with a +tag carries on in its cook-off, but can't join or host another" {
  play_saved(saved, event => {
    Event { id, code, bo, .. } = event
    di = signed_in("di+chili")
    vote(di, id, [2, 3], 2)
    expect taste(di, id, [4]) fails e and e.message == "Your own pot can't be on your ballot."
    expect di.send(Server.cook_offs.join(code)) == id and card_of(di, id) == ([2, 3], some(2))

    pie_day = copy bo.send(Server.cook_offs.mine())[0]
    hosting = Server.cook_offs.host(Details { title: "Soup", description: "" })
    expect pie_day.details.title == "Pie Day"
    for call in [Server.cook_offs.join(pie_day.code), hosting] {
      expect di.send(call) fails e and e.kind is :invalid and e.message.contains("+tag")
    }

    // She can still be named as a cook, and let back in.
    event.name_cooks(1, ["di+chili@example.com"])
    event.remove("Di")
    event.let_back_in("Di")
    expect di.send(Server.cook_offs.mine()).map(it => it.id) == [id]
  })
}

test "a +tag address is only named as a cook where it's a taster's" {
  play_saved(saved, event => {
    Event { id, bo, .. } = event
    tagged: List<Text> = ["di+chili@example.com"]
    event.name_cooks(2, tagged)
    event.add_pot("Mole", tagged)
    di = signed_in("di+chili")
    for pot in [2, 5] {
      expect taste(di, id, [pot]) fails e and e.message == "Your own pot can't be on your ballot."
    }

    pie_day = Event { ..event, id: bo.send(Server.cook_offs.mine())[0].id, ann: bo }
    expect pie_day.add_pot("Apple", tagged) fails e and e.message.contains("Leave the tag out")
    expect event.name_cooks(3, ["di+pie@example.com"]) fails e and e.message.contains("+tag")

    // She may have been removed so as to join without the tag.
    event.remove("Di")
    expect event.name_cooks(3, tagged) fails e and e.message.contains("+tag")
    event.name_cooks(2, tagged + ["ed@example.com"])
  })
}
