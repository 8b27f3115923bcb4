// test/store_with_odd_names has the data folder that commit 4679e64 saved in a scene. It's
// `with_no_cooks()`, except that pot 1's cook is di+chili@example.com, who has no account. Its one
// prize is named with just a zero-width space, and has pots 1 and 2.
import calls { Edit }
import test_tabs
import server/scenarios
import ./cast { Event, pick, vote }
import ./earlier_releases { play_saved }
import ./pots
import ./prizes

with scenarios

const saved = embed "../test/store_with_odd_names/"

test "a cook who was saved with a +tag stays through other edits, but can't be named anew"
    with test_tabs {
  play_saved(saved, event => {
    Event { id, ann, .. } = event
    event.open()
    tab = ann.open_tab("/cook-offs/{id}/pots")
    tab.click("Edit Texas Red")
    tab.type("Name", "Rojo")
    tab.type("Cooks", "bo@example.com,")
    tab.click("Save pot")
    entry = copy ann.send(Server.pots.list(id))[0].entry
    expect entry.dish.name == "Rojo" and entry.cooks == ["di+chili@example.com", "bo@example.com"]

    expect event.name_cooks(2, ["di+chili@example.com"]) fails e and e.message.contains("+tag")
    expect event.name_cooks(1, ["di+chili@example.com", "cy+chili@example.com"]) fails e
      and e.message.contains("“cy+chili@example.com” has a +tag")
    event.name_cooks(1, [])
    expect event.name_cooks(1, ["di+chili@example.com"]) fails e and e.message.contains("+tag")
  })
}

test "a prize that was saved with an invisible name carries on, and can be given a better one" {
  play_saved(saved, event => {
    Event { id, ann, bo, .. } = event
    name = each("\u{200b}", "Hottest")
    if name == "Hottest" {
      _ = ann.send(Server.prizes.rename(id, 1, Edit.of("\u{200b}", Text(name))))
    }

    event.add_prize("Best name")
    for prize in 1..=2 { event.enter(prize, [2, 3]) }
    event.open()
    vote(bo, id, [2, 3], 2)
    pick(bo, id, 1, 3)
    outcome = event.close_and_count()
    expect outcome.prizes[0].name == name and outcome.prizes[0].placings[0].number == 3
  })
}
