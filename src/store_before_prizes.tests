// test/store_before_prizes has the data folder that commit c849264 saved in a scene.
//
// Chili Friday is `with_one_cook().opened()`. Bo ticked 2 and 3, and chose 3 as his favorite. Cy
// ticked 1, 2 and 3, chose 1, and was then named as the cook of pot 2.
//
// Pie Day has closed. Ann ticked 1, 2 and 3, and chose 1, which is Bo's. Bo ticked 2 and 3, and
// chose 3. Cy voted, was removed, and was let back in.
import test_tabs { css }
import server/scenarios
import ./cast { Event, card_of, vote }
import ./earlier_releases { play_saved }

with scenarios, test_tabs

const saved = embed "../test/store_before_prizes/"

test "a cook-off that was open before there were prizes carries on" {
  play_saved(saved, event => {
    Event { id, bo, cy, .. } = event
    expect card_of(bo, id) == ([2, 3], some(3)) and card_of(cy, id) == ([1, 3], none)
    expect cy.open_tab("/cook-offs/{id}").texts(css(".loss"))
      == ["You were named as a cook of pot 2, so you lost your tick on it, and any favorite."]
    expect bo.open_tab("/cook-offs/{id}").texts(css(".ballot-status"))
      == ["Your ballot is in. Three Bean is the best of the 2 you've tried. Withdraw"]

    vote(cy, id, [4], 4)
    outcome = event.close_and_count()
    expect outcome.prizes.is_empty()
    expect outcome.placings.map(it => "{it.number} {it.score}")
      == ["4 0.67", "3 0.17", "1 -0.33", "2 -0.50"]
  })
}

test "a cook-off that closed before there were prizes has its cards, notices and standings" {
  play_saved(saved, title: "Pie Day", event => {
    Event { id, bo, cy, .. } = event
    expect card_of(bo, id) == ([2, 3], some(3)) and card_of(cy, id) == ([], none)
    tab = cy.open_tab("/cook-offs/{id}")
    expect tab.texts(css(".loss"))
      == ["The organizer removed you and let you back in. Any vote of yours was thrown away."]
    expect tab.texts(css("tbody tr:has(.place)"))
      == ["1 1 Apple by Bo 1 1 0.33 +0.67", "2 3 Cherry 2 1 0.83 +0.17", "3 2 Pecan 2 0 0.83 −0.83"]
  })
}
