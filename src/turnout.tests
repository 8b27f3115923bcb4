import test_tabs { css }
import server/scenarios { becomes_true }
import ./cast { Event, guest, taste, vote, with_no_cooks, with_pots }
import ./main { play }
import ./voting

with scenarios

test "tasters watch the visitors arrive, and are sent to the quiet pots that they can try"
    with test_tabs {
  play(() => {
    Event { id, code, ann, bo, cy } = with_pots().opened()
    tab = ann.open_tab("/cook-offs/{id}")
    expect tab.count(css(".try-next button")) == 0
    vote(bo, id, [3, 4], 3)
    taste(cy, id, [1, 3, 4])
    expected: List<Text> = [
      "1 visitor Needs visitors",
      "0 visitors Needs visitors",
      "2 visitors",
      "2 visitors",
    ]
    expect becomes_true(5s, () => tab.texts(css(".traffic")) == expected)
    expect tab.texts(css(".try-next button")) == ["2 Verde", "1 Texas Red"]

    // Bo cooked the first pot. Cy has tried that one, and cooked the second.
    expect bo.open_tab("/cook-offs/{id}").texts(css(".try-next button")) == ["2 Verde"]
    expect cy.open_tab("/cook-offs/{id}").count(css(".try-next button")) == 0

    di = guest("Di", code)
    taste(di, id, [2])
    di.send(Server.voting.set_tried(id, 2, false))
    turnout = di.send(Server.turnout.so_far(id))
    expect turnout.pots[1].visitors == 0 and (turnout.ballots, turnout.undecided) == (1, 1)
  })
}

test "up to three pots are suggested, until the taster has tried them all" with test_tabs {
  play(() => {
    event = with_no_cooks().opened()
    Event { id, bo, cy, .. } = event
    for name in ["Mole", "Rojo"] { event.add_pot(name, []) }
    tab = cy.open_tab("/cook-offs/{id}")
    expect tab.texts(css(".try-next")) == ["Try any pots you like, and skip the rest."]
    taste(bo, id, [5, 6])
    expect becomes_true(5s, () => tab.texts(css(".try-next .pot-number")) == ["1", "2", "3"])
    tab.click("Tried Texas Red")
    expect tab.texts(css(".try-next .pot-number")) == ["2", "3", "4"]
    for name in ["Verde", "Three Bean", "White", "Mole", "Rojo"] { tab.click("Tried {name}") }
    expect tab.texts(css(".try-next")) == ["You've tried all that you can."]
  })
}

test "the organizer is told how many haven't finished before they close" with test_tabs {
  play(() => {
    Event { id, ann, bo, cy, .. } = with_pots().opened()
    vote(ann, id, [3, 4], 3)
    vote(bo, id, [3, 4], 3)
    taste(cy, id, [1])
    tab = ann.open_tab("/cook-offs/{id}")
    tab.click("Close voting")
    expect tab.has_text(css("dialog"), "Close voting with 2 ballots in?")
    expect tab.has_text(css("dialog"), "1 taster has ticked pots without picking a favorite")
  })
}
