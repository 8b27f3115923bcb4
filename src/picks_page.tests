// A taster picks for the extra prizes through the page.
import test_tabs { BrowserTab, css }
import server/scenarios { becomes_true, wait }
import ./cast { Event, best_name, card_of, pick, picks_of, vegetarian, vote, with_prizes }
import ./main { play }
import ./prizes
import ./voting

with scenarios, test_tabs

fn status(tab: BrowserTab) -> Text { tab.texts(css(".ballot-status")).join("") }

// For each prize, the pots that are offered, or the reason that there are none.
fn offers(tab: BrowserTab) -> List<Text> {
  tab.click("Prize picks")
  shown = tab.texts(css(".prize-pick p, .prize-pick option"))
  tab.click("Done")
  shown
}

test "a taster is offered only valid picks, and is told why if a prize has none" {
  play(() => {
    Event { id, cy, .. } = with_prizes().opened()
    tab = cy.open_tab("/cook-offs/{id}")
    expect offers(tab)
      == List.filled(2, Text("You've tried none of its pots. A pick needs two, and a favorite."))
    for label in ["Tried Verde", "Tried White"] { tab.click(label) }
    expect offers(tab)[1] == "Pick your favorite first."
    tab.click("Favorite White")
    expect offers(tab) == [
      "You've tried only one of its pots. A pick needs two.",
      "No pick",
      "2 · Verde",
      "4 · White",
    ]

    tab.click("Tried Three Bean")
    expect offers(tab) == [
      "No pick", "2 · Verde", "3 · Three Bean",
      "No pick", "2 · Verde", "3 · Three Bean", "4 · White",
    ]
  })
}

test "a cook is told if a prize has too few pots besides their own" {
  play(() => {
    Event { id, ann, bo, .. } = with_prizes().opened()
    ann.send(Server.prizes.set_entered(id, vegetarian, [2], false))
    vote(bo, id, [3, 4], 4)
    expect offers(bo.open_tab("/cook-offs/{id}"))[0]
      == "It has fewer than two pots that you can tick."
  })
}

test "a taster makes, changes and clears picks, and everyone sees how many there are" {
  play(() => {
    Event { id, bo, cy, .. } = with_prizes().opened()
    vote(cy, id, [2, 3, 4], 4)
    (tab, other) = (cy.open_tab("/cook-offs/{id}"), bo.open_tab("/cook-offs/{id}"))
    expect status(tab).contains("You've picked for 0 of 2 prizes.")
    tab.click("Prize picks")
    for pot in ["3", "2"] { tab.type("Your pick for Best vegetarian", pot) }
    tab.type("Your pick for Best name", "4")
    expect picks_of(cy, id) == [some(2), some(4)] and status(tab).contains("2 of 2 prizes")
    tab.type("Your pick for Best name", "")
    expect picks_of(cy, id) == [some(2), none] and status(tab).contains("1 of 2 prizes")
    expect tab.texts(css(".prize-pick small")) == ["1 pick in", "0 picks in"]
    expect becomes_true(5s, () => {
      other.texts(css(".pick-counts li"))
        == ["Overall 1 ballot", "Best vegetarian 1 pick", "Best name 0 picks"]
    })

    tab.reload()
    tab.click("Tried Three Bean")
    expect tab.has_text(css("body"), "That would spoil your pick for “Best vegetarian”.")
    expect tab.is_checked("Tried Three Bean")
    tab.click("Prize picks")
    expect tab.value("Your pick for Best vegetarian") == "2"
  })
}

test "the last of some quick picks counts, whatever the network does" {
  play(() => {
    Event { id, cy, .. } = with_prizes().opened()
    vote(cy, id, [2, 3, 4], 4)
    tab = cy.open_tab("/cook-offs/{id}")
    tab.click("Prize picks")
    tab.set_network(each(:lost_request(1), :lost_reply(1), :late_request(3s), :repeat(5s)))
    for pot in ["2", "3"] { tab.type("Your pick for Best name", pot) }
    wait(45s)
    expect picks_of(cy, id) == [none, some(3)]
  })
}

test "a pick that arrives after the close isn't counted, and its taster is told" {
  play(() => {
    event = with_prizes().opened()
    Event { id, cy, .. } = event
    vote(cy, id, [2, 3], 2)
    tab = cy.open_tab("/cook-offs/{id}")
    tab.click("Prize picks")
    tab.set_network(:late_request(2s))
    tab.type("Your pick for Best name", "3")
    expect status(tab).contains("0 of 2 prizes")
    event.close()
    expect becomes_true(10s, () => tab.has_text(css("body"), "that change wasn't counted"))
    expect picks_of(cy, id) == [none, none]
  })
}

test "someone whose favorite is taken away is told that any picks went too" {
  play(() => {
    event = with_prizes().opened()
    Event { id, cy, .. } = event
    vote(cy, id, [2, 3, 4, 5], 4)
    pick(cy, id, vegetarian, 2)
    pick(cy, id, best_name, 3)
    why = if each(true, false) {
      event.name_cooks(5, ["cy@example.com"])
      expect card_of(cy, id) == ([2, 3, 4], none)
      "You were named as a cook of pot 5, so you lost your tick on it, and any favorite."
    } else {
      event.remove("Cy")
      event.let_back_in("Cy")
      "The organizer removed you and let you back in. Any vote of yours was thrown away."
    }

    if each(false, true) { event.close() }
    expect cy.open_tab("/cook-offs/{id}").texts(css(".loss")) == ["{why} Any prize picks went too."]
  })
}

test "withdrawing warns first just if it would lose a pick" {
  play(() => {
    Event { id, cy, .. } = with_prizes().opened()
    vote(cy, id, [2, 3, 4], 4)
    tab = cy.open_tab("/cook-offs/{id}")
    tab.click("Withdraw")
    expect card_of(cy, id).1 is none
    tab.click("Favorite White")

    // These are made on another device, just before the tap.
    pick(cy, id, vegetarian, 2)
    pick(cy, id, best_name, 3)
    tab.click("Withdraw")
    expect tab.has_text(css("dialog"), "lose your picks for “Best vegetarian” and “Best name” too.")
    tab.click("Cancel")
    expect card_of(cy, id).1 == 4 and picks_of(cy, id) == [some(2), some(3)]
    tab.click("Withdraw")
    tab.click("Withdraw ballot")
    expect card_of(cy, id) == ([2, 3, 4], none)
    expect tab.texts(css(".pick-counts strong")) == ["0 ballots", "0 picks", "0 picks"]
  })
}

test "the question before closing names each prize that has no picks" {
  play(() => {
    Event { id, ann, cy, .. } = with_prizes().opened()
    vote(cy, id, [2, 3], 2)
    tab = ann.open_tab("/cook-offs/{id}")
    warnings: [Str] = [
      "“Best vegetarian” and “Best name” have no picks, and will have no winner. ",
      "“Best name” has no picks, and will have no winner. ",
      "",
    ]

    for picked, warning in warnings {
      if picked > 0 { pick(cy, id, picked, 2) }
      tab.click("Close voting")
      expect tab.is_visible(
        "{warning}Everyone will see the standings, and voting can't be opened again."
      )
      tab.click("Cancel")
    }
  })
}

fn of_taking_out(pot: Int, prize: Str) -> Text {
  "The organizer took pot {pot} out of “{prize}”. You had ticked it, so your pick for that prize was cleared."
}

test "someone who loses picks is told why, until they pick for each prize again" {
  play(() => {
    event = with_prizes().opened()
    Event { id, cy, .. } = event
    vote(cy, id, [1, 2, 3, 4], 4)
    for prize in [vegetarian, best_name] { pick(cy, id, prize, 2) }
    tab = cy.open_tab("/cook-offs/{id}")
    event.take_out(vegetarian, 3)
    event.take_out(best_name, 2)
    both = [of_taking_out(3, "Best vegetarian"), of_taking_out(2, "Best name")]
    expect becomes_true(5s, () => tab.texts(css(".lost-pick")) == both)
    expect status(tab).contains("Your ballot is in.")
    expect status(tab).contains("2 picks were cleared. Picked for 0 of 2.")

    // Neither withdrawing nor a new favorite makes up for a pick.
    for label in ["Withdraw", "Favorite Verde", "Prize picks"] { tab.click(label) }
    expect tab.texts(css("dialog .lost-pick")) == both
    tab.type("Your pick for Best vegetarian", "2")
    tab.click("Done")
    expect tab.texts(css(".lost-pick")) == both[1..]
    expect status(tab).contains("1 pick was cleared. Picked for 1 of 2.")

    event.name_cooks(4, ["cy@example.com"])
    expect becomes_true(5s, () => status(tab).contains("Any prize picks went too."))
    expect tab.count(css(".lost-pick")) == 0 and not status(tab).contains("cleared")
  })
}

test "a lost pick's notice outlasts the pot's return and the close, and only its taster sees it" {
  play(() => {
    event = with_prizes().opened()
    Event { id, ann, cy, .. } = event
    vote(cy, id, [1, 2, 3], 1)
    pick(cy, id, vegetarian, 3)
    event.take_out(vegetarian, 3)
    cy.send(Server.voting.set_tried(id, 3, false))
    event.enter(vegetarian, [3])
    if each(false, true) { event.close() }
    expect picks_of(cy, id) == [none, none]
    expect cy.open_tab("/cook-offs/{id}").texts(css(".lost-pick"))
      == [of_taking_out(3, "Best vegetarian")]
    expect ann.open_tab("/cook-offs/{id}").count(css(".lost-pick")) == 0
    expect cy.open_tab("/cook-offs/{id}/screen").count(css(".lost-pick")) == 0
  })
}
