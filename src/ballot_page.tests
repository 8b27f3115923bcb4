// A taster votes through the page.
import calls { Edit }
import test_tabs { BrowserTab, css }
import server/scenarios { becomes_true, wait }
import ./cast { Event, card_of, taste, vote, with_one_cook, with_pots, write_note }
import ./main { play }
import ./voting

with scenarios

fn status(tab: BrowserTab) -> Text { tab.texts(css(".ballot-status p")).join("") }

test "a taster is led from their first tick to a ballot" with test_tabs {
  play(() => {
    Event { id, bo, .. } = with_pots().opened()
    tab = bo.open_tab("/cook-offs/{id}")
    expect not tab.is_visible("Tried Texas Red") and tab.is_disabled("Favorite Verde")
    expect status(tab) == "You haven't voted yet. Tick at least two pots, then pick your favorite."
    tab.click("Tried Verde")
    expect status(tab) == "You haven't voted yet. Tick one more pot, then pick your favorite."
    tab.click("Favorite Verde")
    expect tab.has_text(css("body"), "Try at least two pots before you pick a favorite.")
    tab.click("Tried White")
    expect status(tab) == "You haven't voted yet. Pick your favorite of the 2 you've tried."
    tab.click("Favorite White")
    tab.click("Tried Three Bean")
    tab.reload()
    expect status(tab) == "Your ballot is in. White is the best of the 3 you've tried."
    expect tab.texts(css(".favorite h2")) == ["4 White"]
    tab.click("Withdraw")
    expect card_of(bo, id) == ([2, 3, 4], none)
  })
}

test "before voting opens, the pots are listed but can't be ticked" with test_tabs {
  play(() => {
    Event { id, bo, .. } = with_pots()
    tab = bo.open_tab("/cook-offs/{id}")
    expect tab.texts(css(".pot h2")) == ["1 Texas Red", "2 Verde", "3 Three Bean", "4 White"]
    expect not tab.is_visible("Tried Verde")
  })
}

test "unticking a favorite is explained, and the tick comes back" with test_tabs {
  play(() => {
    Event { id, bo, .. } = with_pots().opened()
    vote(bo, id, [2, 3, 4], 2)
    tab = bo.open_tab("/cook-offs/{id}")
    tab.click("Tried Verde")
    expect tab.has_text(css("body"), "That's your favorite.") and tab.is_checked("Tried Verde")
  })
}

test "quick taps all count, whatever the network does" with test_tabs {
  play(() => {
    Event { id, bo, .. } = with_pots().opened()
    tab = bo.open_tab("/cook-offs/{id}")
    tab.set_network(each(:lost_request(1), :lost_reply(1), :late_request(3s), :repeat(5s)))
    for label in ["Tried Verde", "Tried White", "Favorite White"] { tab.click(label) }
    wait(45s)
    expect card_of(bo, id) == ([2, 4], some(4))
  })
}

test "a favorite that arrives after the close isn't counted, and its taster is told"
    with test_tabs {
  play(() => {
    event = with_pots().opened()
    Event { id, bo, .. } = event
    taste(bo, id, [2, 3])
    tab = bo.open_tab("/cook-offs/{id}")
    tab.set_network(:late_request(2s))
    tab.click("Favorite Verde")
    expect status(tab).starts_with("You haven't voted yet.")
    event.close()
    expect becomes_true(10s, () => tab.has_text(css("body"), "that change wasn't counted"))
    expect card_of(bo, id) == ([2, 3], none)
  })
}

test "a taster whose ballot is handed back is asked to vote again" with test_tabs {
  play(() => {
    event = with_pots().opened()
    Event { id, bo, .. } = event
    vote(bo, id, [2, 3, 4], 2)
    event.name_cooks(4, ["bo@example.com"])
    tab = bo.open_tab("/cook-offs/{id}")
    expect status(tab).starts_with("Please vote again. You were named as a cook of pot 4,")
    tab.click("Favorite Verde")
    expect status(tab) == "Your ballot is in. Verde is the best of the 2 you've tried."
  })
}

test "a tasting note stays with its pot, and comes back with the results" with test_tabs {
  play(() => {
    event = with_pots().opened()
    Event { id, bo, .. } = event
    vote(bo, id, [2, 3], 2)
    tab = bo.open_tab("/cook-offs/{id}")
    tab.click(css("#pot-3 .note"))
    tab.type("Your note on Three Bean", "Smoky")
    tab.click("Save")
    expect tab.texts(css(".note")) == ["Add a private note", "Smoky", "Add a private note"]
    event.close()
    tab.reload()
    expect tab.texts(css(".own-ballot q")) == ["Smoky"]
  })
}

test "a taster who chose no favorite can still read their notes after the close" with test_tabs {
  play(() => {
    event = with_pots().opened()
    Event { id, bo, .. } = event
    taste(bo, id, [2, 3])
    write_note(bo, id, 2, "Get the recipe")
    event.close()
    expect bo.open_tab("/cook-offs/{id}").texts(css("q")) == ["Get the recipe"]
  })
}

test "each note is shown once, whatever has become of the ballot or the pot's cooks"
    with test_tabs {
  set_time_limit(3m)
  play(() => {
    event = with_pots().opened()
    Event { id, bo, .. } = event
    for pot in 2..=4 { write_note(bo, id, pot, "On {pot}") }

    if each(true, false) { vote(bo, id, [2, 3], 2) }
    if each(false, true) { event.name_cooks(4, ["bo@example.com"]) }
    if each(false, true) { event.close() }
    tab = bo.open_tab("/cook-offs/{id}")
    expect tab.texts(css("q")) == ["On 2", "On 3", "On 4"]
    expect tab.texts(css("li:has(q) .pot-number")) == ["2", "3", "4"]
  })
}

test "a note has up to 200 characters, and is only written during voting, on someone else's pot"
    with test_tabs {
  play(() => {
    event = with_one_cook()
    Event { id, bo, .. } = event
    expect write_note(bo, id, 2, "Early") fails e and e.message == "Voting hasn't opened yet."
    event.open()
    expect write_note(bo, id, 1, "Mine") fails e
      and e.message == "Your own pot can't be on your ballot."

    longest = "x".repeat(200)
    tab = bo.open_tab("/cook-offs/{id}")
    for (pot, name, note) in [(2, Text("Verde"), longest), (3, Text("Three Bean"), longest + "x")] {
      tab.click(css("#pot-{pot} .note"))
      tab.type("Your note on {name}", note)
      tab.click("Save")
    }

    expect tab.is_visible("Keep that to 200 characters.")
    event.close()
    expect write_note(bo, id, 4, "Late") fails e and e.message.contains("Voting has closed")
    expect bo.send(Server.voting.sheet(id)).pots.map(it => Text(it.note)) == ["", longest, "", ""]
  })
}
