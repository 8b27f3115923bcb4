// The organizer sets up prizes through the page.
import test_tabs { BrowserTab, css }
import server/scenarios { becomes_true, wait }
import ./cast { Event, taste, vegetarian, vote, with_prizes }
import ./main { play }
import ./prizes
import ./voting

with scenarios, test_tabs

fn add_prize(tab: BrowserTab, name: Str) {
  tab.type("New prize", name)
  tab.click("Add prize")
}

test "the organizer sets up a prize, and can open voting once it has two pots" {
  play(() => {
    Event { id, ann, .. } = with_prizes()
    tab = ann.open_tab("/cook-offs/{id}")
    tab.click("Prizes")
    add_prize(tab, " best NAME ")
    expect tab.is_visible("Another prize has that name.")
    for name in ["Hotest", "Mildest", "Oddest", "Sixth"] { add_prize(tab, name) }
    expect tab.is_visible("A cook-off can have up to 5 prizes.")
    for name in ["Mildest", "Oddest"] {
      tab.click("Delete {name}")
      tab.click("Delete prize")
    }

    tab.click("Rename Hotest")
    tab.type("Name", "Hottest")
    tab.click("Save")
    expect tab.texts(css(".prize h2")) == ["Best vegetarian", "Best name", "Hottest"]

    tab.click("Enter White in Hottest")
    tab.click("Open voting")
    expect tab.has_text(css("body"), "Enter at least two pots in “Hottest” before you open voting.")
    tab.click("Enter Mole in Hottest")
    tab.click("Open voting")
    expect tab.is_visible("Voting is open")
    expect not tab.is_visible("Add prize") and not tab.is_visible("Rename Hottest")
    expect ann.send(Server.prizes.list(id))[2].pots == [4, 5]
  })
}

test "one step enters all the pots that are listed" {
  play(() => {
    Event { id, ann, .. } = with_prizes()
    tab = ann.open_tab("/cook-offs/{id}/prizes")
    tab.click("Enter all pots in Best vegetarian")
    expect ann.send(Server.prizes.list(id))[0].pots == [1, 2, 3, 4, 5]
    expect tab.texts(css(".prize header .muted")) == ["5 pots entered", "5 pots entered"]
  })
}

test "while voting is open, the organizer takes out an unticked pot, and enters a late one" {
  play(() => {
    Event { id, ann, cy, .. } = with_prizes().opened()
    taste(cy, id, [3, 4])
    tab = ann.open_tab("/cook-offs/{id}/prizes")
    expect not tab.is_disabled("Enter Three Bean in Best vegetarian")
    expect tab.is_disabled("Enter White in Best vegetarian")
    tab.click("Enter Verde in Best vegetarian")
    tab.click("Pots")
    for name in ["Late", "Later"] {
      tab.click("Add a pot")
      tab.type("Name", name)
      if name == "Late" { tab.click("Best vegetarian") }
      tab.click("Best name")
      tab.click("Save pot")
    }

    expect ann.send(Server.prizes.list(id)).map(it => copy it.pots)
      == [[1, 3, 6], [1, 2, 3, 4, 5, 6, 7]]
  })
}

test "a pot's tile and its sign list its prizes" {
  play(() => {
    event = with_prizes()
    Event { id, ann, bo, .. } = event
    event.add_prize("Hottest")
    event.enter(3, [4, 5])
    event.add_pot("Plain", [])
    expected = List.filled(3, Text("Entered in Best vegetarian Best name"))
      + List.filled(2, Text("Entered in Best name Hottest"))
    expect bo.open_tab("/cook-offs/{id}").texts(css(".pot .prizes")) == expected

    tab = ann.open_tab("/cook-offs/{id}/signs")
    expect tab.texts(css(".sign .prizes")) == expected
  })
}

// ## Taking out a pot that has visitors

const third = "Enter Three Bean in Best vegetarian"

fn vegetarian_pots(event: Event) -> List<Int> {
  copy event.ann.send(Server.prizes.list(event.id))[0].pots
}

test "the organizer confirms taking out a pot just if it has visitors" {
  play(() => {
    event = with_prizes().opened()
    Event { id, ann, cy, .. } = event
    taste(cy, id, [3, 4])
    tab = ann.open_tab("/cook-offs/{id}/prizes")
    tab.click(third)
    expect tab.is_visible("Take pot 3, Three Bean, out of “Best vegetarian”?")
    expect tab.has_text(css("dialog"), "It can't be entered again while anyone has it ticked.")
    tab.click("Cancel")
    expect tab.is_checked(third) and vegetarian_pots(event) == [1, 2, 3]

    tab.click(third)
    tab.click("Take it out")
    expect not tab.is_checked(third) and tab.is_disabled(third) and vegetarian_pots(event) == [1, 2]
    expect cy.open_tab("/cook-offs/{id}").texts(css("#pot-3 .prizes")) == ["Entered in Best name"]
    expect ann.open_tab("/cook-offs/{id}/signs").texts(css(".prizes"))[2] == "Entered in Best name"

    cy.send(Server.voting.set_tried(id, 3, false))
    expect becomes_true(5s, () => not tab.is_disabled(third))
    tab.click(third)
    tab.click("Enter Verde in Best vegetarian")
    expect not tab.is_visible("Take it out") and vegetarian_pots(event) == [1, 3]

    event.close()
    expect becomes_true(5s, () => tab.is_disabled("Enter Texas Red in Best vegetarian"))
  })
}

test "the question warns if a prize would have too few pots, and the screen then marks it" {
  play(() => {
    event = with_prizes().opened()
    Event { id, ann, cy, .. } = event
    vote(cy, id, [2, 3], 2)
    tab = ann.open_tab("/cook-offs/{id}/prizes")
    for name in ["Verde", "Three Bean"] {
      expect tab.count(css(".prize .badge")) == 0
      tab.click("Enter {name} in Best vegetarian")
      expect tab.has_text(css("dialog"), "fewer than two pots") == (name == "Three Bean")
      tab.click("Take it out")
    }

    expect tab.texts(css(".prize h2, .prize .badge"))
      == ["Best vegetarian", "Too few pots to pick from", "Best name"]
    tab.click("Enter Mole in Best vegetarian")
    expect tab.count(css(".prize .badge")) == 0
    tab.click("Enter Mole in Best vegetarian")
    event.close()
    tab.reload()
    expect tab.texts(css(".prize .badge")) == ["Too few pots for a winner"]
    expect tab.texts(css(".prize header .muted"))[0] == "1 pot entered"
    tab.visit("/cook-offs/{id}")
    expect tab.texts(css(".award"))[0].starts_with("Best vegetarian No winner")
    expect tab.texts(css(".prize-standings tr:has(.place)"))[0]
      == "1 1 Texas Red by Bo On no ballot 0 0 0.00 0.00"
  })
}

test "a pot that's ticked just before it's taken out stays in until the organizer has confirmed" {
  play(() => {
    event = with_prizes().opened()
    tab = event.ann.open_tab("/cook-offs/{event.id}/prizes")
    tab.set_network(:late_request(2s))
    tab.click(third)
    taste(event.cy, event.id, [3])
    expect becomes_true(10s, () => tab.has_text(css("body"), "taking it out has to be confirmed"))
    tab.set_network(:ok)
    wait(5s)
    expect tab.is_checked(third) and vegetarian_pots(event) == [1, 2, 3]
    tab.click(third)
    tab.click("Take it out")
    expect vegetarian_pots(event) == [1, 2]
  })
}

test "if the prize's pots change while the question is open, it has to be asked again" {
  play(() => {
    event = with_prizes().opened()
    taste(event.cy, event.id, [3])
    tab = event.ann.open_tab("/cook-offs/{event.id}/prizes")
    tab.click(third)
    event.take_out(vegetarian, 2)
    wait(5s)
    tab.click("Take it out")
    expect tab.has_text(css("#notices"), "changed")
    expect tab.is_checked(third) and vegetarian_pots(event) == [1, 3]
    tab.click(third)
    expect tab.has_text(css("dialog"), "fewer than two pots")
  })
}
