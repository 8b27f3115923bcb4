// The organizer sets up prizes through the page.
import test_tabs { BrowserTab, css }
import server/scenarios
import ./cast { Event, taste, voting_for_prizes, with_prizes }
import ./main { play }
import ./prizes

with scenarios, test_tabs

fn add_prize(tab: BrowserTab, name: Str) {
  tab.type("New prize", name)
  tab.click("Add prize")
}

test "the organizer sets up a prize, and can open voting once it has two pots" {
  play(() => {
    Event { id, ann, .. } = with_prizes()
    tab = ann.open_tab("/cook-offs/{id}")
    tab.click("Prizes")
    add_prize(tab, " best NAME ")
    expect tab.is_visible("Another prize has that name.")
    for name in ["Hotest", "Mildest", "Oddest", "Sixth"] { add_prize(tab, name) }
    expect tab.is_visible("A cook-off can have up to 5 prizes.")
    for name in ["Mildest", "Oddest"] {
      tab.click("Delete {name}")
      tab.click("Delete prize")
    }

    tab.click("Rename Hotest")
    tab.type("Name", "Hottest")
    tab.click("Save")
    expect tab.texts(css(".prize h2")) == ["Best vegetarian", "Best name", "Hottest"]

    tab.click("Enter White in Hottest")
    tab.click("Open voting")
    expect tab.has_text(css("body"), "Enter at least two pots in “Hottest” before you open voting.")
    tab.click("Enter Mole in Hottest")
    tab.click("Open voting")
    expect tab.is_visible("Voting is open")
    expect not tab.is_visible("Add prize") and not tab.is_visible("Rename Hottest")
    expect ann.send(Server.prizes.list(id))[2].pots == [4, 5]
  })
}

test "one step enters all the pots that are listed" {
  play(() => {
    Event { id, ann, .. } = with_prizes()
    tab = ann.open_tab("/cook-offs/{id}/prizes")
    tab.click("Enter all pots in Best vegetarian")
    expect ann.send(Server.prizes.list(id))[0].pots == [1, 2, 3, 4, 5]
    expect tab.texts(css(".prize header .muted")) == ["5 pots entered", "5 pots entered"]
  })
}

test "while voting is open, the organizer takes out an unticked pot, and enters a late one" {
  play(() => {
    Event { id, ann, cy, .. } = voting_for_prizes()
    taste(cy, id, [3, 4])
    tab = ann.open_tab("/cook-offs/{id}/prizes")
    expect tab.is_disabled("Enter Three Bean in Best vegetarian")
    expect tab.is_disabled("Enter White in Best vegetarian")
    tab.click("Enter Verde in Best vegetarian")
    tab.click("Pots")
    for name in ["Late", "Later"] {
      tab.click("Add a pot")
      tab.type("Name", name)
      if name == "Late" { tab.click("Best vegetarian") }
      tab.click("Best name")
      tab.click("Save pot")
    }

    expect ann.send(Server.prizes.list(id)).map(it => copy it.pots)
      == [[1, 3, 6], [1, 2, 3, 4, 5, 6, 7]]
  })
}

test "a pot's tile and its sign list its prizes, and the sign's link is half as large again" {
  play(() => {
    event = with_prizes()
    Event { id, ann, bo, .. } = event
    event.add_prize("Hottest")
    event.enter(3, [4, 5])
    event.add_pot("Plain", [])
    expected = List.filled(3, Text("Entered in Best vegetarian Best name"))
      + List.filled(2, Text("Entered in Best name Hottest"))
    expect bo.open_tab("/cook-offs/{id}").texts(css(".pot .prizes")) == expected

    tab = ann.open_tab("/cook-offs/{id}/signs")
    expect tab.texts(css(".sign .prizes")) == expected

    // The link has a line to itself, below a line of the size that it used to have.
    both = tab.bounding_boxes(css(".sign .muted"))[0].height
    link = tab.bounding_boxes(css(".sign strong"))[0].height
    expect 1.49 < link / (both - link) < 1.51
  })
}
