// What a taster is told when the organizer takes something off their card.
import calls { Edit }
import tasks
import test_tabs { css }
import server/scenarios { TestClient, becomes_true, kill, start }
import ./cast { Event, card_of, taste, vote, with_one_cook, with_pots }
import ./main { play }
import ./pots { Entry }
import ./voting

with scenarios, test_tabs

const of_removal: Text =
  "The organizer removed you and let you back in. Any vote of yours was thrown away."

fn of_cooking(pot: Int) -> Text {
  "You were named as a cook of pot {pot}, so you lost your tick on it, and any favorite."
}

// The notices on the taster's ballot, or with their standings.
fn notices(taster: TestClient, id: Str) -> List<Text> {
  tab = taster.open_tab("/cook-offs/{id}")
  shown = tab.texts(css(".loss"))
  tab.close()
  shown
}

test "someone who's removed and let back in is told so, until they choose a favorite" {
  play(() => {
    event = with_one_cook().opened()
    Event { id, cy, .. } = event
    vote(cy, id, [1, 2, 3], 1)
    event.remove("Cy")
    event.let_back_in("Cy")
    expect card_of(cy, id) == ([], none) and notices(cy, id) == [of_removal]
    kill()
    start([])
    expect notices(cy, id) == [of_removal]
    taste(cy, id, [2, 3])
    expect notices(cy, id) == [of_removal]
    cy.send(Server.voting.pick_favorite(id, 3))
    expect notices(cy, id).is_empty()
    cy.send(Server.voting.withdraw(id))
    expect notices(cy, id).is_empty()
  })
}

test "someone who's still removed is told so, in place of their ballot and the standings" {
  play(() => {
    event = with_one_cook().opened()
    Event { id, cy, .. } = event
    vote(cy, id, [1, 2], 1)
    (tab, why) =
      (cy.open_tab("/cook-offs/{id}"), "The organizer has removed you from this cook-off.")
    event.remove("Cy")
    expect becomes_true(5s, () => tab.is_visible(why))
    event.close()
    tab.reload()
    expect tab.is_visible(why)
  })
}

test "someone who loses a tick as a cook is told which pot, even after that's undone" {
  play(() => {
    event = with_one_cook().opened()
    Event { id, bo, cy, .. } = event
    taste(cy, id, [2, 3])
    event.name_cooks(2, ["bo@example.com", "cy@example.com"])
    event.name_cooks(2, [])
    expect card_of(cy, id) == ([3], none) and notices(cy, id) == [of_cooking(2)]
    expect notices(bo, id).is_empty()
  })
}

test "if voting closes first, the notice is with that taster's standings, and nobody else's" {
  play(() => {
    event = with_one_cook().opened()
    Event { id, ann, bo, cy, .. } = event
    vote(bo, id, [2, 3], 2)
    vote(cy, id, [1, 2, 3], 1)
    event.remove("Cy")
    event.let_back_in("Cy")
    event.close()
    expect cy.open_tab("/cook-offs/{id}").texts(css("tbody tr:has(.place)")) == [
      "1 2 Verde 1 1 0.50 +0.50",
      "tied 2 1 Texas Red by Bo On no ballot 0 0 0.00 0.00",
      "tied 2 4 White On no ballot 0 0 0.00 0.00",
      "4 3 Three Bean 1 0 0.50 −0.50",
    ]

    expect notices(cy, id) == [of_removal]
    expect notices(ann, id).is_empty() and notices(bo, id).is_empty()
    expect not cy.open_tab("/cook-offs/{id}/screen").has_text(css("body"), "removed you")
  })
}

test "only the latest notice is shown, and withdrawing doesn't clear it" {
  play(() => {
    event = with_one_cook().opened()
    Event { id, cy, .. } = event
    vote(cy, id, [2, 3, 4], 4)
    for pot in [3, 2] { event.name_cooks(pot, ["cy@example.com"]) }
    cy.send(Server.voting.withdraw(id))
    expect notices(cy, id) == [of_cooking(2)]
    event.remove("Cy")
    event.let_back_in("Cy")
    expect notices(cy, id) == [of_removal]
    taste(cy, id, [4])
    event.name_cooks(4, ["cy@example.com"])
    expect notices(cy, id) == [of_cooking(4)]
  })
}

test "someone who was removed before voting opened had no vote to lose, and has no notice" {
  play(() => {
    event = with_pots()
    Event { id, cy, .. } = event
    event.remove("Cy")
    event.open()
    if each(false, true) { event.remove("Cy") }
    event.let_back_in("Cy")
    expect notices(cy, id).is_empty()
    event.remove("Cy")
    event.let_back_in("Cy")
    expect notices(cy, id) == [of_removal]
  })
}

test "a tick that races its taster's being named as the cook is refused, or else explained" {
  play(() => {
    Event { id, ann, cy, .. } = with_one_cook().opened()
    verde = copy ann.send(Server.pots.list(id))[1].entry
    naming = Server.pots.change(id, 2, Edit.of(verde, Entry { ..verde, cooks: ["cy@example.com"] }))
    simulate(only: [], () => {
      (tick, named) = tasks.all(
        () => cy.post_call(Server.voting.set_tried(id, 2, true)),
        () => ann.post_call(naming),
      )
      notice = copy cy.send(Server.voting.sheet(id)).notice
      expect named.status() == 200 and card_of(cy, id) == ([], none)
      if tick.status() == 200 {
        expect notice == :named_cook(2)
      } else {
        expect tick.status() == 403 and notice is none
      }
    })
  })
}
