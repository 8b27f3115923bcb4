// The big screen is in front of the whole room, with nobody at its keyboard.
import test_tabs { BrowserTab, css }
import server/scenarios { becomes_true, wait }
import ./cast { Event, vote, with_no_cooks }
import ./main { play }

with scenarios, test_tabs

const note = "Bland. I bet this is the boss's."

fn start_note(tab: BrowserTab) {
  tab.click(css("#pot-4 .note"))
  tab.type("Your note on White", note)
}

fn shows_verde_winning(tab: BrowserTab) -> Bool {
  tab.texts(css(".outcome .hero h2")) == ["Verde"] and tab.texts(css(".ahead")) == ["+0.50"]
}

test "a note that's unsaved at the close is offered back to its writer, and not to the room" {
  play(() => {
    event = with_no_cooks()
    Event { id, ann, bo, .. } = event
    event.open()
    vote(bo, id, [2, 3], 2)
    tab = ann.open_tab("/cook-offs/{id}/screen")
    tab.click("Chili Friday")
    start_note(tab)
    tab.click("Close voting")
    tab.click("Close and reveal")
    expect tab.has_text(css("#notices"), note)

    if each(false, true) { tab.back() } else { tab.click("Big screen") }
    expect shows_verde_winning(tab) and not tab.screen().contains("Bland")
    wait(1m)
    expect shows_verde_winning(tab) and not tab.screen().contains("Bland")

    tab.click("Chili Friday")
    expect tab.has_text(css("#notices"), note)
  })
}

test "a refusal that names someone's favorite doesn't follow them to the big screen" {
  play(() => {
    event = with_no_cooks()
    Event { id, ann, .. } = event
    event.open()
    vote(ann, id, [2, 3], 2)
    tab = ann.open_tab("/cook-offs/{id}")
    if each(false, true) { tab.set_network(:late_reply(1s)) }
    tab.click("Tried Verde")
    tab.click("Big screen")
    expect becomes_true(5s, () => tab.texts(css(".count")) == ["1 ballot in"])
    expect not tab.screen().contains("favorite")
  })
}
