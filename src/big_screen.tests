// The big screen is in front of the whole room, with nobody at its keyboard.
import test_tabs { BrowserTab, css }
import server/scenarios { becomes_true, wait }
import ./account { signed_in }
import ./cast { Event, pick, vegetarian, vote, with_no_cooks, with_prizes }
import ./main { play }
import ./people

with scenarios, test_tabs

const note = "Bland. I bet this is the boss's."

fn start_note(tab: BrowserTab) {
  tab.click(css("#pot-4 .note"))
  tab.type("Your note on White", note)
}

fn shows_verde_winning(tab: BrowserTab) -> Bool {
  tab.texts(css(".outcome .hero h2")) == ["Verde"] and tab.texts(css(".ahead")) == ["+0.50"]
}

test "a note that's unsaved at the close is offered back to its writer, and not to the room" {
  play(() => {
    event = with_no_cooks().opened()
    Event { id, ann, bo, .. } = event
    vote(bo, id, [2, 3], 2)
    tab = ann.open_tab("/cook-offs/{id}/screen")
    tab.click("Chili Friday")
    start_note(tab)
    tab.click("Close voting")
    tab.click("Close and reveal")
    expect tab.has_text(css("#notices"), note)

    if each(false, true) { tab.back() } else { tab.click("Big screen") }
    expect shows_verde_winning(tab) and not tab.screen().contains("Bland")
    wait(1m)
    expect shows_verde_winning(tab) and not tab.screen().contains("Bland")

    tab.click("Chili Friday")
    expect tab.has_text(css("#notices"), note)
  })
}

test "a refusal that names someone's favorite doesn't follow them to the big screen" {
  play(() => {
    event = with_no_cooks().opened()
    Event { id, ann, .. } = event
    vote(ann, id, [2, 3], 2)
    tab = ann.open_tab("/cook-offs/{id}")
    is_late = each(false, true)
    if is_late { tab.set_network(:late_reply(1s)) }
    tab.click("Tried Verde")
    tab.click("Big screen")
    expect becomes_true(5s, () => tab.texts(css(".count")) == ["1 ballot in"])
    expect not tab.screen().contains("favorite")

    // If she hasn't seen the refusal yet, it's waiting for her.
    tab.click("Chili Friday")
    expect tab.screen().contains("That's your favorite.") == is_late
  })
}

// What a taster can leave behind them on their ballot.
type LooseEnd = saved_note | unsaved_note | late_note | spoiled_pick | open_question | open_picks

fn leave(tab: BrowserTab, loose_end: LooseEnd) {
  match loose_end {
    :saved_note | :late_note => {
      start_note(tab)
      if loose_end is :late_note { tab.set_network(:late_request(1s)) }
      tab.click("Save")
    }
    :unsaved_note => start_note(tab)
    :spoiled_pick => {
      tab.set_network(:late_reply(1s))
      tab.click("Tried Three Bean")
    }
    :open_question => tab.click("Withdraw")
    :open_picks => tab.click("Prize picks")
  }
}

// What can take a taster's ballot off their screen.
type Upset = nothing | close | removal | end_of_session

fn Event.upset(self, upset: Upset, names: [Str]) {
  match upset {
    :nothing => {}
    :close => @close()
    :removal => for name in names { @remove(name) }
    :end_of_session => {
      admin = signed_in("admin")
      for name in names {
        admin.send(Server.people.set_disabled(people.id_of(admin, name), true))
      }
    }
  }
}

// A scene's second browser reaches the site by another name.
fn shown(tab: BrowserTab) -> Text { tab.screen().replace("//browser-2.", "//") }

// Cy and Bo go the same way, but only Cy has anything private. A refused screen counts too, since
// it's on the same TV.
test "the big screen is the same whoever opened it, whatever they did first" {
  set_time_limit(10m)
  play(() => {
    event = with_prizes().opened()
    Event { id, bo, cy, .. } = event
    vote(cy, id, [2, 3, 4], 2)
    pick(cy, id, vegetarian, 3)
    address = "/cook-offs/{id}/screen"
    tabs = [cy.open_tab(address), bo.open_tab(address)]
    for tab in tabs { tab.click("Chili Friday") }
    leave(tabs[0], each(LooseEnd.all))

    upset = each(Upset.all)
    is_upset_first = each(true, false)
    if is_upset_first {
      event.upset(upset, ["Cy", "Bo"])
      wait(500ms)
    }

    is_by_back = each(true, false)
    for tab in tabs {
      if is_by_back { tab.back() } else { tab.visit(address) }

      // This runs its queries. A page that the server drew has another sign-in form until it has.
      tab.hide()
      tab.show()
    }

    if not is_upset_first { event.upset(upset, ["Cy", "Bo"]) }
    for pause in [5s, 1m] {
      wait(pause)
      expect tabs[0].address() == address and shown(tabs[0]) == shown(tabs[1])
    }
  })
}

test "the big screen says when it's out of date" {
  play(() => {
    Event { id, cy, .. } = with_prizes().opened()
    tab = cy.open_tab("/cook-offs/{id}/screen")
    warning = "This page couldn't be brought up to date. It will keep trying."
    tab.set_network(:offline)
    expect becomes_true(1m, () => tab.is_visible(warning))
    tab.set_network(:ok)
    expect becomes_true(1m, () => not tab.is_visible(warning))
  })
}

const removal = "The organizer has removed you from this cook-off."

test "the big screen and the signs come back when their account is let back in, and not otherwise" {
  play(() => {
    event = with_no_cooks().opened()
    Event { id, bo, cy, .. } = event
    vote(bo, id, [2, 3], 2)
    (tv, signs) = (cy.open_tab("/cook-offs/{id}/screen"), cy.open_tab("/cook-offs/{id}/signs"))
    event.remove("Cy")
    expect becomes_true(10s, () => tv.is_visible(removal) and signs.is_visible(removal))

    is_let_back_in = each(true, false)
    if is_let_back_in {
      event.let_back_in("Cy")
      wait(10s)
      expect tv.is_visible("1 ballot in") and signs.count(css(".sign")) == 4
    }

    event.close()
    wait(10s)
    if is_let_back_in {
      expect shows_verde_winning(tv)
    } else {
      for tab in [tv, signs] {
        expect tab.texts(css("body")) == ["{removal} Go to your cook-offs"]
        expect tab.title() == "Best of What You Tasted"
      }
    }
  })
}
