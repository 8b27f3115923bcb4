// The big screen is in front of the whole room, with nobody at its keyboard.
import test_tabs { BrowserTab, css }
import server/scenarios { becomes_true, wait }
import ../share/dishes { Dish }
import ./account { joined_at, signed_in }
import ./cast {
  Event, gathered, guest, pick, taste, vegetarian, vote, with_no_cooks, with_one_cook, with_pots,
  with_prizes,
}
import ./cook_offs { Details }
import ./looks { filler, largest }
import ./main { play }
import ./organizing
import ./people
import ./pots { Entry }

with scenarios, test_tabs

// ## Keeping secrets from the room

const note = "Bland. I bet this is the boss's."

fn start_note(tab: BrowserTab) {
  tab.click(css("#pot-4 .note"))
  tab.type("Your note on White", note)
}

fn shows_verde_winning(tab: BrowserTab) -> Bool {
  tab.texts(css(".outcome .hero h2")) == ["Verde"] and tab.texts(css(".ahead")) == ["+0.50"]
}

test "a note that's unsaved at the close is offered back to its writer, and not to the room" {
  play(() => {
    event = with_no_cooks().opened()
    Event { id, ann, bo, .. } = event
    vote(bo, id, [2, 3], 2)
    tab = ann.open_tab("/cook-offs/{id}/screen")
    tab.click("Chili Friday")
    start_note(tab)
    tab.click("Close voting")
    tab.click("Close and reveal")
    expect tab.has_text(css("#notices"), note)

    if each(false, true) { tab.back() } else { tab.click("Big screen") }
    expect shows_verde_winning(tab) and not tab.screen().contains("Bland")
    wait(1m)
    expect shows_verde_winning(tab) and not tab.screen().contains("Bland")

    tab.click("Chili Friday")
    expect tab.has_text(css("#notices"), note)
  })
}

test "a refusal that names someone's favorite doesn't follow them to the big screen" {
  play(() => {
    event = with_no_cooks().opened()
    Event { id, ann, .. } = event
    vote(ann, id, [2, 3], 2)
    tab = ann.open_tab("/cook-offs/{id}")
    is_late = each(false, true)
    if is_late { tab.set_network(:late_reply(1s)) }
    tab.click("Tried Verde")
    tab.click("Big screen")
    expect becomes_true(5s, () => tab.texts(css(".count")) == ["1 ballot in"])
    expect not tab.screen().contains("favorite")

    // If she hasn't seen the refusal yet, it's waiting for her.
    tab.click("Chili Friday")
    expect tab.screen().contains("That's your favorite.") == is_late
  })
}

// What a taster can leave behind them on their ballot.
type LooseEnd = saved_note | unsaved_note | late_note | spoiled_pick | open_question | open_picks

fn leave(tab: BrowserTab, loose_end: LooseEnd) {
  match loose_end {
    :saved_note | :late_note => {
      start_note(tab)
      if loose_end is :late_note { tab.set_network(:late_request(1s)) }
      tab.click("Save")
    }
    :unsaved_note => start_note(tab)
    :spoiled_pick => {
      tab.set_network(:late_reply(1s))
      tab.click("Tried Three Bean")
    }
    :open_question => tab.click("Withdraw")
    :open_picks => tab.click("Prize picks")
  }
}

// What can take a taster's ballot off their screen.
type Upset = nothing | close | removal | end_of_session

fn Event.upset(self, upset: Upset, names: [Str]) {
  match upset {
    :nothing => {}
    :close => @close()
    :removal => for name in names { @remove(name) }
    :end_of_session => {
      admin = signed_in("admin")
      for name in names {
        admin.send(Server.people.set_disabled(people.id_of(admin, name), true))
      }
    }
  }
}

// A scene's second browser reaches the site by another name.
fn shown(tab: BrowserTab) -> Text { tab.screen().replace("//browser-2.", "//") }

// Cy and Bo go the same way, but only Cy has anything private. A refused screen counts too, since
// it's on the same TV.
test "the big screen is the same whoever opened it, whatever they did first" {
  set_time_limit(10m)
  play(() => {
    event = with_prizes().opened()
    Event { id, bo, cy, .. } = event
    vote(cy, id, [2, 3, 4], 2)
    pick(cy, id, vegetarian, 3)
    address = "/cook-offs/{id}/screen"
    tabs = [cy.open_tab(address), bo.open_tab(address)]
    for tab in tabs { tab.click("Chili Friday") }
    leave(tabs[0], each(LooseEnd.all))

    upset = each(Upset.all)
    is_upset_first = each(true, false)
    if is_upset_first {
      event.upset(upset, ["Cy", "Bo"])
      wait(500ms)
    }

    is_by_back = each(true, false)
    for tab in tabs {
      if is_by_back { tab.back() } else { tab.visit(address) }

      // This runs its queries. A page that the server drew has another sign-in form until it has.
      tab.hide()
      tab.show()
    }

    if not is_upset_first { event.upset(upset, ["Cy", "Bo"]) }
    for pause in [5s, 1m] {
      wait(pause)
      expect tabs[0].address() == address and shown(tabs[0]) == shown(tabs[1])
    }
  })
}

// ## Keeping up by itself

test "the big screen has the quietest pots first, and then the winner" {
  play(() => {
    event = with_pots().opened()
    Event { id, ann, bo, cy, .. } = event
    vote(bo, id, [3, 4], 4)
    taste(cy, id, [1, 3])
    tab = ann.open_tab("/cook-offs/{id}/screen")
    expect tab.texts(css(".count")) == ["1 ballot in"]
    expect tab.texts(css(".pot-title")) == ["2 Verde", "1 Texas Red", "4 White", "3 Three Bean"]
    expect tab.count(css(`.track [style*="width: 50%"]`)) == 2
    expect tab.count(css(`li:last-child .track [style*="width: 100%"]`)) == 1
    event.close()
    expect becomes_true(5s, () => tab.texts(css(".hero h2")) == ["White"])
  })
}

test "the big screen says when it's out of date" {
  play(() => {
    Event { id, cy, .. } = with_prizes().opened()
    tab = cy.open_tab("/cook-offs/{id}/screen")
    warning = "This page couldn't be brought up to date. It will keep trying."
    tab.set_network(:offline)
    expect becomes_true(1m, () => tab.is_visible(warning))
    tab.set_network(:ok)
    expect becomes_true(1m, () => not tab.is_visible(warning))
  })
}

const removal = "The organizer has removed you from this cook-off."

test "the big screen and the signs come back when their account is let back in, and not otherwise" {
  play(() => {
    event = with_no_cooks().opened()
    Event { id, bo, cy, .. } = event
    vote(bo, id, [2, 3], 2)
    (tv, signs) = (cy.open_tab("/cook-offs/{id}/screen"), cy.open_tab("/cook-offs/{id}/signs"))
    event.remove("Cy")
    expect becomes_true(10s, () => tv.is_visible(removal) and signs.is_visible(removal))

    is_let_back_in = each(true, false)
    if is_let_back_in {
      event.let_back_in("Cy")
      wait(10s)
      expect tv.is_visible("1 ballot in") and signs.count(css(".sign")) == 4
    }

    event.close()
    wait(10s)
    if is_let_back_in {
      expect shows_verde_winning(tv)
    } else {
      for tab in [tv, signs] {
        expect tab.texts(css("body")) == ["{removal} Go to your cook-offs"]
        expect tab.title() == "Best of What You Tasted"
      }
    }
  })
}

// ## Fitting on a TV

// Whether each match lies wholly within a TV's 1920 by 1080.
fn is_on_tv(tab: BrowserTab, selector: Str, count: Int) -> Bool {
  boxes = tab.bounding_boxes(css(selector))
  boxes.size == count and boxes.all(it => {
    it.x >= 0.0 and it.y >= 0.0 and it.x + it.width <= 1920.0 and it.y + it.height <= 1080.0
  })
}

test "the big screen shows all 40 pots, the link and the count of ballots, with no scrolling" {
  set_time_limit(2m)
  play(() => {
    event = with_one_cook().opened()
    for i in 5..=40 {
      event.add_pot("Grandma Rosalind's Five-Alarm Peanut Mole, Take {i.zero_pad(2)}", [])
    }

    vote(event.bo, event.id, [2, 3], 2)
    tab = event.ann.open_tab("/cook-offs/{event.id}/screen")
    tab.resize(1920, 1080)
    expect is_on_tv(tab, ".card", 40) and is_on_tv(tab, "html, .invitation, .count", 3)
    expect tab.texts(css(".pot-number")).size == 40 and tab.texts(css(".count")) == ["1 ballot in"]
    expect tab.texts(css(".traffic"))
      == List.filled(38, Text("0 visitors Needs visitors")) + ["1 visitor", "1 visitor"]
  })
}

// Whether each card has one match, which is wholly inside it, and tall enough to read from afar.
fn is_on_each_card(tab: BrowserTab, card: Str, part: Str) -> Bool {
  (cards, parts) = (tab.bounding_boxes(css(card)), tab.bounding_boxes(css("{card} {part}")))
  if parts.size != cards.size { return false }
  for i, inner in parts {
    outer = cards[i]
    fits = outer.x <= inner.x
      and inner.x + inner.width <= outer.x + outer.width
      and outer.y <= inner.y
      and inner.y + inner.height <= outer.y + outer.height
    if not fits or inner.height < 18.0 { return false }
  }

  true
}

test "any number of pots fits on the big screen, however long everything's name is" {
  set_time_limit(5m)
  play(() => {
    word = each("W", "Mole ", "🌶")
    ann = joined_at("ann", filler(word, 100))
    details = Details { title: filler(word, 60), description: filler(word, 200) }
    id = ann.send(Server.cook_offs.host(details))
    adding = Server.pots.add(id, Entry { dish: Dish { name: filler(word, 50) } })
    ann.send(adding)
    tab = ann.open_tab("/cook-offs/{id}/screen")
    tab.resize(1920, 1080)
    for count in 2..=40 {
      ann.send(adding)
      if count == 2 {
        ann.send(Server.organizing.open_voting(id))
        taste(ann, id, [1])
      }

      expect becomes_true(5s, () => tab.count(css(".card")) == count)
      expect is_on_tv(tab, ".card", count) and is_on_tv(tab, "html, .invitation, .count", 3)
      expect not tab.overflows_horizontally(css("html, .invitation, .traffic"))
      for part in [".pot-number", ".pot-name", ".traffic > :first-child"] {
        expect is_on_each_card(tab, ".card", part)
      }

      expect is_on_each_card(tab, ".card.quiet", ".warning")
    }
  })
}

test "with five prizes, the big screen fits all 40 pots, and then all six winners" {
  set_time_limit(3m)
  play(() => {
    event = largest(each("W", "Mole ", "🌶"))
    Event { id, ann, cy, .. } = event
    vote(cy, id, [1, 2, 3, 4, 5, 6], 6)
    for prize in 1..=5 { pick(cy, id, prize, prize) }
    tab = ann.open_tab("/cook-offs/{id}/screen")
    tab.resize(1920, 1080)
    expect is_on_tv(tab, ".card", 40) and is_on_tv(tab, "html, .invitation, .count", 3)
    for part in [".pot-number", ".pot-name", ".traffic > :first-child"] {
      expect is_on_each_card(tab, ".card", part)
    }

    expect is_on_each_card(tab, ".card.quiet", ".warning")
    expect tab.texts(css(".pick-counts strong")) == List.filled(5, Text("1 pick"))
    expect is_on_tv(tab, ".pick-counts strong", 5)

    // The counts are under their own label, and that's below every pot.
    expect tab.texts(css(".picks h2")) == ["Prize picks so far"] and is_on_tv(tab, ".picks", 1)
    label = tab.bounding_box(css(".picks h2"))
    expect tab.bounding_boxes(css(".card")).all(it => it.y + it.height < label.y)
    expect tab.bounding_boxes(css(".picks li")).all(it => it.y >= label.y + label.height)

    event.close()
    expect becomes_true(5s, () => tab.texts(css(".award .pot-number")) == ["1", "2", "3", "4", "5"])
    expect is_on_tv(tab, "html, .hero, .award", 7) and is_on_each_card(tab, ".hero", "h2")
    for part in [".prize-name", ".pot-number", ".pot-name", "p"] {
      expect is_on_each_card(tab, ".award", part)
    }

    tab.resize(360, 800)
    expect not tab.overflows_horizontally(css("html"))
    tab.visit("/cook-offs/{id}")
    expect not tab.overflows_horizontally(css("html, .award, td:has(.score)"))
  })
}

fn numbers_in(text: Str) -> List<Int> {
  text.replace(",", "").words().list().filter_map(word => word.to_int())
}

test "the closed big screen shows every winner, with any prizes, any names and any tie" {
  set_time_limit(10m)
  play(() => {
    prizes = each(0, 1, 5)
    (word, tied) = each(("W", 1), ("Mole ", 1), ("🌶", 1), ("W", 2), ("W", 8), ("W", 9), ("W", 39))

    // A tie is given by numbers, and those grow longer as pots are removed.
    removed = if tied > 2 { each(0, 100) } else { 0 }
    event = largest(word, prizes: prizes, removed: removed)
    Event { id, code, ann, .. } = event

    // Each of these pots beats the last one once in every prize, and overall unless that's swept.
    is_swept = tied > 1 and prizes == 5 and each(false, true)
    last = removed + 40
    winners = List.filled_by(tied, i => last - tied + i)
    for pot in winners {
      taster = guest("taster{pot}", code)
      vote(taster, id, [pot, last], if is_swept { last } else { pot })
      for prize in 1..=prizes { pick(taster, id, prize, pot) }
    }

    event.close()
    tab = ann.open_tab("/cook-offs/{id}/screen")
    tab.resize(1920, 1080)
    expect is_on_tv(tab, "html, .hero, .award", 2 + prizes)
    expect not tab.overflows_horizontally(css("html, .hero, .award"))
    if tied == 1 or is_swept {
      for part in ["h2", "strong", "> :last-child"] { expect is_on_each_card(tab, ".hero", part) }
      expect tab.has_text(css(".hero > :last-child"), "It has {tied} win")
    } else {
      expect is_on_each_card(tab, ".hero", ".tied")
    }

    if prizes > 0 {
      expect is_on_each_card(tab, ".award", if tied == 1 { ".pot-name" } else { ".tied" })
    }

    for shown in tab.texts(css(".tied")) { expect numbers_in(shown) == winners }
  })
}

test "the big screen's banner gives all of a tie of four, and a phone gives each one's details" {
  set_time_limit(2m)
  play(() => {
    event = gathered()
    Event { id, code, ann, .. } = event
    names: List<Text> = ["Texas Red", "Hatch Verde", "Three Bean", "White Lightning"]
    for i, name in names + ["Mole", "Rojo", "Kid", "Plain"] {
      event.add_pot(name, ["cook{i + 1}@example.com"])
    }

    event.open()
    for pot in 1..=4 { vote(guest("taster{pot}", code), id, [pot, 8], pot) }
    event.close()
    tab = ann.open_tab("/cook-offs/{id}/screen")
    tab.resize(1920, 1080)
    expect is_on_tv(tab, ".hero", 1)
    expect tab.texts(css(".hero .tied")) == ["Pots 1, 2, 3, and 4"]
    expect tab.texts(css(".ahead")) == List.filled(4, Text("+0.50"))

    tab.resize(390, 800)
    tab.visit("/cook-offs/{id}")
    figures = "It has 1 win from 1 ballot. Luck alone would have given it 0.50."
    expect tab.texts(css(".hero h2")) == names
    expect tab.texts(css(".hero strong")) == ["by cook1", "by cook2", "by cook3", "by cook4"]
    expect tab.texts(css(".hero strong + p")) == List.filled(4, Text(figures))
  })
}

test "with the longest names, the big screen's banner has room for the winner's figures" {
  set_time_limit(2m)
  play(() => {
    event = largest("Mole ", prizes: 0)
    Event { id, ann, cy, .. } = event
    vote(cy, id, [1, 2], 1)
    event.close()
    tab = ann.open_tab("/cook-offs/{id}/screen")
    tab.resize(1920, 1080)
    expect is_on_tv(tab, ".hero", 1) and is_on_each_card(tab, ".hero", "> :last-child")
    expect tab.texts(css(".hero > :last-child"))
      == ["It has 1 win from 1 ballot. Luck alone would have given it 0.50."]
  })
}
