// A realistic cook-off, to lay the screens out with. It suits screenshots by `stet eval` too.
import calls { Edit, Seen }
import test_tabs { BrowserTab, css }
import server/scenarios { becomes_true }
import ../share/dishes { Dish }
import ./account { joined_at }
import ./cast { Event, gathered, guest, pick, taste, vote, with_one_cook }
import ./cook_offs { Details }
import ./lineup { PrizeNumber }
import ./main { play }
import ./organizing
import ./pots { Entry }

const entries: List<Entry> = [
  Entry {
    dish: Dish {
      name: "Texas Red",
      ingredients: "Chuck, anchos and absolutely no beans",
      heat: :hot,
      diets: [:gluten_free],
    },
    cooks: ["bo@example.com"],
  },
  Entry {
    dish: Dish {
      name: "Hatch Verde",
      ingredients: "Pork shoulder and roasted tomatillos",
      diets: [:has_pork],
    },
    cooks: ["cy@example.com", "priya@example.com"],
  },
  Entry {
    dish: Dish { name: "Three Bean Counter", heat: :mild, diets: [:vegan, :gluten_free] },
    cooks: ["a.very.long.address.from.accounting@example.com"],
  },
  Entry {
    dish: Dish {
      name: "Grandma Rosalind's Five-Alarm Peanut Mole Surprise",
      ingredients: "Habaneros, dark chocolate, peanuts and turkey, with sour cream to put it out",
      heat: :scorching,
      diets: [:has_nuts, :has_dairy],
    },
    cooks: ["marcus@example.com"],
  },
  Entry {
    dish: Dish { name: "White Lightning", ingredients: "Chicken and cannellini", heat: :no_heat },
  },
  Entry {
    dish: Dish { name: "Cincinnati Kid", ingredients: "Cinnamon, on spaghetti", heat: :mild },
    cooks: ["ines@example.com"],
  },
]

pub fn lunchtime() -> Event {
  event = gathered()
  Event { id, code, ann, bo, cy } = event
  for entry in entries { ann.send(Server.pots.add(id, entry)) }
  event.open()
  vote(bo, id, [2, 3], 2)
  taste(cy, id, [1, 3])
  vote(guest("Priya", code), id, [1, 3, 4], 4)
  vote(guest("Marcus", code), id, [1, 2], 1)
  vote(guest("Ines", code), id, [1, 2, 3, 5], 2)
  vote(guest("Tomas", code), id, [1, 2, 6], 1)
  event
}

test "no screen is too wide for a phone or a laptop, and no score is cut off"
    with scenarios, test_tabs {
  set_time_limit(2m)
  play(() => {
    event = lunchtime()
    Event { id, ann, .. } = event
    tab = ann.open_tab("/")
    tab.resize(each(360, 1280), 800)
    screens: [Str] = ["/pots", "/prizes", "/tasters", "/screen", "/signs", ""]
    for screen in screens {
      tab.visit("/cook-offs/{id}{screen}")
      expect not tab.overflows_horizontally(css("html"))
    }

    event.close()
    tab.reload()
    expect not tab.overflows_horizontally(css("html, td:has(.score)"))
  })
}

test "the ballot's status never covers the control that Tab has reached" with scenarios, test_tabs {
  set_time_limit(2m)
  play(() => {
    event = lunchtime()
    for i in 0..15 { event.add_pot("Chili {i}", []) }

    // A notice makes the status taller.
    if each(false, true) {
      taste(event.ann, event.id, [5])
      event.name_cooks(5, ["ann@example.com"])
      event.name_cooks(5, [])
    }

    tab = event.ann.open_tab("/cook-offs/{event.id}")
    tab.resize(each(1280, 360), 720)
    tab.focus("Tried Texas Red")
    for _ in 0..40 {
      tab.press("tab")
      expect not tab.bounding_box(css(":focus")).overlaps(tab.bounding_box(css(".ballot-status")))
    }

    expect tab.is_focused("Tried Chili 14")
  })
}

test "the keyboard can find out what a button with only an icon does" with scenarios, test_tabs {
  play(() => {
    Event { id, ann, .. } = gathered()
    tab = ann.open_tab("/cook-offs/{id}")
    tab.press_in("Copy invitation link", "tab")
    expect becomes_true(1s, () => tab.texts(css("[role=tooltip]")) == ["Edit cook-off"])
  })
}

// ## The big screen

// Whether each match lies wholly within a TV's 1920 by 1080.
fn is_on_tv(tab: BrowserTab, selector: Str, count: Int) -> Bool {
  boxes = tab.bounding_boxes(css(selector))
  boxes.size == count and boxes.all(it => {
    it.x >= 0.0 and it.y >= 0.0 and it.x + it.width <= 1920.0 and it.y + it.height <= 1080.0
  })
}

test "the big screen shows all 40 pots, the link and the count of ballots, with no scrolling"
    with scenarios, test_tabs {
  set_time_limit(2m)
  play(() => {
    event = with_one_cook().opened()
    for i in 5..=40 {
      event.add_pot("Grandma Rosalind's Five-Alarm Peanut Mole, Take {i.zero_pad(2)}", [])
    }

    vote(event.bo, event.id, [2, 3], 2)
    tab = event.ann.open_tab("/cook-offs/{event.id}/screen")
    tab.resize(1920, 1080)
    expect is_on_tv(tab, ".card", 40) and is_on_tv(tab, "html, .invitation, .count", 3)
    expect tab.texts(css(".pot-number")).size == 40 and tab.texts(css(".count")) == ["1 ballot in"]
    expect tab.texts(css(".traffic"))
      == List.filled(38, Text("0 visitors Needs visitors")) + ["1 visitor", "1 visitor"]
  })
}

// Whether each card has one match, which is wholly inside it, and tall enough to read from afar.
fn is_on_each_card(tab: BrowserTab, card: Str, part: Str) -> Bool {
  (cards, parts) = (tab.bounding_boxes(css(card)), tab.bounding_boxes(css("{card} {part}")))
  if parts.size != cards.size { return false }
  for i, inner in parts {
    outer = cards[i]
    fits = outer.x <= inner.x
      and inner.x + inner.width <= outer.x + outer.width
      and outer.y <= inner.y
      and inner.y + inner.height <= outer.y + outer.height
    if not fits or inner.height < 18.0 { return false }
  }

  true
}

fn filler(word: Str, length: Int) -> Text { word.repeat(length / word.char_count()) }

test "any number of pots fits on the big screen, however long everything's name is"
    with scenarios, test_tabs {
  set_time_limit(5m)
  play(() => {
    word = each("W", "Mole ", "🌶")
    ann = joined_at("ann", filler(word, 100))
    details = Details { title: filler(word, 60), description: filler(word, 200) }
    id = ann.send(Server.cook_offs.host(details))
    adding = Server.pots.add(id, Entry { dish: Dish { name: filler(word, 50) } })
    ann.send(adding)
    tab = ann.open_tab("/cook-offs/{id}/screen")
    tab.resize(1920, 1080)
    for count in 2..=40 {
      ann.send(adding)
      if count == 2 {
        ann.send(Server.organizing.open_voting(id))
        taste(ann, id, [1])
      }

      expect becomes_true(5s, () => tab.count(css(".card")) == count)
      expect is_on_tv(tab, ".card", count) and is_on_tv(tab, "html, .invitation, .count", 3)
      expect not tab.overflows_horizontally(css("html, .invitation, .traffic"))
      for part in [".pot-number", ".pot-name", ".traffic > :first-child"] {
        expect is_on_each_card(tab, ".card", part)
      }

      expect is_on_each_card(tab, ".card.quiet", ".warning")
    }
  })
}

// ## Prizes

// Voting is open on 40 pots, all entered in every prize. Each has the longest name, made of `word`.
// Their numbers follow those of the `removed` pots.
pub fn largest(word: Str, prizes: Int = 5, removed: Int = 0) -> Event {
  event = gathered()
  for _ in 0..removed {
    event.add_pot("Gone", [])
    gone = Seen.of(event.ann.send(Server.pots.list(event.id))[0])
    event.ann.send(Server.pots.remove(event.id, gone))
  }

  details = copy event.ann.send(Server.cook_offs.overview(event.id)).details
  longest = Details { title: filler(word, 60), description: filler(word, 200) }
  _ = event.ann.send(Server.organizing.describe(event.id, Edit.of(details, longest)))
  entered = List.filled_by(prizes, i => PrizeNumber(i + 1))
  for number in entered {
    event.add_prize("{number}{filler(word, 40)}".first_chars(40))
  }

  cooks = List.filled_by(8, i => Text("a.very.long.address.from.accounting.{i}@example.com"))
  entry = Entry { dish: Dish { name: filler(word, 50) }, cooks }
  for _ in 0..40 { event.ann.send(Server.pots.add(event.id, entry, entered)) }

  event.opened()
}

test "on a phone, the picks are one tap away, and offer just the pots that were ticked"
    with scenarios, test_tabs {
  set_time_limit(3m)
  play(() => {
    Event { id, ann, cy, .. } = largest(each("W", "Mole "))
    vote(cy, id, [40, 7, 22], 7)
    pick(cy, id, 5, 40)
    tab = cy.open_tab("/cook-offs/{id}")
    tab.resize(390, 800)
    button = tab.bounding_box("Prize picks")
    expect button.y >= 0.0 and button.y + button.height <= 800.0
    tab.click("Prize picks")
    for prize in 1..=5 {
      offered = tab.texts(css(".prize-pick:nth-of-type({prize}) option"))
      expect offered.map(it => Text(it.cut(' ').0)) == ["No", "7", "22", "40"]
    }

    expect not tab.overflows_horizontally(css("html, dialog, .pot"))

    host = ann.open_tab("/")
    host.resize(360, 800)
    screens: [Str] = ["/prizes", "/screen", "/signs"]
    for screen in screens {
      host.visit("/cook-offs/{id}{screen}")
      expect not host.overflows_horizontally(css("html, .sign"))
    }
  })
}

test "with prizes too, the ballot's status covers neither the focus nor a refusal"
    with scenarios, test_tabs {
  set_time_limit(3m)
  play(() => {
    event = largest("Mole ")
    Event { id, cy, .. } = event
    vote(cy, id, [1, 2, 3], 1)
    (has_notice, has_lost_picks) = each((false, false), (true, false), (false, true))
    if has_notice { event.name_cooks(3, ["cy@example.com"]) }
    for prize in 1..=5 {
      if not has_lost_picks { break }
      pick(cy, id, prize, 1)
      event.take_out(prize, 3)
    }

    tab = cy.open_tab("/cook-offs/{id}")
    tab.resize(360, 720)
    tab.focus(css("#pot-1 input"))
    for _ in 0..20 {
      tab.press("tab")
      expect not tab.bounding_box(css(":focus")).overlaps(tab.bounding_box(css(".ballot-status")))
    }

    // That leaves too few ticks for a favorite, or else would spoil the ballot.
    tab.click(css("#pot-1 input"))
    if has_notice { tab.click(css("#pot-2 .choices button")) }
    expect not tab.bounding_box(css("#notices")).overlaps(tab.bounding_box(css(".ballot-status")))
  })
}

test "with five prizes, the big screen fits all 40 pots, and then all six winners"
    with scenarios, test_tabs {
  set_time_limit(3m)
  play(() => {
    event = largest(each("W", "Mole ", "🌶"))
    Event { id, ann, cy, .. } = event
    vote(cy, id, [1, 2, 3, 4, 5, 6], 6)
    for prize in 1..=5 { pick(cy, id, prize, prize) }
    tab = ann.open_tab("/cook-offs/{id}/screen")
    tab.resize(1920, 1080)
    expect is_on_tv(tab, ".card", 40) and is_on_tv(tab, "html, .invitation, .count", 3)
    for part in [".pot-number", ".pot-name", ".traffic > :first-child"] {
      expect is_on_each_card(tab, ".card", part)
    }

    expect is_on_each_card(tab, ".card.quiet", ".warning")
    expect tab.texts(css(".pick-counts strong")) == List.filled(5, Text("1 pick"))
    expect is_on_tv(tab, ".pick-counts strong", 5)

    // The counts are under their own label, and that's below every pot.
    expect tab.texts(css(".picks h2")) == ["Prize picks so far"] and is_on_tv(tab, ".picks", 1)
    label = tab.bounding_box(css(".picks h2"))
    expect tab.bounding_boxes(css(".card")).all(it => it.y + it.height < label.y)
    expect tab.bounding_boxes(css(".picks li")).all(it => it.y >= label.y + label.height)

    event.close()
    expect becomes_true(5s, () => tab.texts(css(".award .pot-number")) == ["1", "2", "3", "4", "5"])
    expect is_on_tv(tab, "html, .hero, .award", 7) and is_on_each_card(tab, ".hero", "h2")
    for part in [".prize-name", ".pot-number", ".pot-name", "p"] {
      expect is_on_each_card(tab, ".award", part)
    }

    tab.resize(360, 800)
    expect not tab.overflows_horizontally(css("html"))
    tab.visit("/cook-offs/{id}")
    expect not tab.overflows_horizontally(css("html, .award, td:has(.score)"))
  })
}

fn numbers_in(text: Str) -> List<Int> {
  text.replace(",", "").words().list().filter_map(word => word.to_int())
}

test "the closed big screen shows every winner, with any prizes, any names and any tie"
    with scenarios, test_tabs {
  set_time_limit(10m)
  play(() => {
    prizes = each(0, 1, 5)
    (word, tied) = each(("W", 1), ("Mole ", 1), ("🌶", 1), ("W", 2), ("W", 8), ("W", 9), ("W", 39))

    // A tie is given by numbers, and those grow longer as pots are removed.
    removed = if tied > 2 { each(0, 100) } else { 0 }
    event = largest(word, prizes: prizes, removed: removed)
    Event { id, code, ann, .. } = event

    // Each of these pots beats the last one once in every prize, and overall unless that's swept.
    is_swept = tied > 1 and prizes == 5 and each(false, true)
    last = removed + 40
    winners = List.filled_by(tied, i => last - tied + i)
    for pot in winners {
      taster = guest("taster{pot}", code)
      vote(taster, id, [pot, last], if is_swept { last } else { pot })
      for prize in 1..=prizes { pick(taster, id, prize, pot) }
    }

    event.close()
    tab = ann.open_tab("/cook-offs/{id}/screen")
    tab.resize(1920, 1080)
    expect is_on_tv(tab, "html, .hero, .award", 2 + prizes)
    expect not tab.overflows_horizontally(css("html, .hero, .award"))
    if tied == 1 or is_swept {
      for part in ["h2", "strong", "> :last-child"] { expect is_on_each_card(tab, ".hero", part) }
      expect tab.has_text(css(".hero > :last-child"), "It has {tied} win")
    } else {
      expect is_on_each_card(tab, ".hero", ".tied")
    }

    if prizes > 0 {
      expect is_on_each_card(tab, ".award", if tied == 1 { ".pot-name" } else { ".tied" })
    }

    for shown in tab.texts(css(".tied")) { expect numbers_in(shown) == winners }
  })
}

// ## The winners, with no prizes

test "the big screen's banner gives all of a tie of four, and a phone gives each one's details"
    with scenarios, test_tabs {
  set_time_limit(2m)
  play(() => {
    event = gathered()
    Event { id, code, ann, .. } = event
    names: List<Text> = ["Texas Red", "Hatch Verde", "Three Bean", "White Lightning"]
    for i, name in names + ["Mole", "Rojo", "Kid", "Plain"] {
      event.add_pot(name, ["cook{i + 1}@example.com"])
    }

    event.open()
    for pot in 1..=4 { vote(guest("taster{pot}", code), id, [pot, 8], pot) }
    event.close()
    tab = ann.open_tab("/cook-offs/{id}/screen")
    tab.resize(1920, 1080)
    expect is_on_tv(tab, ".hero", 1)
    expect tab.texts(css(".hero .tied")) == ["Pots 1, 2, 3, and 4"]
    expect tab.texts(css(".ahead")) == List.filled(4, Text("+0.50"))

    tab.resize(390, 800)
    tab.visit("/cook-offs/{id}")
    figures = "It has 1 win from 1 ballot. Luck alone would have given it 0.50."
    expect tab.texts(css(".hero h2")) == names
    expect tab.texts(css(".hero strong")) == ["by cook1", "by cook2", "by cook3", "by cook4"]
    expect tab.texts(css(".hero strong + p")) == List.filled(4, Text(figures))
  })
}

test "with the longest names, the big screen's banner has room for the winner's figures"
    with scenarios, test_tabs {
  set_time_limit(2m)
  play(() => {
    event = largest("Mole ", prizes: 0)
    Event { id, ann, cy, .. } = event
    vote(cy, id, [1, 2], 1)
    event.close()
    tab = ann.open_tab("/cook-offs/{id}/screen")
    tab.resize(1920, 1080)
    expect is_on_tv(tab, ".hero", 1) and is_on_each_card(tab, ".hero", "> :last-child")
    expect tab.texts(css(".hero > :last-child"))
      == ["It has 1 win from 1 ballot. Luck alone would have given it 0.50."]
  })
}
