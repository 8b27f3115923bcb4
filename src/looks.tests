// Sample cook-offs, a realistic one and the largest, and tests of how the screens are laid out with
// them. They suit screenshots by `stet eval` too. The big screen's tests are in big_screen.tests.
import calls { Edit, Seen }
import test_tabs { css }
import server/scenarios { becomes_true }
import ../share/dishes { Dish }
import ./cast { Event, gathered, guest, pick, taste, vote }
import ./cook_offs { Details }
import ./lineup { PrizeNumber }
import ./main { play }
import ./organizing
import ./pots { Entry }

const entries: List<Entry> = [
  Entry {
    dish: Dish {
      name: "Texas Red",
      ingredients: "Chuck, anchos and absolutely no beans",
      heat: :hot,
      diets: [:gluten_free],
    },
    cooks: ["bo@example.com"],
  },
  Entry {
    dish: Dish {
      name: "Hatch Verde",
      ingredients: "Pork shoulder and roasted tomatillos",
      diets: [:has_pork],
    },
    cooks: ["cy@example.com", "priya@example.com"],
  },
  Entry {
    dish: Dish { name: "Three Bean Counter", heat: :mild, diets: [:vegan, :gluten_free] },
    cooks: ["a.very.long.address.from.accounting@example.com"],
  },
  Entry {
    dish: Dish {
      name: "Grandma Rosalind's Five-Alarm Peanut Mole Surprise",
      ingredients: "Habaneros, dark chocolate, peanuts and turkey, with sour cream to put it out",
      heat: :scorching,
      diets: [:has_nuts, :has_dairy],
    },
    cooks: ["marcus@example.com"],
  },
  Entry {
    dish: Dish { name: "White Lightning", ingredients: "Chicken and cannellini", heat: :no_heat },
  },
  Entry {
    dish: Dish { name: "Cincinnati Kid", ingredients: "Cinnamon, on spaghetti", heat: :mild },
    cooks: ["ines@example.com"],
  },
]

pub fn lunchtime() -> Event {
  event = gathered()
  Event { id, code, ann, bo, cy } = event
  for entry in entries { ann.send(Server.pots.add(id, entry)) }
  event.open()
  vote(bo, id, [2, 3], 2)
  taste(cy, id, [1, 3])
  vote(guest("Priya", code), id, [1, 3, 4], 4)
  vote(guest("Marcus", code), id, [1, 2], 1)
  vote(guest("Ines", code), id, [1, 2, 3, 5], 2)
  vote(guest("Tomas", code), id, [1, 2, 6], 1)
  event
}

pub fn filler(word: Str, length: Int) -> Text { word.repeat(length / word.char_count()) }

// Voting is open on 40 pots, all entered in every prize. Each has the longest name, made of `word`.
// Their numbers follow those of the `removed` pots.
pub fn largest(word: Str, prizes: Int = 5, removed: Int = 0) -> Event {
  event = gathered()
  for _ in 0..removed {
    event.add_pot("Gone", [])
    gone = Seen.of(event.ann.send(Server.pots.list(event.id))[0])
    event.ann.send(Server.pots.remove(event.id, gone))
  }

  details = copy event.ann.send(Server.cook_offs.overview(event.id)).details
  longest = Details { title: filler(word, 60), description: filler(word, 200) }
  _ = event.ann.send(Server.organizing.describe(event.id, Edit.of(details, longest)))
  entered = List.filled_by(prizes, i => PrizeNumber(i + 1))
  for number in entered {
    event.add_prize("{number}{filler(word, 40)}".first_chars(40))
  }

  cooks = List.filled_by(8, i => Text("a.very.long.address.from.accounting.{i}@example.com"))
  entry = Entry { dish: Dish { name: filler(word, 50) }, cooks }
  for _ in 0..40 { event.ann.send(Server.pots.add(event.id, entry, entered)) }

  event.opened()
}

// ## The layout

test "no screen is too wide for a phone or a laptop, and no score is cut off"
    with scenarios, test_tabs {
  set_time_limit(2m)
  play(() => {
    event = lunchtime()
    Event { id, ann, .. } = event
    tab = ann.open_tab("/")
    tab.resize(each(360, 1280), 800)
    screens: [Str] = ["/pots", "/prizes", "/tasters", "/screen", "/signs", ""]
    for screen in screens {
      tab.visit("/cook-offs/{id}{screen}")
      expect not tab.overflows_horizontally(css("html"))
    }

    event.close()
    tab.reload()
    expect not tab.overflows_horizontally(css("html, td:has(.score)"))
  })
}

test "the ballot's status never covers the control that Tab has reached" with scenarios, test_tabs {
  set_time_limit(2m)
  play(() => {
    event = lunchtime()
    for i in 0..15 { event.add_pot("Chili {i}", []) }

    // A notice makes the status taller.
    if each(false, true) {
      taste(event.ann, event.id, [5])
      event.name_cooks(5, ["ann@example.com"])
      event.name_cooks(5, [])
    }

    tab = event.ann.open_tab("/cook-offs/{event.id}")
    tab.resize(each(1280, 360), 720)
    tab.focus("Tried Texas Red")
    for _ in 0..40 {
      tab.press("tab")
      expect not tab.bounding_box(css(":focus")).overlaps(tab.bounding_box(css(".ballot-status")))
    }

    expect tab.is_focused("Tried Chili 14")
  })
}

test "the keyboard can find out what a button with only an icon does" with scenarios, test_tabs {
  play(() => {
    Event { id, ann, .. } = gathered()
    tab = ann.open_tab("/cook-offs/{id}")
    tab.press_in("Copy invitation link", "tab")
    expect becomes_true(1s, () => tab.texts(css("[role=tooltip]")) == ["Edit cook-off"])
  })
}

test "on a phone, the picks are one tap away, and offer just the pots that were ticked"
    with scenarios, test_tabs {
  set_time_limit(3m)
  play(() => {
    Event { id, ann, cy, .. } = largest(each("W", "Mole "))
    vote(cy, id, [40, 7, 22], 7)
    pick(cy, id, 5, 40)
    tab = cy.open_tab("/cook-offs/{id}")
    tab.resize(390, 800)
    button = tab.bounding_box("Prize picks")
    expect button.y >= 0.0 and button.y + button.height <= 800.0
    tab.click("Prize picks")
    for prize in 1..=5 {
      offered = tab.texts(css(".prize-pick:nth-of-type({prize}) option"))
      expect offered.map(it => Text(it.cut(' ').0)) == ["No", "7", "22", "40"]
    }

    expect not tab.overflows_horizontally(css("html, dialog, .pot"))

    host = ann.open_tab("/")
    host.resize(360, 800)
    screens: [Str] = ["/prizes", "/screen", "/signs"]
    for screen in screens {
      host.visit("/cook-offs/{id}{screen}")
      expect not host.overflows_horizontally(css("html, .sign"))
    }
  })
}

test "with prizes too, the ballot's status covers neither the focus nor a refusal"
    with scenarios, test_tabs {
  set_time_limit(3m)
  play(() => {
    event = largest("Mole ")
    Event { id, cy, .. } = event
    vote(cy, id, [1, 2, 3], 1)
    (has_notice, has_lost_picks) = each((false, false), (true, false), (false, true))
    if has_notice { event.name_cooks(3, ["cy@example.com"]) }
    for prize in 1..=5 {
      if not has_lost_picks { break }
      pick(cy, id, prize, 1)
      event.take_out(prize, 3)
    }

    tab = cy.open_tab("/cook-offs/{id}")
    tab.resize(360, 720)
    tab.focus(css("#pot-1 input"))
    for _ in 0..20 {
      tab.press("tab")
      expect not tab.bounding_box(css(":focus")).overlaps(tab.bounding_box(css(".ballot-status")))
    }

    // That leaves too few ticks for a favorite, or else would spoil the ballot.
    tab.click(css("#pot-1 input"))
    if has_notice { tab.click(css("#pot-2 .choices button")) }
    expect not tab.bounding_box(css("#notices")).overlaps(tab.bounding_box(css(".ballot-status")))
  })
}
