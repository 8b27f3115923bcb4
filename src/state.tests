// These tests break each rule on purpose. The mutations never do, so nothing else would notice if
// a rule were weakened or removed.
import ./lineup { PrizeName }

fn address_of(name: Str) -> Email {
  Email.read("{name}@example.com") else panic("that's an address")
}

fn chili(phase: Phase, organizer_id: Str = "ann") -> CookOff {
  CookOff { organizer_id, code: "CODE", title: "Chili", description: "", phase }
}

fn pot_by(cook: Str) -> Pot {
  Pot { dish: Dish { name: "Verde" }, cooks: [address_of(cook)] }
}

// Ann organizes a cook-off, in which she cooked pot 1, Bo pot 2 and Cy pot 3. She and Bo have
// voted.
fn sample(phase: Phase) -> State {
  var db = State {}
  db.cook_offs.insert("chili", chili(phase))
  for i, name in ["ann", "bo", "cy"] {
    db.tasters.insert(("chili", name), Taster { email: address_of(name) })
    db.pots.insert(("chili", i + 1), pot_by(name))
  }

  vote(edit db, "ann", [2, 3], 2)
  vote(edit db, "bo", [1, 3], 3)
  db
}

// Returns whether the rules let `user_id` make this edit to the sample.
fn is_allowed(
  user_id: Str,
  phase: Phase = :voting,
  role: Int = 0,
  make_edit: fn(edit State),
) -> Bool {
  broken_rule(user_id, phase, role, make_edit) is none
}

// The first rule that the edit breaks, for an edit that a later rule would refuse too.
fn broken_rule(
  user_id: Str,
  phase: Phase = :voting,
  role: Int = 0,
  make_edit: fn(edit State),
) -> Text? {
  rule_broken_from(sample(phase), user_id, role, make_edit)
}

fn rule_broken_from(
  before: State,
  user_id: Str,
  role: Int = 0,
  make_edit: fn(edit State),
) -> Text? {
  var after = copy before, tx = saved_state.fake_tx(user_id, Moment.epoch(), role)
  make_edit(edit after)
  saved_state.run_rules(before, after, edit tx)
  tx.broken_rule.map(rule => "{rule}")
}

test "only staff can set someone else's name" {
  expect is_allowed("ann", db => db.names.put("ann", "Ann"))
  expect not is_allowed("bo", db => db.names.put("ann", "Ann"))
  expect is_allowed("bo", role: Role.staff.rank(), db => db.names.put("ann", "Ann"))
}

test "only its organizer changes a cook-off or its pots" {
  expect not is_allowed("bo", db => db.cook_offs.put("chili", chili(:closed)))
  expect not is_allowed(each("ann", "bo"), db => db.cook_offs.put("chili", chili(:voting, "bo")))
  expect is_allowed("ann", db => db.pots.put(("chili", 4), pot_by("di")))
  expect not is_allowed("bo", db => db.pots.put(("chili", 4), pot_by("di")))
}

test "tasters join by themselves" {
  di = Taster { email: address_of("di") }
  expect is_allowed("di", db => db.tasters.put(("chili", "di"), di))
  expect not is_allowed("ann", db => db.tasters.put(("chili", "di"), di))
  expect not is_allowed(each("ann", "cy"), db => db.tasters.put(("chili", "cy"), di))
  expect not is_allowed("bo", db => db.tasters.remove(("chili", "cy")))
}

test "no address with a +tag joins a cook-off" {
  tagged = Taster { email: address_of("bo+2") }
  expect broken_rule("di", db => db.tasters.put(("chili", "di"), tagged))
    == "no address with a +tag joins or hosts a cook-off"
}

test "a newly named cook's address is a taster's, or one that can join" {
  (is_saved, is_taster, is_removed) = (each(false, true), each(false, true), each(false, true))
  var before = sample(:voting)
  tagged = Taster { email: address_of("di+chili"), is_removed }
  before.tasters.put((if is_taster { "chili" } else { "pie" }, "di"), tagged)
  before.pots.put(("chili", if is_saved { 4 } else { 5 }), pot_by("di+chili"))
  renamed = Pot { ..pot_by("di+chili"), dish: Dish { name: "Rojo" } }
  broken = rule_broken_from(before, "ann", db => db.pots.put(("chili", 4), renamed))
  if is_saved or (is_taster and not is_removed) {
    expect broken is none
  } else {
    expect broken
      == "a newly named cook's address is a taster's, or has no +tag to keep it from joining"
  }
}

test "only the organizer removes a taster, whose card has to go too" {
  removed = Taster { email: address_of("cy"), is_removed: true }
  expect is_allowed("ann", db => db.tasters.put(("chili", "cy"), removed))
  expect not is_allowed("bo", db => db.tasters.put(("chili", "cy"), removed))
  with_card = Taster { email: address_of("bo"), is_removed: true }
  expect not is_allowed("ann", db => db.tasters.put(("chili", "bo"), with_card))
}

test "no pot or taster is added to a full cook-off" {
  rule = "no pot or taster is added to a full cook-off"
  extra = each(0, 1)
  by_pots = broken_rule("ann", db => {
    for number in 4..=40 + extra { db.pots.put(("chili", number), pot_by("di")) }
  })

  var before = sample(:voting), tx = saved_state.fake_tx("di", Moment.epoch(), 0)
  for i in 4..500 + extra {
    before.tasters.put(("chili", "t{i}"), Taster { email: address_of("t{i}") })
  }

  var after = copy before
  after.tasters.put(("chili", "di"), Taster { email: address_of("di") })
  saved_state.run_rules(before, after, edit tx)
  if extra == 0 {
    expect by_pots is none and tx.broken_rule is none
  } else {
    expect by_pots == rule and tx.broken_rule.map(name => "{name}") == rule
  }
}

test "a removed taster has no place, and needs one to come back" {
  (others, who) = (each(499, 500), each("di", "ed"))
  var before = sample(:voting)
  for i in 3..others {
    before.tasters.put(("chili", "t{i}"), Taster { email: address_of("t{i}") })
  }

  out = Taster { email: address_of("ed"), is_removed: true, was_removed_in_setup: true }
  before.tasters.put(("chili", "ed"), out)
  broken = rule_broken_from(before, if who == "ed" { "ann" } else { "di" }, db => {
    db.tasters.put(("chili", who), Taster { email: address_of(who) })
  })

  if others == 499 {
    expect broken is none
  } else {
    expect broken == "no pot or taster is added to a full cook-off"
  }
}

test "one account can only save so much" {
  rule = "one account can only save so much"
  expect broken_rule("bo", db => db.notes.put(("chili", 9, "bo"), Private<Blurb>("bo", ""))) == rule

  hosted = each(99, 100)
  var before = State {}, tx = saved_state.fake_tx("ann", Moment.epoch(), 0)
  for i in 0..hosted {
    before.cook_offs.put("{i}", CookOff { ..chili(:setup), code: "{i}" })
  }

  var after = copy before
  after.cook_offs.put("chili", chili(:setup))
  saved_state.run_rules(before, after, edit tx)
  expect tx.broken_rule.map(name => "{name}") == if hosted == 100 { some(Text(rule)) } else { none }
}

test "voting opens once, and closes once" {
  expect is_allowed("ann", :setup, db => db.cook_offs.put("chili", chili(:voting)))
  expect is_allowed("ann", :voting, db => db.cook_offs.put("chili", chili(:closed)))
  expect not is_allowed("ann", :voting, db => db.cook_offs.put("chili", chili(:setup)))
  expect not is_allowed("ann", :closed, db => db.cook_offs.put("chili", chili(:voting)))
}

test "a closed cook-off never changes" {
  renamed = CookOff { ..chili(:closed), title: "Pie" }
  expect not is_allowed("ann", :closed, db => db.cook_offs.put("chili", renamed))
  expect not is_allowed("ann", :closed, db => db.pots.put(("chili", 4), pot_by("di")))
}

test "after the close, a taster can join but can't be removed" {
  (di, cy) =
    (Taster { email: address_of("di") }, Taster { email: address_of("cy"), is_removed: true })
  expect is_allowed("di", :closed, db => db.tasters.put(("chili", "di"), di))
  expect not is_allowed("ann", :closed, db => db.tasters.put(("chili", "cy"), cy))
  expect not is_allowed("ann", :closed, db => db.tasters.remove(("chili", "cy")))
}

fn vote(
  edit db: State,
  taster: Str,
  tried: [PotNumber],
  favorite: PotNumber? = none,
  notice: Notice? = none,
) {
  db.cards.put(("chili", taster), Private(taster, Card { tried: Set.of(tried), favorite, notice }))
}

test "ballots only change while voting is open" {
  expect is_allowed("cy", :voting, db => vote(edit db, "cy", [1, 2], 1))
  expect not is_allowed("cy", each(:setup, :closed), db => vote(edit db, "cy", [1, 2], 1))
}

test "nobody votes for someone else" {
  rule = "nobody votes for someone else"
  expect broken_rule(each("ann", "bo"), db => vote(edit db, "cy", [1])) == rule
  expect broken_rule("ann", db => vote(edit db, "bo", [1, 3], 1)) == rule
  expect broken_rule("cy", db => vote(edit db, "bo", [1])) == rule
}

// Bo turns out to have cooked his favorite, pot 3, and is left with this card.
fn hand_back(edit db: State, tried: [PotNumber], notice: Notice? = Notice.named_cook(3)) {
  db.pots.put(("chili", 3), pot_by("bo"))
  vote(edit db, "bo", tried, notice: notice)
}

test "a cook who is named late loses the tick on their own pot, and no other" {
  expect is_allowed("ann", db => hand_back(edit db, [1]))
  expect not is_allowed("ann", db => hand_back(edit db, []))
  expect not is_allowed("ann", db => {
    db.pots.put(("chili", 4), pot_by("di"))
    hand_back(edit db, [1, 4])
  })
}

test "the organizer can't cut a card without cause" {
  expect not is_allowed("ann", db => vote(edit db, "bo", [1]))
  expect not is_allowed("ann", db => vote(edit db, "bo", [1, 3]))
  expect not is_allowed("ann", db => db.cards.remove(("chili", "bo")))
  expect not is_allowed("ann", db => {
    db.pots.put(("chili", 3), pot_by("di"))
    vote(edit db, each("ann", "bo"), [])
  })

  expect is_allowed("ann", db => {
    db.tasters.put(("chili", "bo"), Taster { email: address_of("bo"), is_removed: true })
    db.cards.remove(("chili", "bo"))
  })
}

const must_tell =
  "nobody loses a tick, a favorite or a pick to the organizer without being told why"

test "a cook who loses a tick is told which" {
  wrong: [Notice?] = [none, Notice.removed, Notice.named_cook(none), Notice.named_cook(1)]
  for notice in wrong {
    expect broken_rule("ann", db => hand_back(edit db, [1], notice: notice)) == must_tell
  }
}

test "someone who was removed during the vote isn't let back in without a notice" {
  var out = sample(:voting)
  bo = Taster { email: address_of("bo") }
  out.tasters.put(("chili", "bo"), Taster { ..bo, is_removed: true })
  out.cards.remove(("chili", "bo"))
  expect rule_broken_from(out, "ann", db => db.tasters.put(("chili", "bo"), bo)) == must_tell
  expect rule_broken_from(out, "ann", db => {
    db.tasters.put(("chili", "bo"), bo)
    vote(edit db, "bo", [], notice: Notice.removed)
  }) is none

  // Nor can the removal be passed off as an earlier one.
  expect broken_rule("ann", db => {
    db.tasters.put(("chili", "bo"), Taster { ..bo, is_removed: true, was_removed_in_setup: true })
    db.cards.remove(("chili", "bo"))
  }) == must_tell
}

test "a notice stays until its taster chooses a favorite" {
  var told = sample(:voting)
  vote(edit told, "bo", [1], notice: Notice.removed)
  expect rule_broken_from(told, "bo", db => vote(edit db, "bo", [1, 3])) == must_tell
  expect rule_broken_from(told, "bo", db => vote(edit db, "bo", [1, 3], 3)) is none
}

test "a card only has listed pots that aren't its taster's own" {
  expect not is_allowed("cy", db => vote(edit db, "cy", [1, each(3, 9)]))
  expect not is_allowed("stranger", db => vote(edit db, "stranger", [1, 2]))
  expect not is_allowed("ann", db => db.pots.put(("chili", 3), pot_by("bo")))
  expect not is_allowed("ann", db => db.pots.remove(("chili", 3)))
}

test "only its writer changes a note" {
  note = Private<Blurb>("bo", "Smoky")
  expect is_allowed("bo", db => db.notes.put(("chili", 1, "bo"), note))
  expect not is_allowed("ann", db => db.notes.put(("chili", 1, "bo"), note))
}

// ## Prizes

fn set_prize(edit db: State, number: PrizeNumber, name: PrizeName, pots: [PotNumber]) {
  _ = db.cook_offs.update("chili", it => { it.prizes[number] = Prize { name, pots: Set.of(pots) } })
}

// The sample, with a fourth pot that nobody has ticked. Pots 1 and 3 are entered in Hottest.
fn with_prize(phase: Phase) -> State {
  var db = sample(phase)
  db.pots.insert(("chili", 4), pot_by("di"))
  set_prize(edit db, 1, "Hottest", [1, 3])

  // There are no cards until voting opens.
  if phase is :setup {
    for name in ["ann", "bo"] { db.cards.remove(("chili", name)) }
  }

  db
}

test "prizes are only added, renamed or deleted before voting opens" {
  (phase, change) = (each(Phase.setup, :voting), each(0..3))
  broken = rule_broken_from(with_prize(phase), "ann", db => match change {
    0 => set_prize(edit db, 2, "Mildest", [])
    1 => set_prize(edit db, 1, "Mildest", [1, 3])
    else => db.cook_offs.put("chili", chili(phase))
  })

  if phase is :setup {
    expect broken is none
  } else {
    expect broken == "prizes are only added, renamed or deleted before voting opens"
  }
}

test "only the organizer changes a pot's entries, and never enters one that someone has ticked" {
  before = with_prize(:voting)
  late: [PotNumber] = [1, 3, 4]
  expect rule_broken_from(before, "ann", db => set_prize(edit db, 1, "Hottest", late)) is none
  expect rule_broken_from(before, "bo", db => set_prize(edit db, 1, "Hottest", late))
    == "only its organizer changes a cook-off or its pots"

  expect rule_broken_from(before, "ann", db => set_prize(edit db, 1, "Hottest", [1, 2, 3]))
    == "a ticked pot isn't entered in a prize"
  expect rule_broken_from(before, "ann", db => set_prize(edit db, 1, "Hottest", [1])) is none
  expect rule_broken_from(with_prize(:closed), "ann", db => set_prize(edit db, 1, "Hottest", [1]))
    == "a closed cook-off never changes"
}

// The taster's first tick is their favorite, and they pick this pot for this prize.
fn pick(edit db: State, taster: Str, tried: [PotNumber], prize: PrizeNumber, pot: PotNumber) {
  picks = Map.of_pairs([(prize, pot)])
  db.cards.put(("chili", taster), Private(taster, Card {
    tried: Set.of(tried),
    favorite: tried[0],
    picks,
  }))
}

test "a pick is one of at least two entered pots that its taster ticked" {
  before = with_prize(:voting)
  expect rule_broken_from(before, "bo", db => pick(edit db, "bo", [1, 3, 4], 1, 3)) is none

  invalid: [(List<PotNumber>, PrizeNumber, PotNumber)] = [
    ([1, 3, 4], 1, 4),
    ([1, 4], 1, 3),
    ([1, 4], 1, 1),
    ([1, 3], 2, 1),
  ]
  for (tried, prize, pot) in invalid {
    expect rule_broken_from(before, "bo", db => pick(edit db, "bo", tried, prize, pot))
      == "a taster only ticks listed pots that aren't their own, and only makes valid picks"
  }
}

test "nobody makes a pick for someone else, or takes one away without cause" {
  var before = with_prize(:voting)
  pick(edit before, "bo", [1, 3], 1, 3)
  (rule, who) = ("nobody votes for someone else", each("ann", "cy"))
  expect rule_broken_from(before, who, db => pick(edit db, "bo", [1, 3], 1, 1)) == rule
  expect rule_broken_from(before, who, db => vote(edit db, "bo", [1, 3], 1)) == rule
  expect rule_broken_from(before, who, db => vote(edit db, "bo", [1, 3])) is not none
  expect rule_broken_from(before, "ann", db => hand_back(edit db, [1], notice: none)) == must_tell
}

// ## Taking a pot out of a prize

fn put_card(edit db: State, taster: Str, card: Card) {
  db.cards.put(("chili", taster), Private(taster, card))
}

// Both prizes have pots 1 to 4. The taster has ticked 3 and 4, and picked 3 for both.
fn with_two_picks(taster: Str) -> (State, Card) {
  var db = with_prize(:voting)
  set_prize(edit db, 1, "Hottest", [1, 2, 3, 4])
  set_prize(edit db, 2, "Mildest", [1, 2, 3, 4])
  card = Card { tried: Set.of([3, 4]), favorite: 4, picks: Map.of_pairs([(1, 3), (2, 3)]) }
  put_card(edit db, taster, card)
  (db, card)
}

// Ann leaves these pots in Hottest, and the taster with this card.
fn rule_broken_by_taking_out(before: State, left: [PotNumber], taster: Str, card: Card) -> Text? {
  rule_broken_from(before, "ann", db => {
    set_prize(edit db, 1, "Hottest", left)
    put_card(edit db, taster, card)
  })
}

test "taking a pot out costs its visitors that one pick, and tells them, even the organizer" {
  taster = each("bo", "ann")
  (before, card) = with_two_picks(taster)
  told = card.with_lost_pick(1, 3)
  expect rule_broken_by_taking_out(before, [1, 2, 4], taster, told) is none
  expect rule_broken_by_taking_out(before, [1, 2, 4], taster, card)
    == "a change to the prizes spoils no pick"
  for untold in [Card { ..told, lost_picks: Map() }, card.with_lost_pick(1, 4)] {
    expect rule_broken_by_taking_out(before, [1, 2, 4], taster, untold) == must_tell
  }

  rule = if taster == "bo" {
    "nobody votes for someone else"
  } else {
    "a card is only cut if its taster is removed or cooked a pot on it, or one leaves a prize"
  }

  too_much = [
    told.with_lost_pick(2, 3),
    Card { ..told, favorite: 3 },
    Card { ..told, picks: Map.of_pairs([(2, 4)]) },
  ]

  for cut in too_much {
    expect rule_broken_by_taking_out(before, [1, 2, 4], taster, cut) == rule
  }

  expect rule_broken_by_taking_out(before, [2, 3, 4], taster, card.with_lost_pick(1, 1)) == rule
}

test "the notice of a lost pick stays until its taster picks for that prize again" {
  var (before, card) = with_two_picks("bo")
  told = card.with_lost_pick(1, 1)
  put_card(edit before, "bo", told)
  untold = Card { ..told, lost_picks: Map() }
  expect rule_broken_from(before, each("ann", "bo"), db => put_card(edit db, "bo", untold))
    == must_tell
  expect rule_broken_from(before, "bo", db => put_card(edit db, "bo", card)) is none
}
