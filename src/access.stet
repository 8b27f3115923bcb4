// Who may see and do what. Queries and mutations get their rows from these functions, and don't
// test the user themselves.
import calls
import email { Email }
import server/backend { User }
import server/private_rows { Private }
import ../share/dishes { Dish }
import ./ballot { Ballot, Card }
import ./lineup { PotNumber, Prize, PrizeNumber }
import ./state { Blurb, CookOff, Pot, State, Taster, TasterKey }

// A user and a cook-off that they're in. Only this module can make one.
pub check Viewer {
  pub readonly user_id: Text,
  pub readonly email: Email,
  pub readonly cook_off_id: Text,
  pub readonly cook_off: CookOff,
}

// A stranger can't tell whether the cook-off exists.
pub fn taster(db: State, user: User, id: Str) -> Viewer {
  claim succeeds == db.is_taster(id, user.id)
  claim if succeeds { result.user_id == user.id and result.cook_off_id == id }

  (some(cook_off), some(member)) = (db.cook_offs.get(id), db.tasters.get((id, user.id)))
    else fail calls.not_found("You aren't in this cook-off. Ask its organizer for the code.")

  if member.is_removed {
    fail calls.forbidden("The organizer has removed you from this cook-off.")
  }

  Viewer { user_id: user.id, email: member.email, cook_off_id: id, cook_off }
}

pub fn Viewer.key(self) -> TasterKey { (@cook_off_id, @user_id) }

pub fn Viewer.is_organizer(self) -> Bool { @cook_off.organizer_id == @user_id }

// A taster who may change their card now.
pub fn voter(db: State, user: User, id: Str) -> Viewer {
  viewer = taster(db, user, id)
  match viewer.cook_off.phase {
    :setup => fail calls.invalid("Voting hasn't opened yet.")
    :voting => viewer
    :closed => fail calls.invalid("Voting has closed, so that change wasn't counted.")
  }
}

// A viewer who organizes their cook-off.
pub check Organizer { pub readonly viewer: Viewer }

pub fn organizer(db: State, user: User, id: Str) -> Organizer {
  viewer = taster(db, user, id)
  if not viewer.is_organizer() { fail calls.forbidden("Only the organizer can do that.") }
  Organizer { viewer }
}

// The organizer of a cook-off that can still be changed.
pub fn editor(db: State, user: User, id: Str) -> Organizer {
  host = organizer(db, user, id)
  if host.viewer.cook_off.phase is :closed {
    fail calls.invalid("Voting has closed, so this cook-off can't be changed.")
  }

  host
}

// The organizer of a cook-off whose list of prizes can still be changed.
pub fn planner(db: State, user: User, id: Str) -> Organizer {
  host = organizer(db, user, id)
  if host.viewer.cook_off.phase is not :setup {
    fail calls.invalid("Prizes can't be added, renamed or deleted once voting has opened.")
  }

  host
}

pub fn prize(cook_off: CookOff, number: PrizeNumber) -> Prize {
  cook_off.prizes.get(number) else fail calls.invalid("That prize has been deleted.")
}

// The cook-offs that the user is in, newest first.
pub fn cook_offs_of(db: State, user: User) -> List<Viewer> {
  keys = db.tasters.all_with_key(it => it.user, user.id).reversed().keys()
  keys.map(key => taster(db, user, key.0))
}

// Whoever has a cook-off's code is invited to it. This returns its id too.
pub fn invitation(db: State, code: Str) -> (Text, CookOff) {
  db.cook_offs.find(it => it.code, code)
    else fail calls.not_found("No cook-off has that code. Check it with the organizer.")
}

// The tasters and their ids.
pub fn roster(db: State, host: Organizer) -> List<(Text, Taster)> {
  db.tasters.all().under(host.viewer.cook_off_id).map(row => (row.key().1, row.value()))
}

// The pots and their numbers, with who cooked them.
pub fn pots_with_cooks(db: State, host: Organizer) -> List<(Int, Pot)> {
  db.pots.all().under(host.viewer.cook_off_id).map(row => (row.key().1, row.value()))
}

// All that a taster knows of a pot until voting closes.
pub data BlindPot { number: Int, dish: Dish, is_own: Bool }

pub fn blind_pots(db: State, viewer: Viewer) -> List<BlindPot> {
  db.pots.all().under(viewer.cook_off_id).map(row => {
    Pot { dish, cooks } = row.value()
    BlindPot { number: row.key().1, dish, is_own: cooks.has(viewer.email) }
  })
}

pub fn check_may_tick(db: State, viewer: Viewer, number: Int) {
  pot = db.pots.get((viewer.cook_off_id, number))
    else fail calls.invalid("That pot has been removed.")
  if pot.cooks.has(viewer.email) {
    fail calls.forbidden("Your own pot can't be on your ballot.")
  }
}

// ## Cards and notes
// main.stet lists the functions that may open one.

fn open_card(db: State, key: TasterKey) -> Card {
  claim identical(result, db.card_at(key))

  stored = db.cards.get(key) else return Card {}
  stored.read(private_rows.read_as(key.1)) else panic("a card is saved under its owner's id")
}

pub fn own_card(db: State, viewer: Viewer) -> Card {
  claim identical(result, db.card_at((viewer.cook_off_id, viewer.user_id)))

  open_card(db, viewer.key())
}

pub fn own_note(db: State, viewer: Viewer, pot: Int) -> Blurb {
  stored = db.notes.get((viewer.cook_off_id, pot, viewer.user_id)) else return ""
  stored.read(private_rows.read_as(viewer.user_id))
    else panic("a note is saved under its owner's id")
}

// Takes a pot off its own cooks' cards. This returns nothing, so it shows the organizer no card.
pub fn hand_back_cooks_cards(edit db: State, host: Organizer, number: PotNumber, cooks: [Email]) {
  spec id = host.viewer.cook_off_id
  claim identical(db, State { ..old db, cards: db.cards })
  claim every key: TasterKey {
    if key.0 == id and is_cooks_tick(old db, key, number, cooks) {
      db.has_handed_back(old db, key, number)
    } else {
      identical(db.cards.row(key), (old db).cards.row(key))
    }
  }

  keys = db.cards.all().under(host.viewer.cook_off_id).keys()
  for done, key in keys {
    invariant identical(db, State { ..old db, cards: db.cards })
    invariant every other: TasterKey {
      identical(db.cards.row(other), (old db).cards.row(other))
        or (other.0 == id
          and is_cooks_tick(old db, other, number, cooks)
          and db.has_handed_back(old db, other, number))
    }

    invariant every i in 0..done { not is_cooks_tick(db, keys[i], number, cooks) }

    member = db.tasters.get(key) else continue
    card = open_card(db, key)
    if cooks.has(member.email) and card.tried.has(number) {
      db.cards.put(key, Private(key.1, card.handed_back(number)))
    }
  }
}

spec fn is_cooks_tick(db: State, key: TasterKey, number: PotNumber, cooks: [Email]) -> Bool {
  db.tasters.row(key) is some(member)
    and cooks.has(member.email)
    and db.card_at(key).tried.has(number)
}

// Each card that has the pot ticked loses its pick for this prize. This returns nothing either.
pub fn make_visitors_lose_picks(
  edit db: State,
  host: Organizer,
  prize: PrizeNumber,
  pot: PotNumber,
) {
  spec id = host.viewer.cook_off_id
  claim identical(db, State { ..old db, cards: db.cards })
  claim every key: TasterKey {
    if key.0 == id and (old db).has_pick_at_stake(key, prize, pot) {
      db.has_lost_pick(old db, key, prize, pot)
    } else {
      identical(db.cards.row(key), (old db).cards.row(key))
    }
  }

  keys = db.cards.all().under(host.viewer.cook_off_id).keys()
  for done, key in keys {
    invariant identical(db, State { ..old db, cards: db.cards })
    invariant every other: TasterKey {
      if keys[..done].has(other) and (old db).has_pick_at_stake(other, prize, pot) {
        db.has_lost_pick(old db, other, prize, pot)
      } else {
        identical(db.cards.row(other), (old db).cards.row(other))
      }
    }

    spec earlier = db
    prove not keys[..done].has(key)
    card = open_card(db, key)
    prove identical(card, (old db).card_at(key))
    if card.tried.has(pot) and card.picks.has(prize) {
      db.cards.put(key, Private(key.1, card.with_lost_pick(prize, pot)))
      prove db.has_lost_pick(old db, key, prize, pot)
      prove every other: TasterKey {
        other == key or identical(db.card_at(other), earlier.card_at(other))
      }
    }
  }
}

// What closing a cook-off uncovers. The ballots don't say whose they are.
pub data Unveiled { pots: Map<PotNumber, Pot>, ballots: List<Ballot>, prizes: List<UnveiledPrize> }

pub data UnveiledPrize { number: PrizeNumber, prize: Prize, ballots: List<Ballot> }

// Returns none until voting has closed, whoever asks.
pub fn unveil(db: State, viewer: Viewer) -> Unveiled? {
  claim (result is not none) == (db.cook_offs.get(viewer.cook_off_id)?.phase == :closed)
  claim if result is some(found) {
    are_all_pots(found.pots, db, viewer.cook_off_id)
      and identical(found.ballots, db.ballots_in(viewer.cook_off_id))
  }

  claim if result is some(found) { are_all_prizes(found.prizes, db, viewer.cook_off_id) }

  id = viewer.cook_off_id
  cook_off = try db.cook_offs.get(id)
  if cook_off.phase is not :closed { return none }
  prizes = cook_off.prizes.map((number, prize) => UnveiledPrize {
    number,
    prize,
    ballots: all_prize_ballots(db, id, number, prize),
  })

  Unveiled { pots: all_pots(db, id), ballots: all_ballots(db, id), prizes }
}

spec fn are_all_pots(pots: Map<PotNumber, Pot>, db: State, id: Str) -> Bool {
  numbers = db.pot_numbers(id)
  pots.size == numbers.size
    and every i, number in pots.keys() { number == numbers[i] }
    and every number, pot in pots { identical(db.pots.row((id, number)), some(pot)) }
}

spec fn are_all_prizes(found: [UnveiledPrize], db: State, id: Str) -> Bool {
  prizes = db.prizes_in(id)
  found.size == prizes.size and every i, it in found {
    it.number == prizes.key_at(i)
      and identical(it.prize, prizes.value_at(i))
      and identical(it.ballots, db.prize_ballots(id, it.number, it.prize))
  }
}

fn all_pots(db: State, id: Str) -> Map<PotNumber, Pot> {
  claim are_all_pots(result, db, id)

  rows = db.pots.all().under(id).to_list()
  proof same_members_sorted(rows.map(row => row.0), db.pot_keys(id), (a, b) => a < b)
  prove rows.all_distinct(row => row.0.1)
  pots = Map.of(rows, ((key, pot)) => (PotNumber(key.1), pot))
  prove rows.size == db.pot_keys(id).size
  prove every i, row in rows { row.0 == db.pot_keys(id)[i] }
  prove every row in rows { row.0.1 >= 1 }
  prove pots.size == rows.size
  prove every i, number in pots.keys() { number == rows[i].0.1 }
  pots
}

fn all_ballots(db: State, id: Str) -> List<Ballot> {
  claim identical(result, db.ballots_in(id))

  keys = db.cards.all().under(id).keys()
  proof same_members_sorted(keys, db.card_keys(id), (a, b) => a < b)
  keys.filter_map(key => open_card(db, key).ballot())
}

fn all_prize_ballots(db: State, id: Str, number: PrizeNumber, prize: Prize) -> List<Ballot> {
  claim identical(result, db.prize_ballots(id, number, prize))

  keys = db.cards.all().under(id).keys()
  proof same_members_sorted(keys, db.card_keys(id), (a, b) => a < b)
  var ballots = List<Ballot>()
  for done, key in keys {
    invariant identical(
      ballots,
      keys[..done].filter_map(it => db.card_at(it).prize_ballot(number, prize)),
    )

    if open_card(db, key).prize_ballot(number, prize) is some(ballot) { ballots.push(ballot) }
  }

  ballots
}
