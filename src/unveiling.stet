// Gathers a closed cook-off's pots and ballots, for its standings.
part of cards

// What closing a cook-off uncovers. The ballots don't say whose they are.
pub data Unveiled { pots: Map<PotNumber, Pot>, ballots: List<Ballot>, prizes: List<UnveiledPrize> }

pub data UnveiledPrize { number: PrizeNumber, prize: Prize, ballots: List<Ballot> }

// Returns none until voting has closed, whoever asks.
pub fn unveil(db: State, viewer: Viewer) -> Unveiled? {
  claim (result is not none) == (db.cook_offs.get(viewer.cook_off_id)?.phase == :closed)
  claim if result is some(found) {
    are_all_pots(found.pots, db, viewer.cook_off_id)
      and identical(found.ballots, db.ballots_in(viewer.cook_off_id))
  }

  claim if result is some(found) { are_all_prizes(found.prizes, db, viewer.cook_off_id) }

  id = viewer.cook_off_id
  cook_off = try db.cook_offs.get(id)
  if cook_off.phase is not :closed { return none }
  prizes = cook_off.prizes.map((number, prize) => UnveiledPrize {
    number,
    prize,
    ballots: all_prize_ballots(db, id, number, prize),
  })

  Unveiled { pots: all_pots(db, id), ballots: all_ballots(db, id), prizes }
}

spec fn are_all_pots(pots: Map<PotNumber, Pot>, db: State, id: Str) -> Bool {
  numbers = db.pot_numbers(id)
  pots.size == numbers.size
    and every i, number in pots.keys() { number == numbers[i] }
    and every number, pot in pots { identical(db.pots.row((id, number)), some(pot)) }
}

spec fn are_all_prizes(found: [UnveiledPrize], db: State, id: Str) -> Bool {
  prizes = db.prizes_in(id)
  found.size == prizes.size and every i, it in found {
    it.number == prizes.key_at(i)
      and identical(it.prize, prizes.value_at(i))
      and identical(it.ballots, db.prize_ballots(id, it.number, it.prize))
  }
}

fn all_pots(db: State, id: Str) -> Map<PotNumber, Pot> {
  claim are_all_pots(result, db, id)

  rows = db.pots.all().under(id).to_list()
  proof same_members_sorted(rows.map(row => row.0), db.pot_keys(id), (a, b) => a < b)
  prove rows.all_distinct(row => row.0.1)
  pots = Map.of(rows, ((key, pot)) => (PotNumber(key.1), pot))
  prove rows.size == db.pot_keys(id).size
  prove every i, row in rows { row.0 == db.pot_keys(id)[i] }
  prove every row in rows { row.0.1 >= 1 }
  prove pots.size == rows.size
  prove every i, number in pots.keys() { number == rows[i].0.1 }
  pots
}

fn all_ballots(db: State, id: Str) -> List<Ballot> {
  claim identical(result, db.ballots_in(id))

  gather_ballots(db, id, card => card.ballot())
}

fn all_prize_ballots(db: State, id: Str, number: PrizeNumber, prize: Prize) -> List<Ballot> {
  claim identical(result, db.prize_ballots(id, number, prize))

  gather_ballots(db, id, card => card.prize_ballot(number, prize))
}

// This is a loop because the prover can't follow `Card.prize_ballot` through `filter_map`.
fn gather_ballots(db: State, id: Str, ballot_of: fn(Card) -> Ballot?) -> List<Ballot> {
  claim identical(result, db.card_keys(id).filter_map(key => ballot_of(db.card_at(key))))

  keys = db.cards.all().under(id).keys()
  proof same_members_sorted(keys, db.card_keys(id), (a, b) => a < b)
  var ballots = List<Ballot>()
  for done, key in keys {
    invariant identical(ballots, keys[..done].filter_map(it => ballot_of(db.card_at(it))))

    if ballot_of(open_card(db, key)) is some(ballot) { ballots.push(ballot) }
  }

  ballots
}
