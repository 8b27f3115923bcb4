// The standings, which appear when voting closes. right_results.stet says what the claims here
// mean, and finality.stet proves that the standings then stay the same.
part finality
part right_results

import email { Email }
import fields
import server/backend { User }
import ./access
import ./account
import ./ballot { Ballot }
import ./cards
import ./lineup { PotNumber, Prize, PrizeNumber }
import ./scoring { Standing, comes_before, is_rounded, one_win, score_of }
import ./state { Pot, State }

pub type Wins = Decimal(2)

// `expected` and `score` are rounded, but `place` comes from the exact score.
pub data Placing {
  key number: Int,
  name: Text,
  cooks: List<Text>,
  place: Int,
  is_tied: Bool,
  is_winner: Bool,
  ballots: Int,
  wins: Int,
  expected: Wins,
  score: Wins,
}

pub Placing is fields.Fields

// `ballots` counts those with a pick for this prize.
pub data PrizeResults { key number: Int, name: Text, placings: List<Placing>, ballots: Int }

pub data Results { placings: List<Placing>, ballots: Int, prizes: List<PrizeResults> }

// Returns none until voting has closed.
export query standings(user: User, db: State, id: Text) -> Results? {
  claim succeeds == db.is_taster(id, user.id)
  claim if succeeds {
    (result is not none) == (db.cook_offs.row(id)?.phase == :closed)
  }

  claim if succeeds and result is some(sent) {
    sent.ballots == db.ballots_in(id).size
      and are_right(sent.placings, db.pot_numbers(id), db.ballots_in(id))
      and match_their_pots(sent.placings, db, id)
  }

  claim if succeeds and result is some(sent) { are_right_prizes(sent.prizes, db, id) }

  // A pot that's out of a prize isn't in its table, and so can't win it.
  claim if succeeds and result is some(sent) {
    every i, prize in sent.prizes {
      lists_only_entered(prize.placings, db.prizes_in(id).value_at(i))
    }
  }

  cards.Unveiled { pots, ballots, prizes } = try cards.unveil(db, access.taster(db, user, id))
  prove pots.keys().map(number => Int(number)) == db.pot_numbers(id)
  Results {
    placings: list_placings(db, id, pots, ballots),
    ballots: ballots.size,
    prizes: prizes.map(it => score_prize(db, id, pots, it)),
  }
}

// Whether these are some of the cook-off's pots, in the order of their numbers.
spec fn are_saved_pots(pots: Map<PotNumber, Pot>, db: State, id: Str) -> Bool {
  pots.keys().strictly_sorted((a, b) => a < b)
    and every number, pot in pots { identical(db.pots.row((id, number)), some(pot)) }
}

fn score_prize(
  db: State,
  id: Str,
  pots: Map<PotNumber, Pot>,
  unveiled: cards.UnveiledPrize,
) -> PrizeResults {
  proved require are_saved_pots(pots, db, id)

  spec numbers = pots.keys().map(number => Int(number))
  claim result.number == unveiled.number and result.name == unveiled.prize.name
  claim result.ballots == unveiled.ballots.size
    and lists_only_entered(result.placings, unveiled.prize)
  claim are_right(result.placings, entered_in(unveiled.prize, numbers), unveiled.ballots)
  claim match_their_pots(result.placings, db, id)

  cards.UnveiledPrize { number, prize, ballots } = unveiled
  entered = pots.filter((pot, _) => prize.pots.has(pot))
  prove entered.keys() == pots.keys().filter(pot => prize.pots.has(pot))
  prove entered.keys().map(pot => Int(pot)) == entered_in(prize, numbers)
  placings = list_placings(db, id, entered, ballots)
  PrizeResults { number, name: prize.name, placings, ballots: ballots.size }
}

fn list_placings(
  db: State,
  id: Str,
  pots: Map<PotNumber, Pot>,
  ballots: [Ballot],
) -> List<Placing> {
  proved require are_saved_pots(pots, db, id)

  spec numbers = pots.keys().map(number => Int(number))
  claim are_right(result, numbers, ballots)
  claim match_their_pots(result, db, id)

  ranked = scoring.standings(pots.keys(), ballots)
  listed = ranked.map(standing => {
    Standing { place, is_tied, is_winner, tally } = standing
    pot = pots.get(tally.pot) else panic("only these pots were ranked")
    Placing {
      number: tally.pot,
      name: pot.dish.name,
      cooks: pot.cooks.map(cook => cook_name(db, id, cook)),
      place,
      is_tied,
      is_winner,
      ballots: tally.ballots,
      wins: tally.wins,
      expected: Wins.units(scoring.hundredths(tally.expected)),
      score: Wins.units(scoring.hundredths(tally.score)),
    }
  })

  prove listed.map(it => it.number) == ranked.map(it => it.tally.pot).map(pot => Int(pot))
  proof permutation_map(ranked.map(it => it.tally.pot), pots.keys(), pot => Int(pot))
  prove is_permutation(listed.map(it => it.number), numbers)
  prove every i, placing in listed { ranked[i].tally.score == score_of(placing.number, ballots) }
  prove every own in ranked {
    ranked.count(other => other.tally.score > own.tally.score)
      == listed.map(it => it.number).count(pot => score_of(pot, ballots) > own.tally.score)
  }

  prove every own in ranked {
    ranked.count(other => other.tally.score == own.tally.score)
      == listed.map(it => it.number).count(pot => score_of(pot, ballots) == own.tally.score)
  }

  prove every placing in listed {
    has_right_place(placing, listed.map(it => it.number), ballots)
  }

  prove every placing in listed { has_right_place(placing, numbers, ballots) } by {
    place_ignores_order(placing, listed.map(it => it.number), numbers, ballots)
  }

  listed
}

proof fn place_ignores_order(placing: Placing, pots: [Int], reordered: [Int], ballots: [Ballot]) {
  require is_permutation(pots, reordered) and has_right_place(placing, pots, ballots)

  claim has_right_place(placing, reordered, ballots)
}

// A cook who never joined still gets the credit, without giving away their whole address.
fn cook_name(db: State, id: Str, cook: Email) -> Text {
  (key, _) = db.tasters.find(it => it.email, (id, "{cook}")) else return cook.local_part
  account.name_of(db, key.1)
}
