// The standings, which appear when voting closes.
part finality

import email { Email }
import fields
import server/backend { User }
import ./access
import ./account
import ./ballot { Ballot }
import ./cards
import ./lineup { PotNumber, Prize, PrizeNumber }
import ./scoring { Standing, comes_before, is_rounded, one_win, score_of }
import ./state { Pot, State }

pub type Wins = Decimal(2)

// `expected` and `score` are rounded, but `place` comes from the exact score.
pub data Placing {
  key number: Int,
  name: Text,
  cooks: List<Text>,
  place: Int,
  is_tied: Bool,
  is_winner: Bool,
  ballots: Int,
  wins: Int,
  expected: Wins,
  score: Wins,
}

pub Placing is fields.Fields

// `ballots` counts those with a pick for this prize.
pub data PrizeResults { key number: Int, name: Text, placings: List<Placing>, ballots: Int }

pub data Results { placings: List<Placing>, ballots: Int, prizes: List<PrizeResults> }

// Returns none until voting has closed.
export query standings(user: User, db: State, id: Text) -> Results? {
  claim succeeds == db.is_taster(id, user.id)
  claim if succeeds {
    (result is not none) == (db.cook_offs.row(id)?.phase == :closed)
  }

  claim if succeeds and result is some(sent) {
    sent.ballots == db.ballots_in(id).size
      and are_right(sent.placings, db.pot_numbers(id), db.ballots_in(id))
  }

  claim if succeeds and result is some(sent) {
    every placing in sent.placings {
      db.pots.row((id, placing.number)) is some(pot)
        and placing.name == pot.dish.name
        and placing.cooks.size == pot.cooks.size
    }
  }

  claim if succeeds and result is some(sent) { are_right_prizes(sent.prizes, db, id) }

  // A pot that's out of a prize isn't in its table, and so can't win it.
  claim if succeeds and result is some(sent) {
    every i, prize in sent.prizes { lists_only(prize.placings, db.prizes_in(id).value_at(i)) }
  }

  cards.Unveiled { pots, ballots, prizes } = try cards.unveil(db, access.taster(db, user, id))
  prove pots.keys().map(number => Int(number)) == db.pot_numbers(id)
  Results {
    placings: list_placings(db, id, pots, ballots),
    ballots: ballots.size,
    prizes: prizes.map(it => score_prize(db, id, pots, it)),
  }
}

fn score_prize(
  db: State,
  id: Str,
  pots: Map<PotNumber, Pot>,
  unveiled: cards.UnveiledPrize,
) -> PrizeResults {
  proved require pots.keys().strictly_sorted((a, b) => a < b)

  spec numbers = pots.keys().map(number => Int(number))
  claim result.number == unveiled.number and result.name == unveiled.prize.name
  claim result.ballots == unveiled.ballots.size and lists_only(result.placings, unveiled.prize)
  claim are_right(result.placings, entered_in(unveiled.prize, numbers), unveiled.ballots)
  claim every placing in result.placings {
    placing.number >= 1
      and pots.get(placing.number) is some(pot)
      and placing.name == pot.dish.name
      and placing.cooks.size == pot.cooks.size
  }

  cards.UnveiledPrize { number, prize, ballots } = unveiled
  entered = pots.filter((pot, _) => prize.pots.has(pot))
  prove entered.keys() == pots.keys().filter(pot => prize.pots.has(pot))
  prove entered.keys().map(pot => Int(pot)) == entered_in(prize, numbers)
  placings = list_placings(db, id, entered, ballots)
  PrizeResults { number, name: prize.name, placings, ballots: ballots.size }
}

// Whether each prize is listed once, in the order added, and is scored as the cook-off is: among
// its entered pots, from the ballots with a pick for it.
spec fn are_right_prizes(listed: [PrizeResults], db: State, id: Str) -> Bool {
  prizes = db.prizes_in(id)
  listed.size == prizes.size and every i, sent in listed {
    is_right_prize(sent, db, id, prizes.key_at(i), prizes.value_at(i))
  }
}

spec fn is_right_prize(
  sent: PrizeResults,
  db: State,
  id: Str,
  number: PrizeNumber,
  prize: Prize,
) -> Bool {
  ballots = db.prize_ballots(id, number, prize)
  sent.number == number
    and sent.name == prize.name
    and sent.ballots == ballots.size
    and are_right(sent.placings, entered_in(prize, db.pot_numbers(id)), ballots)
    and every placing in sent.placings {
      db.pots.row((id, placing.number)) is some(pot)
        and placing.name == pot.dish.name
        and placing.cooks.size == pot.cooks.size
    }
}

spec fn lists_only(placings: [Placing], prize: Prize) -> Bool {
  every placing in placings { placing.number >= 1 and prize.pots.has(placing.number) }
}

spec fn entered_in(prize: Prize, pots: [Int]) -> [Int] {
  pots.filter(pot => pot >= 1 and prize.pots.has(pot))
}

// Whether each pot is listed once, best first, with the figures that these ballots give it.
spec fn are_right(listed: [Placing], pots: [Int], ballots: [Ballot]) -> Bool {
  is_permutation(listed.map(it => it.number), pots)
    and every i in 1..listed.size {
      comes_before(listed[i - 1].number, listed[i].number, ballots)
    }
    and every placing in listed {
      has_right_figures(placing, ballots) and has_right_place(placing, pots, ballots)
    }
}

spec fn has_right_figures(placing: Placing, ballots: [Ballot]) -> Bool {
  score = score_of(placing.number, ballots)
  placing.number >= 1
    and placing.ballots == ballots.count(ballot => ballot.tried.has(placing.number))
    and placing.wins == ballots.count(ballot => ballot.favorite == placing.number)
    and is_rounded(placing.expected.units, placing.wins * one_win - score)
    and is_rounded(placing.score.units, score)
}

spec fn has_right_place(placing: Placing, pots: [Int], ballots: [Ballot]) -> Bool {
  score = score_of(placing.number, ballots)
  placing.place == 1 + pots.count(pot => score_of(pot, ballots) > score)
    and placing.is_tied == (pots.count(pot => score_of(pot, ballots) == score) > 1)
    and placing.is_winner == (placing.place == 1 and score > 0)
}

fn list_placings(
  db: State,
  id: Str,
  pots: Map<PotNumber, Pot>,
  ballots: [Ballot],
) -> List<Placing> {
  proved require pots.keys().strictly_sorted((a, b) => a < b)

  spec numbers = pots.keys().map(number => Int(number))
  claim are_right(result, numbers, ballots)
  claim every placing in result {
    placing.number >= 1
      and pots.get(placing.number) is some(pot)
      and placing.name == pot.dish.name
      and placing.cooks.size == pot.cooks.size
  }

  ranked = scoring.standings(pots.keys(), ballots)
  listed = ranked.map(standing => {
    Standing { place, is_tied, is_winner, tally } = standing
    pot = pots.get(tally.pot) else panic("only these pots were ranked")
    Placing {
      number: tally.pot,
      name: pot.dish.name,
      cooks: pot.cooks.map(cook => cook_name(db, id, cook)),
      place,
      is_tied,
      is_winner,
      ballots: tally.ballots,
      wins: tally.wins,
      expected: Wins.units(scoring.hundredths(tally.expected)),
      score: Wins.units(scoring.hundredths(tally.score)),
    }
  })

  prove listed.map(it => it.number) == ranked.map(it => it.tally.pot).map(pot => Int(pot))
  proof permutation_map(ranked.map(it => it.tally.pot), pots.keys(), pot => Int(pot))
  prove is_permutation(listed.map(it => it.number), numbers)
  prove every i, placing in listed { ranked[i].tally.score == score_of(placing.number, ballots) }
  prove every own in ranked {
    ranked.count(other => other.tally.score > own.tally.score)
      == listed.map(it => it.number).count(pot => score_of(pot, ballots) > own.tally.score)
  }

  prove every own in ranked {
    ranked.count(other => other.tally.score == own.tally.score)
      == listed.map(it => it.number).count(pot => score_of(pot, ballots) == own.tally.score)
  }

  prove every placing in listed {
    has_right_place(placing, listed.map(it => it.number), ballots)
  }

  prove every placing in listed { has_right_place(placing, numbers, ballots) } by {
    place_ignores_order(placing, listed.map(it => it.number), numbers, ballots)
  }

  listed
}

proof fn place_ignores_order(placing: Placing, pots: [Int], reordered: [Int], ballots: [Ballot]) {
  require is_permutation(pots, reordered) and has_right_place(placing, pots, ballots)

  claim has_right_place(placing, reordered, ballots)
}

// A cook who never joined still gets the credit, without giving away their whole address.
fn cook_name(db: State, id: Str, cook: Email) -> Text {
  (key, _) = db.tasters.find(it => it.email, (id, "{cook}")) else return cook.local_part
  account.name_of(db, key.1)
}
