// What it means for standings to be right, in the words that results.stet's claims use. None of
// this runs.
part of results

// ## One table

// Whether each pot is listed once, best first, with the figures that these ballots give it.
spec fn are_right(listed: [Placing], pots: [Int], ballots: [Ballot]) -> Bool {
  is_permutation(listed.map(it => it.number), pots)
    and every i in 1..listed.size {
      comes_before(listed[i - 1].number, listed[i].number, ballots)
    }
    and every placing in listed {
      has_right_figures(placing, ballots) and has_right_place(placing, pots, ballots)
    }
}

spec fn has_right_figures(placing: Placing, ballots: [Ballot]) -> Bool {
  score = score_of(placing.number, ballots)
  placing.number >= 1
    and placing.ballots == ballots.count(ballot => ballot.tried.has(placing.number))
    and placing.wins == ballots.count(ballot => ballot.favorite == placing.number)
    and is_rounded(placing.expected.units, placing.wins * one_win - score)
    and is_rounded(placing.score.units, score)
}

spec fn has_right_place(placing: Placing, pots: [Int], ballots: [Ballot]) -> Bool {
  score = score_of(placing.number, ballots)
  placing.place == 1 + pots.count(pot => score_of(pot, ballots) > score)
    and placing.is_tied == (pots.count(pot => score_of(pot, ballots) == score) > 1)
    and placing.is_winner == (placing.place == 1 and score > 0)
}

// Whether each placing has its pot's name, and as many cooks as that pot.
spec fn match_their_pots(listed: [Placing], db: State, id: Str) -> Bool {
  every placing in listed {
    db.pots.row((id, placing.number)) is some(pot)
      and placing.name == pot.dish.name
      and placing.cooks.size == pot.cooks.size
  }
}

// ## The prizes

// Whether each prize is listed once, in the order added, with its right table.
spec fn are_right_prizes(listed: [PrizeResults], db: State, id: Str) -> Bool {
  prizes = db.prizes_in(id)
  listed.size == prizes.size and every i, sent in listed {
    is_right_prize(sent, db, id, prizes.key_at(i), prizes.value_at(i))
  }
}

// A prize is scored as the cook-off is: among its entered pots, from the ballots with a pick for
// it.
spec fn is_right_prize(
  sent: PrizeResults,
  db: State,
  id: Str,
  number: PrizeNumber,
  prize: Prize,
) -> Bool {
  ballots = db.prize_ballots(id, number, prize)
  sent.number == number
    and sent.name == prize.name
    and sent.ballots == ballots.size
    and are_right(sent.placings, entered_in(prize, db.pot_numbers(id)), ballots)
    and match_their_pots(sent.placings, db, id)
}

spec fn entered_in(prize: Prize, pots: [Int]) -> [Int] {
  pots.filter(pot => pot >= 1 and prize.pots.has(pot))
}

// This follows from `is_right_prize`. It's claimed as well because a pot's winning a prize that
// it's out of is the harm to rule out, and so mustn't rest on `entered_in` and `are_right` being
// right.
spec fn lists_only_entered(listed: [Placing], prize: Prize) -> Bool {
  every placing in listed { placing.number >= 1 and prize.pots.has(placing.number) }
}
