// Compares each pot's wins with what luck alone would have given it.
import ../share/limits { max_tasters }
import ./ballot { Ballot }
import ./lineup { PotNumber }

// Scores are counted in parts of a win. Every number up to `max_pots` divides this, so thirds and
// sevenths add up exactly, and rounding can't make or break a tie.
pub const one_win = 5_342_931_457_063_200

// `expected` and `score` are in parts of a win.
pub data Tally { pot: PotNumber, ballots: Int, wins: Int, expected: Int, score: Int }

pub data Standing { place: Int, is_tied: Bool, is_winner: Bool, tally: Tally }

// What luck alone would give each of the pots on this ballot.
pub fn luck(ballot: Ballot) -> Int {
  claim result * ballot.tried.size == one_win
  claim 0 < result < one_win

  one_win / ballot.tried.size
}

// The rule as the spec gives it: what one ballot adds to one pot's score.
spec fn gain(pot: PotNumber, ballot: Ballot) -> Int {
  actual = if ballot.favorite == pot { one_win } else { 0 }
  if ballot.tried.has(pot) { actual - one_win / ballot.tried.size } else { 0 }
}

// A pot's exact score, in parts of a win. No ballot has a number below 1.
pub spec fn score_of(pot: Int, ballots: [Ballot]) -> Int {
  if pot < 1 { 0 } else { ballots.sum(ballot => gain(pot, ballot)) }
}

pub spec fn Tally.is_count_of(self, ballots: [Ballot]) -> Bool {
  @ballots == ballots.count(ballot => ballot.tried.has(@pot))
    and @wins == ballots.count(ballot => ballot.favorite == @pot)
    and @score == score_of(@pot, ballots)
    and @score == @wins * one_win - @expected
}

pub fn tally(pot: PotNumber, ballots: [Ballot]) -> Tally {
  require ballots.size <= max_tasters

  claim result.pot == pot
  claim result.ballots == ballots.count(ballot => ballot.tried.has(pot))
  claim result.wins == ballots.count(ballot => ballot.favorite == pot)
  claim result.score == ballots.sum(ballot => gain(pot, ballot))
  claim result.score == result.wins * one_win - result.expected
  claim result.expected >= 0
  claim never panics

  var tried_by = 0, wins = 0, expected = 0
  for counted, ballot in ballots {
    invariant 0 <= expected <= counted * one_win and 0 <= wins <= counted

    if not ballot.tried.has(pot) { continue }
    tried_by += 1
    expected += luck(ballot)
    if ballot.favorite == pot { wins += 1 }
  }

  Tally { pot, ballots: tried_by, wins, expected, score: wins * one_win - expected }
}

// Pots that tie are listed by number.
pub spec fn comes_before(pot: Int, other: Int, ballots: [Ballot]) -> Bool {
  score_of(pot, ballots) > score_of(other, ballots)
    or (score_of(pot, ballots) == score_of(other, ballots) and pot < other)
}

// Ranks the pots, best first. Those with the same score share a place.
pub fn standings(pots: [PotNumber], ballots: [Ballot]) -> List<Standing> {
  require ballots.size <= max_tasters

  claim is_permutation(result.map(it => it.tally), pots.map(pot => tally(pot, ballots)))
  claim is_permutation(result.map(it => it.tally.pot), pots)
  claim every standing in result { standing.tally.is_count_of(ballots) }
  claim every i in 1..result.size { result[i - 1].tally.score >= result[i].tally.score }
  claim if pots.strictly_sorted((a, b) => a < b) {
    every i in 1..result.size {
      comes_before(result[i - 1].tally.pot, result[i].tally.pot, ballots)
    }
  }

  claim every standing in result {
    standing.place == 1 + result.count(other => other.tally.score > standing.tally.score)
  }

  claim every standing in result {
    standing.is_tied == (result.count(other => other.tally.score == standing.tally.score) > 1)
  }

  claim every standing in result {
    standing.is_winner
      == (standing.tally.score > 0
        and every other in result { other.tally.score <= standing.tally.score })
  }

  // A pot that's nobody's favorite is never called the winner.
  claim every standing in result {
    if standing.is_winner { standing.tally.wins > 0 }
  }

  var tallies = pots.map(pot => tally(pot, ballots))
  spec unsorted = tallies
  prove unsorted.map(it => it.pot) == pots
  prove every own in unsorted { own.is_count_of(ballots) }
  tallies.sort_by(it => -i128(it.score))
  proof permutation_map(tallies, unsorted, it => it.pot)
  prove every own in tallies { own.is_count_of(ballots) }
  prove if pots.strictly_sorted((a, b) => a < b) {
    every i in 1..tallies.size {
      tallies[i - 1].score > tallies[i].score or tallies[i - 1].pot < tallies[i].pot
    }
  }

  ranked = tallies.map(own => {
    place = 1 + tallies.count(other => other.score > own.score)
    is_tied = tallies.count(other => other.score == own.score) > 1
    Standing { place, is_tied, is_winner: place == 1 and own.score > 0, tally: own }
  })

  prove every i, own in tallies { ranked[i].tally.score == own.score }
  prove every standing in ranked {
    (standing.place == 1) == every other in tallies { other.score <= standing.tally.score }
  }

  prove ranked.map(it => it.tally.pot) == tallies.map(it => it.pot)
  ranked
}

// A pot neither gains nor loses from a ballot that didn't try it.
pub proof fn untried_pot_is_untouched(pot: PotNumber, ballots: [Ballot], at: Size) {
  require at < ballots.size <= max_tasters and not ballots[at].tried.has(pot)

  claim tally(pot, ballots) == tally(pot, ballots.without(at))
}

// Nobody hurts a pot by making it their favorite, or helps one by passing it over.
pub proof fn vote_never_backfires(pot: PotNumber, ballots: [Ballot], at: Size) {
  require at < ballots.size <= max_tasters and ballots[at].tried.has(pot)

  spec change = tally(pot, ballots).score - tally(pot, ballots.without(at)).score
  claim if ballots[at].favorite == pot { change > 0 } else { change < 0 }
  claim -one_win < change < one_win
}

// Whether `shown` is the nearest number of hundredths of a win, with halves going away from zero.
pub spec fn is_rounded(shown: Int, parts: Int) -> Bool {
  twice_error = 2 * (shown * one_win - 100 * parts)
  if parts >= 0 { -one_win < twice_error <= one_win } else { -one_win <= twice_error < one_win }
}

pub fn hundredths(parts: Int) -> Int {
  claim is_rounded(result, parts)

  step = one_win / 100
  rounded = (parts.abs() + step / 2) / step
  if parts < 0 { -rounded } else { rounded }
}

// A pot is never shown with a lower score than one that it beat.
pub proof fn rounding_keeps_order(lower: Int, higher: Int) {
  require -max_tasters * one_win <= lower <= higher <= max_tasters * one_win

  claim hundredths(lower) <= hundredths(higher)
}
