import ../share/limits { max_pots }

fn cast(favorite: PotNumber, others: [PotNumber]) -> Ballot {
  var tried = Set.of(others)
  tried.add(favorite)
  Ballot { tried, favorite }
}

// Each pot's place, number and score in hundredths.
fn ranking(pots: [PotNumber], ballots: [Ballot]) -> List<(Int, Int, Int)> {
  standings(pots, ballots).map(it => (it.place, Int(it.tally.pot), hundredths(it.tally.score)))
}

test "a ballot with four pots expects a quarter of a win from each" {
  expect ranking([1, 2, 3, 4, 5], [cast(2, [1, 3, 4])])
    == [(1, 2, 75), (2, 5, 0), (3, 1, -25), (3, 3, -25), (3, 4, -25)]
}

test "a pot that few tried can beat one with more wins" {
  ballots = [cast(1, [2]), cast(1, [2]), cast(2, [1]), cast(3, [1, 2])]
  expect ranking([1, 2, 3], ballots) == [(1, 3, 67), (2, 1, 17), (3, 2, -83)]
}

test "a third and a sixth tie exactly with a half" {
  ballots = [cast(3, [1]), cast(3, [2, 4]), cast(3, [2, 4, 5, 6, 7])]
  expect ranking([1, 2, 3], ballots) == [(1, 3, 200), (2, 1, -50), (2, 2, -50)]
}

test "with no ballots, every pot ties" { expect ranking([1, 2], []) == [(1, 1, 0), (1, 2, 0)] }

test "the largest cook-off is scored exactly" {
  others = List.filled_by(each(1, max_pots - 1), i => PotNumber(i + 2))
  expect ranking([1], List.filled(max_tasters, cast(1, others)))
    == [(1, 1, if others.size == 1 { 25_000 } else { 48_750 })]
}

test "an eighth rounds alike on both sides of zero" {
  expect hundredths(one_win / 8) == 13 and hundredths(-one_win / 8) == -13
  expect hundredths(one_win / 8 - 1) == 12 and hundredths(-1) == 0
}

type OneOfSix = Int where 1 <= it <= 6

test "scores match a count in sixtieths, and add up to zero" (
  votes: List<(OneOfSix, List<OneOfSix>)>,
) {
  var ballots = List<Ballot>(), sixtieths = [0; 7]
  for (favorite, ticked) in votes[..min(votes.size, max_tasters)] {
    losers = Set.of(ticked.filter(pot => pot != favorite)).keys()
    if losers.is_empty() { continue }
    ballots.push(cast(favorite, losers.map(pot => PotNumber(pot))))
    for loser in losers {
      sixtieths[loser] -= 60 / (losers.size + 1)
      sixtieths[favorite] += 60 / (losers.size + 1)
    }
  }

  ranked = standings([4, 2, 6, 1, 3, 5], ballots)
  expect ranked.all(it => it.tally.score == sixtieths[it.tally.pot] * (one_win / 60))
  expect ranked.sum(it => it.tally.score) == 0
}
