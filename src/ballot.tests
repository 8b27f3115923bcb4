fn tasted(pots: [PotNumber]) -> Card { Card { tried: Set.of(pots) } }

test "ticks become a ballot with a favorite, and stay when it's withdrawn" {
  expect tasted([1, 2]).ballot() is none
  card = tasted([1, 2]).with_favorite(2)
  expect card.ballot() == Ballot { tried: Set.of([1, 2]), favorite: 2 }
  expect card.withdrawn() == tasted([1, 2])
}

test "a favorite is one of at least two different pots that were tried" {
  expect tasted([1, 2]).with_favorite(3) fails e and e.message.contains("that you've tried")
  expect tasted([1]).ticked(1).with_favorite(1) fails e and e.message.contains("at least two")
}

test "an untick can't spoil a ballot" {
  card = tasted([1, 2, 3]).with_favorite(1)
  expect card.unticked(1) fails e and e.message.contains("That's your favorite")
  expect card.unticked(2).unticked(3) fails e and e.message.contains("at least two")
  expect card.unticked(2).unticked(2) == tasted([1, 3]).with_favorite(1)
  expect tasted([1]).unticked(1) == Card {}
}
