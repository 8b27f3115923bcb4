// Proves that the standings never change once voting has closed. `State.rules` proves
// `has_same_result` of every change, and the two theorems here go on from that. Tasters and names
// may differ in any way, and so may who is asking.
part of results

pub proof fn standings_are_final(before: State, after: State, id: Text, first: User, second: User) {
  require after.has_same_result(before, id) and after.is_taster(id, second.id)

  claim if standings(first, before, id) returns some(earlier) {
    if standings(second, after, id) returns reply {
      reply is some(later) and differ_only_in_credits(earlier, later)
    }
  }

  same_rows_give_same_count(before, after, id)
  if standings(first, before, id) returns some(earlier) {
    if standings(second, after, id) returns some(later) {
      same_ballots_give_same_order(
        earlier.placings,
        later.placings,
        before.pot_numbers(id),
        before.ballots_in(id),
      )
    }
  }
}

pub proof fn prizes_are_final(before: State, after: State, id: Text, first: User, second: User) {
  require after.has_same_result(before, id) and after.is_taster(id, second.id)

  claim if standings(first, before, id) returns some(earlier) {
    if standings(second, after, id) returns some(later) {
      earlier.prizes.size == later.prizes.size
        and every i, prize in later.prizes { is_same_prize(earlier.prizes[i], prize) }
    }
  }

  spec prizes = before.prizes_in(id)
  prove identical(after.prizes_in(id), prizes)
  if standings(first, before, id) returns some(earlier) {
    if standings(second, after, id) returns some(later) {
      prove every i, prize in later.prizes { is_same_prize(earlier.prizes[i], prize) } by {
        same_rows_give_same_prize(
          before,
          after,
          id,
          prizes.key_at(i),
          prizes.value_at(i),
          earlier.prizes[i],
          prize,
        )
      }
    }
  }
}

// ## What stays the same

spec fn differ_only_in_credits(earlier: Results, later: Results) -> Bool {
  earlier.ballots == later.ballots and are_same_placings(earlier.placings, later.placings)
}

spec fn is_same_prize(earlier: PrizeResults, later: PrizeResults) -> Bool {
  earlier.number == later.number
    and earlier.name == later.name
    and earlier.ballots == later.ballots
    and are_same_placings(earlier.placings, later.placings)
}

// Only the names by which the cooks are credited can differ.
spec fn are_same_placings(earlier: [Placing], later: [Placing]) -> Bool {
  earlier.size == later.size and every i, placing in later {
    placing == Placing { ..earlier[i], cooks: placing.cooks }
      and placing.cooks.size == earlier[i].cooks.size
  }
}

// ## The steps of those proofs

// The same pots are ranked, by the same ballots.
proof fn same_rows_give_same_count(before: State, after: State, id: Text) {
  require after.has_same_result(before, id)

  claim identical(after.pot_numbers(id), before.pot_numbers(id))
  claim identical(after.ballots_in(id), before.ballots_in(id))

  same_members_sorted(after.pot_keys(id), before.pot_keys(id), (a, b) => a < b)
  same_members_sorted(after.card_keys(id), before.card_keys(id), (a, b) => a < b)
}

// Ties go by number, so any table, overall or a prize's, has only one right order.
proof fn same_ballots_give_same_order(a: [Placing], b: [Placing], pots: [Int], ballots: [Ballot]) {
  require are_right(a, pots, ballots) and are_right(b, pots, ballots)

  claim a.map(it => it.number) == b.map(it => it.number)

  permutation_sorted(
    a.map(it => it.number),
    b.map(it => it.number),
    (pot, other) => comes_before(pot, other, ballots),
  )
}

// Takes both of those steps for one prize.
proof fn same_rows_give_same_prize(
  before: State,
  after: State,
  id: Text,
  number: PrizeNumber,
  prize: Prize,
  earlier: PrizeResults,
  later: PrizeResults,
) {
  require after.has_same_result(before, id)
  require is_right_prize(earlier, before, id, number, prize)
  require is_right_prize(later, after, id, number, prize)

  claim is_same_prize(earlier, later)

  spec ballots = before.prize_ballots(id, number, prize)
  spec entered = entered_in(prize, before.pot_numbers(id))
  same_rows_give_same_count(before, after, id)
  same_members_sorted(after.card_keys(id), before.card_keys(id), (a, b) => a < b)
  prove identical(after.prize_ballots(id, number, prize), ballots)
  same_ballots_give_same_order(earlier.placings, later.placings, entered, ballots)
}
