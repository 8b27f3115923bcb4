// The tests behind the invariants in state.stet, which say that every card in one State is fair.
// facts.stet has the same rule for the proofs, written separately so that one slip can't change
// both.
part of state

fn State.has_fair_cards_in(self, id: Str) -> Bool {
  @cards.all().under(id).keys().all(key => @has_fair_card(key))
}

fn State.has_only_fair_cards(self) -> Bool {
  claim if result { @is_valid() }

  @cards.all().keys().all(key => @has_fair_card(key))
}

// Whether this taster's card, if they have one, has only pots that they may vote for, and only
// valid picks.
fn State.has_fair_card(self, key: TasterKey) -> Bool {
  claim result == @is_fair(key)

  stored = @cards.get(key) else return true
  card = stored.read(private_rows.read_as(key.1)) else return false
  taster = @tasters.get(key) else return false
  if taster.is_removed or @phase_of(key.0) is none | some(:setup) { return false }
  @has_valid_picks(key.0, card)
    and card.tried.all(
      number => @pots.get((key.0, number)) is some(pot) and not pot.cooks.has(taster.email)
    )
}

fn State.has_valid_picks(self, id: Str, card: Card) -> Bool {
  cook_off = @cook_offs.get(id) else return false
  card.picks.all((number, pick) => {
    cook_off.prizes.get(number) is some(prize) and card.may_pick(prize, pick)
  })
}
