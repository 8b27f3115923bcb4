// What the saved rows mean, in the words that the claims use. None of this runs, and only
// `prize_ballots` calls any of the code that it describes.
part of state

pub spec fn State.is_taster(self, id: Str, user_id: Str) -> Bool {
  @cook_offs.row(id) is not none and @tasters.row((id, user_id))?.is_removed == false
}

pub spec fn State.is_organizer(self, id: Str, user_id: Str) -> Bool {
  @is_taster(id, user_id) and @cook_offs.row(id)?.organizer_id == user_id
}

pub spec fn State.has_code(self, id: Str, code: Str) -> Bool { @cook_offs.row(id)?.code == code }

pub spec fn State.may_edit(self, id: Str, user_id: Str) -> Bool {
  @is_organizer(id, user_id) and @cook_offs.row(id)?.phase != :closed
}

pub spec fn State.may_vote(self, id: Str, user_id: Str) -> Bool {
  @is_taster(id, user_id) and @cook_offs.row(id)?.phase == :voting
}

// Whether the cook-off has no place for another taster. `TasterIndexes` says who's counted.
pub spec fn State.is_full(self, id: Str) -> Bool {
  @tasters.count_by(it => it.cook_off, id) >= max_tasters
}

pub spec fn State.is_cook(self, key: TasterKey, number: Int) -> Bool {
  @tasters.row(key) is some(taster)
    and @pots.row((key.0, number)) is some(pot)
    and pot.cooks.has(taster.email)
}

pub spec fn State.prizes_in(self, id: Str) -> Prizes { @cook_offs.row(id)?.prizes else Map() }

// Someone who has no card yet has a blank one.
pub spec fn State.card_at(self, key: TasterKey) -> Card {
  stored = @cards.row(key) else return Card {}
  stored.read(private_rows.read_as(key.1)) else Card {}
}

// Whether the taster's card, if they have one, has only listed pots that aren't their own, and only
// valid picks. The server tests this with `has_fair_card`.
pub spec fn State.is_fair(self, key: TasterKey) -> Bool {
  stored = @cards.row(key) else return true
  card = stored.read(private_rows.read_as(key.1)) else return false
  taster = @tasters.row(key) else return false
  cook_off = @cook_offs.row(key.0) else return false
  cook_off.phase != :setup
    and not taster.is_removed
    and every number in card.tried {
      @pots.row((key.0, number)) is some(pot) and not pot.cooks.has(taster.email)
    }
    and every number, pick in card.picks {
      cook_off.prizes.get(number) is some(prize) and card.allows_pick(prize, pick)
    }
}

pub spec fn State.is_valid(self) -> Bool {
  every key: TasterKey { @is_fair(key) }
}

pub proof fn new_state_is_valid() { claim State {}.is_valid() }

pub spec fn State.is_untried(self, id: Str, pot: PotNumber) -> Bool {
  every key: TasterKey { key.0 != id or not @card_at(key).tried.has(pot) }
}

pub spec fn State.differs_only_in_card(self, was: State, key: TasterKey) -> Bool {
  identical(self, State { ..was, cards: @cards }) and @cards.differs_only_at(was.cards, key)
}

// Whether the taster's card has lost this pot and its favorite, says so, and has its other ticks.
pub spec fn State.has_handed_back(self, was: State, key: TasterKey, number: PotNumber) -> Bool {
  @cards.row(key)?.owner == key.1
    and @card_at(key).favorite is none
    and @card_at(key).notice == Notice.named_cook(number)
    and every pot: PotNumber {
      @card_at(key).tried.has(pot) == (pot != number and was.card_at(key).tried.has(pot))
    }
}

pub spec fn State.has_entry(self, id: Str, number: PrizeNumber, pot: PotNumber) -> Bool {
  @prizes_in(id).get(number) is some(prize) and prize.pots.has(pot)
}

// Whether the taster has ticked the pot, and has a pick for the prize, whichever pot that is.
pub spec fn State.has_pick_at_stake(
  self,
  key: TasterKey,
  prize: PrizeNumber,
  pot: PotNumber,
) -> Bool {
  @card_at(key).tried.has(pot) and @card_at(key).picks.has(prize)
}

pub spec fn State.has_lost_pick(
  self,
  was: State,
  key: TasterKey,
  prize: PrizeNumber,
  pot: PotNumber,
) -> Bool {
  @cards.row(key)?.owner == key.1 and @card_at(key).has_lost_pick(was.card_at(key), prize, pot)
}

// Whether the card has lost just one pick, because a pot on it has left that prize, and says so.
pub spec fn State.has_lost_pick_fairly(self, was: State, key: TasterKey) -> Bool {
  opaque

  any prize: PrizeNumber {
    any pot: PotNumber {
      was.has_entry(key.0, prize, pot)
        and not @has_entry(key.0, prize, pot)
        and was.has_pick_at_stake(key, prize, pot)
        and @has_lost_pick(was, key, prize, pot)
    }
  }
}

// Each of a cook-off's cards, once.
pub spec fn State.card_keys(self, id: Str) -> [TasterKey] {
  claim every key: TasterKey {
    result.has(key) == (key.0 == id and @cards.row(key) is not none)
  }

  claim result.strictly_sorted((a, b) => a < b)

  @cards.entries().map(entry => entry.0).filter(key => key.0 == id)
}

// Each of its pots, once.
pub spec fn State.pot_keys(self, id: Str) -> [PotKey] {
  claim every key: PotKey {
    result.has(key) == (key.0 == id and @pots.row(key) is not none)
  }

  claim result.strictly_sorted((a, b) => a < b)

  @pots.entries().map(entry => entry.0).filter(key => key.0 == id)
}

pub spec fn State.pot_numbers(self, id: Str) -> [Int] { @pot_keys(id).map(key => key.1) }

// A ballot for each of its cards that has a favorite, with all of that card's ticks.
pub spec fn State.ballots_in(self, id: Str) -> [Ballot] {
  @card_keys(id).filter_map(key => @ballot_at(key))
}

pub spec fn State.ballot_at(self, key: TasterKey) -> Ballot? {
  card = @card_at(key)
  Ballot { tried: card.tried, favorite: try card.favorite }
}

// A prize has a ballot for each card with a pick for it, with just the ticks on its entered pots.
// A spec function can't build that Set, so this goes by `Card.prize_ballot`, whose claims say so.
pub spec fn State.prize_ballots(self, id: Str, number: PrizeNumber, prize: Prize) -> [Ballot] {
  @card_keys(id).filter_map(key => @card_at(key).prize_ballot(number, prize))
}

// Whether the cook-off, its pots and its cards are all as they were.
pub spec fn State.has_same_result(self, was: State, id: Str) -> Bool {
  identical(@cook_offs.row(id), was.cook_offs.row(id))
    and every key: PotKey { key.0 != id or identical(@pots.row(key), was.pots.row(key)) }
    and every key: TasterKey {
      key.0 != id or identical(@cards.row(key), was.cards.row(key))
    }
}
