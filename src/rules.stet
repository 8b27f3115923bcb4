// The tests behind the rules in state.stet. Each compares the State before and after one change.
part of state

fn State.is_run_by(self, id: Str, user_id: Str) -> Bool {
  @cook_offs.get(id)?.organizer_id == user_id
}

fn State.phase_of(self, id: Str) -> Phase? { @cook_offs.get(id)?.phase }

fn is_by_organizer(before: State, after: State, user_id: Str) -> Bool {
  after.cook_offs.all_old_rows(before.cook_offs, it => it.organizer_id == user_id)
    and after.cook_offs.all_new_values(before.cook_offs, it => it.organizer_id, id => id == user_id)
    and after.pots.all_changes(before.pots, (key, _, _) => before.is_run_by(key.0, user_id))
}

fn may_change_tasters(before: State, after: State, user_id: Str) -> Bool {
  after.tasters.all_changes(before.tasters, (key, earlier, later) => {
    joined = earlier else return key.1 == user_id
    before.is_run_by(key.0, user_id) and (later is none or later?.email == joined.email)
  })
}

// An earlier release let such addresses join, and those tasters stay.
fn adds_no_tagged_taster(before: State, after: State) -> Bool {
  after.tasters.all_new_values(before.tasters, it => it.email, it => not it.local_part.has('+'))
}

// A cook who had to join by another address could vote for their own pot. An earlier release let
// such cooks be named, and those stay.
fn names_only_possible_tasters(before: State, after: State) -> Bool {
  after.pots.all_changes(before.pots, (key, _, later) => {
    pot = later else return true
    pot.cooks.all(cook => {
      not cook.local_part.has('+') or before.names_cook(key, cook) or before.is_in(key.0, cook)
    })
  })
}

// A larger cook-off couldn't be scored.
fn stays_within_limits(before: State, after: State) -> Bool {
  pots_fit = after.pots.all_changes(before.pots, (key, earlier, later) => {
    earlier is not none or later is none or after.pots.count_under(key.0) <= max_pots
  })

  pots_fit and after.tasters.all_changes(before.tasters, (key, earlier, later) => {
    comes_in = later?.is_removed == false and earlier?.is_removed != false
    not comes_in or after.tasters.count_by(it => it.cook_off, key.0) <= max_tasters
  })
}

// With the limits above, this bounds what each account adds to a cook-off: one row as a taster, one
// card, and one note on each of its pots.
fn keeps_to_share(before: State, after: State) -> Bool {
  cook_offs_fit = after.cook_offs.all_new_values(
    before.cook_offs,
    it => it.organizer_id,
    id => {
      after.cook_offs.count_by(it => it.organizer, id) <= max_hosted
    },
  )

  cook_offs_fit and after.notes.all_changes(before.notes, (key, _, note) => {
    note is none or after.pots.has((key.0, key.1))
  })
}

fn moves_forward(before: State, after: State) -> Bool {
  after.cook_offs.all_changes(
    before.cook_offs,
    (_, earlier, later) => is_step(earlier?.phase, later?.phase),
  )
}

// A cook-off's phase is none before it's created, and after it's deleted.
fn is_step(earlier: Phase?, later: Phase?) -> Bool {
  match (earlier, later) {
    (none, some(:setup)) | (some(:setup), none) => true
    (some(:setup), some(:voting)) | (some(:voting), some(:closed)) => true
    else => earlier == later
  }
}

fn leaves_prizes_alone(before: State, after: State) -> Bool {
  after.cook_offs.all_changes(before.cook_offs, (_, earlier, later) => {
    (some(was), some(now)) = (earlier, later) else return true
    now.phase == :setup
      or (was.prizes.all((number, _) => now.prizes.has(number))
        and now.prizes.all((number, prize) => was.prizes.get(number)?.name == prize.name))
  })
}

fn enters_no_ticked_pot(before: State, after: State) -> Bool {
  after.cook_offs.all_changes(before.cook_offs, (id, earlier, later) => {
    (some(was), some(now)) = (earlier, later) else return true
    now.phase == :setup or now.prizes.all((number, prize) => {
      entered = was.prizes.get(number)?.pots else return true
      prize.pots.all(pot => entered.has(pot) or not before.is_ticked((id, pot)))
    })
  })
}

fn State.is_ticked(self, key: PotKey) -> Bool {
  @pots.has(key) and @cards.count_by(it => it.visited, key) > 0
}

// People can still join, but nobody loses sight of the standings, or their credit as a cook.
fn leaves_results_alone(before: State, after: State) -> Bool {
  after.cook_offs.all_old_rows(before.cook_offs, it => it.phase != :closed)
    and after.pots.all_changes(before.pots, (key, _, _) => before.phase_of(key.0) != :closed)
    and after.tasters.all_changes(
      before.tasters,
      (key, earlier, _) => earlier is none or before.phase_of(key.0) != :closed,
    )
}

// The organizer can hand a ballot back, which leaves no favorite, and so no picks. Or they can
// make it lose picks by taking a pot out of a prize. They can't add anything.
fn is_own_vote(before: State, after: State, user_id: Str) -> Bool {
  after.cards.all_changes(before.cards, (key, _, _) => {
    key.1 == user_id
      or (before.is_run_by(key.0, user_id)
        and (only_takes_away(before.card(key), after.card(key))
          or only_loses_picks(before, after, key)))
  })
}

fn only_takes_away(earlier: Card, later: Card) -> Bool {
  claim result == (later.favorite is none and every pot in later.tried { earlier.tried.has(pot) })

  later.favorite is none and later.tried.all(pot => earlier.tried.has(pot))
}

// Whether the card loses nothing but picks, and those only for prizes that a pot on it has left.
fn only_loses_picks(before: State, after: State, key: TasterKey) -> Bool {
  claim if after.has_lost_pick_fairly(before, key) { result }

  (earlier, later) = (before.card(key), after.card(key))
  later.tried == earlier.tried
    and later.favorite == earlier.favorite
    and later.notice == earlier.notice
    and later.picks.all((prize, pot) => earlier.picks.get(prize) == pot)
    and earlier.picks.all((prize, _) => {
      later.picks.has(prize)
        or earlier.tried.any(pot => is_taken_out(before, after, key.0, prize, pot))
    })
}

fn is_taken_out(before: State, after: State, id: Str, prize: PrizeNumber, pot: PotNumber) -> Bool {
  before.is_entered(id, prize, pot) and not after.is_entered(id, prize, pot)
}

fn State.is_entered(self, id: Str, number: PrizeNumber, pot: PotNumber) -> Bool {
  claim result == @has_entry(id, number, pot)

  cook_off = @cook_offs.get(id) else return false
  cook_off.prizes.get(number) is some(prize) and prize.pots.has(pot)
}

fn has_same_pots_and_prizes(before: State, after: State) -> Bool {
  after.pots.all_changes(before.pots, (_, _, _) => false)
    and after.cook_offs.all_changes(before.cook_offs, (_, _, _) => false)
}

// An edit to a pot or a prize mustn't cost anyone a vote without cause, not even whoever makes it.
fn leaves_cards_alone(before: State, after: State, user_id: Str) -> Bool {
  has_same_lineup = has_same_pots_and_prizes(before, after)
  after.cards.all_changes(before.cards, (key, _, _) => {
    (key.1 == user_id and has_same_lineup)
      or has_cause_to_cut(before, after, key)
      or only_loses_picks(before, after, key)
  })
}

// Whether the taster is or was removed, or else cooked a pot on their card and loses no other tick.
fn has_cause_to_cut(before: State, after: State, key: TasterKey) -> Bool {
  taster = after.tasters.get(key) else return false
  (earlier, later) = (before.card(key), after.card(key))
  taster.is_removed
    or before.tasters.get(key)?.is_removed == true
    or (earlier.tried.any(pot => after.names_cook((key.0, pot), taster.email))
      and earlier.tried.all(
        pot => later.tried.has(pot) or after.names_cook((key.0, pot), taster.email)
      ))
}

// Only its taster's choosing again clears a notice, and only a later loss replaces it.
fn explains_losses(before: State, after: State, user_id: Str) -> Bool {
  has_same_lineup = has_same_pots_and_prizes(before, after)
  cards_say_why = after.cards.all_changes(before.cards, (key, _, _) => {
    (earlier, later) = (before.card(key), after.card(key))
    keeps_notice =
      later.notice == earlier.notice or (later.notice is none and later.favorite is not none)
    keeps_losses = keeps_lost_picks(before, after, key)
    if key.1 == user_id and has_same_lineup and keeps_notice and keeps_losses { return true }
    if only_loses_picks(before, after, key)
        and keeps_losses
        and explains_lost_picks(before, after, key) {
      return true
    }

    match later.notice {
      some(:named_cook(some(pot))) => earlier.tried.has(pot) and not later.tried.has(pot)
      some(:removed) => before.owes_notice(key)
      else => after.owes_notice(key)
    }
  })

  cards_say_why and after.tasters.all_changes(before.tasters, (key, _, _) => {
    not before.owes_notice(key) or after.owes_notice(key) or after.card(key).notice == :removed
  })
}

// Whether the notice of each lost pick stays, unless the taster has picked for that prize since.
fn keeps_lost_picks(before: State, after: State, key: TasterKey) -> Bool {
  claim if after.has_lost_pick_fairly(before, key) { result }

  (earlier, later) = (before.card(key), after.card(key))
  earlier.lost_picks.all((prize, pot) => {
    later.lost_picks.get(prize) == pot or later.picks.has(prize) or earlier.picks.has(prize)
  })
}

// Whether, for each pick that it loses, the card names a ticked pot that has just left that prize.
fn explains_lost_picks(before: State, after: State, key: TasterKey) -> Bool {
  claim if after.has_lost_pick_fairly(before, key) { result }

  (earlier, later) = (before.card(key), after.card(key))
  earlier.picks.all((prize, _) => {
    if later.picks.has(prize) { return true }
    pot = later.lost_picks.get(prize) else return false
    earlier.tried.has(pot) and is_taken_out(before, after, key.0, prize, pot)
  })
}

// Whether the taster was removed after voting opened. While they're out, each refusal says so.
fn State.owes_notice(self, key: TasterKey) -> Bool {
  taster = @tasters.get(key) else return false
  taster.is_removed and not taster.was_removed_in_setup and @phase_of(key.0) == :voting
}

fn State.names_cook(self, key: PotKey, address: Email) -> Bool {
  @pots.get(key) is some(pot) and pot.cooks.has(address)
}

fn State.card(self, key: TasterKey) -> Card {
  stored = @cards.get(key) else return Card {}
  stored.read(private_rows.read_as(stored.owner)) else never
}

fn State.has_fair_cards_in(self, id: Str) -> Bool {
  @cards.all().under(id).keys().all(key => @has_fair_card(key))
}

fn State.has_only_fair_cards(self) -> Bool {
  claim if result { @is_valid() }

  @cards.all().keys().all(key => @has_fair_card(key))
}

// Whether this taster's card, if they have one, has only pots that they may vote for, and only
// valid picks.
fn State.has_fair_card(self, key: TasterKey) -> Bool {
  claim result == @is_fair(key)

  stored = @cards.get(key) else return true
  card = stored.read(private_rows.read_as(key.1)) else return false
  taster = @tasters.get(key) else return false
  if taster.is_removed or @phase_of(key.0) is none | some(:setup) { return false }
  @has_valid_picks(key.0, card)
    and card.tried.all(
      number => @pots.get((key.0, number)) is some(pot) and not pot.cooks.has(taster.email)
    )
}

fn State.has_valid_picks(self, id: Str, card: Card) -> Bool {
  cook_off = @cook_offs.get(id) else return false
  card.picks.all((number, pick) => {
    cook_off.prizes.get(number) is some(prize) and card.may_pick(prize, pick)
  })
}

// The same rule, as the proofs know it.
pub spec fn State.is_fair(self, key: TasterKey) -> Bool {
  stored = @cards.row(key) else return true
  card = stored.read(private_rows.read_as(key.1)) else return false
  taster = @tasters.row(key) else return false
  cook_off = @cook_offs.row(key.0) else return false
  cook_off.phase != :setup
    and not taster.is_removed
    and every number in card.tried {
      @pots.row((key.0, number)) is some(pot) and not pot.cooks.has(taster.email)
    }
    and every number, pick in card.picks {
      cook_off.prizes.get(number) is some(prize) and card.allows_pick(prize, pick)
    }
}

pub spec fn State.is_valid(self) -> Bool {
  every key: TasterKey { @is_fair(key) }
}

pub proof fn new_state_is_valid() { claim State {}.is_valid() }

pub proof fn taking_out_spoils_no_card(
  before: State,
  after: State,
  id: Text,
  number: PrizeNumber,
  pot: PotNumber,
  key: TasterKey,
) {
  require identical(after, State { ..before, cards: after.cards, cook_offs: after.cook_offs })
  require after.cook_offs.differs_only_at(before.cook_offs, id)
  require after.cook_offs.row(id)?.phase == before.cook_offs.row(id)?.phase
  require every other: PrizeNumber {
    other == number or identical(after.prizes_in(id).get(other), before.prizes_in(id).get(other))
  }

  require before.prizes_in(id).get(number) is some(was)
    and after.prizes_in(id).get(number) is some(now)
    and every other: PotNumber { other == pot or now.pots.has(other) == was.pots.has(other) }
  require if key.0 == id
      and before.cook_offs.row(id)?.phase != :setup
      and before.has_pick_at_stake(key, number, pot) {
    after.has_lost_pick(before, key, number, pot)
  } else {
    identical(after.cards.row(key), before.cards.row(key))
  }

  claim if before.is_fair(key) { after.is_fair(key) }
}
