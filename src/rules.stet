// The tests behind the rules in state.stet. Each compares the State before and after one change.
part of state

fn is_by_organizer(before: State, after: State, user_id: Str) -> Bool {
  after.cook_offs.all_old_rows(before.cook_offs, it => it.organizer_id == user_id)
    and after.cook_offs.all_new_values(before.cook_offs, it => it.organizer_id, id => id == user_id)
    and after.pots.all_changes(before.pots, (key, _, _) => before.is_run_by(key.0, user_id))
}

fn may_change_tasters(before: State, after: State, user_id: Str) -> Bool {
  after.tasters.all_changes(before.tasters, (key, earlier, later) => {
    joined = earlier else return key.1 == user_id
    before.is_run_by(key.0, user_id) and (later is none or later?.email == joined.email)
  })
}

// An earlier release let such addresses join, and those tasters stay.
fn adds_no_tagged_taster(before: State, after: State) -> Bool {
  after.tasters.all_new_values(before.tasters, it => it.email, it => not it.local_part.has('+'))
}

// A cook who had to join by another address could vote for their own pot. An earlier release let
// such cooks be named, and those stay.
fn names_only_possible_tasters(before: State, after: State) -> Bool {
  after.pots.all_changes(before.pots, (key, _, later) => {
    pot = later else return true
    pot.cooks.all(cook => {
      not cook.local_part.has('+')
        or before.names_cook(key, cook)
        or before.has_taster_with_email(key.0, cook)
    })
  })
}

// A larger cook-off couldn't be scored.
fn stays_within_limits(before: State, after: State) -> Bool {
  pots_fit = after.pots.all_changes(before.pots, (key, earlier, later) => {
    earlier is not none or later is none or after.pots.count_under(key.0) <= max_pots
  })

  pots_fit and after.tasters.all_changes(before.tasters, (key, earlier, later) => {
    comes_in = later?.is_removed == false and earlier?.is_removed != false
    not comes_in or after.tasters.count_by(it => it.cook_off, key.0) <= max_tasters
  })
}

// With the limits above, this bounds what each account adds to a cook-off: one row as a taster, one
// card, and one note on each of its pots.
fn keeps_to_share(before: State, after: State) -> Bool {
  cook_offs_fit = after.cook_offs.all_new_values(
    before.cook_offs,
    it => it.organizer_id,
    id => {
      after.cook_offs.count_by(it => it.organizer, id) <= max_hosted
    },
  )

  cook_offs_fit and after.notes.all_changes(before.notes, (key, _, note) => {
    note is none or after.pots.has((key.0, key.1))
  })
}

fn moves_forward(before: State, after: State) -> Bool {
  after.cook_offs.all_changes(
    before.cook_offs,
    (_, earlier, later) => is_step(earlier?.phase, later?.phase),
  )
}

// A cook-off's phase is none before it's created, and after it's deleted.
fn is_step(earlier: Phase?, later: Phase?) -> Bool {
  match (earlier, later) {
    (none, some(:setup)) | (some(:setup), none) => true
    (some(:setup), some(:voting)) | (some(:voting), some(:closed)) => true
    else => earlier == later
  }
}

fn leaves_prizes_alone(before: State, after: State) -> Bool {
  after.cook_offs.all_changes(before.cook_offs, (_, earlier, later) => {
    (some(was), some(now)) = (earlier, later) else return true
    now.phase == :setup
      or (was.prizes.all((number, _) => now.prizes.has(number))
        and now.prizes.all((number, prize) => was.prizes.get(number)?.name == prize.name))
  })
}

fn enters_no_ticked_pot(before: State, after: State) -> Bool {
  after.cook_offs.all_changes(before.cook_offs, (id, earlier, later) => {
    (some(was), some(now)) = (earlier, later) else return true
    now.phase == :setup or now.prizes.all((number, prize) => {
      entered = was.prizes.get(number)?.pots else return true
      prize.pots.all(pot => entered.has(pot) or not before.is_ticked((id, pot)))
    })
  })
}

// People can still join, but nobody loses sight of the standings, or their credit as a cook.
fn leaves_results_alone(before: State, after: State) -> Bool {
  after.cook_offs.all_old_rows(before.cook_offs, it => it.phase != :closed)
    and after.pots.all_changes(before.pots, (key, _, _) => before.phase_of(key.0) != :closed)
    and after.tasters.all_changes(
      before.tasters,
      (key, earlier, _) => earlier is none or before.phase_of(key.0) != :closed,
    )
}

// The organizer can hand a ballot back, which leaves no favorite, and so no picks. Or they can
// make it lose picks by taking a pot out of a prize. They can't add anything.
fn is_own_vote(before: State, after: State, user_id: Str) -> Bool {
  after.cards.all_changes(before.cards, (key, _, _) => {
    key.1 == user_id
      or (before.is_run_by(key.0, user_id)
        and (only_takes_away(before.card(key), after.card(key))
          or only_loses_picks(before, after, key)))
  })
}

fn only_takes_away(earlier: Card, later: Card) -> Bool {
  claim result == (later.favorite is none and every pot in later.tried { earlier.tried.has(pot) })

  later.favorite is none and later.tried.all(pot => earlier.tried.has(pot))
}

// Whether the card loses nothing but picks, and those only for prizes that a pot on it has left.
fn only_loses_picks(before: State, after: State, key: TasterKey) -> Bool {
  claim if after.has_lost_pick_fairly(before, key) { result }

  (earlier, later) = (before.card(key), after.card(key))
  later.tried == earlier.tried
    and later.favorite == earlier.favorite
    and later.notice == earlier.notice
    and later.picks.all((prize, pot) => earlier.picks.get(prize) == pot)
    and earlier.picks.all((prize, _) => {
      later.picks.has(prize)
        or earlier.tried.any(pot => is_taken_out(before, after, key.0, prize, pot))
    })
}

fn is_taken_out(before: State, after: State, id: Str, prize: PrizeNumber, pot: PotNumber) -> Bool {
  before.is_entered(id, prize, pot) and not after.is_entered(id, prize, pot)
}

fn has_same_pots_and_prizes(before: State, after: State) -> Bool {
  after.pots.all_changes(before.pots, (_, _, _) => false)
    and after.cook_offs.all_changes(before.cook_offs, (_, _, _) => false)
}

// An edit to a pot or a prize mustn't cost anyone a vote without cause, not even whoever makes it.
fn leaves_cards_alone(before: State, after: State, user_id: Str) -> Bool {
  has_same_lineup = has_same_pots_and_prizes(before, after)
  after.cards.all_changes(before.cards, (key, _, _) => {
    (key.1 == user_id and has_same_lineup)
      or has_cause_to_cut(before, after, key)
      or only_loses_picks(before, after, key)
  })
}

// Whether the taster is or was removed, or else cooked a pot on their card and loses no other tick.
fn has_cause_to_cut(before: State, after: State, key: TasterKey) -> Bool {
  taster = after.tasters.get(key) else return false
  (earlier, later) = (before.card(key), after.card(key))
  taster.is_removed
    or before.tasters.get(key)?.is_removed == true
    or (earlier.tried.any(pot => after.names_cook((key.0, pot), taster.email))
      and earlier.tried.all(
        pot => later.tried.has(pot) or after.names_cook((key.0, pot), taster.email)
      ))
}

// Only its taster's choosing again clears a notice, and only a later loss replaces it.
fn explains_losses(before: State, after: State, user_id: Str) -> Bool {
  has_same_lineup = has_same_pots_and_prizes(before, after)
  cards_say_why = after.cards.all_changes(before.cards, (key, _, _) => {
    (earlier, later) = (before.card(key), after.card(key))
    keeps_notice =
      later.notice == earlier.notice or (later.notice is none and later.favorite is not none)
    keeps_losses = keeps_lost_picks(before, after, key)
    if key.1 == user_id and has_same_lineup and keeps_notice and keeps_losses { return true }
    if only_loses_picks(before, after, key)
        and keeps_losses
        and explains_lost_picks(before, after, key) {
      return true
    }

    match later.notice {
      some(:named_cook(some(pot))) => earlier.tried.has(pot) and not later.tried.has(pot)
      some(:removed) => before.owes_notice(key)
      else => after.owes_notice(key)
    }
  })

  cards_say_why and after.tasters.all_changes(before.tasters, (key, _, _) => {
    not before.owes_notice(key) or after.owes_notice(key) or after.card(key).notice == :removed
  })
}

// Whether the notice of each lost pick stays, unless the taster has picked for that prize since.
fn keeps_lost_picks(before: State, after: State, key: TasterKey) -> Bool {
  claim if after.has_lost_pick_fairly(before, key) { result }

  (earlier, later) = (before.card(key), after.card(key))
  earlier.lost_picks.all((prize, pot) => {
    later.lost_picks.get(prize) == pot or later.picks.has(prize) or earlier.picks.has(prize)
  })
}

// Whether, for each pick that it loses, the card names a ticked pot that has just left that prize.
fn explains_lost_picks(before: State, after: State, key: TasterKey) -> Bool {
  claim if after.has_lost_pick_fairly(before, key) { result }

  (earlier, later) = (before.card(key), after.card(key))
  earlier.picks.all((prize, _) => {
    if later.picks.has(prize) { return true }
    pot = later.lost_picks.get(prize) else return false
    earlier.tried.has(pot) and is_taken_out(before, after, key.0, prize, pot)
  })
}
