// The tests behind the rules in state.stet. Each compares the State before and after one change.
part of state

// ## Cards
// A taster changes their own card. The organizer can only *cut* one, and in just three ways:
//
//   The cut        Its cause                      What goes               The notice
//   -------------  -----------------------------  ----------------------  ----------------------
//   removal        The taster is removed.         the whole card          `:removed`, once
//                                                                         they're let back in
//   handing back   They're named as a cook of     that tick, the          `:named_cook`, with
//                  a pot that they ticked.        favorite and the picks  the pot
//   lost picks     A pot that they ticked is      their pick for that     `lost_picks`, with the
//                  taken out of a prize.          prize                   prize and the pot
//
// Every change to a card has to pass the next three rules, which ask who made it, whether it had
// cause, and whether its taster is told. Each way of cutting then has a section of its own.

// Only its taster adds to a card, and only the organizer cuts someone else's.
fn is_own_vote(before: State, after: State, user_id: Str) -> Bool {
  after.cards.all_changes(before.cards, (key, _, _) => {
    key.1 == user_id or (before.is_run_by(key.0, user_id) and only_takes_away(before, after, key))
  })
}

// An edit to a pot or a prize mustn't cost anyone a vote without cause, not even whoever makes it.
fn only_cuts_with_cause(before: State, after: State, user_id: Str) -> Bool {
  is_same_lineup = has_same_lineup(before, after)
  after.cards.all_changes(before.cards, (key, _, _) => {
    (key.1 == user_id and is_same_lineup)
      or is_removal(before, after, key)
      or is_handing_back(before, after, key)
      or is_loss_of_picks(before, after, key)
  })
}

// Each cut leaves a notice. Only its taster's choosing again clears that, and only a later cut
// replaces it.
fn explains_losses(before: State, after: State, user_id: Str) -> Bool {
  is_same_lineup = has_same_lineup(before, after)
  delivers_owed_notices(before, after) and after.cards.all_changes(before.cards, (key, _, _) => {
    (key.1 == user_id and is_same_lineup and keeps_notices(before, after, key))
      or explains_removal(before, after, key)
      or explains_handing_back(before, after, key)
      or explains_loss_of_picks(before, after, key)
  })
}

// A removal or a handing back voids the ballot, and a loss of picks leaves it standing.
fn only_takes_away(before: State, after: State, key: TasterKey) -> Bool {
  voids_ballot(before.card(key), after.card(key)) or is_loss_of_picks(before, after, key)
}

// A card with no favorite has no picks either.
fn voids_ballot(earlier: Card, later: Card) -> Bool {
  claim result == (later.favorite is none and every pot in later.tried { earlier.tried.has(pot) })

  later.favorite is none and later.tried.all(pot => earlier.tried.has(pot))
}

// ## A taster's own change

// The organizer is a taster too. If their card changes along with a pot or a prize, that's a cut.
fn has_same_lineup(before: State, after: State) -> Bool {
  after.pots.all_changes(before.pots, (_, _, _) => false)
    and after.cook_offs.all_changes(before.cook_offs, (_, _, _) => false)
}

// Whether each notice stays, unless the taster has chosen again.
fn keeps_notices(before: State, after: State, key: TasterKey) -> Bool {
  (earlier, later) = (before.card(key), after.card(key))
  (later.notice == earlier.notice or (later.notice is none and later.favorite is not none))
    and keeps_lost_picks(before, after, key)
}

// Whether the notice of each lost pick stays, unless the taster has picked for that prize since.
fn keeps_lost_picks(before: State, after: State, key: TasterKey) -> Bool {
  claim if after.has_lost_pick_fairly(before, key) { result }

  (earlier, later) = (before.card(key), after.card(key))
  earlier.lost_picks.all((prize, pot) => {
    later.lost_picks.get(prize) == pot or later.picks.has(prize) or earlier.picks.has(prize)
  })
}

// ## Removal
// A removed taster has no card to hold a notice, so they're *owed* one until they're let back in.

// Letting them back in counts too, since it gives them a new card.
fn is_removal(before: State, after: State, key: TasterKey) -> Bool {
  taster = after.tasters.get(key) else return false
  taster.is_removed or before.tasters.get(key)?.is_removed == true
}

// Whether the taster is now owed a notice, or has just been given the one that they were owed.
fn explains_removal(before: State, after: State, key: TasterKey) -> Bool {
  match after.card(key).notice {
    none => after.owes_notice(key)
    some(:removed) => before.owes_notice(key)
    some(:named_cook(_)) => false
  }
}

// This goes by the tasters, since someone could be let back in with no change to any card.
fn delivers_owed_notices(before: State, after: State) -> Bool {
  after.tasters.all_changes(before.tasters, (key, _, _) => {
    not before.owes_notice(key) or after.owes_notice(key) or after.card(key).notice == :removed
  })
}

// ## Handing back

// Whether the taster cooked a pot on their card, and loses no other tick.
fn is_handing_back(before: State, after: State, key: TasterKey) -> Bool {
  taster = after.tasters.get(key) else return false
  (earlier, later) = (before.card(key), after.card(key))
  earlier.tried.any(pot => after.names_cook((key.0, pot), taster.email))
    and earlier.tried.all(
      pot => later.tried.has(pot) or after.names_cook((key.0, pot), taster.email)
    )
}

// Whether the card names a pot whose tick it has just lost.
fn explains_handing_back(before: State, after: State, key: TasterKey) -> Bool {
  later = after.card(key)
  later.notice is some(:named_cook(some(pot)))
    and before.card(key).tried.has(pot)
    and not later.tried.has(pot)
}

// ## Lost picks

// Whether the card loses nothing but picks, and those only for prizes that a pot on it has left.
fn is_loss_of_picks(before: State, after: State, key: TasterKey) -> Bool {
  claim if after.has_lost_pick_fairly(before, key) { result }

  (earlier, later) = (before.card(key), after.card(key))
  later.tried == earlier.tried
    and later.favorite == earlier.favorite
    and later.notice == earlier.notice
    and later.picks.all((prize, pot) => earlier.picks.get(prize) == pot)
    and earlier.picks.all((prize, _) => {
      later.picks.has(prize)
        or earlier.tried.any(pot => is_taken_out(before, after, key.0, prize, pot))
    })
}

// Whether it also keeps its notices, and for each pick that it loses, names a ticked pot that has
// just left that prize.
fn explains_loss_of_picks(before: State, after: State, key: TasterKey) -> Bool {
  claim if after.has_lost_pick_fairly(before, key) { result }

  (earlier, later) = (before.card(key), after.card(key))
  is_loss_of_picks(before, after, key)
    and keeps_lost_picks(before, after, key)
    and earlier.picks.all((prize, _) => {
      if later.picks.has(prize) { return true }
      pot = later.lost_picks.get(prize) else return false
      earlier.tried.has(pot) and is_taken_out(before, after, key.0, prize, pot)
    })
}

fn is_taken_out(before: State, after: State, id: Str, prize: PrizeNumber, pot: PotNumber) -> Bool {
  before.is_entered(id, prize, pot) and not after.is_entered(id, prize, pot)
}

// ## The cook-off, its tasters, its pots and its prizes

fn is_by_organizer(before: State, after: State, user_id: Str) -> Bool {
  after.cook_offs.all_old_rows(before.cook_offs, it => it.organizer_id == user_id)
    and after.cook_offs.all_new_values(before.cook_offs, it => it.organizer_id, id => id == user_id)
    and after.pots.all_changes(before.pots, (key, _, _) => before.is_run_by(key.0, user_id))
}

fn may_change_tasters(before: State, after: State, user_id: Str) -> Bool {
  after.tasters.all_changes(before.tasters, (key, earlier, later) => {
    joined = earlier else return key.1 == user_id
    before.is_run_by(key.0, user_id) and (later is none or later?.email == joined.email)
  })
}

// An earlier release let such addresses join, and those tasters stay.
fn adds_no_tagged_taster(before: State, after: State) -> Bool {
  after.tasters.all_new_values(before.tasters, it => it.email, it => not it.local_part.has('+'))
}

// A cook who had to join by another address could vote for their own pot. An earlier release let
// such cooks be named, and those stay.
fn names_only_possible_tasters(before: State, after: State) -> Bool {
  after.pots.all_changes(before.pots, (key, _, later) => {
    pot = later else return true
    pot.cooks.all(cook => {
      not cook.local_part.has('+')
        or before.names_cook(key, cook)
        or before.has_taster_with_email(key.0, cook)
    })
  })
}

// A larger cook-off couldn't be scored.
fn stays_within_limits(before: State, after: State) -> Bool {
  pots_fit = after.pots.all_changes(before.pots, (key, earlier, later) => {
    earlier is not none or later is none or after.pots.count_under(key.0) <= max_pots
  })

  pots_fit and after.tasters.all_changes(before.tasters, (key, earlier, later) => {
    comes_in = later?.is_removed == false and earlier?.is_removed != false
    not comes_in or after.tasters.count_by(it => it.cook_off, key.0) <= max_tasters
  })
}

// With the limits above, this bounds what each account adds to a cook-off: one row as a taster, one
// card, and one note on each of its pots.
fn keeps_to_share(before: State, after: State) -> Bool {
  cook_offs_fit = after.cook_offs.all_new_values(
    before.cook_offs,
    it => it.organizer_id,
    id => {
      after.cook_offs.count_by(it => it.organizer, id) <= max_hosted
    },
  )

  cook_offs_fit and after.notes.all_changes(before.notes, (key, _, note) => {
    note is none or after.pots.has((key.0, key.1))
  })
}

fn moves_forward(before: State, after: State) -> Bool {
  after.cook_offs.all_changes(
    before.cook_offs,
    (_, earlier, later) => is_step(earlier?.phase, later?.phase),
  )
}

// A cook-off's phase is none before it's created, and after it's deleted.
fn is_step(earlier: Phase?, later: Phase?) -> Bool {
  match (earlier, later) {
    (none, some(:setup)) | (some(:setup), none) => true
    (some(:setup), some(:voting)) | (some(:voting), some(:closed)) => true
    else => earlier == later
  }
}

fn leaves_prizes_alone(before: State, after: State) -> Bool {
  after.cook_offs.all_changes(before.cook_offs, (_, earlier, later) => {
    (some(was), some(now)) = (earlier, later) else return true
    now.phase == :setup
      or (was.prizes.all((number, _) => now.prizes.has(number))
        and now.prizes.all((number, prize) => was.prizes.get(number)?.name == prize.name))
  })
}

fn enters_no_ticked_pot(before: State, after: State) -> Bool {
  after.cook_offs.all_changes(before.cook_offs, (id, earlier, later) => {
    (some(was), some(now)) = (earlier, later) else return true
    now.phase == :setup or now.prizes.all((number, prize) => {
      entered = was.prizes.get(number)?.pots else return true
      prize.pots.all(pot => entered.has(pot) or not before.is_ticked((id, pot)))
    })
  })
}

// People can still join, but nobody loses sight of the standings, or their credit as a cook.
fn leaves_results_alone(before: State, after: State) -> Bool {
  after.cook_offs.all_old_rows(before.cook_offs, it => it.phase != :closed)
    and after.pots.all_changes(before.pots, (key, _, _) => before.phase_of(key.0) != :closed)
    and after.tasters.all_changes(
      before.tasters,
      (key, earlier, _) => earlier is none or before.phase_of(key.0) != :closed,
    )
}
