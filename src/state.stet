// What the server saves, and the rules that every change has to pass. rules.stet says how each
// rule is tested, and fairness.stet how the invariants are.
part facts
part fairness
part lookups
part rules

import email { Email }
import server/members
import server/private_rows { Private }
import server/saved_state
import server/store
import ../share/dishes { Dish }
import ../share/limits { max_hosted, max_pots, max_tasters }
import ./ballot { Ballot, Card, Notice }
import ./lineup { PotNumber, Prize, PrizeNumber, Prizes }
import ./roles { Role }

// A form shows the message that follows each `where`.
pub type UserName = Text
  where not it.is_blank() and it.char_count() <= 100, "Enter a name of up to 100 characters."

pub type Title = Text
  where not it.is_blank() and it.char_count() <= 60, "Enter a name of up to 60 characters."

pub type Blurb = Text where it.char_count() <= 200, "Keep that to 200 characters."

// A cook-off goes through these in order, and never goes back.
pub type Phase = setup | voting | closed

// A pot's number is never used again, since it may be on a sign or on a screen that's out of date.
// Nor is a prize's.
pub data CookOff {
  organizer_id: Text,
  code: Text,
  title: Title,
  description: Blurb,
  phase: Phase = :setup,
  next_pot: PotNumber = 1,
  prizes: Prizes = Map(),
  next_prize: PrizeNumber = 1,
}

pub data CookOffIndexes { code: store.Index<Text>, organizer: store.Index<Text> }

pub CookOffIndexes is store.Indexes<Text, CookOff> {
  fn add_keys(edit self, _id: Text, cook_off: CookOff) {
    @code.add_unique(cook_off.code)
    @organizer.add(cook_off.organizer_id)
  }
}

// A cook-off's id, and then a user's.
pub type TasterKey = (Text, Text)

// `email` is the address that they sign in with, which they've shown is theirs. Someone who is
// removed keeps their row, so that the code won't let them back in.
pub data Taster {
  email: Email,
  is_removed: Bool = false,
  was_removed_in_setup: Bool = false,  // If so, they lost no vote, and are owed no notice.
}

pub data TasterIndexes {
  user: store.Index<Text>,
  cook_off: store.Index<Text>,
  email: store.Index<(Text, Text)>,
}

pub TasterIndexes is store.Indexes<TasterKey, Taster> {
  fn add_keys(edit self, key: TasterKey, taster: Taster) {
    // A taster takes a place in their own cook-off, unless they've been removed.
    claim every id: Text {
      @cook_off.has(id) == ((old @cook_off).has(id) or (id == key.0 and not taster.is_removed))
    }

    @email.add_unique((key.0, "{taster.email}"))
    if taster.is_removed { return }
    @cook_off.add(key.0)
    @user.add(key.1)
  }
}

// A cook-off's id, and then a pot's number.
pub type PotKey = (Text, Int)

// A cook-off's id, and then a prize's number.
pub type PrizeKey = (Text, Int)

// Cooks go by their addresses, so that they can be named before they have accounts.
pub data Pot { dish: Dish, cooks: List<Email> }

// Any code can read these, so they never say which pot is a favorite or a pick.
pub data CardIndexes {
  visited: store.Index<PotKey>,
  cast: store.Index<Text>,        // the cook-off's id, if the card is a ballot
  undecided: store.Index<Text>,   // the same, if it has ticks and no favorite
  picked: store.Index<PrizeKey>,  // each prize that it has a pick for
}

pub CardIndexes is store.Indexes<TasterKey, Private<Card>> {
  fn add_keys(edit self, key: TasterKey, stored: Private<Card>) {
    // Each index gains just the keys that it should. So a card is counted once as a visit to each
    // pot that it has ticked, and once as a ballot or as undecided, and in no other cook-off.
    spec saved = stored.read_for_index(old @visited)
    claim every pot: PotKey {
      @visited.has(pot) == ((old @visited).has(pot) or (pot.0 == key.0 and saved.has_ticked(pot.1)))
    }

    claim every id: Text {
      @cast.has(id) == ((old @cast).has(id) or (id == key.0 and saved.is_cast()))
    }

    claim every id: Text {
      @undecided.has(id) == ((old @undecided).has(id) or (id == key.0 and saved.is_undecided()))
    }

    // It's also counted once for each prize that it has a pick for.
    claim every prize: PrizeKey {
      @picked.has(prize)
        == ((old @picked).has(prize) or (prize.0 == key.0 and saved.has_picked_for(prize.1)))
    }

    card = stored.read_for_index(@visited)
    for prize, _ in card.picks { @picked.add((key.0, prize)) }
    for pot in card.tried { @visited.add((key.0, pot)) }
    if card.favorite is not none {
      @cast.add(key.0)
    } else if not card.tried.is_empty() {
      @undecided.add(key.0)
    }
  }
}

pub type State {
  // By user id. Show these to others, and not email addresses.
  pub names: store.Table<Text, UserName> = store.Table(),
  pub cook_offs: store.Table<Text, CookOff, store.InMemory, CookOffIndexes> = store.Table(),
  pub tasters: store.Table<TasterKey, Taster, store.InMemory, TasterIndexes> = store.Table(),
  pub pots: store.Table<PotKey, Pot> = store.Table(),

  // The key leaves room for only one card, and so one ballot, for each taster.
  pub cards: store.Table<TasterKey, Private<Card>, store.InMemory, CardIndexes> = store.Table(),

  // Tasting notes, by cook-off, pot and writer.
  pub notes: store.Table<(Text, Int, Text), Private<Blurb>> = store.Table(),
}

pub State is store.Tables

pub const database = saved_state.Database<State>.new()

// Users sign in with an email address that they've shown is theirs. Their session is in a cookie.
pub const store_options: saved_state.Options = saved_state.Options {
  members: members.Options {
    token_transport: :cookie,
    names: :confirmed_emails,
    // So that an admin who leaves can be removed by another.
    top_role: Role.admin.rank(),
  },
}

pub State is saved_state.Stored {
  keeps_members = true
  keeps_jobs = true
  staff_role = Role.staff.rank()  // The lowest rank for an export that takes `Staff`.

  // If a change breaks one of these, nothing is saved. Each `proved require` says that none can.
  fn rules(before: State, after: State, edit tx: saved_state.Tx) {
    // A new table won't compile until it's listed here, as a reminder to give it a rule.
    State { names, cook_offs: _, tasters: _, pots, cards, notes } = after

    only_own_name = names.all_changes(before.names, (member_id, _, _) => member_id == tx.user_id)
    tx.guard_rule(
      "only staff can set someone else's name",
      only_own_name or tx.role >= Role.staff.rank(),
    )

    kept_organizer = tx.keeps_rule(
      "only its organizer changes a cook-off or its pots",
      is_by_organizer(before, after, tx.user_id),
    )
    proved require kept_organizer

    kept_tasters = tx.keeps_rule(
      "tasters join by themselves, and only the organizer removes one",
      may_change_tasters(before, after, tx.user_id),
    )
    proved require kept_tasters

    kept_untagged = tx.keeps_rule(
      "no address with a +tag joins or hosts a cook-off",
      adds_no_tagged_taster(before, after),
    )
    proved require kept_untagged

    kept_cooks = tx.keeps_rule(
      "a newly named cook's address is a taster's, or has no +tag to keep it from joining",
      names_only_possible_tasters(before, after),
    )
    proved require kept_cooks

    kept_limits = tx.keeps_rule(
      "no pot or taster is added to a full cook-off",
      stays_within_limits(before, after),
    )
    proved require kept_limits

    kept_share = tx.keeps_rule("one account can only save so much", keeps_to_share(before, after))
    proved require kept_share

    kept_order = tx.keeps_rule("voting opens once, and closes once", moves_forward(before, after))
    proved require kept_order

    kept_prizes = tx.keeps_rule(
      "prizes are only added, renamed or deleted before voting opens",
      leaves_prizes_alone(before, after),
    )
    proved require kept_prizes

    kept_entries =
      tx.keeps_rule("a ticked pot isn't entered in a prize", enters_no_ticked_pot(before, after))
    proved require kept_entries

    kept_result =
      tx.keeps_rule("a closed cook-off never changes", leaves_results_alone(before, after))
    proved require kept_result

    in_time = cards.all_changes(before.cards, (key, _, _) => before.phase_of(key.0) == :voting)
    kept_in_time = tx.keeps_rule("ballots only change while voting is open", in_time)
    proved require kept_in_time

    kept_own_vote =
      tx.keeps_rule("nobody votes for someone else", is_own_vote(before, after, tx.user_id))
    proved require kept_own_vote

    kept_cards = tx.keeps_rule(
      "a card is only cut if its taster is removed or cooked a pot on it, or one leaves a prize",
      only_cuts_with_cause(before, after, tx.user_id),
    )
    proved require kept_cards

    kept_told = tx.keeps_rule(
      "nobody loses a tick, a favorite or a pick to the organizer without being told why",
      explains_losses(before, after, tx.user_id),
    )
    proved require kept_told

    by_writer = notes.all_changes(before.notes, (key, _, note) => {
      key.2 == tx.user_id or (note is none and not pots.has((key.0, key.1)))
    })

    tx.guard_rule("only its writer changes a note, until its pot is removed", by_writer)

    if not tx.skips_proof {
      // `invariants` would refuse an unfair card. This says that no change even tries to save one.
      proved require if before.is_valid() { after.is_valid() }

      // finality.stet proves that the standings then stay the same.
      proved require every id: Text {
        if before.cook_offs.row(id)?.phase == :closed { after.has_same_result(before, id) }
      }
    }
  }

  // A new release also tests these on the rows that it starts with.
  fn invariants(before: State, after: State, edit checks: saved_state.Checks) {
    State { cards, tasters, pots, cook_offs, .. } = after

    fair_ticks = cards.all_changes(before.cards, (key, _, _) => after.has_fair_card(key))
    checks.guard_rule(
      "a taster only ticks listed pots that aren't their own, and only makes valid picks",
      fair_ticks,
    )

    fair_tasters = tasters.all_changes(before.tasters, (key, _, _) => after.has_fair_card(key))
    checks.guard_rule("a taster's card goes when they do", fair_tasters)

    fair_pots = pots.all_changes(
      before.pots,
      (key, old_pot, _) => old_pot is none or after.has_fair_cards_in(key.0),
    )
    checks.guard_rule("a ticked pot isn't removed, or made its taster's own", fair_pots)

    fair_prizes = cook_offs.all_changes(before.cook_offs, (id, earlier, later) => {
      earlier is none or earlier?.prizes == later?.prizes or after.has_fair_cards_in(id)
    })

    checks.guard_rule("a change to the prizes spoils no pick", fair_prizes)

    // A release starts from an empty `before`, and the proof needs to know that all is well then.
    fair_start = before.cook_offs.size() > 0 or after.has_only_fair_cards()
    checks.guard_rule("the saved cards are all fair", fair_start)

    proved require if before.is_valid() and fair_start and checks.have_passed() { after.is_valid() }
  }
}
