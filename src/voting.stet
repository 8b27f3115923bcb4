// A taster ticks the pots that they've tried, and chooses a favorite. The rules in state.stet would
// hold even if every vote were refused or dropped, so the claims here say that none is.
import calls { Edit }
import server/backend { User }
import server/private_rows { Private }
import ../share/dishes { Dish }
import ./access { Viewer }
import ./ballot { Card, Notice }
import ./cards
import ./lineup { PotNumber, PrizeNumber }
import ./state { Blurb, State }

// `prizes` are the names of those that the pot is entered in.
pub data SheetPot {
  key number: Int,
  dish: Dish,
  is_own: Bool,
  is_tried: Bool,
  note: Blurb,
  prizes: List<Text>,
}

// `choices` are the pots that this taster may pick now. `taken_out` is the pot that cost them
// their pick, from the card's `lost_picks`.
pub data SheetPrize { key number: Int, name: Text, choices: List<Int>, pick: Int?, taken_out: Int? }

// Every pot, and what this taster has made of them. It's a ballot if it has a favorite.
pub data Sheet { pots: List<SheetPot>, favorite: Int?, notice: Notice?, prizes: List<SheetPrize> }

export query sheet(user: User, db: State, id: Text) -> Sheet {
  claim succeeds == db.is_taster(id, user.id)
  claim if succeeds { result.notice == db.card_at((id, user.id)).notice }
  claim if succeeds {
    every number, _ in db.prizes_in(id) {
      any sent in result.prizes {
        sent.number == number and sent.taken_out == db.card_at((id, user.id)).lost_picks.get(number)
      }
    }
  }

  viewer = access.taster(db, user, id)
  card = cards.own_card(db, viewer)
  pots = access.blind_pots(db, viewer).map(pot => SheetPot {
    number: pot.number,
    dish: pot.dish,
    is_own: pot.is_own,
    is_tried: card.tried.has(pot.number),
    note: cards.own_note(db, viewer, pot.number),
    prizes: viewer.cook_off.prizes.filter_map((_, prize) => {
      if prize.pots.has(pot.number) { some(Text(prize.name)) } else { none }
    }),
  })

  prizes = viewer.cook_off.prizes.map((number, prize) => SheetPrize {
    number,
    name: prize.name,
    choices: card.tried.filter(pot => card.may_pick(prize, pot)).map(pot => Int(pot)).sorted(),
    pick: card.picks.get(number),
    taken_out: card.lost_picks.get(number),
  })

  Sheet { pots, favorite: card.favorite, notice: card.notice, prizes }
}

// Each tick is sent by itself, so that one from a phone can't undo another from a laptop.
export mutation set_tried(user: User, edit db: State, id: Text, pot: PotNumber, is_tried: Bool) {
  spec key = (id, user.id)
  spec earlier = (old db).card_at(key)
  spec may_tick = old (db.pots.row((id, pot)) is not none and not db.is_cook(key, pot))
  spec may_untick = not earlier.needs(pot) and not earlier.pick_needs(pot, (old db).prizes_in(id))
  claim succeeds
    == ((old db).may_vote(id, user.id) and if is_tried { may_tick } else { may_untick })
  claim if succeeds { db.card_at(key).tried.has(pot) == is_tried }
  claim every other: PotNumber {
    other == pot or db.card_at(key).tried.has(other) == earlier.tried.has(other)
  }

  claim db.card_at(key).favorite == earlier.favorite and db.card_at(key).notice == earlier.notice
  claim identical(db.card_at(key).picks, earlier.picks)
  claim if succeeds and (old db).is_valid() { db.is_valid() }
  claim db.differs_only_in_card(old db, key)

  viewer = access.voter(db, user, id)
  card = cards.own_card(db, viewer)
  if is_tried {
    access.check_may_tick(db, viewer, pot)
    save(edit db, viewer, card.ticked(pot))
  } else {
    card.check_picks_can_spare(pot, viewer.cook_off.prizes)
    save(edit db, viewer, card.unticked(pot))
  }
}

// Casts the taster's ballot, or changes it.
export mutation pick_favorite(user: User, edit db: State, id: Text, pot: PotNumber) {
  spec key = (id, user.id)
  spec tried = (old db).card_at(key).tried
  claim succeeds == ((old db).may_vote(id, user.id) and tried.size >= 2 and tried.has(pot))
  claim if succeeds {
    db.card_at(key).favorite == pot and db.card_at(key).tried == tried
  }

  claim if succeeds { db.card_at(key).notice is none }
  claim identical(db.card_at(key).picks, (old db).card_at(key).picks)
  claim db.differs_only_in_card(old db, key)

  viewer = access.voter(db, user, id)
  card = cards.own_card(db, viewer)
  save(edit db, viewer, card.with_favorite(pot))
}

// Makes the taster's pick for one prize, or changes it. With no pot, this clears it. The claims
// say that nothing else changes, so neither do the overall standings, or another prize's.
export mutation set_pick(
  user: User,
  edit db: State,
  id: Text,
  prize: PrizeNumber,
  pot: PotNumber?,
) {
  spec key = (id, user.id)
  spec earlier = (old db).card_at(key)
  spec is_valid = (old db).prizes_in(id).get(prize) is some(given)
    and if pot is some(picked) { earlier.is_cast() and earlier.allows_pick(given, picked) }
  claim succeeds == ((old db).may_vote(id, user.id) and is_valid)
  claim if succeeds { db.card_at(key).picks.get(prize) == pot }
  claim every other: PrizeNumber {
    other == prize or db.card_at(key).picks.get(other) == earlier.picks.get(other)
  }

  claim identical(db.card_at(key).tried, earlier.tried)
  claim db.card_at(key).favorite == earlier.favorite and db.card_at(key).notice == earlier.notice
  claim db.differs_only_in_card(old db, key)

  viewer = access.voter(db, user, id)
  given = access.prize(viewer.cook_off, prize)
  card = cards.own_card(db, viewer)
  save(edit db, viewer, card.with_pick(prize, given, pot))
}

export mutation withdraw(user: User, edit db: State, id: Text) {
  spec key = (id, user.id)
  spec tried = (old db).card_at(key).tried
  claim succeeds == (old db).may_vote(id, user.id)
  claim if succeeds {
    db.card_at(key).favorite is none and db.card_at(key).tried == tried
  }

  claim db.card_at(key).notice == (old db).card_at(key).notice
  claim db.differs_only_in_card(old db, key)

  viewer = access.voter(db, user, id)
  card = cards.own_card(db, viewer)
  save(edit db, viewer, card.withdrawn())
}

export mutation write_note(
  user: User,
  edit db: State,
  id: Text,
  pot: PotNumber,
  change: Edit<Blurb>,
) -> Blurb {
  claim identical(db.cards, (old db).cards)

  viewer = access.voter(db, user, id)
  access.check_may_tick(db, viewer, pot)
  note = change.over(cards.own_note(db, viewer, pot))
  db.notes.put((id, pot, user.id), Private(user.id, note))
  note
}

fn save(edit db: State, viewer: Viewer, take card: Card) {
  claim identical(db.card_at((viewer.cook_off_id, viewer.user_id)), card)

  db.cards.put(viewer.key(), Private(viewer.user_id, card))
}
