// Rewrites the cards that the organizer's change to a pot or a prize cuts. These return nothing, so
// they show the organizer no card.
part of cards

// Takes a pot off its own cooks' cards.
pub fn hand_back_cooks_cards(edit db: State, host: Organizer, number: PotNumber, cooks: [Email]) {
  spec id = host.viewer.cook_off_id
  claim identical(db, State { ..old db, cards: db.cards })
  claim every key: TasterKey {
    if key.0 == id and is_cooks_tick(old db, key, number, cooks) {
      db.has_handed_back(old db, key, number)
    } else {
      identical(db.cards.row(key), (old db).cards.row(key))
    }
  }

  keys = db.cards.all().under(host.viewer.cook_off_id).keys()
  for done, key in keys {
    invariant identical(db, State { ..old db, cards: db.cards })
    invariant every other: TasterKey {
      identical(db.cards.row(other), (old db).cards.row(other))
        or (other.0 == id
          and is_cooks_tick(old db, other, number, cooks)
          and db.has_handed_back(old db, other, number))
    }

    invariant every i in 0..done { not is_cooks_tick(db, keys[i], number, cooks) }

    spec earlier = db
    member = db.tasters.get(key) else continue
    card = open_card(db, key)
    if cooks.has(member.email) and card.tried.has(number) {
      db.cards.put(key, Private(key.1, card.handed_back(number)))
      prove identical(card, (old db).card_at(key))
      prove db.has_handed_back(old db, key, number)
      prove every other: TasterKey {
        other == key or identical(db.card_at(other), earlier.card_at(other))
      }
    }
  }
}

spec fn is_cooks_tick(db: State, key: TasterKey, number: PotNumber, cooks: [Email]) -> Bool {
  db.tasters.row(key) is some(member)
    and cooks.has(member.email)
    and db.card_at(key).tried.has(number)
}

// Each card that has the pot ticked loses its pick for this prize.
pub fn make_visitors_lose_picks(
  edit db: State,
  host: Organizer,
  prize: PrizeNumber,
  pot: PotNumber,
) {
  spec id = host.viewer.cook_off_id
  claim identical(db, State { ..old db, cards: db.cards })
  claim every key: TasterKey {
    if key.0 == id and (old db).has_pick_at_stake(key, prize, pot) {
      db.has_lost_pick(old db, key, prize, pot)
    } else {
      identical(db.cards.row(key), (old db).cards.row(key))
    }
  }

  keys = db.cards.all().under(host.viewer.cook_off_id).keys()
  for done, key in keys {
    invariant identical(db, State { ..old db, cards: db.cards })
    invariant every other: TasterKey {
      if keys[..done].has(other) and (old db).has_pick_at_stake(other, prize, pot) {
        db.has_lost_pick(old db, other, prize, pot)
      } else {
        identical(db.cards.row(other), (old db).cards.row(other))
      }
    }

    spec earlier = db
    prove not keys[..done].has(key)
    card = open_card(db, key)
    prove identical(card, (old db).card_at(key))
    if card.tried.has(pot) and card.picks.has(prize) {
      db.cards.put(key, Private(key.1, card.with_lost_pick(prize, pot)))
      prove db.has_lost_pick(old db, key, prize, pot)
      prove every other: TasterKey {
        other == key or identical(db.card_at(other), earlier.card_at(other))
      }
    }
  }
}
