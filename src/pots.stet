// The organizer lists the pots, and says who cooked each.
import calls { Edit, Seen }
import email { Email }
import fields
import server/backend { User }
import ../share/dishes { Dish }
import ../share/limits { max_cooks, max_pots }
import ./access
import ./addresses
import ./cards
import ./lineup { PotNumber, Prize, PrizeNumber, Prizes }
import ./state { CookOff, Pot, State, TasterKey }

// A pot as its form has it. `cooks` are email addresses.
pub data Entry { dish: Dish, cooks: List<Text> = [] }

pub data ListedPot { key number: Int, entry: Entry }

pub ListedPot is fields.Fields

fn Entry.new(pot: Pot) -> Entry {
  Entry { dish: pot.dish, cooks: pot.cooks.map(cook => "{cook}") }
}

// Whether the pot has this dish, and these cooks and no others.
spec fn Entry.is_saved_as(self, pot: Pot) -> Bool {
  identical(pot.dish, @dish)
    and every typed in @cooks {
      Email.read(typed.trim()) is some(cook) and pot.cooks.has(cook)
    }
    and every cook in pot.cooks {
      any typed in @cooks { Email.read(typed.trim()) == cook }
    }
}

fn Entry.to_pot(self) -> Pot {
  claim if succeeds { @is_saved_as(result) }

  if @cooks.size > max_cooks {
    fail calls.invalid("A pot can have up to {max_cooks} cooks.")
  }

  var cooks = List<Email>()
  for typed in @cooks {
    cook = Email.read(typed.trim())
      else fail calls.invalid("Pick “{typed}” from the list, or enter their email address.")
    if not cooks.has(cook) { cooks.push(cook) }
  }

  Pot { dish: @dish, cooks }
}

// An address with a +tag can't join, so its owner would join without it, and could then vote for
// their own pot. `saved` are the pot's cooks so far, who can stay.
fn check_new_cooks(db: State, id: Str, cooks: [Email], saved: [Email]) {
  claim succeeds == every cook in cooks {
    not cook.local_part.has('+') or saved.has(cook) or db.has_taster_with_email(id, cook)
  }

  for cook in cooks {
    if addresses.has_tag(cook) and not saved.has(cook) and not db.has_taster_with_email(id, cook) {
      fail calls.invalid("“{cook}” has a +tag. Leave the tag out, and try again.")
    }
  }
}

export query list(user: User, db: State, id: Text) -> List<ListedPot> {
  claim succeeds == db.is_organizer(id, user.id)

  pots = access.pots_with_cooks(db, access.organizer(db, user, id))
  pots.map(((number, pot)) => ListedPot { number, entry: Entry(pot) })
}

// The pot is entered in each of `prizes`.
export mutation add(
  user: User,
  edit db: State,
  id: Text,
  entry: Entry,
  prizes: List<PrizeNumber> = [],
) {
  claim identical(db.cards, (old db).cards)
  claim if succeeds {
    (old db).cook_offs.row(id) is some(was)
      and db.pots.row((id, was.next_pot)) is some(pot)
      and entry.is_saved_as(pot)
      and every number, prize in db.prizes_in(id) {
        prize.pots.has(was.next_pot) == prizes.has(number)
      }
  }

  cook_off = access.editor(db, user, id).viewer.cook_off
  if db.pots.count_under(id) >= max_pots {
    fail calls.invalid("A cook-off can have up to {max_pots} pots.")
  }

  for prize in prizes { _ = access.prize(cook_off, prize) }
  added = entry.to_pot()
  check_new_cooks(db, id, added.cooks, [])
  number = cook_off.next_pot
  db.pots.insert((id, number), added)
  db.cook_offs.put(id, CookOff {
    ..cook_off,
    next_pot: number + 1,
    prizes: with_entries(cook_off.prizes, number, prizes),
  })
}

// The same prizes, with this pot entered in just those that are chosen.
fn with_entries(prizes: Prizes, pot: PotNumber, chosen: [PrizeNumber]) -> Prizes {
  claim every number: PrizeNumber {
    is_same_but_for(prizes.get(number), result.get(number), pot, chosen.has(number))
  }

  var changed = copy prizes
  for number, prize in prizes {
    invariant changed.size == prizes.size
    invariant every other: PrizeNumber { changed.has(other) == prizes.has(other) }
    invariant every other: PrizeNumber {
      _rest.has(other)
        or is_same_but_for(prizes.get(other), changed.get(other), pot, chosen.has(other))
    }

    var pots = copy prize.pots
    if chosen.has(number) { pots.add(pot) } else { pots.swap_remove(pot) }
    changed[number] = Prize { ..prize, pots }
  }

  changed
}

spec fn is_same_but_for(earlier: Prize?, later: Prize?, pot: PotNumber, is_entered: Bool) -> Bool {
  was = earlier else return later is none
  now = later else return false
  now.name == was.name and every other: PotNumber {
    now.pots.has(other) == if other == pot { is_entered } else { was.pots.has(other) }
  }
}

export mutation change(
  user: User,
  edit db: State,
  id: Text,
  number: PotNumber,
  entry: Edit<Entry>,
) -> Entry {
  // A card stays as it was, unless its taster had ticked this pot and is now one of its cooks.
  spec is_open = (old db).cook_offs.row(id)?.phase == :voting
  claim every key: TasterKey {
    had_ticked = is_open and key.0 == id and (old db).card_at(key).tried.has(number)
    if succeeds and had_ticked and db.is_cook(key, number) {
      db.has_handed_back(old db, key, number)
    } else {
      identical(db.cards.row(key), (old db).cards.row(key))
    }
  }

  claim if succeeds {
    (old db).pots.row((id, number)) is some(was)
      and db.pots.row((id, number)) is some(now)
      and if entry.over(Entry(was)) returns typed { typed.is_saved_as(now) }
  }

  host = access.editor(db, user, id)
  saved = db.pots.get((id, number)) else fail calls.not_found("That pot has been removed.")
  pot = entry.over(Entry(saved)).to_pot()
  check_new_cooks(db, id, pot.cooks, saved.cooks)
  if host.viewer.cook_off.phase is :voting {
    cards.hand_back_cooks_cards(edit db, host, number, pot.cooks)
  }

  db.pots.put((id, number), pot)
  Entry(pot)
}

export mutation remove(user: User, edit db: State, id: Text, seen: Seen<ListedPot>) {
  claim identical(db.cards, (old db).cards)
  claim if succeeds and (old db).is_valid() { db.is_valid() }
  claim every number: PotNumber {
    if (old db).pots.row((id, number)) is not none and db.pots.row((id, number)) is none {
      every _, prize in db.prizes_in(id) { not prize.pots.has(number) }
    }
  }

  cook_off = access.editor(db, user, id).viewer.cook_off
  number = PotNumber.of(seen.value.number) else return
  saved = db.pots.get((id, number)) else return
  seen.check_unchanged(ListedPot { number, entry: Entry(saved) })
  if db.cards.count_by(it => it.visited, (id, number)) > 0 {
    fail calls.invalid("Someone has already tried that pot, so it has to stay.")
  }

  prove db.is_untried(id, number)
  for key in db.notes.all().under((id, number)).keys() {
    invariant identical(db, State { ..old db, notes: db.notes })
    invariant every note: (Text, Int, Text) {
      db.notes.row(note) is none or identical(db.notes.row(note), (old db).notes.row(note))
    }

    db.notes.remove(key)
  }

  db.pots.remove((id, number))
  db.cook_offs.put(id, CookOff { ..cook_off, prizes: with_entries(cook_off.prizes, number, []) })
}
