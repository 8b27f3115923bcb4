// The organizer lists the extra prizes, and enters pots in them.
import calls { Edit, Seen }
import unicode
import server/backend { User }
import ../share/limits { max_prize_name, max_prizes }
import ./access
import ./cards
import ./lineup { PotNumber, Prize, PrizeName, PrizeNumber, Prizes }
import ./state { CookOff, State, TasterKey }

pub data ListedPrize { key number: Int, name: Text, pots: List<Int> }

fn ListedPrize.new(number: Int, prize: Prize) -> ListedPrize {
  ListedPrize { number, name: prize.name, pots: prize.pots.map(pot => Int(pot)).sorted() }
}

export query list(user: User, db: State, id: Text) -> List<ListedPrize> {
  claim succeeds == db.is_organizer(id, user.id)

  cook_off = access.organizer(db, user, id).viewer.cook_off
  cook_off.prizes.map((number, prize) => ListedPrize(number, prize))
}

export mutation add(user: User, edit db: State, id: Text, name: Text) {
  claim identical(db.cards, (old db).cards)

  var cook_off = copy access.planner(db, user, id).viewer.cook_off
  if cook_off.prizes.size >= max_prizes {
    fail calls.invalid("A cook-off can have up to {max_prizes} prizes.")
  }

  number = cook_off.next_prize
  cook_off.prizes[number] = Prize { name: name_for(cook_off.prizes, number, name) }
  cook_off.next_prize += 1
  db.cook_offs.put(id, cook_off)
}

export mutation rename(
  user: User,
  edit db: State,
  id: Text,
  number: PrizeNumber,
  change: Edit<Text>,
) -> Text {
  claim identical(db.cards, (old db).cards)

  var cook_off = copy access.planner(db, user, id).viewer.cook_off
  prize = access.prize(cook_off, number)
  name = name_for(cook_off.prizes, number, change.over(prize.name))
  cook_off.prizes[number] = Prize { ..prize, name }
  db.cook_offs.put(id, cook_off)
  name
}

export mutation delete(user: User, edit db: State, id: Text, seen: Seen<ListedPrize>) {
  claim identical(db.cards, (old db).cards)

  cook_off = access.planner(db, user, id).viewer.cook_off
  number = PrizeNumber.of(seen.value.number) else return
  prize = cook_off.prizes.get(number) else return
  seen.check_unchanged(ListedPrize(number, prize))
  prizes = cook_off.prizes.filter((other, _) => other != number)
  db.cook_offs.put(id, CookOff { ..cook_off, prizes })
}

// Enters the pots in a prize, or takes them out. If one of them is refused, they all are. A ticked
// pot is refused either way, so that a screen that's out of date can't skip `take_out`'s question.
export mutation set_entered(
  user: User,
  edit db: State,
  id: Text,
  number: PrizeNumber,
  pots: List<PotNumber>,
  is_entered: Bool,
) {
  claim identical(db.cards, (old db).cards)
  claim if succeeds {
    (old db).prizes_in(id).get(number) is some(was)
      and db.prizes_in(id).get(number) is some(now)
      and every pot: PotNumber {
        now.pots.has(pot) == if pots.has(pot) { is_entered } else { was.pots.has(pot) }
      }
  }

  claim if succeeds and (old db).is_valid() { db.is_valid() }

  var cook_off = copy access.editor(db, user, id).viewer.cook_off
  prize = access.prize(cook_off, number)
  moved = Set.of(pots.filter(pot => prize.pots.has(pot) != is_entered))
  for pot in moved {
    invariant every done in moved {
      _rest.has(done)
        or (db.cards.count_by(it => it.visited, (id, done)) == 0 and db.is_untried(id, done))
    }

    if not db.pots.has((id, pot)) { fail calls.invalid("That pot has been removed.") }
    if db.cards.count_by(it => it.visited, (id, pot)) > 0 {
      why = if is_entered { "it can't be entered" } else { "taking it out has to be confirmed" }
      fail calls.invalid("Someone has already tried pot {pot}, so {why}.")
    }

    prove db.is_untried(id, pot)
  }

  spec was_entered = prize.pots
  entered = if is_entered { prize.pots.union(moved) } else { prize.pots.difference(moved) }
  prove every key: TasterKey {
    key.0 != id or every pot in db.card_at(key).tried { entered.has(pot) == was_entered.has(pot) }
  }

  cook_off.prizes[number] = Prize { ..prize, pots: entered }
  db.cook_offs.put(id, cook_off)
}

// Takes a pot out of a prize, even if it has been ticked. `seen` is the prize as it was when the
// organizer was asked to confirm, since the question depends on how many pots would be left.
export mutation take_out(
  user: User,
  edit db: State,
  id: Text,
  seen: Seen<ListedPrize>,
  pot: PotNumber,
) {
  claim if succeeds { (old db).may_edit(id, user.id) }
  claim every number, prize in (old db).prizes_in(id) {
    if (old db).may_edit(id, user.id) and seen.value == ListedPrize(number, prize) { succeeds }
  }

  // Just this pot leaves just this prize.
  claim if succeeds {
    every number: PrizeNumber {
      every other: PotNumber {
        db.has_entry(id, number, other)
          == ((old db).has_entry(id, number, other)
            and not (number == seen.value.number and other == pot))
      }
    }
  }

  // Who loses a pick doesn't depend on which pot they picked, so neither does the count of picks.
  spec is_open = (old db).cook_offs.row(id)?.phase == :voting
  claim every key: TasterKey {
    if succeeds
        and is_open
        and key.0 == id
        and PrizeNumber.of(seen.value.number) is some(number)
        and (old db).has_entry(id, number, pot)
        and (old db).has_pick_at_stake(key, number, pot) {
      db.has_lost_pick(old db, key, number, pot)
    } else {
      identical(db.cards.row(key), (old db).cards.row(key))
    }
  }

  // Nobody loses a tick, a favorite or a note, and the overall standings' ballots are the same.
  claim identical(db, State { ..old db, cards: db.cards, cook_offs: db.cook_offs })
  claim every key: TasterKey { identical(db.ballot_at(key), (old db).ballot_at(key)) }
  claim every key: TasterKey {
    identical(db.cards.row(key), (old db).cards.row(key))
      or (key.0 == id and is_open and db.has_lost_pick_fairly(old db, key))
  }

  claim if succeeds and (old db).is_valid() { db.is_valid() }

  host = access.editor(db, user, id)
  var cook_off = copy host.viewer.cook_off
  number = PrizeNumber.of(seen.value.number) else return
  prize = cook_off.prizes.get(number) else return
  if not prize.pots.has(pot) { return }
  seen.check_unchanged(ListedPrize(number, prize))
  if cook_off.phase is :voting { cards.make_visitors_lose_picks(edit db, host, number, pot) }
  var pots = copy prize.pots
  pots.swap_remove(pot)
  cook_off.prizes[number] = Prize { ..prize, pots }
  db.cook_offs.put(id, cook_off)
  prove every key: TasterKey {
    if (old db).is_fair(key) { db.is_fair(key) }
  } by {
    taking_out_spoils_no_card(old db, db, id, number, pot, key)
  }
}

// The step by which `take_out` keeps every card fair: any pick that the pot could spoil is lost.
proof fn taking_out_spoils_no_card(
  before: State,
  after: State,
  id: Text,
  number: PrizeNumber,
  pot: PotNumber,
  key: TasterKey,
) {
  require identical(after, State { ..before, cards: after.cards, cook_offs: after.cook_offs })
  require after.cook_offs.differs_only_at(before.cook_offs, id)
  require after.cook_offs.row(id)?.phase == before.cook_offs.row(id)?.phase
  require every other: PrizeNumber {
    other == number or identical(after.prizes_in(id).get(other), before.prizes_in(id).get(other))
  }

  require before.prizes_in(id).get(number) is some(was)
    and after.prizes_in(id).get(number) is some(now)
    and every other: PotNumber { other == pot or now.pots.has(other) == was.pots.has(other) }
  require if key.0 == id
      and before.cook_offs.row(id)?.phase != :setup
      and before.has_pick_at_stake(key, number, pot) {
    after.has_lost_pick(before, key, number, pot)
  } else {
    identical(after.cards.row(key), before.cards.row(key))
  }

  claim if before.is_fair(key) { after.is_fair(key) }
}

// Trims what was typed as this prize's name, and refuses it if another prize has it.
fn name_for(prizes: Prizes, number: PrizeNumber, typed: Str) -> PrizeName {
  misfit = "Enter a name of up to {max_prize_name} characters."
  name = PrizeName.of(unicode.trim(typed)) else fail calls.invalid(misfit)

  // PrizeName can't rule this out, since earlier releases saved such names.
  if name.is_blank() { fail calls.invalid(misfit) }

  key = unicode.name_key(name)
  if prizes.any((other, prize) => other != number and unicode.name_key(prize.name) == key) {
    fail calls.invalid("Another prize has that name.")
  }

  name
}
