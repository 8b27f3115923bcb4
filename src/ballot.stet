// A taster's card, and the ballot that it becomes when they choose a favorite.
//
// A taster *chooses* a favorite, and *picks* only for an extra prize. They can *clear* a pick
// themselves, and they *lose* one when the organizer *takes out* of that prize a pot that they've
// ticked.
import calls
import server/store
import ../share/limits { max_pots, min_pots }
import ./lineup { PotNumber, Prize, PrizeNumber, Prizes, quoted_prize_names }

pub data Ballot { tried: Set<PotNumber>, favorite: PotNumber }
  where min_pots <= tried.size <= max_pots and tried.has(favorite)

// Why the organizer took something off a card. The pot is none if a `CardV1` was handed back.
pub type Notice = removed | named_cook(PotNumber?)

// Ticks are saved as the taster goes, so that everyone can see which pots need visitors. Until
// there's a favorite, they count for nothing else.
pub data Card {
  tried: Set<PotNumber> = Set(),
  favorite: PotNumber? = none,
  notice: Notice? = none,  // the latest, until they next choose a favorite
  picks: Map<PrizeNumber, PotNumber> = Map(),

  // The pot whose being taken out of a prize cost them their pick, until they pick for it again.
  lost_picks: Map<PrizeNumber, PotNumber> = Map(),
}
  where tried.size <= max_pots
    and (favorite is none or (favorite is some(pot) and tried.has(pot) and tried.size >= min_pots))
    and (favorite is not none or picks.is_empty())

pub Card is store.Row {
  version = 2

  fn upgrade(take old: CardV1) -> Card {
    notice = if old.was_handed_back { some(Notice.named_cook(none)) } else { none }
    Card { tried: old.tried, favorite: old.favorite, notice }
  }
}

// A card as it was saved before there were notices.
data CardV1 {
  tried: Set<PotNumber> = Set(),
  favorite: PotNumber? = none,
  was_handed_back: Bool = false,
}
  where tried.size <= max_pots
    and (favorite is none or (favorite is some(pot) and tried.has(pot) and tried.size >= min_pots))

pub CardV1 is store.Row

pub spec fn Card.has_ticked(self, number: Int) -> Bool {
  any pot in @tried { pot == number }
}

pub spec fn Card.has_picked_for(self, number: Int) -> Bool {
  any prize, _ in @picks { prize == number }
}

pub spec fn Card.is_cast(self) -> Bool { @favorite is not none }
pub spec fn Card.is_undecided(self) -> Bool { @favorite is none and @tried.size > 0 }

pub fn Card.ballot(self) -> Ballot? {
  claim (result is none) == (@favorite is none)
  claim if result is some(cast) { identical(cast.tried, @tried) and cast.favorite == @favorite }

  Ballot { tried: @tried, favorite: try @favorite }
}

pub fn Card.ticked(self, pot: PotNumber) -> Card {
  claim every other: PotNumber {
    result.tried.has(other) == (other == pot or @tried.has(other))
  }

  claim result.favorite == @favorite and result.notice == @notice
  claim identical(result.picks, @picks) and identical(result.lost_picks, @lost_picks)

  var tried = copy @tried
  tried.add(pot)
  Card { ..self, tried }
}

// Whether this is a ballot that would no longer be one without the pot.
pub spec fn Card.needs(self, pot: PotNumber) -> Bool {
  @favorite == pot or (@favorite is not none and @tried.has(pot) and @tried.size == 2)
}

// This refuses to spoil a ballot, so that a stray tap can't cost someone their vote.
pub fn Card.unticked(self, pot: PotNumber) -> Card {
  claim fails == @needs(pot)
  claim if succeeds {
    every other: PotNumber {
      result.tried.has(other) == (other != pot and @tried.has(other))
    }
  }

  claim if succeeds { result.favorite == @favorite and result.notice == @notice }
  claim if succeeds {
    identical(result.picks, @picks) and identical(result.lost_picks, @lost_picks)
  }

  claim never panics

  tried = without(@tried, pot)
  if @favorite == pot {
    fail calls.invalid("That's your favorite. Pick another first, or withdraw your ballot.")
  }

  if @favorite is not none and tried.size < min_pots {
    fail calls.invalid(
      "A ballot needs at least two pots. Tick another first, or withdraw your ballot."
    )
  }

  Card { ..self, tried }
}

pub fn Card.with_favorite(self, pot: PotNumber) -> Card {
  claim succeeds == (@tried.size >= 2 and @tried.has(pot))
  claim if succeeds {
    result.favorite == pot and result.tried == @tried and result.notice is none
  }

  claim if succeeds {
    identical(result.picks, @picks) and identical(result.lost_picks, @lost_picks)
  }

  claim never panics

  if not @tried.has(pot) {
    fail calls.invalid("Your favorite has to be a pot that you've tried.")
  }

  if @tried.size < min_pots {
    fail calls.invalid("Try at least two pots before you pick a favorite.")
  }

  Card { ..self, favorite: pot, notice: none }
}

pub fn Card.withdrawn(self) -> Card {
  claim result.tried == @tried and result.favorite is none and result.notice == @notice
  claim identical(result.lost_picks, @lost_picks)
  claim never panics

  Card { ..self, favorite: none, picks: Map() }
}

// For a taster who turns out to have cooked a pot that they've ticked. They have to choose a
// favorite again whichever it was, or else the count of ballots would tell the organizer if it was
// this one.
pub fn Card.handed_back(self, own_pot: PotNumber) -> Card {
  claim every other: PotNumber {
    result.tried.has(other) == (other != own_pot and @tried.has(other))
  }

  claim result.favorite is none
  claim result.notice == Notice.named_cook(own_pot)

  Card {
    tried: without(@tried, own_pot),
    notice: Notice.named_cook(own_pot),
    picks: Map(),
    lost_picks: Map(),
  }
}

fn without(pots: Set<PotNumber>, pot: PotNumber) -> Set<PotNumber> {
  var rest = copy pots
  rest.swap_remove(pot)
  rest
}

// ## Picks for the extra prizes

// Whether the pot is one of at least two that are both ticked and entered in the prize.
pub spec fn Card.allows_pick(self, prize: Prize, pot: PotNumber) -> Bool {
  @tried.has(pot)
    and prize.pots.has(pot)
    and any other in @tried { other != pot and prize.pots.has(other) }
}

// Whether the pot is one of the picks, or is the only one that a pick was compared with.
pub spec fn Card.pick_needs(self, pot: PotNumber, prizes: Prizes) -> Bool {
  any number, prize in prizes {
    @picks.get(number) is some(pick)
      and (pick == pot
        or every other in @tried { other == pick or other == pot or not prize.pots.has(other) })
  }
}

pub fn Card.may_pick(self, prize: Prize, pot: PotNumber) -> Bool {
  claim result == (@favorite is not none and @allows_pick(prize, pot))

  @favorite is not none
    and @tried.has(pot)
    and prize.pots.has(pot)
    and @tried.any(it => it != pot and prize.pots.has(it))
}

// With no pot, this clears the pick.
pub fn Card.with_pick(self, number: PrizeNumber, prize: Prize, pot: PotNumber?) -> Card {
  claim succeeds == if pot is some(picked) { @is_cast() and @allows_pick(prize, picked) }
  claim if succeeds {
    identical(result, Card { ..self, picks: result.picks, lost_picks: result.lost_picks })
  }

  claim if succeeds {
    every other: PrizeNumber {
      result.picks.get(other) == if other == number { pot } else { @picks.get(other) }
    }
  }

  claim if succeeds {
    every other: PrizeNumber {
      result.lost_picks.get(other)
        == if other == number and pot is not none { none } else { @lost_picks.get(other) }
    }
  }

  var picks = copy @picks, lost_picks = copy @lost_picks
  if pot is some(picked) {
    @check_may_pick(prize, picked)
    picks[number] = picked
    lost_picks.swap_remove(number)
  } else {
    picks.swap_remove(number)
  }

  Card { ..self, picks, lost_picks }
}

// For a taster who has ticked a pot that's taken out of the prize. They have to pick again
// whichever pot they had picked, or else the count of picks would show how many this one had won.
pub fn Card.with_lost_pick(self, prize: PrizeNumber, pot: PotNumber) -> Card {
  claim result.has_lost_pick(self, prize, pot)

  var picks = copy @picks, lost_picks = copy @lost_picks
  picks.swap_remove(prize)
  lost_picks[prize] = pot
  Card { ..self, picks, lost_picks }
}

// Whether the card has no pick for this prize, names the pot as the reason, and is otherwise as it
// was.
pub spec fn Card.has_lost_pick(self, was: Card, prize: PrizeNumber, pot: PotNumber) -> Bool {
  opaque

  identical(self, Card { ..was, picks: @picks, lost_picks: @lost_picks })
    and every other: PrizeNumber {
      @picks.get(other) == if other == prize { none } else { was.picks.get(other) }
    }
    and every other: PrizeNumber {
      @lost_picks.get(other) == if other == prize { some(pot) } else { was.lost_picks.get(other) }
    }
}

fn Card.check_may_pick(self, prize: Prize, pot: PotNumber) {
  if @may_pick(prize, pot) { return }
  if @favorite is none {
    fail calls.invalid("Pick your favorite before you pick for a prize.")
  }

  if @tried.has(pot) and prize.pots.has(pot) {
    fail calls.invalid("Try at least two of the pots in “{prize.name}” before you pick for it.")
  }

  fail calls.invalid("Your pick for “{prize.name}” has to be one of its pots that you've tried.")
}

// So that a stray tap can't cost someone a pick.
pub fn Card.check_picks_can_spare(self, pot: PotNumber, prizes: Prizes) {
  claim fails == @pick_needs(pot, prizes)

  spoiled = prizes.filter((number, prize) => {
    pick = @picks.get(number) else return false
    pick == pot or not @tried.any(it => it != pick and it != pot and prize.pots.has(it))
  })

  if not spoiled.is_empty() {
    fail calls.invalid(
      "That would spoil your pick for {quoted_prize_names(spoiled.values())}. A pick has to be one of at least two entered pots that you've tried, so change or clear it first."
    )
  }
}

// What the card counts as in one prize.
pub fn Card.prize_ballot(self, number: PrizeNumber, prize: Prize) -> Ballot? {
  claim (result is none) == (@picks.get(number) is none)
  claim if result is some(cast) {
    cast.favorite == @picks.get(number) and every pot: PotNumber {
      cast.tried.has(pot) == (@tried.has(pot) and prize.pots.has(pot))
    }
  }

  pick = try @picks.get(number)
  Ballot { tried: @tried.filter(pot => prize.pots.has(pot)), favorite: pick }
}
