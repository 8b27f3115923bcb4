// What a cook-off has to vote on: its pots, which go by number, and its extra prizes.
import ../share/limits { max_prize_name, max_prizes }

// A pot's number in its cook-off, as on its sign.
pub type PotNumber = Int where it >= 1

pub type PrizeNumber = Int where it >= 1
pub type PrizeName = Text where 1 <= it.char_count() <= max_prize_name

// An extra prize, and the pots that are entered in it.
pub data Prize { name: PrizeName, pots: Set<PotNumber> = Set() }

// A cook-off's prizes, in the order added.
pub type Prizes = Map<PrizeNumber, Prize> where it.size <= max_prizes

// As in “Hottest” and “Mildest”, for a refusal.
pub fn quoted_prize_names(prizes: [Prize]) -> Text {
  prizes.map(prize => "“{prize.name}”").join(" and ")
}
