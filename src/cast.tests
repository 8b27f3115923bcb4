// The people and the cook-offs that most scenes start from, and the steps that they share. Each
// `with_` cook-off is still being set up, so one that's under way is `with_pots().opened()`.
import calls { Edit, Seen }
import server/scenarios { TestClient }
import ../share/dishes { Dish }
import ./account { joined }
import ./cook_offs { Details }
import ./lineup { PotNumber, PrizeNumber }
import ./pots { Entry }
import ./organizing
import ./prizes
import ./results { Placing, Results }
import ./state { Blurb }
import ./tasters
import ./voting

// Ann organizes it, and Bo and Cy have joined.
pub data Event { id: Text, code: Text, ann: TestClient, bo: TestClient, cy: TestClient }

pub fn gathered() -> Event {
  ann = joined("Ann")
  id = ann.send(Server.cook_offs.host(Details { title: "Chili Friday", description: "At noon" }))
  code = copy ann.send(Server.cook_offs.overview(id)).code
  Event { id, code, ann, bo: guest("Bo", code), cy: guest("Cy", code) }
}

// Someone who signs up, and joins the cook-off that has this code.
pub fn guest(name: Str, code: Str) -> TestClient {
  client = joined(name)
  _ = client.send(Server.cook_offs.join(code))
  client
}

// The pots are 1 Texas Red, by Bo, 2 Verde, by Cy, 3 Three Bean, by Di, who has no account yet,
// and 4 White, which has no cook.
pub fn with_pots() -> Event {
  event = gathered()
  event.add_pot("Texas Red", ["bo@example.com"])
  event.add_pot("Verde", ["cy@example.com"])
  event.add_pot("Three Bean", ["DI@example.com"])
  event.add_pot("White", [])
  event
}

pub fn Event.add_pot(self, name: Str, cooks: List<Text>) {
  @ann.send(Server.pots.add(@id, Entry { dish: Dish { name }, cooks }))
}

// The same four pots, but the only cook is Bo, of pot 1.
pub fn with_one_cook() -> Event {
  event = gathered()
  event.add_pot("Texas Red", ["bo@example.com"])
  for name in ["Verde", "Three Bean", "White"] { event.add_pot(name, []) }
  event
}

// The same four pots, with no cooks.
pub fn with_no_cooks() -> Event {
  event = gathered()
  for name in ["Texas Red", "Verde", "Three Bean", "White"] { event.add_pot(name, []) }
  event
}

pub fn Event.open(self) { @ann.send(Server.organizing.open_voting(@id)) }

pub fn Event.opened(take self) -> Event {
  @open()
  self
}

pub fn Event.close(self) { @ann.send(Server.organizing.close_voting(@id)) }

// Returns the standings as Bo gets them.
pub fn Event.close_and_count(self) -> Results {
  @close()
  @bo.send(Server.results.standings(@id)) else panic("it's closed")
}

pub fn Event.add_prize(self, name: Str) { @ann.send(Server.prizes.add(@id, name)) }

// There are five pots, and Bo cooked pot 1. Prize 1 is Best vegetarian, which has pots 1 to 3, and
// prize 2 is Best name, which has them all.
pub fn with_prizes() -> Event {
  event = gathered()
  event.add_pot("Texas Red", ["bo@example.com"])
  for name in ["Verde", "Three Bean", "White", "Mole"] { event.add_pot(name, []) }
  for name in ["Best vegetarian", "Best name"] { event.add_prize(name) }
  event.enter(vegetarian, [1, 2, 3])
  event.enter(best_name, [1, 2, 3, 4, 5])
  event
}

pub const vegetarian = 1
pub const best_name = 2

pub fn Event.enter(self, prize: PrizeNumber, pots: List<PotNumber>) {
  @ann.send(Server.prizes.set_entered(@id, prize, pots, true))
}

// As Ann does once she has confirmed.
pub fn Event.take_out(self, number: PrizeNumber, pot: PotNumber) {
  @ann.send(Server.prizes.take_out(@id, @seen_prize(number), pot))
}

pub fn Event.seen_prize(self, number: PrizeNumber) -> Seen<prizes.ListedPrize> {
  listed = @ann.send(Server.prizes.list(@id))
  Seen.of(listed.first_where(it => it.number == number) else panic("not listed"))
}

pub fn Event.name_cooks(self, number: PotNumber, cooks: List<Text>) {
  listed = @ann.send(Server.pots.list(@id))
  pot = listed.first_where(it => it.number == number) else panic("not listed")
  _ = @ann.send(Server.pots.change(@id, number, Edit.of(pot.entry, Entry { ..pot.entry, cooks })))
}

pub fn Event.id_of(self, name: Str) -> Text {
  everyone = @ann.send(Server.tasters.list(@id))
  everyone.first_where(it => it.name == name)?.id else panic("not listed")
}

pub fn Event.remove(self, name: Str) {
  @ann.send(Server.tasters.set_removed(@id, @id_of(name), true))
}

pub fn Event.let_back_in(self, name: Str) {
  @ann.send(Server.tasters.set_removed(@id, @id_of(name), false))
}

pub fn taste(taster: TestClient, id: Str, pots: [Int]) {
  for pot in pots { taster.send(Server.voting.set_tried(id, pot, true)) }
}

pub fn vote(taster: TestClient, id: Str, tried: [Int], favorite: Int) {
  taste(taster, id, tried)
  taster.send(Server.voting.pick_favorite(id, favorite))
}

// The taster's first note on this pot.
pub fn write_note(taster: TestClient, id: Str, pot: PotNumber, note: Blurb) {
  _ = taster.send(Server.voting.write_note(id, pot, Edit.of("", note)))
}

// The taster's ticks and favorite, as the server has them.
pub fn card_of(taster: TestClient, id: Str) -> (List<Int>, Int?) {
  sheet = taster.send(Server.voting.sheet(id))
  (sheet.pots.filter(pot => pot.is_tried).map(pot => pot.number), sheet.favorite)
}

pub fn pick(taster: TestClient, id: Str, prize: PrizeNumber, pot: PotNumber?) {
  taster.send(Server.voting.set_pick(id, prize, pot))
}

// The taster's pick for each prize.
pub fn picks_of(taster: TestClient, id: Str) -> List<Int?> {
  taster.send(Server.voting.sheet(id)).prizes.map(prize => prize.pick)
}

// Each placing, as in "pot 2 wins 1: 2/2 - 0.83 = 1.17".
pub fn lines(placings: [Placing]) -> List<Text> {
  placings.map(it => {
    place = if it.is_winner { "wins" } else { "is" }
    "pot {it.number} {place} {it.place}: {it.wins}/{it.ballots} - {it.expected} = {it.score}"
  })
}
