// Plays generated steps on the real server and on a plain model of NOTES.md, which calls none of
// the server's code. They have to accept the same steps, and show everyone the same things.
import calls { Edit, Seen }
import random
import server/scenarios { TestClient, kill, start }
import ../share/dishes { Dish }
import ./account { joined }
import ./ballot { Notice }
import ./cook_offs { Details }
import ./lineup { PotNumber, PrizeNumber }
import ./main { play }
import ./organizing
import ./pots { Entry, ListedPot }
import ./prizes { ListedPrize }
import ./results { Placing }
import ./tasters { Progress }
import ./turnout
import ./voting

// A person is their position here.
const names: List<Text> = ["ann", "bo", "cy", "di"]

// So that every score is a whole number of sixtieths.
const most_pots = 6

data ModelPot { number: Int, cooks: List<Int>, prizes: List<Int> = [] }

// Every cook-off has these prizes.
const all_prizes: List<Int> = [1, 2]

data ModelTaster {
  is_removed: Bool = false,
  tried: List<Int> = [],
  favorite: Int? = none,
  notice: Notice? = none,
  picks: Map<Int, Int> = Map(),       // by prize
  lost_picks: Map<Int, Int> = Map(),  // the pot that cost them a pick, by prize
}

data Model {
  id: Text,
  organizer: Int,
  codes: List<Text>,  // all that it has had, in order
  tasters: List<ModelTaster>,
  pots: List<ModelPot> = [],
  next_pot: Int = 1,
  is_closed: Bool = false,
}

type Step =
  | tick(Int)
  | untick(Int)
  | choose_favorite(Int)
  | pick(prize: Int, pot: Int?)
  | withdraw
  | add_pot(cooks: List<Int>, prizes: List<Int>)
  | set_entered(prize: Int, pot: Int, is_entered: Bool)
  | take_out(prize: Int, pot: Int)
  | name_cooks(Int, List<Int>)
  | name_by_tag(pot: Int, cook: Int)
  | remove_pot(Int)
  | set_removed(Int, Bool)
  | draw_code
  | join(Text)
  | close

// Returns whether the step is accepted.
fn Model.apply(edit self, person: Int, step: Step) -> Bool {
  if step is :join(code) {
    return @codes.last() == code and not @tasters[person].is_removed
  }

  if @is_closed { return step is :close and person == @organizer }
  if step is :tick(_) | :untick(_) | :choose_favorite(_) | :pick(_, _) | :withdraw {
    return @vote(person, step)
  }

  if person != @organizer { return false }
  match step {
    :add_pot(cooks, prizes) => {
      @pots.push(ModelPot { number: @next_pot, cooks, prizes })
      @next_pot += 1
    }
    :set_entered(prize, number, is_entered) => {
      if @entered(prize).has(number) == is_entered { return true }
      at = @pots.find_where(pot => pot.number == number) else return false
      if @visitors(number) > 0 { return false }
      @pots[at].prizes.retain(other => other != prize)
      if is_entered { @pots[at].prizes.push(prize) }
    }
    :take_out(prize, number) => {
      if not @entered(prize).has(number) { return true }
      for edit pot in @pots {
        if pot.number == number { pot.prizes.retain(other => other != prize) }
      }

      for edit taster in @tasters {
        if taster.tried.has(number) and taster.picks.swap_remove(prize) is not none {
          taster.lost_picks[prize] = number
        }
      }
    }
    :name_cooks(number, cooks) => {
      at = @pots.find_where(pot => pot.number == number) else return false
      @pots[at].cooks = cooks
      for cook in cooks {
        edit taster = @tasters[cook]
        if not taster.tried.has(number) { continue }
        taster.tried.retain(pot => pot != number)
        taster.favorite = none
        taster.picks.clear()
        taster.lost_picks.clear()
        taster.notice = Notice.named_cook(number)
      }
    }
    :name_by_tag(_, _) => return false  // None of these tasters' addresses has a +tag.
    :remove_pot(number) => {
      if @visitors(number) > 0 { return false }
      @pots.retain(pot => pot.number != number)
    }
    :set_removed(other, is_removed) => {
      if other == person { return false }
      if is_removed or @tasters[other].is_removed {
        @tasters[other] = ModelTaster { is_removed, notice: Notice.removed }
      }
    }
    :draw_code => {}
    else => @is_closed = true
  }

  true
}

fn Model.vote(edit self, person: Int, step: Step) -> Bool {
  var taster = copy @tasters[person]
  if taster.is_removed { return false }
  match step {
    :tick(number) => {
      if not @pots.any(pot => pot.number == number and not pot.cooks.has(person)) { return false }
      if not taster.tried.has(number) { taster.tried.push(number) }
    }
    :untick(number) => {
      left = taster.tried.filter(pot => pot != number)
      if taster.favorite is some(pot) and (left.size < 2 or not left.has(pot)) { return false }
      taster.tried = left
    }
    :choose_favorite(number) => {
      if taster.tried.size < 2 or not taster.tried.has(number) { return false }
      taster = ModelTaster { ..taster, favorite: number, notice: none }
    }
    :pick(prize, some(number)) => {
      taster.picks[prize] = number
      taster.lost_picks.swap_remove(prize)
    }
    :pick(prize, none) => { taster.picks.swap_remove(prize) }
    else => taster = ModelTaster { ..taster, favorite: none, picks: Map() }
  }

  if taster.picks.any((prize, pot) => not @choices(taster, prize).has(pot)) { return false }
  @tasters[person] = taster
  true
}

fn Model.entered(self, prize: Int) -> List<Int> {
  @pots.filter(pot => pot.prizes.has(prize)).map(pot => pot.number)
}

fn Model.choices(self, taster: ModelTaster, prize: Int) -> List<Int> {
  compared = @entered(prize).filter(pot => taster.tried.has(pot))
  if taster.favorite is none or compared.size < 2 { [] } else { compared }
}

// The cook-off that a prize would be, if it were one of its own.
fn Model.for_prize(self, prize: Int) -> Model {
  Model {
    ..self,
    pots: @pots.filter(pot => pot.prizes.has(prize)),
    tasters: @tasters.map(it => ModelTaster {
      tried: @choices(it, prize),
      favorite: it.picks.get(prize),
    }),
  }
}

fn Model.visitors(self, number: Int) -> Int { @tasters.count(it => it.tried.has(number)) }

fn Model.wins(self, number: Int) -> Int { @tasters.count(it => it.favorite == number) }

fn Model.ballots_with(self, number: Int) -> List<ModelTaster> {
  @tasters.filter(it => it.favorite is not none and it.tried.has(number))
}

// In sixtieths of a win.
fn Model.score(self, number: Int) -> Int {
  60 * @wins(number) - @ballots_with(number).sum(it => 60 / it.tried.size)
}

// ## The server's side

fn entry(number: Int, cooks: [Int]) -> Entry {
  Entry {
    dish: Dish { name: "Pot {number}" },
    cooks: cooks.map(cook => "{names[cook]}@example.com"),
  }
}

// Returns the reply's status.
fn send(people: [TestClient], model: Model, person: Int, step: Step) -> Int {
  (client, id) = (people[person], model.id)
  reply = match step {
    :tick(number) => client.post_call(Server.voting.set_tried(id, number, true))
    :untick(number) => client.post_call(Server.voting.set_tried(id, number, false))
    :choose_favorite(number) => client.post_call(Server.voting.pick_favorite(id, number))
    :withdraw => client.post_call(Server.voting.withdraw(id))
    :pick(prize, pot) => {
      client.post_call(Server.voting.set_pick(id, prize, pot.map(it => PotNumber(it))))
    }
    :add_pot(cooks, entered) => {
      chosen = entered.map(it => PrizeNumber(it))
      client.post_call(Server.pots.add(id, entry(model.next_pot, cooks), chosen))
    }
    :set_entered(prize, pot, is_entered) => {
      client.post_call(Server.prizes.set_entered(id, prize, [pot], is_entered))
    }
    :take_out(prize, pot) => {
      seen = ListedPrize { number: prize, name: "Prize {prize}", pots: model.entered(prize) }
      client.post_call(Server.prizes.take_out(id, Seen.of(seen), pot))
    }
    :name_cooks(number, cooks) => {
      change = Edit.of(model.listed(number).entry, entry(number, cooks))
      client.post_call(Server.pots.change(id, number, change))
    }
    :name_by_tag(number, cook) => {
      tagged = Entry { ..entry(number, []), cooks: ["{names[cook]}+chili@example.com"] }
      if number == model.next_pot {
        client.post_call(Server.pots.add(id, tagged))
      } else {
        client.post_call(
          Server.pots.change(id, number, Edit.of(model.listed(number).entry, tagged))
        )
      }
    }
    :remove_pot(number) => client.post_call(Server.pots.remove(id, Seen.of(model.listed(number))))
    :set_removed(other, is_removed) => {
      roster = people[model.organizer].send(Server.tasters.list(id)).sorted_by(it => it.name[..])
      client.post_call(Server.tasters.set_removed(id, roster[other].id, is_removed))
    }
    :draw_code => client.post_call(Server.organizing.draw_code(id))
    :join(code) => client.post_call(Server.cook_offs.join(code))
    :close => client.post_call(Server.organizing.close_voting(id))
  }

  reply.status()
}

fn Model.listed(self, number: Int) -> ListedPot {
  cooks = @pots.filter(pot => pot.number == number).flat_map(pot => copy pot.cooks)
  ListedPot { number, entry: entry(number, cooks) }
}

fn check_sheets(people: [TestClient], model: Model) {
  for person, taster in model.tasters {
    asking = Server.voting.sheet(model.id)
    if taster.is_removed {
      expect people[person].send(asking) fails e and e.kind is :forbidden
      continue
    }

    sheet = people[person].send(asking)
    expect (sheet.favorite, sheet.notice) == (taster.favorite, taster.notice)
    expect sheet.pots.map(pot => (pot.number, pot.is_own, pot.is_tried))
      == model.pots.map(pot => (pot.number, pot.cooks.has(person), taster.tried.has(pot.number)))
    expect sheet.pots.map(pot => copy pot.prizes)
      == model.pots.map(pot => pot.prizes.sorted().map(prize => "Prize {prize}"))
    expect sheet.prizes.map(it => (it.pick, it.choices))
      == all_prizes.map(prize => (taster.picks.get(prize), model.choices(taster, prize)))
    expect sheet.prizes.map(it => it.taken_out)
      == all_prizes.map(prize => taster.lost_picks.get(prize))
  }
}

fn check_turnout(organizer: TestClient, model: Model) {
  progress = model.tasters.map(it => {
    if it.is_removed { return Progress.removed }
    if it.favorite is not none { return Progress.voted }
    if it.tried.is_empty() { Progress.not_started } else { Progress.undecided }
  })

  roster = organizer.send(Server.tasters.list(model.id)).sorted_by(it => it.name[..])
  expect roster.map(it => it.progress) == progress

  turnout = organizer.send(Server.turnout.so_far(model.id))
  expect turnout.ballots == progress.count(it => it is :voted)
  expect turnout.undecided == progress.count(it => it is :undecided)
  expect turnout.prizes.map(it => it.picks)
    == all_prizes.map(prize => model.tasters.count(it => it.picks.has(prize)))
  expect organizer.send(Server.prizes.list(model.id)).map(it => copy it.pots)
    == all_prizes.map(prize => model.entered(prize))
  ticks = model.tasters.sum(it => it.tried.size)
  expect turnout.pots.map(pot => (pot.number, pot.visitors, pot.needs_visitors))
    == model.pots.map(pot => {
      visitors = model.visitors(pot.number)
      (pot.number, visitors, F64(visitors) < F64(ticks) / F64(model.pots.size))
    })
}

fn check_standings(organizer: TestClient, model: Model) {
  reply = organizer.send(Server.results.standings(model.id))
  expect (reply is not none) == model.is_closed
  sent = reply else return
  check_placings(sent.placings, sent.ballots, model)
  expect sent.prizes.map(it => it.number) == all_prizes
  for prize in sent.prizes {
    check_placings(prize.placings, prize.ballots, model.for_prize(prize.number))
  }
}

fn check_placings(placings: [Placing], ballots: Int, model: Model) {
  numbers = model.pots.map(pot => pot.number).sorted_by(number => -model.score(number))
  scores = numbers.map(number => model.score(number))
  expect ballots == model.tasters.count(it => it.favorite is not none)
  expect placings.map(it => it.number) == numbers
  for i, placing in placings {
    expect placing.ballots == model.ballots_with(numbers[i]).size
    expect placing.wins == model.wins(numbers[i])
    expect scores.find(scores[i]) == placing.place - 1
    expect placing.is_tied == (scores.count(score => score == scores[i]) > 1)
    expect placing.is_winner == (scores[i] == scores[0] and scores.any(score => score != 0))
    expect F64(placing.score.units) == (F64(scores[i]) / 0.6).round()
    expect F64(placing.expected.units) == (F64(60 * placing.wins - scores[i]) / 0.6).round()
  }
}

fn take_step(people: [TestClient], edit model: Model, person: Int, step: Step) {
  status = send(people, model, person, step)
  is_accepted = model.apply(person, step)
  if is_accepted { expect status == 200 } else { expect status is 400 | 403 | 404 }
  code = copy people[model.organizer].send(Server.cook_offs.overview(model.id)).code
  if is_accepted and step is :draw_code {
    expect not model.codes.has(code)
    model.codes.push(code)
  }

  expect model.codes.last() == code
  check_sheets(people, model)
  check_turnout(people[model.organizer], model)
  check_standings(people[model.organizer], model)
}

// Everyone has joined, there are four pots, and voting is open. Prize 1 has three, and 2 has all.
fn opened_by(people: [TestClient], organizer: Int) -> Model {
  host = people[organizer]
  id = host.send(Server.cook_offs.host(Details { title: "Chili", description: "" }))
  code = copy host.send(Server.cook_offs.overview(id)).code
  for client in people { _ = client.send(Server.cook_offs.join(code)) }
  var model = Model {
    id,
    organizer,
    codes: [code],
    tasters: List.filled(names.size, ModelTaster {}),
  }

  for prize in all_prizes { host.send(Server.prizes.add(id, "Prize {prize}")) }
  for i in 0..4 {
    take_step(people, edit model, organizer, :add_pot([], if i < 3 { [1, 2] } else { [2] }))
  }

  host.send(Server.organizing.open_voting(id))
  model
}

// Most steps are ticks, favorites and picks, so that the organizer's steps have ballots to disturb.
fn drawn_step(edit rng: random.Rng, model: Model) -> (Int, Step) {
  (anyone, pot) = (rng.below(names.size), 1 + rng.below(model.next_pot))
  manager = if rng.below(5) == 0 { anyone } else { model.organizer }
  cooks = [0, 1, 2, 3].filter(_ => rng.below(4) == 0)
  prize = 1 + rng.below(all_prizes.size)
  match rng.below(40) {
    0..=8 => (anyone, :tick(pot))
    9..=15 => (anyone, :choose_favorite(pot))
    16 | 17 => (anyone, :untick(pot))
    18 => (anyone, :withdraw)
    19 | 20 => (manager, :name_cooks(pot, cooks))
    21 | 22 => (manager, :set_removed(rng.below(names.size), rng.below(4) == 0))
    23 => (manager, :draw_code)
    24 => (anyone, :join(model.codes[rng.below(model.codes.size)]))
    25 if model.pots.size < most_pots =>
      (manager, :add_pot(cooks, all_prizes.filter(_ => rng.below(2) == 0)))
    27..=33 => {
      // A pot that's drawn at random is seldom a valid pick.
      choices = model.choices(model.tasters[anyone], prize)
      is_valid = rng.below(4) > 0 and not choices.is_empty()
      (anyone, :pick(prize, if is_valid { choices[rng.below(choices.size)] } else { pot }))
    }
    34 => (anyone, :pick(prize, none))
    35 | 36 => (manager, :set_entered(prize, pot, rng.below(2) == 0))
    // Taken out sooner, pots would leave too few picks to disturb.
    37 | 38 if model.tasters.any(it => it.picks.has(prize)) => (manager, :take_out(prize, pot))
    37 | 38 => (anyone, :tick(pot))
    39 => (manager, :name_by_tag(pot, anyone))
    else => (manager, :remove_pot(pot))
  }
}

test "two cook-offs with the same tasters each agree with the model" (seed: u32) with scenarios {
  set_time_limit(10m)
  play(() => {
    var rng = random.new(seed)
    people = names.map(name => joined(name))
    var models = [opened_by(people, 0), opened_by(people, 1)]
    for round in 0..90 {
      if round == 60 {
        kill()
        start([])
      }

      for edit model in models {
        is_time = round == 80 + 5 * model.organizer
        (person, step) = if is_time {
          (model.organizer, Step.close)
        } else {
          drawn_step(edit rng, model)
        }

        take_step(people, edit model, person, step)
      }
    }
  })
}
