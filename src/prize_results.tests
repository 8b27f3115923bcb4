// Each prize's standings.
import tasks
import test_tabs { css }
import server/scenarios { kill, start }
import ./cast {
  Event, best_name, guest, lines, pick, taste, vegetarian, vote, with_no_cooks, with_prizes,
}
import ./main { play }
import ./organizing
import ./prizes
import ./results
import ./turnout
import ./voting

with scenarios

// Four ballots, with three picks for Best vegetarian and two for Best name, if `has_picks`.
fn four_ballots(has_picks: Bool = true) -> Event {
  event = with_prizes().opened()
  Event { id, code, ann, bo, cy } = event
  di = guest("Di", code)
  vote(ann, id, [2, 3], 3)
  vote(bo, id, [2, 3, 4], 4)
  vote(cy, id, [1, 2, 3, 5], 5)
  vote(di, id, [1, 3, 4], 4)
  if has_picks {
    for (taster, pot) in [(bo, 2), (cy, 2), (di, 1)] { pick(taster, id, vegetarian, pot) }
    for (taster, pot) in [(bo, 3), (di, 4)] { pick(taster, id, best_name, pot) }
  }

  event
}

test "no pick changes the overall standings" {
  play(() => {
    outcome = four_ballots(has_picks: each(true, false)).close_and_count()
    expect outcome.ballots == 4
    expect outcome.placings.map(it => "{it.number} {it.score}")
      == ["4 1.33", "5 0.75", "3 -0.42", "1 -0.58", "2 -1.08"]
  })
}

test "each prize is scored among its entered pots, from the ballots with a pick for it" {
  play(() => {
    event = four_ballots()
    Event { id, ann, bo, cy, .. } = event
    kill()
    start([])
    for taster in [ann, bo, cy] {
      so_far = taster.send(Server.turnout.so_far(id))
      expect so_far.ballots == 4 and so_far.prizes.map(it => it.picks) == [3, 2]
      expect taster.send(Server.results.standings(id)) is none
    }

    prizes = copy event.close_and_count().prizes
    expect prizes.map(it => "{it.name} {it.ballots}") == ["Best vegetarian 3", "Best name 2"]
    expect lines(prizes[0].placings) == [
      "pot 2 wins 1: 2/2 - 0.83 = 1.17",
      "pot 1 is 2: 1/2 - 0.83 = 0.17",
      "pot 3 is 3: 0/3 - 1.33 = -1.33",
    ]

    expect lines(prizes[1].placings) == [
      "pot 3 wins 1: 1/2 - 0.67 = 0.33",
      "pot 4 wins 1: 1/2 - 0.67 = 0.33",
      "pot 5 is 3: 0/0 - 0.00 = 0.00",
      "pot 1 is 4: 0/1 - 0.33 = -0.33",
      "pot 2 is 4: 0/1 - 0.33 = -0.33",
    ]
  })
}

test "a later tick joins a prize's ballot, and a prize with no picks has no winner" {
  play(() => {
    event = with_prizes().opened()
    Event { id, cy, .. } = event
    vote(cy, id, [2, 3, 4, 5], 4)
    pick(cy, id, vegetarian, 2)
    taste(cy, id, [1])
    cy.send(Server.voting.set_tried(id, 3, false))
    prizes = copy event.close_and_count().prizes
    expect lines(prizes[0].placings) == [
      "pot 2 wins 1: 1/1 - 0.50 = 0.50",
      "pot 3 is 2: 0/0 - 0.00 = 0.00",
      "pot 1 is 3: 0/1 - 0.50 = -0.50",
    ]

    expect prizes[1].ballots == 0 and prizes[1].placings.count(it => not it.is_winner) == 5
  })
}

test "when picks race the close, just those that were accepted are counted" {
  play(() => {
    Event { id, ann, bo, cy, .. } = with_prizes().opened()
    for taster in [bo, cy] { vote(taster, id, [2, 3], 2) }
    picking = Server.voting.set_pick(id, vegetarian, 3)
    racers = [(bo, picking), (ann, Server.organizing.close_voting(id)), (cy, picking)]
    simulate(only: [], () => {
      replies = tasks.map_index(3, i => racers[i].0.post_call(racers[i].1))
      expect replies[1].status() == 200
      accepted = replies.count(reply => reply.status() == 200) - 1
      outcome = ann.send(Server.results.standings(id)) else panic("it's closed")
      expect outcome.prizes.map(it => it.ballots) == [accepted, 0]
    })
  })
}

test "the results have the overall winner, then each prize's with their cooks, then the tables"
    with test_tabs {
  play(() => {
    event = four_ballots()
    event.name_cooks(2, ["ed@example.com"])
    event.name_cooks(4, ["flo@example.com", "gus@example.com"])
    event.close()
    tab = event.bo.open_tab("/cook-offs/{event.id}")
    expect tab.texts(css(".hero h2, .award, .prize-standings h2")) == [
      "White",
      "Best vegetarian 2 Verde by ed",
      "Best name Joint winners 3 Three Bean 4 White by flo and gus",
      "Best vegetarian 3 picks",
      "Best name 2 picks",
    ]

    expect tab.texts(css(".prize-standings tr:has(.place)")) == [
      "1 2 Verde by ed 2 2 0.83 +1.17",
      "2 1 Texas Red by Bo 2 1 0.83 +0.17",
      "3 3 Three Bean 3 0 1.33 −1.33",
      "tied 1 3 Three Bean 2 1 0.67 +0.33",
      "tied 1 4 White by flo and gus 2 1 0.67 +0.33",
      "3 5 Mole On no ballot 0 0 0.00 0.00",
      "tied 4 1 Texas Red by Bo 1 0 0.33 −0.33",
      "tied 4 2 Verde by ed 1 0 0.33 −0.33",
    ]

    expect tab.count(css("tr:has(.place)")) == 13
    expect tab.texts(css(".own-picks li")) == ["2 Verde Best vegetarian", "3 Three Bean Best name"]
  })
}

test "a prize has no winner if its picks cancel out, or if it has none, or no pots" with test_tabs {
  play(() => {
    event = with_prizes().opened()
    Event { id, ann, bo, cy, .. } = event
    is_empty = each(false, true)
    if is_empty {
      ann.send(Server.prizes.set_entered(id, vegetarian, [1, 2, 3], false))
    }

    for (taster, pot) in [(bo, 4), (cy, 5)] {
      vote(taster, id, [4, 5], 4)
      pick(taster, id, best_name, pot)
    }

    event.close()
    why = if is_empty { "was left with fewer than two pots" } else { "had no picks at the close" }
    expect bo.open_tab("/cook-offs/{id}").texts(css(".award")) == [
      "Best vegetarian No winner, since it {why}.",
      "Best name No winner, since it's a dead heat.",
    ]
  })
}

test "a prize whose picks were lost, or that's down to one pot, says so" with test_tabs {
  play(() => {
    event = with_no_cooks()
    Event { id, ann, cy, .. } = event
    for name in ["Best vegetarian", "Hottest", "Best name"] { event.add_prize(name) }
    event.enter(1, [1, 2, 3])
    event.enter(2, [1, 2])
    event.enter(3, [1, 2, 3, 4])
    event.open()
    for taster in [ann, cy] {
      vote(taster, id, [1, 2, 3], 2)
      for prize in 1..=2 { pick(taster, id, prize, 2) }
    }

    event.take_out(1, 3)
    event.take_out(2, 1)
    event.close()
    tab = ann.open_tab("/cook-offs/{id}{each("", "/screen")}")
    expect tab.texts(css(".hero h2")) == ["Verde"] and tab.texts(css(".ahead")) == ["+1.33"]
    expect tab.texts(css(".award")) == [
      "Best vegetarian No winner, since it had no picks at the close.",
      "Hottest No winner, since it was left with fewer than two pots.",
      "Best name No winner, since it had no picks at the close.",
    ]
  })
}

test "a prize that loses all its pots has an empty table, and they can still win overall"
    with test_tabs {
  play(() => {
    event = with_no_cooks()
    Event { id, bo, .. } = event
    event.add_prize("Hottest")
    event.enter(1, [1, 2])
    event.open()
    vote(bo, id, [1, 2], 1)
    for pot in [1, 2] { event.take_out(1, pot) }
    event.close()
    tab = bo.open_tab("/cook-offs/{id}")
    expect tab.texts(css(".hero h2")) == ["Texas Red"] and tab.texts(css(".ahead")) == ["+0.50"]
    expect tab.texts(css(".prize-standings h2")) == ["Hottest 0 picks"]
    expect tab.has_text(css(".prize-standings"), "No pots were entered.")
  })
}

// What became of the picks that Bo and Cy made for a prize, if any.
type Fate = never_made | agreed | opposed | cleared | withdrawn | removed | named_as_cooks

test "the reason that a prize has no winner is true, whatever became of its picks and its pots"
    with test_tabs {
  set_time_limit(5m)
  play(() => {
    event = with_no_cooks()
    Event { id, ann, bo, cy, .. } = event
    event.add_prize("Hottest")
    event.enter(1, [1, 2, 3])
    event.open()
    fate = each(Fate.all)
    for (taster, pot) in [(bo, 1), (cy, if fate is :opposed { 2 } else { 1 })] {
      vote(taster, id, [1, 2], 1)
      if fate is not :never_made { pick(taster, id, 1, pot) }
      if fate is :cleared { pick(taster, id, 1, none) }
      if fate is :withdrawn { taster.send(Server.voting.withdraw(id)) }
    }

    if fate is :removed {
      for name in ["Bo", "Cy"] { event.remove(name) }
    }

    if fate is :named_as_cooks { event.name_cooks(2, ["bo@example.com", "cy@example.com"]) }
    pots_left = each(0, 1, 2)
    for pot in pots_left + 1..=3 { event.take_out(1, pot) }
    event.close()

    expected = match fate {
      _ if pots_left < 2 => "No winner, since it was left with fewer than two pots."
      :agreed => "1 Texas Red"
      :opposed => "No winner, since it's a dead heat."
      else => "No winner, since it had no picks at the close."
    }

    screens: [Str] = ["", "/screen"]
    for screen in screens {
      expect ann.open_tab("/cook-offs/{id}{screen}").texts(css(".award")) == ["Hottest {expected}"]
    }
  })
}
