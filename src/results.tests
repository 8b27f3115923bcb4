import tasks
import test_tabs { css }
import server/scenarios { becomes_true, kill, start }
import ./account { joined, signed_in }
import ./cast { Event, guest, taste, vote, with_no_cooks, with_pots }
import ./main { play }
import ./organizing
import ./people
import ./voting
import ./cook_offs

with scenarios

test "the standings appear on a taster's screen when voting closes" with test_tabs {
  play(() => {
    event = with_pots().opened()
    Event { id, code, ann, bo, cy } = event
    event.add_pot("Latecomer", [])
    vote(ann, id, [1, 2, 3, 4], 3)
    vote(bo, id, [2, 3, 4], 2)
    vote(cy, id, [1, 3], 3)
    vote(guest("Ed", code), id, [2, 3], 2)
    taste(guest("Flo", code), id, [1, 5])
    tab = bo.open_tab("/cook-offs/{id}")
    expect ann.send(Server.results.standings(id)) is none

    event.close()
    expect becomes_true(5s, () => tab.is_visible("The winner · 4 ballots cast in all"))
    expect tab.texts(css(".hero h2")) == ["Verde"]
    expect tab.is_visible("It has 2 wins from 3 ballots. Luck alone would have given it 1.08.")
    expect tab.texts(css("tbody tr:has(.place)")) == [
      "1 2 Verde by Cy 3 2 1.08 +0.92",
      "2 3 Three Bean by di 4 2 1.58 +0.42",
      "3 5 Latecomer On no ballot 0 0 0.00 0.00",
      "4 4 White 2 0 0.58 −0.58",
      "5 1 Texas Red by Bo 2 0 0.75 −0.75",
    ]
    expect tab.texts(css(".own-ballot li")) == ["2 Verde +2/3", "3 Three Bean −1/3", "4 White −1/3"]

    // The winner's bar fills the right half, and the last is 75/92 as long, to the left.
    (axis, bars) = (tab.bounding_boxes(css(".axis"))[0], tab.bounding_boxes(css(".bar")))
    (best, worst, middle) = (bars[0], bars[bars.size - 1], axis.x + axis.width / 2.0)
    expect (best.x - middle).abs() < 1.0 and (best.width - axis.width / 2.0).abs() < 1.0
    expect (worst.x + worst.width - middle).abs() < 1.0 and 0.79 < worst.width / best.width < 0.83
  })
}

test "pots that tie share the win" with test_tabs {
  play(() => {
    event = with_pots().opened()
    Event { id, ann, bo, .. } = event
    vote(ann, id, [1, 2], 1)
    vote(bo, id, [3, 4], 4)
    event.close()
    tab = bo.open_tab("/cook-offs/{id}")
    expect tab.texts(css(".hero h2")) == ["Texas Red", "White"]
    expect tab.is_visible("Joint winners · 2 ballots cast in all")
    expect tab.texts(css(".place")) == ["tied 1", "tied 1", "tied 3", "tied 3"]
  })
}

test "there's no winner if nobody voted, or if the ballots cancel out" with test_tabs {
  play(() => {
    event = with_pots().opened()
    Event { id, ann, bo, .. } = event
    has_ballots = each(true, false)
    if has_ballots {
      vote(ann, id, [3, 4], 3)
      vote(bo, id, [3, 4], 4)
    }

    event.close()
    headline = if has_ballots { "It's a dead heat" } else { "Nobody voted" }
    expect bo.open_tab("/cook-offs/{id}").texts(css(".hero h2")) == [headline]
  })
}

test "when ballots race the close, just those that were accepted are counted" {
  play(() => {
    Event { id, ann, bo, cy, .. } = with_pots().opened()
    taste(bo, id, [3, 4])
    taste(cy, id, [3, 4])
    (choosing, closing) = (Server.voting.pick_favorite(id, 4), Server.organizing.close_voting(id))
    racers = [(bo, choosing), (ann, closing), (cy, choosing)]
    simulate(only: [], () => {
      replies = tasks.map_index(3, i => racers[i].0.post_call(racers[i].1))
      expect replies[1].status() == 200
      accepted = replies.count(reply => reply.status() == 200) - 1
      expect ann.send(Server.results.standings(id))?.ballots == accepted
    })
  })
}

test "one cook-off's ballots don't count in another" {
  play(() => {
    first = with_pots().opened()
    id = first.ann.send(Server.cook_offs.host(cook_offs.Details {
      title: "Pie Day",
      description: "",
    }))

    second = Event { ..first, id }
    for name in ["Apple", "Pecan"] { second.add_pot(name, []) }
    second.open()
    vote(first.ann, first.id, [1, 2], 1)
    vote(second.ann, id, [1, 2], 2)
    second.close()
    kill()
    start([])
    outcome = second.ann.send(Server.results.standings(id)) else panic("it's closed")
    expect outcome.placings.map(it => "{it.name} {it.score}") == ["Pecan 0.50", "Apple -0.50"]
    expect first.ann.send(Server.results.standings(first.id)) is none
  })
}

test "after the close, the standings only change to credit a cook who joins by their name" {
  play(() => {
    event = with_pots().opened()
    Event { id, code, ann, bo, cy } = event
    vote(bo, id, [2, 3, 4], 3)
    vote(cy, id, [1, 3], 3)
    event.close()
    asking = Server.results.standings(id)
    var expected = ann.send(asking) else panic("it's closed")
    expect expected.placings.map(it => it.cooks.join(",")) == ["di", "Cy", "", "Bo"]

    // Staff can't rename a cook by inviting them, or take a ballot away by disabling its taster.
    admin = signed_in("admin")
    expect admin.send(Server.people.invite("Cheat", "cy@example.com", :member)) fails _
    admin.send(Server.people.set_disabled(people.id_of(admin, "Bo"), true))
    di = joined("Di")
    expect guest("Ed", code).send(asking) == expected

    _ = di.send(Server.cook_offs.join(code))
    expected.placings[0].cooks = ["Di"]
    kill()
    start([])
    for taster in [ann, cy, di] { expect taster.send(asking) == expected }
  })
}

test "two pots that show the same score aren't tied unless their exact scores are" with test_tabs {
  play(() => {
    event = with_no_cooks().opened()
    Event { id, bo, cy, .. } = event
    for number in 5..=16 { event.add_pot("Chili {number}", []) }
    shared = List.filled_by(13, i => i + 3)
    vote(bo, id, [1] + shared, 1)
    vote(cy, id, [2, 16] + shared, 2)
    event.close()
    tab = bo.open_tab("/cook-offs/{id}")
    expect tab.texts(css(".hero h2")) == ["Verde"]
    expect tab.texts(css("tbody .pot-number")) == ["2", "1", "16"] + shared.map(pot => "{pot}")
    expect tab.texts(css(".place")) == ["1", "2", "3"] + List.filled(13, Text("tied 4"))
    expect tab.texts(css(".score")) == ["+0.93", "+0.93", "−0.07"] + List.filled(13, Text("−0.14"))
  })
}

test "nobody voted, if the only ballot was withdrawn" with test_tabs {
  play(() => {
    event = with_no_cooks().opened()
    Event { id, bo, .. } = event
    vote(bo, id, [2, 3], 2)
    bo.send(Server.voting.withdraw(id))
    event.close()
    tab = bo.open_tab("/cook-offs/{id}{each("", "/screen")}")
    expect tab.texts(css(".hero h2")) == ["Nobody voted"]
    expect tab.texts(css("tbody tr:has(.place)")) == [
      "tied 1 1 Texas Red On no ballot 0 0 0.00 0.00",
      "tied 1 2 Verde On no ballot 0 0 0.00 0.00",
      "tied 1 3 Three Bean On no ballot 0 0 0.00 0.00",
      "tied 1 4 White On no ballot 0 0 0.00 0.00",
    ]
  })
}
