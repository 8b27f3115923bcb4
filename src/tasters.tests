import test_tabs { css }
import server/scenarios { kill, start, wait }
import ./cast { Event, card_of, guest, taste, vote, with_no_cooks, with_pots, write_note }
import ./cook_offs
import ./main { play }
import ./results

with scenarios

test "the organizer sees who has voted, removes someone and lets them back in" with test_tabs {
  play(() => {
    Event { id, code, ann, bo, cy } = with_pots().opened()
    vote(bo, id, [2, 3], 2)
    vote(guest("Ed", code), id, [1, 2], 2)
    taste(cy, id, [1])
    tab = ann.open_tab("/cook-offs/{id}/tasters")
    expect tab.texts(css(".stats dd")) == ["2", "1", "1"]
    expect tab.texts(css("tbody .badge")) == ["Not started", "Voted", "No favorite yet", "Voted"]
    tab.click("Remove bo@example.com")
    tab.click("Remove taster")
    expect tab.texts(css(".stats dd")) == ["1", "1", "1"]
      and tab.has_text(css("hgroup"), "3 tasters")
    tab.click("Let bo@example.com back in")
    expect tab.texts(css(".stats dd")) == ["1", "1", "2"] and card_of(bo, id) == ([], none)
  })
}

test "someone who is removed can't get back in, and their ballot isn't counted" {
  play(() => {
    event = with_pots().opened()
    Event { id, code, ann, bo, .. } = event
    vote(bo, id, [2, 3], 2)
    event.remove("Bo")
    expect bo.send(Server.cook_offs.join(code)) fails e and e.message.contains("has removed you")
    expect taste(bo, id, [4]) fails e and e.kind is :forbidden
    expect bo.send(Server.cook_offs.mine()).is_empty()
    event.close()
    expect ann.send(Server.results.standings(id))?.ballots == 0
  })
}

test "only the organizer removes a taster, never themselves, and not after the close" {
  play(() => {
    event = with_pots().opened()
    Event { id, ann, bo, .. } = event
    remove_cy = Server.tasters.set_removed(id, event.id_of("Cy"), true)
    remove_ann = Server.tasters.set_removed(id, event.id_of("Ann"), true)
    expect bo.send(remove_cy) fails e and e.kind is :forbidden
    expect ann.send(remove_ann) fails e and e.message.contains("can't remove yourself")
    event.close()
    expect ann.send(remove_cy) fails e and e.message.contains("Voting has closed")
  })
}

test "every screen follows a removal and a return by itself, as if it had been loaded again"
    with test_tabs {
  set_time_limit(5m)
  play(() => {
    event = with_pots().opened()
    Event { id, cy, .. } = event
    address = "/cook-offs/{id}{each("", "/screen", "/signs", "/pots", "/prizes", "/tasters")}"
    if each(false, true) { event.remove("Cy") }
    (left_open, reloaded) = (cy.open_tab(address), cy.open_tab(address))
    has_outages = each(false, true)
    for is_removed in [true, false, true, false] {
      if has_outages {
        kill()
        wait(1m)
        start([])
      }

      if is_removed { event.remove("Cy") } else { event.let_back_in("Cy") }
      wait(10s)
      reloaded.reload()
      expect left_open.screen() == reloaded.screen() and left_open.title() == reloaded.title()
      expect left_open.screen().contains("has removed you") == is_removed
      if is_removed {
        expect not "{left_open.title()} {left_open.screen()}".contains("Chili")
      }
    }
  })
}

test "a screen comes back however soon its account is let back in" with test_tabs {
  play(() => {
    event = with_pots().opened()
    tab = event.cy.open_tab("/cook-offs/{event.id}{each("/screen", "/signs")}")
    event.remove("Cy")
    wait(each(0ms, 50ms, 300ms, 1s))
    event.let_back_in("Cy")
    event.add_pot("Latecomer", [])
    wait(10s)
    expect tab.texts(css(".pot-name")).has("Latecomer")
  })
}

test "someone who is let back in has a blank card, but keeps their notes" with test_tabs {
  play(() => {
    event = with_no_cooks().opened()
    Event { id, cy, .. } = event
    vote(cy, id, [2, 3], 2)
    write_note(cy, id, 3, "Smoky")
    event.remove("Cy")
    event.let_back_in("Cy")
    expect card_of(cy, id) == ([], none)
    expect cy.open_tab("/cook-offs/{id}").texts(css("#pot-3 .note")) == ["Smoky"]
  })
}
