// The organizer replaces a code that has got out.
import tasks
import test_tabs { css }
import server/scenarios { becomes_true, kill, start, wait }
import ./account { joined }
import ./cast { Event, card_of, gathered, vote, with_one_cook }
import ./cook_offs
import ./main { play }
import ./organizing

with scenarios

fn current_code(event: Event) -> Text {
  copy event.ann.send(Server.cook_offs.overview(event.id)).code
}

test "the old code is refused like an unknown one, and nobody's place or card changes" {
  play(() => {
    event = with_one_cook().opened()
    Event { id, code: old_code, ann, bo, cy } = event
    (di, drawing) = (joined("Di"), Server.organizing.draw_code(id))
    vote(bo, id, [2, 3], 2)
    expect bo.send(drawing) fails e and e.kind is :forbidden
    expect current_code(event) == old_code
    event.remove("Cy")
    ann.send(drawing)
    kill()
    start([])

    unknown = di.post_call(Server.cook_offs.join("AAAA-AAAA"))
    for reply in [
      di.post_call(Server.cook_offs.invitation(old_code)),
      di.post_call(Server.cook_offs.join(old_code)),
    ] {
      expect reply.status() == 404 and reply.body == unknown.body
    }

    joining = Server.cook_offs.join(current_code(event))
    expect di.send(joining) == id
    expect cy.send(joining) fails e and e.message.contains("has removed you")
    expect card_of(bo, id) == ([2, 3], some(2))
    event.close()
    expect ann.send(drawing) fails e and e.message.contains("Voting has closed")
  })
}

test "the organizer is warned first, and then every open screen gives the new code" with test_tabs {
  play(() => {
    event = with_one_cook().opened()
    Event { id, code: old_code, ann, bo, .. } = event
    screen = ann.open_tab("/cook-offs/{id}/screen", browser: "tv")
    signs = ann.open_tab("/cook-offs/{id}/signs", browser: "laptop")
    (ballot, tab) = (bo.open_tab("/cook-offs/{id}"), ann.open_tab("/cook-offs/{id}/tasters"))
    tab.click("Draw a new code")
    expect tab.is_visible(
      "Printed signs and links that you've sent will stop working. Every taster will see the new code, so remove any gatecrashers first."
    )
    tab.click("Cancel")
    expect current_code(event) == old_code

    tab.click("Draw a new code")
    tab.click("Replace the code")
    wait(5s)
    code = current_code(event)
    expect code != old_code and screen.has_text(css(".invitation"), "/join/{code}")
    expect signs.texts(css(".sign")).count(sign => sign.ends_with("/join/{code}")) == 4
    ballot.click("Copy invitation link")
    expect ballot.copied() is some(link) and link.ends_with("/join/{code}")

    event.close()
    expect becomes_true(5s, () => not tab.is_visible("Draw a new code"))
  })
}

test "someone who joins as the code is replaced is in just if they were told so" {
  play(() => {
    (event, di) = (gathered(), joined("Di"))
    simulate(only: [], () => {
      (joining, drawing) = tasks.all(
        () => di.post_call(Server.cook_offs.join(event.code)),
        () => event.ann.post_call(Server.organizing.draw_code(event.id)),
      )

      expect drawing.status() == 200 and joining.status() is 200 | 404
      expect di.send(Server.cook_offs.mine()).size == if joining.status() == 200 { 1 } else { 0 }
    })
  })
}
