import tasks
import test_tabs { css, open_tab }
import server/scenarios
import ./account { join_by_form, joined }
import ./cast { Event, gathered }
import ./main { play }
import ./organizing

with scenarios

test "a newcomer hosts two cook-offs, and finds the newest first" with test_tabs {
  play(() => {
    tab = open_tab("/")
    join_by_form(tab, "ann")
    expect tab.has_text(css("main"), "No cook-offs yet")
    for title in ["Chili Friday", "Pie Day"] {
      tab.visit("/")
      tab.click("Host a cook-off")
      tab.type("Name", title)
      tab.click("Create cook-off")
    }

    tab.visit("/")
    expect tab.texts(css(".cook-offs h2")) == ["Pie Day", "Chili Friday"]
  })
}

test "a visitor follows the organizer's link, signs up and joins" with test_tabs {
  play(() => {
    Event { id, code, ann, .. } = gathered()
    organizer = ann.open_tab("/cook-offs/{id}")
    organizer.click("Copy invitation link")
    expect organizer.copied() is some(link)
      and link.starts_with("http")
      and link.ends_with("/join/{code}")

    tab = open_tab("/join/{code}", browser: "phone")
    join_by_form(tab, "Di")
    expect tab.is_visible("Ann has invited you to") and tab.is_visible("Chili Friday")
    tab.click("Join as a taster")
    expect tab.address() == "/cook-offs/{id}" and tab.has_text(css("main"), "4 tasters")
  })
}

test "a wrong code is explained, and a right one works however it's typed" with test_tabs {
  play(() => {
    Event { id, code, bo, .. } = gathered()
    tab = bo.open_tab("/")
    tab.type("Cook-off code", "AAAA-AAAA")
    tab.click("Join")
    expect tab.is_visible("No cook-off has that code. Check it with the organizer.")
    tab.type("Cook-off code", code.lower_ascii().replace("-", " "))
    tab.click("Join")

    // Bo had joined already, and isn't counted twice.
    expect tab.address() == "/cook-offs/{id}" and tab.has_text(css("main"), "3 tasters")
  })
}

test "a cook-off is hidden from anyone who hasn't joined" {
  play(() => {
    (event, stranger) = (gathered(), joined("Mal"))
    expect stranger.send(Server.cook_offs.mine()).is_empty()
    expect stranger.send(Server.cook_offs.overview(event.id)) fails e and e.kind is :not_found
  })
}

test "an account can host 100 cook-offs, and no more until it deletes one" {
  set_time_limit(2m)
  play(() => {
    Event { id, ann, bo, .. } = gathered()
    hosting = Server.cook_offs.host(Details { title: "Again", description: "" })
    for _ in 1..99 { _ = ann.send(hosting) }
    replies = tasks.map_index(3, _ => ann.post_call(hosting))
    expect replies.map(reply => reply.status()).sorted() == [200, 400, 400]
    expect ann.send(hosting) fails e and e.message == "An account can host up to 100 cook-offs."

    // Those that she only tastes at don't count.
    _ = ann.send(Server.cook_offs.join(bo.send(Server.cook_offs.overview(bo.send(hosting))).code))
    ann.send(Server.organizing.delete(id))
    _ = ann.send(hosting)
    expect ann.send(Server.cook_offs.mine()).size == 101
  })
}
