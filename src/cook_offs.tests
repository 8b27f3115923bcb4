import test_tabs { css, open_tab }
import server/scenarios
import ./account { join_by_form }
import ./main { play }

with scenarios

test "a newcomer hosts two cook-offs, and finds the newest first" with test_tabs {
  play(() => {
    tab = open_tab("/")
    join_by_form(tab, "ann")
    expect tab.has_text(css("main"), "No cook-offs yet")
    for title in ["Chili Friday", "Pie Day"] {
      tab.visit("/")
      tab.click("Host a cook-off")
      tab.type("Name", title)
      tab.click("Create cook-off")
    }

    tab.visit("/")
    expect tab.texts(css(".cook-offs h2")) == ["Pie Day", "Chili Friday"]
  })
}
