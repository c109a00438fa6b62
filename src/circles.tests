import test_tabs { css, open_blank_tab }
import server/scenarios
import ./account { join_by_form, joined }
import ./main { play }

with scenarios

test "a parent joins and starts a circle, which nobody else is shown" with test_tabs {
  play(() => {
    tab = open_blank_tab()
    tab.set_time_zone("America/Chicago")
    tab.visit("/")
    join_by_form(tab, "Maya")
    tab.click("Start a circle")
    expect tab.value("Time zone at home") == "America/Chicago"
    tab.type("Family name", "The Riveras")
    tab.click("Start our circle")
    tab.visit("/circles")
    expect tab.texts(css(".circle h2")) == ["The Riveras"]
    expect joined("Bo").send(Server.circles.mine()).is_empty()
  })
}

test "a circle needs a real time zone" {
  play(() => {
    expect joined("Maya").send(Server.circles.start("The Riveras", "Mars/Olympus")) fails e
      and e.message == "Choose a time zone from the list."
  })
}
