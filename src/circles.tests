import test_tabs { css, open_blank_tab }
import server/scenarios { stored_rows, wait }
import ./account { join_by_form, joined }
import ./helpers { household, mowing, skip_to, weekly_mowing }
import ./main { play }

with scenarios

test "a parent joins and starts a circle, which nobody else is shown" with test_tabs {
  play(() => {
    tab = open_blank_tab()
    tab.set_time_zone("America/Chicago")
    tab.visit("/")
    join_by_form(tab, "Maya")
    tab.click("Start a circle")
    expect tab.value("Time zone at home") == "America/Chicago"
    tab.type("Family name", "The Riveras")
    tab.click("Start our circle")
    tab.visit("/circles")
    expect tab.texts(css(".circle h2")) == ["The Riveras"]
    expect joined("Bo").send(Server.circles.mine()).is_empty()
  })
}

test "a circle needs a real time zone" {
  play(() => {
    expect joined("Maya").send(Server.circles.start("The Riveras", "Mars/Olympus")) fails e
      and e.message == "Choose a time zone from the list."
  })
}

test "closing a circle erases it, but never leaves a friend planning to come" with test_tabs {
  play(() => {
    (home, next_door) = (household(), household(parent_name: "Nia"))
    (bo, _) = (home.friend("Bo"), next_door.post(mowing()))
    _ = home.parent.send(home.moving_to("14 Alder Court"))
    for _ in 0..3 { _ = home.post(mowing()) }
    home.accept(bo, 1)
    home.pass(bo, 2)
    skip_to(2, 10h)
    _ = home.post_repeat(weekly_mowing())
    home.pass_on_all(bo, 4)
    _ = home.post(mowing())
    closing = Server.circles.close(home.id)
    expect bo.send(closing) fails e and e.kind is :not_found
    expect home.parent.send(closing) fails e and e.message.contains("Cancel that request first")

    scenarios.set_peer("smtp", :down)
    home.cancel(1)
    wait(2s)
    expect home.parent.send(closing) fails e and e.message.contains("still emailing")
    scenarios.set_peer("smtp", :ok)
    wait(1m)

    tab = home.parent.open_tab("/family/{home.id}/home")
    tab.click("Close our circle")
    tab.click("Close it")
    expect tab.address() == "/circles" and tab.count(css(".circle")) == 0
    for table in [
      "circles", "memberships", "homes", "offers", "needs", "turns", "passes", "lapses", "silences",
      "repeats", "days", "repeat_passes", "undos", "latest_notices",
    ] {
      expect not stored_rows(table).any(row => row.key.contains(home.id))
    }

    expect next_door.postings().size == 1
  })
}
