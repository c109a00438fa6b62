import test_tabs { css }
import server/scenarios { move_clock }
import ./helpers { carpool, household, march, mowing, pickup, skip_in_chicago }
import ./helping
import ./main { play }

with scenarios

test "the history has past requests, newest first, and thanks reach the friend" with test_tabs {
  play(() => {
    home = household()
    bo = home.friend("Bo")
    home.accept(bo, home.post(mowing(march(2))))
    home.pass(bo, home.post(mowing(march(10))))
    home.accept(bo, home.post(mowing(march(3))))
    home.cancel(3)
    home.accept(bo, home.post(mowing(march(11))))
    move_clock(24h * 10)

    maya = home.parent.open_tab("/family/{home.id}/history")
    expect maya.texts(css(".day")) == ["Mar 10, 2027", "Mar 2, 2027"]
    expect maya.texts(css(".helper")) == ["Nobody was left", "Bo"]
    expect maya.is_visible("Your friends have come through once.")
    maya.click("Thank Bo for Mow the lawn")
    maya.type("Your note", "It looks wonderful.")
    maya.click("Send thanks")
    expect maya.is_visible("Thanked")

    tab = bo.open_tab("/")
    expect tab.texts(css("#done small")) == ["March 2, 2027"]
    expect tab.texts(css("#done .written")) == ["“It looks wonderful.”"]
  })
}

test "asking again starts from all of a past request but its day" with test_tabs {
  play(() => {
    pool = carpool()
    pool.get_als_yes()
    skip_in_chicago(6, 10h)
    tab = pool.home.parent.open_tab("/family/{pool.home.id}/history")
    tab.click("Ask again")
    expect tab.is_checked("School pickup") and tab.value("In a few words") == "Pick up Sofia"
    expect tab.value("Anything a friend should know before saying yes")
      == "She waits at the side door."
    expect tab.value("Time, if it matters") == "15:05" and tab.value("Day") == ""
    tab.type("Day", "2027-03-12")
    tab.click("Find a friend")
    expect pool.home.postings().map(it => it.request) == [pickup(march(12))]
    expect pool.turns() == ["Bo 3/12"]
  })
}

test "a day ends at midnight where the family lives" {
  play(() => {
    // It's 18:00 in Tokyo, so seven hours later it's still March 1 in UTC.
    home = household(zone: "Asia/Tokyo")
    bo = home.friend("Bo")
    home.accept(bo, home.post(mowing(march(1))))
    move_clock(7h)
    expect home.postings().is_empty() and home.parent.send(Server.history.list(home.id)).size == 1
    expect bo.send(Server.helping.overview(home.id)).today == march(2)
  })
}

test "only the family thanks, only someone who helped, and only once" {
  play(() => {
    home = household()
    (bo, lawn) = (home.friend("Bo"), home.post(mowing()))
    thanking = Server.history.thank(home.id, lawn, "Thank you!")
    expect home.parent.send(thanking) fails e and e.message == "Nobody is down for that request."
    home.accept(bo, lawn)
    expect bo.send(thanking) fails e and e.kind is :not_found
    home.parent.send(thanking)
    expect home.parent.send(thanking) fails e
      and e.message == "Your family has thanked them already."
  })
}
