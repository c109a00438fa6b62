import test_tabs { css, open_tab }
import server/scenarios { becomes_true, kill, move_clock, start, wait }
import ./account { join_by_form, joined, signed_in }
import ./helpers { carpool, household, march, mowing, pickup, skip_to }
import ./main { play }
import ./rows { Offer }

with scenarios

test "a request is posted once, even if it's sent again after the server is killed" {
  play(() => {
    home = household()
    same_call = home.parent.with_header("idempotency-key", "k1")
    _ = same_call.send(Server.board.post(home.id, mowing()))
    kill()
    start([])
    _ = same_call.send(Server.board.post(home.id, mowing()))
    expect home.postings().map(it => it.request) == [mowing()]
  })
}

test "a request has to be ahead, by the clock at the family's home" {
  play(() => {
    // It's 18:00 in Tokyo.
    home = household(zone: "Asia/Tokyo")
    at_five = Request { ..mowing(march(1)), time: time.TimeOfDay.of(17, 0, 0) }
    expect home.post(at_five) fails e and e.message == "That time has already passed."
    expect home.post(mowing(march(1))) == 1

    mistyped_year = time.Date { year: 2072, month: 3, day: 6 }
    expect home.post(mowing(mistyped_year)) fails e
      and e.message == "Choose a day within the next year."
  })
}

test "a family can have a hundred searches going, and no more" {
  set_time_limit(2m)
  play(() => {
    home = household()
    bo = home.friend("Bo")
    unoffered = home.post(Request { ..mowing(), kind: :pets })
    for _ in 0..100 { _ = home.post(mowing()) }
    expect home.post(mowing()) fails e and e.message.contains("You have 100 searches going.")
    expect home.look_again(unoffered) fails e and e.message.contains("You have 100 searches going.")
    home.accept(bo, 2)
    expect home.post(mowing()) == 102
  })
}

test "only the family sees the board, asks or cancels" {
  play(() => {
    home = household()
    _ = home.post(mowing())
    seen = Seen.of(home.postings()[0])
    for other in [home.friend("Bo"), home.newcomer("Cy"), joined("Mal"), signed_in("admin")] {
      expect other.send(Server.board.upcoming(home.id)) fails e and e.kind is :not_found
      expect other.send(Server.board.post(home.id, mowing())) fails e and e.kind is :not_found
      expect other.send(Server.board.cancel(home.id, seen)) fails e and e.kind is :not_found
    }

    home.parent.send(Server.board.cancel(home.id, seen))
    expect home.progress() == ["canceled"]
  })
}

// ## Through the page

test "the example in README.md goes from a new server to a friend's yes" with test_tabs {
  play(() => {
    maya = open_tab("/")
    join_by_form(maya, "Maya")
    maya.click("Start a circle")
    maya.type("Family name", "The Riveras")
    for step in ["Start our circle", "Copy link"] { maya.click(step) }

    code = Text((maya.copied() else "").cut_last('/').1 else "")
    al = open_tab("/join/{code}", browser: "private")
    join_by_form(al, "Al")
    al.click("Ask to join")
    wait(5s)
    maya.click("Let Al in")
    wait(5s)
    for step in ["Make my offer", "School pickup", "Save my offer"] { al.click(step) }

    for step in ["Board", "Ask for help", "School pickup"] { maya.click(step) }
    maya.type("In a few words", "Pick up Sofia")
    maya.type("Day", "2027-03-09")
    maya.click("Find a friend")
    wait(5s)
    for step in ["Yes, I can: Pick up Sofia", "Count me in"] { al.click(step) }
    expect becomes_true(5s, () => maya.is_visible("Al said yes"))
  })
}

test "a parent asks for help, and sees who said yes" with test_tabs {
  play(() => {
    home = household()
    bo = home.friend("Bo", Offer { kinds: [:pickup] })
    tab = home.parent.open_tab("/")
    expect tab.is_visible("Nothing is on the board.")
    tab.click("Ask for help")
    tab.click("School pickup")
    tab.type("In a few words", "Pick up Sofia")
    tab.type("Day", "2027-02-27")
    tab.type("Time, if it matters", "15:10")
    tab.click("Find a friend")
    expect tab.is_visible("That time has already passed.")

    tab.type("Day", "2027-03-02")
    tab.click("Find a friend")
    expect tab.texts(css(".when")) == ["Tomorrow, Mar 2 · 3:10 PM"]
    expect tab.is_visible("Looking for a friend")
    home.accept(bo, 1, note: "I have a booster seat.")
    expect becomes_true(5s, () => tab.is_visible("Bo said yes"))
    expect tab.is_visible("“I have a booster seat.”")
  })
}

test "the board lists what's ahead, soonest first, and counts what's covered" with test_tabs {
  play(() => {
    home = household()
    (bo, _) = (home.friend("Bo"), home.newcomer("Cy"))
    _ = home.post(mowing(march(20)))
    home.accept(bo, home.post(mowing(march(1))))
    home.accept(bo, home.post(mowing(march(2))))
    home.pass(bo, home.post(mowing(march(5))))
    home.cancel(home.post(mowing(march(9))))
    move_clock(16h)

    tab = home.parent.open_tab("/")
    expect tab.texts(css("#upcoming .when"))
      == ["Today, Mar 2 · any time", "Friday, Mar 5 · any time", "Saturday, Mar 20 · any time"]
    expect tab.texts(css(".outcome strong"))
      == ["Bo said yes", "Nobody is left to ask", "Looking for a friend"]
    expect tab.is_visible("1 of 3 requests covered")
      and tab.is_visible("1 person is asking to join.")
  })
}

test "each confirmation about a request names its day, and any other year" with test_tabs {
  play(() => {
    (day, words) = each(
      (march(5), "Friday, March 5"),
      (time.Date { year: 2028, month: 1, day: 4 }, "Tuesday, January 4, 2028"),
    )
    pool = carpool(["Al"])
    _ = pool.home.post(pickup(day))
    al = pool.friend("Al").open_tab("/")
    al.click("Pass on Pick up Sofia")
    expect al.is_visible("Pass on “Pick up Sofia” for {words}?")
    al.click("Go back")
    al.click("Yes, I can: Pick up Sofia")
    expect al.is_visible("Say yes to “Pick up Sofia” for {words}?")
    al.click("Count me in")
    al.click("I can't make it: Pick up Sofia")
    expect al.is_visible("Back out of “Pick up Sofia” for {words}?")

    parent = pool.home.parent.open_tab("/")
    parent.click("Cancel Pick up Sofia")
    expect parent.is_visible("Cancel “Pick up Sofia” for {words}?")
  })
}

test "a parent is stopped from canceling if a friend has said yes meanwhile" with test_tabs {
  play(() => {
    home = household()
    (bo, lawn) = (home.friend("Bo"), home.post(mowing()))
    tab = home.parent.open_tab("/")
    tab.click("Cancel Mow the lawn")
    home.accept(bo, lawn)
    wait(3s)
    tab.click("Cancel request")
    expect home.progress() == ["Bo"] and tab.has_text(css("body"), "has changed since")

    tab.click("Cancel Mow the lawn")
    expect tab.is_visible("We'll tell Bo that it's no longer needed.")
    tab.click("Cancel request")
    expect tab.is_visible("Nothing is needed right now.")
  })
}

const still_counts = """
  We'll tell Bo that it's no longer needed. Since it's for today, it will still count as one of the times they've helped this month. If the help is finished, there's no need to cancel it.
  """

test "a parent is told before canceling if the promise will still count" with test_tabs {
  play(() => {
    // It's already March 2 in UTC.
    home = household(zone: "America/Chicago")
    bo = home.friend("Bo")
    skip_to(2, 1h)
    at_nine = time.TimeOfDay.of(21, 0, 0)
    home.accept(bo, home.post(Request { ..mowing(march(1)), title: "Mow" }))
    home.accept(bo, home.post(Request { ..mowing(march(1)), title: "Rake", time: at_nine }))
    home.accept(bo, home.post(Request { ..mowing(march(2)), title: "Weed" }))
    _ = home.post(Request { ..mowing(march(1)), title: "Sweep" })

    (title, detail) = each(
      ("Mow", still_counts),
      ("Rake", "We'll tell Bo that it's no longer needed."),
      ("Weed", "We'll tell Bo that it's no longer needed."),
      ("Sweep", "Nobody else will be asked."),
    )
    tab = home.parent.open_tab("/")
    tab.click("Cancel {title}")
    expect tab.is_visible(detail)
    tab.click("Cancel request")
    expect home.progress().count(it => it != "canceled") == 3
  })
}

test "a board that was left open overnight can't cancel without that warning" with test_tabs {
  play(() => {
    home = household()
    home.accept(home.friend("Bo"), home.post(mowing(march(2))))
    skip_to(1, 23h + 59m)
    tab = home.parent.open_tab("/")
    tab.click("Cancel Mow the lawn")
    expect not tab.is_visible(still_counts)
    wait(2m)
    tab.click("Cancel request")
    expect home.progress() == ["Bo"] and tab.has_text(css("body"), "has changed since")

    tab.click("Cancel Mow the lawn")
    expect tab.is_visible(still_counts)
    tab.click("Cancel request")
    expect tab.is_visible("Nothing is needed right now.")
  })
}
