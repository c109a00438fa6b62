import calls { Seen }
import tasks
import test_tabs { css, role }
import time
import server/scenarios { becomes_true, kill, move_clock, start, wait }
import ./account { joined }
import ./board
import ./helpers { household, march, mowing }
import ./main { play }
import ./rows { Away, Offer }

with scenarios

fn mows(times: Int) -> Offer { Offer { kinds: [:yard], monthly_limit: times } }

test "a request goes to one friend at a time, until nobody is left" {
  play(() => {
    home = household()
    (bo, cy) = (home.friend("Bo"), home.friend("Cy"))
    lawn = home.post(mowing())
    expect home.asked(bo) == [lawn] and home.asked(cy) == []
    home.pass(bo, lawn)
    expect home.asked(bo) == [] and home.asked(cy) == [lawn] and home.progress() == ["searching"]
    home.pass(cy, lawn)
    expect home.asked(bo) == [] and home.asked(cy) == [] and home.progress() == ["nobody left"]
  })
}

test "the friend who helped longest ago is asked first, and a pass keeps their place" {
  play(() => {
    home = household()
    (bo, cy, di) = (home.friend("Bo"), home.friend("Cy"), home.friend("Di"))
    first = home.post(mowing())
    home.pass(bo, first)
    home.accept(cy, first)
    for next in [copy bo, copy di, cy, bo, di] { home.accept(next, home.post(mowing())) }
    expect home.progress() == ["Cy", "Bo", "Di", "Cy", "Bo", "Di"]
  })
}

test "once help has been given, its day counts, and not the day of the yes" {
  play(() => {
    home = household()
    (bo, cy) = (home.friend("Bo"), home.friend("Cy"))
    home.accept(bo, home.post(mowing(march(4))))
    home.accept(cy, home.post(mowing(march(2))))
    move_clock(24h * 5)
    lawn = home.post(mowing())
    expect home.asked(cy) == [lawn]
  })
}

test "a tie goes to whoever has fewer requests waiting from this family, in any month" {
  play(() => {
    (home, next_door) = (household(), household(parent_name: "Nia"))
    (bo, cy) = (home.friend("Bo"), home.friend("Cy"))
    next_door.ask_to_join(bo)
    next_door.admit("Bo")
    next_door.change_offer(bo, mows(9))
    _ = next_door.post(mowing())

    for day in [time.Date { year: 2027, month: 4, day: 2 }, march(9), march(10), march(11)] {
      _ = home.post(mowing(day))
    }

    expect home.asked(bo) == [3, 1] and home.asked(cy) == [2, 4]
  })
}

test "a tie then goes to whoever was let in first, and not to whoever asked to join first" {
  play(() => {
    home = household()
    friends = [home.newcomer("Bo"), home.newcomer("Cy"), home.newcomer("Di")]
    for name in ["Cy", "Di", "Bo"] {
      wait(1s)
      home.admit(name)
    }

    for friend in friends { home.change_offer(friend, mows(9)) }
    for _ in 0..3 { _ = home.post(mowing()) }
    expect friends.flat_map(friend => home.asked(friend)) == [3, 1, 2]
  })
}

test "nobody is asked for what they didn't offer, or for a day that they ruled out" {
  play(() => {
    home = household()
    _ = home.let_in("Al")
    _ = home.friend("Bo", Offer { kinds: [:meal] })
    _ = home.friend("Cy", Offer { kinds: [:yard], weekdays: [:friday, :sunday] })
    _ = home.friend("Di", Offer {
      kinds: [:yard],
      away: Away { first_day: march(20), last_day: march(20) },
    })

    _ = household(parent_name: "Nia").friend("Ed")
    _ = home.post(mowing(march(20)))
    expect home.progress() == ["nobody left"]
  })
}

test "a limit counts promises and open turns, in the month that the help is for" {
  play(() => {
    home = household()
    bo = home.friend("Bo", mows(2))
    for day in [10, 11, 12, 31] { _ = home.post(mowing(march(day))) }
    in_april = home.post(mowing(time.Date { year: 2027, month: 4, day: 1 }))
    expect home.asked(bo) == [1, 2, in_april]

    home.pass(bo, 1)
    home.accept(bo, 2)
    expect home.asked(bo) == [3, in_april]
    expect home.progress() == ["nobody left", "Bo", "searching", "searching", "searching"]
    home.accept(bo, 3)
    expect home.progress() == ["nobody left", "Bo", "Bo", "nobody left", "searching"]
  })
}

test "canceling gives a friend their opening back" {
  play(() => {
    home = household()
    bo = home.friend("Bo", mows(1))
    for day in [10, 11] { _ = home.post(mowing(march(day))) }
    home.cancel(1)
    expect home.accept(bo, 1) fails e and e.message.contains("isn't waiting on you")
    home.accept(bo, 2)
    home.cancel(2)
    home.accept(bo, home.post(mowing()))
  })
}

test "a turn moves on when its friend narrows their offer or leaves" {
  play(() => {
    home = household()
    (bo, cy) = (home.friend("Bo"), home.let_in("Cy"))
    for day in [12, 11, 10] { _ = home.post(mowing(march(day))) }
    home.change_offer(cy, mows(9))
    home.change_offer(bo, mows(1))
    expect home.asked(bo) == [3] and home.asked(cy) == [2, 1]
    home.change_offer(bo, Offer { kinds: [:meal] })
    expect home.asked(bo) == [] and home.asked(cy) == [3, 2, 1]
    home.leave(cy)
    expect home.progress() == ["nobody left", "nobody left", "nobody left"]
  })
}

test "a friend who narrows their offer keeps the turn that still fits it" {
  play(() => {
    home = household()
    bo = home.friend("Bo", Offer { kinds: [:yard, :meal], monthly_limit: 3 })
    home.accept(bo, home.post(mowing(march(2))))
    (lawn, dinner) =
      (home.post(mowing(march(10))), home.post(Request { ..mowing(march(12)), kind: :meal }))
    cy = home.friend("Cy", Offer { kinds: [:yard, :meal] })
    home.change_offer(bo, Offer { kinds: [:meal], monthly_limit: 2 })
    expect home.asked(bo) == [dinner] and home.asked(cy) == [lawn]
  })
}

test "only the friend whose turn it is can answer" {
  play(() => {
    home = household()
    (bo, cy, di) = (home.friend("Bo"), home.friend("Cy"), home.friend("Di"))
    lawn = home.post(mowing())
    home.pass(bo, lawn)
    for other in [bo, di, copy home.parent, home.newcomer("Ed"), joined("Mal")] {
      expect home.accept(other, lawn) fails e and e.kind is :not_found
      expect home.pass(other, lawn) fails e and e.kind is :not_found
    }

    expect home.asked(cy) == [lawn]
  })
}

test "an unanswered turn moves on, even if the server was down when it ran out" {
  play(() => {
    home = household()
    (bo, cy) = (home.friend("Bo"), home.friend("Cy"))
    lawn = home.post(mowing())
    move_clock(23h)
    wait(5s)
    expect home.asked(bo) == [lawn]

    kill()
    move_clock(50h)
    start([])
    expect home.accept(bo, lawn) fails e and e.message.contains("isn't waiting on you")
    wait(5s)
    expect home.asked(bo) == [] and home.asked(cy) == [lawn]
    move_clock(24h)
    wait(5s)
    expect home.progress() == ["nobody left"]
  })
}

test "a search that's waiting for an opening ends when the help is due" {
  play(() => {
    home = household()
    _ = home.friend("Bo", mows(1))
    _ = home.post(mowing())
    _ = home.post(Request { ..mowing(march(1)), time: time.TimeOfDay.of(11, 0, 0) })
    expect home.progress() == ["searching", "searching"]
    move_clock(2h)
    wait(5s)
    expect home.progress() == ["nobody left", "searching"]
  })
}

test "when a yes and a cancel cross, just one of them happens" {
  play(() => {
    home = household()
    bo = home.friend("Bo")
    lawn = home.post(mowing())
    racing = [
      bo.new_call(Server.helping.accept(home.id, lawn, "")),
      home.parent.new_call(Server.board.cancel(home.id, Seen.of(home.postings()[0]))),
    ]

    replies = simulate(only: [], () => tasks.map_index(2, i => racing[i].send()))
    expect replies.count(it => it.status() == 200) == 1
    expect home.progress().join("") == if replies[0].status() == 200 { "Bo" } else { "canceled" }
  })
}

test "requests that two parents post at once don't take a friend over their limit" {
  play(() => {
    home = household()
    (bo, parents) =
      (home.friend("Bo", mows(2)), [copy home.parent, home.let_in("Luis", is_family: true)])
    posting = Server.board.post(home.id, mowing())
    numbers = simulate(only: [], () => tasks.map_index(4, i => parents[i % 2].send(posting)))
    expect numbers.sorted() == [1, 2, 3, 4] and home.asked(bo) == [1, 2]
  })
}

test "a pass reaches the next friend, even if the server crashes or its disk fails" {
  set_time_limit(2m)
  play(() => {
    home = household()
    (bo, cy, lawn) = (home.friend("Bo"), home.friend("Cy"), home.post(mowing()))
    same_call = bo.with_header("idempotency-key", "k1")
    _ = simulate(() => same_call.post_call(Server.helping.pass(home.id, lawn)))
    home.pass(same_call, lawn)
    expect home.asked(bo) == [] and home.asked(cy) == [lawn]
  })
}

// ## Through the page

test "one friend passes, and the next says yes" with test_tabs {
  play(() => {
    home = household()
    (bo, cy) = (home.friend("Bo").open_tab("/"), home.friend("Cy").open_tab("/"))
    _ = home.post(mowing())
    wait(5s)
    expect bo.title() == "(1) Helping The Riveras" and not cy.is_visible("Mow the lawn")
    expect bo.is_visible("Moves on Tuesday at 9:00 AM if you don't answer")
    bo.click("Pass on Mow the lawn")
    bo.click(role(:button, "Pass"))
    expect not bo.is_visible("Mow the lawn") and bo.is_visible("You've passed. That stays private.")

    wait(5s)
    cy.click("Yes, I can: Mow the lawn")
    cy.type("A note for the family, if you like", "I'll bring my mower.")
    cy.set_network(each(:ok, :lost_reply(1), :lost_request(1)))
    cy.click("Count me in")
    expect becomes_true(45s, () => cy.is_visible("Thank you. We'll tell the family."))
    expect cy.texts(css("#promises h3")) == ["Mow the lawn"] and cy.count(css("#asks")) == 0
    expect home.postings()[0].progress is :covered(helper) and helper.note == "I'll bring my mower."
  })
}

test "a friend whose yes arrives too late is told so" with test_tabs {
  play(() => {
    home = household()
    (bo, lawn) = (home.friend("Bo"), home.post(mowing()))
    tab = bo.open_tab("/")
    tab.click("Yes, I can: Mow the lawn")
    tab.set_network(:late_request(2s))
    tab.click("Count me in")
    home.cancel(lawn)
    expect becomes_true(
      10s,
      () => tab.has_text(css("body"), "That request isn't waiting on you now"),
    )
    expect tab.count(css("#promises")) == 0
  })
}

test "a friend's meter counts just their own promises for this month" with test_tabs {
  play(() => {
    home = household()
    bo = home.let_in("Bo")
    expect bo.open_tab("/").is_visible("Make my offer")
    home.change_offer(bo, mows(5))
    for day in [time.Date { year: 2027, month: 4, day: 2 }, march(1), march(9), march(8)] {
      home.accept(bo, home.post(mowing(day)))
    }

    home.cancel(4)
    _ = home.post(mowing(march(20)))
    cy = home.friend("Cy")
    home.accept(cy, home.post(mowing(march(21))))
    move_clock(16h)

    tab = bo.open_tab("/")
    expect tab.is_visible("2 of your 5 for March used")
    expect tab.texts(css("#asks .when")) == ["Saturday, Mar 20 · any time"]
    expect tab.texts(css("#promises .when"))
      == ["Monday, Mar 8 · any time", "Tuesday, Mar 9 · any time", "Friday, Apr 2 · any time"]
    expect tab.texts(css(".canceled .when")) == ["Monday, Mar 8 · any time"]
  })
}
