// What happens to a need when plans change.
import calls { Seen }
import test_tabs { css }
import server/scenarios { checkpoint, move_clock, wait }
import ./board
import ./helpers { household, march, mowing, skip_to }
import ./helping
import ./history
import ./main { play }

with scenarios

test "when a friend backs out, the search goes on without them" with test_tabs {
  play(() => {
    home = household()
    (bo, cy, lawn) = (home.friend("Bo"), home.friend("Cy"), home.post(mowing()))
    home.accept(bo, lawn)
    expect home.back_out(cy, lawn) fails e and e.kind is :not_found

    tab = bo.open_tab("/")
    tab.click("I can't make it: Mow the lawn")
    tab.click("Back out")
    expect tab.is_visible("0 of your 9 for March used") and home.asked(cy) == [lawn]
    home.pass(cy, lawn)
    expect home.progress() == ["nobody left"]
  })
}

test "nobody backs out or looks again once the help was due" with test_tabs {
  play(() => {
    home = household()
    (bo, at_ten) =
      (home.friend("Bo"), Request { ..mowing(march(1)), time: time.TimeOfDay.of(10, 0, 0) })
    home.accept(bo, home.post(at_ten))
    home.pass(bo, home.post(at_ten))
    move_clock(2h)
    expect home.back_out(bo, 1) fails e and e.message == "That time has already passed."
    expect home.look_again(2) fails e and e.message == "That time has already passed."
    expect not bo.open_tab("/").is_visible("I can't make it")
    expect not home.parent.open_tab("/").is_visible("Look again")
  })
}

test "help that has been given can't be canceled, so it still counts" with test_tabs {
  play(() => {
    home = household()
    (bo, at_ten) = (
      home.friend("Bo", Offer { kinds: [:yard], monthly_limit: 1 }),
      Request { ..mowing(march(1)), time: time.TimeOfDay.of(10, 0, 0) },
    )
    home.accept(bo, home.post(at_ten))
    _ = home.post(Request { ..at_ten, title: "Rake the leaves" })
    move_clock(8h)
    refusal = home.parent.post_call(Server.board.cancel(home.id, Seen.of(home.postings()[0])))
    _ = home.post(mowing())
    expect home.asked(bo) == []
    expect refusal.contains("That time has already passed.")

    // A request that nobody took can still be cleared away.
    tab = home.parent.open_tab("/")
    tab.click("Cancel Rake the leaves")
    tab.click("Cancel request")
    expect home.progress() == ["Bo", "nobody left"]
    expect tab.texts(css("#upcoming button")) == ["Look again", "Cancel"]
  })
}

test "help with no time that's canceled on its day still counts toward the limit" with test_tabs {
  play(() => {
    home = household()
    bo = home.friend("Bo", Offer { kinds: [:yard], monthly_limit: 1 })
    home.accept(bo, home.post(mowing(march(6))))
    skip_to(6, 18h)
    home.cancel(1)
    _ = home.post(mowing(march(13)))
    expect home.progress() == ["canceled", "nobody left"]
    expect bo.open_tab("/").is_visible("1 of your 1 for March used")

    in_april = home.post(mowing(time.Date { year: 2027, month: 4, day: 3 }))
    expect home.asked(bo) == [in_april]
  })
}

test "a promise stops counting if its friend backs out or is removed, even on its day" {
  play(() => {
    home = household()
    once = Offer { kinds: [:yard], monthly_limit: 1 }
    bo = home.friend("Bo", once)
    home.accept(bo, home.post(mowing(march(6))))
    skip_to(6, 18h)
    if each(true, false) {
      home.back_out(bo, 1)
    } else {
      home.remove("Bo")
      home.ask_to_join(bo)
      home.admit("Bo")
      home.change_offer(bo, once)
    }

    next = home.post(mowing(march(13)))
    expect home.asked(bo) == [next]
  })
}

test "a cancel frees the opening the night before, or ahead of a set time" {
  play(() => {
    // Chicago is six hours behind UTC, where it's March 6 in both cases.
    home = household(zone: "America/Chicago")
    bo = home.friend("Bo", Offer { kinds: [:yard], monthly_limit: 1 })
    (of_day, canceled_at) =
      each<(time.TimeOfDay?, Duration)>((none, 5h), (time.TimeOfDay.of(10, 0, 0), 14h))
    home.accept(bo, home.post(Request { ..mowing(march(6)), time: of_day }))
    skip_to(6, canceled_at)
    home.cancel(1)
    lawn = home.post(mowing(march(13)))
    expect home.asked(bo) == [lawn]
  })
}

test "help that's canceled on its day keeps its friend's place at the back of the line" {
  play(() => {
    home = household()
    twice = Offer { kinds: [:yard], monthly_limit: 2 }
    (bo, cy) = (home.friend("Bo", twice), home.friend("Cy", twice))
    home.accept(bo, home.post(mowing(march(6))))
    skip_to(6, 18h)
    home.cancel(1)
    lawn = home.post(mowing(march(13)))
    expect home.asked(cy) == [lawn]

    // Once it's due, it counts from then, which is after Cy's yes.
    home.accept(cy, lawn)
    skip_to(7, 10h)
    next = home.post(mowing())
    expect home.asked(cy) == [next]
  })
}

test "help that still counts is canceled in every other way" {
  play(() => {
    home = household()
    _ = home.parent.send(home.moving_to("14 Alder Court"))
    bo = home.friend("Bo")
    home.accept(bo, home.post(mowing(march(6))))
    skip_to(6, 18h)
    since = checkpoint()
    home.cancel(1)
    expect home.progress() == ["canceled"]
    expect bo.send(Server.helping.overview(home.id)).promises is [shown]
      and shown.is_canceled
      and shown.directions is none
      and not shown.may_back_out

    skip_to(7, 10h)
    expect home.parent.send(Server.history.list(home.id)) == []
    expect since.outgoing_calls("MAIL Bo@example.com").map(it => it.header("subject"))
      == ["No longer needed: Mow the lawn"]
  })
}

test "a friend who leaves or is removed hands on what's still ahead" with test_tabs {
  play(() => {
    home = household()
    bo = home.friend("Bo")
    home.accept(bo, home.post(Request { ..mowing(march(1)), time: time.TimeOfDay.of(10, 0, 0) }))
    home.accept(bo, home.post(mowing()))
    cy = home.friend("Cy")
    move_clock(2h)
    if each(true, false) {
      tab = bo.open_tab("/helping/{home.id}/offer")
      tab.click("Leave this circle")
      tab.click("Leave")
      expect tab.address() == "/circles"
    } else {
      home.remove("Bo")
    }

    expect home.progress() == ["Bo", "searching"] and home.asked(cy) == [2]
    expect home.asked(bo) fails e and e.kind is :not_found
  })
}

test "looking again asks only those who haven't passed" with test_tabs {
  play(() => {
    home = household()
    (bo, lawn) = (home.friend("Bo"), home.post(mowing()))
    home.pass(bo, lawn)
    tab = home.parent.open_tab("/")
    tab.click("Look again: Mow the lawn")
    expect tab.is_visible("There's still nobody new to ask.")

    cy = home.friend("Cy")
    expect home.asked(cy) == []
    expect cy.send(Server.board.look_again(home.id, lawn)) fails e and e.kind is :not_found
    tab.click("Look again: Mow the lawn")
    expect home.asked(bo) == [] and home.asked(cy) == [lawn]

    // A screen that's behind can't undo a yes this way.
    home.accept(cy, lawn)
    _ = home.look_again(lawn)
    expect home.progress() == ["Cy"]
  })
}

test "looking again reaches the friends who were asleep, but not one who passed" with test_tabs {
  play(() => {
    home = household()
    (al, bo, cy, _) = (home.friend("Al"), home.friend("Bo"), home.friend("Cy"), home.friend("Di"))
    skip_to(2, 21h + 30m)
    since = checkpoint()
    lawn = home.post(Request { ..mowing(march(3)), time: time.TimeOfDay.of(8, 0, 0) })
    wait(5s)
    home.pass(al, lawn)
    for hour in [1h, 3h, 5h] {
      expect home.progress() == ["searching"]
      skip_to(3, hour)
    }

    skip_to(3, 6h + 30m)
    expect home.progress() == ["nobody left"]
    home.parent.open_tab("/").click("Look again: Mow the lawn")
    expect home.asked(bo) == [lawn]
    home.pass(bo, lawn)
    home.accept(cy, lawn)
    expect home.progress() == ["Cy"] and since.outgoing_calls("MAIL Al@example.com").size == 1
  })
}

test "looking again finds nobody once everyone has passed or backed out" {
  play(() => {
    home = household()
    (al, bo, lawn) = (home.friend("Al"), home.friend("Bo"), home.post(mowing()))
    home.pass(al, lawn)
    if each(true, false) {
      home.pass(bo, lawn)
    } else {
      home.accept(bo, lawn)
      home.back_out(bo, lawn)
    }

    expect home.look_again(lawn) is :nobody_left
  })
}

test "each look asks a silent friend once more, for that request alone, and within their limit" {
  play(() => {
    home = household()
    bo = home.friend("Bo", Offer { kinds: [:yard], monthly_limit: 2 })
    (lawn, hedge) = (home.post(mowing()), home.post(mowing()))
    skip_to(2, 10h)
    expect home.look_again(lawn) is :searching
    expect home.asked(bo) == [lawn] and home.progress() == ["searching", "nobody left"]
    skip_to(3, 11h)
    expect home.progress() == ["nobody left", "nobody left"]
    expect home.look_again(lawn) is :searching
    home.accept(bo, lawn)
    home.accept(bo, home.post(mowing()))
    expect home.look_again(hedge) is :nobody_left
  })
}

test "a search doesn't go back by itself to a friend whose turn ran out" {
  play(() => {
    home = household()
    (al, bo, lawn) = (home.friend("Al"), home.friend("Bo"), home.post(mowing()))
    skip_to(2, 10h)

    // This is from a screen that's behind, since the search hasn't ended.
    _ = home.look_again(lawn)
    home.accept(bo, lawn)
    home.back_out(bo, lawn)
    expect home.asked(al) == [] and home.progress() == ["nobody left"]
  })
}

test "trying another day starts from the earlier request" with test_tabs {
  play(() => {
    home = household()
    _ = home.friend("Bo", Offer { kinds: [:yard], weekdays: [:sunday] })
    _ = home.post(mowing(march(20)))
    tab = home.parent.open_tab("/")
    tab.click("Try another day: Mow the lawn")
    expect tab.value("Day") == ""
    tab.type("Day", "2027-03-21")
    tab.click("Find a friend")
    expect tab.texts(css(".outcome strong")) == ["Nobody is left to ask", "Looking for a friend"]
    expect home.postings()[1].request == mowing(march(21))
  })
}

// ## Generated histories, on the Street in state.tests

// Long histories seldom cancel a promise on its own day, so this tries every way to come near that.
test "a canceled promise counts for just as much as the model says" {
  set_time_limit(2m)
  (is_next_door, limit, when, pause) =
    (each(false, true), each(Few(0), Few(1)), each(When.all), each(Pause.all))
  var street = Street()
  deeds: List<(Pause, Deed)> = [
    (:moment, :offer(:bo, false, limit, :any_day)),
    (:moment, :offer(:cy, false, 1, :any_day)),
    (:moment, :post(false, 1, when)),
    (:moment, :accept(0)),
    (pause, :cancel(0)),
    (:moment, :post(false, 0, :any_time)),
    (:moment, :pass(0)),
    (:day, :post(false, 1, :noon)),
  ]

  street.play_timed(deeds, is_next_door: is_next_door)
}
