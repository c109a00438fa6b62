// Which days a repeat has, when each starts, and who is asked.
import calls
import test_tabs { css }
import server/scenarios { checkpoint, kill, move_clock, start, stored_rows, wait }
import ../share/weekdays { Weekday }
import ./helpers {
  april, carpool, household, in_chicago, mail_subjects, march, mowing, nobody_left, pickup, pickups,
  skip_in_chicago,
}
import ./history
import ./main { play }

with scenarios

test "each Tuesday starts at 9 am a week ahead, and the weeks are shared out" {
  play(() => {
    pool = carpool()
    _ = pool.home.post_repeat(pickups())
    expect pool.say_yes() == ["Al 3/2"]
    for (day, turn) in [(2, "Bo 3/9"), (9, "Cy 3/16"), (16, "Di 3/23"), (23, "Al 3/30")] {
      skip_in_chicago(day, 8h + 59m)
      expect pool.turns() == [] and pool.home.postings().size == 1
      expect pool.say_yes_on(day) == [turn]
      expect pool.home.postings().map(it => it.request)
        == [pickup(march(day)), pickup(march(day + 7))]
    }

    skip_in_chicago(30, 15h + 4m)
    expect pool.home.postings().map(it => it.is_ahead) == [true]
    skip_in_chicago(30, 15h + 5m)
    expect pool.home.postings().map(it => it.is_ahead) == [false]
    expect stored_rows("needs").size == 5
  })
}

test "every other week counts its sevens from the first day" {
  play(() => {
    pool = carpool()
    _ = pool.home.post_repeat(Repeat {
      request: pickup(march(4)),
      pace: :every_other_week,
      weekdays: [:monday, :thursday],
      last_day: april(1),
    })

    expect pool.say_yes() == ["Al 3/4", "Bo 3/8"]
    expect pool.say_yes_on(11) == ["Cy 3/18"]
    expect pool.say_yes_on(15) == ["Di 3/22"]
    expect pool.say_yes_on(25) == ["Al 4/1"]
    expect pool.say_yes_on(29) == [] and stored_rows("needs").size == 5
  })
}

test "days that are already due are left out" {
  play(() => {
    pool = carpool()
    (of_day, days) = each<(time.TimeOfDay?, List<Int>)>(
      (time.TimeOfDay.of(10, 0, 0), [8]),
      (time.TimeOfDay.of(10, 1, 0), [1, 8]),
      (none, [1, 8]),
    )
    long_ago = Request { ..pickup(time.Date { year: 0, month: 1, day: 1 }), time: of_day }
    _ = pool.home.post_repeat(Repeat { ..pickups(), request: long_ago, weekdays: [:monday] })
    expect pool.home.postings().map(it => it.request.day) == days.map(it => march(it))
    expect stored_rows("needs").size == days.size
  })
}

test "a repeat needs a day that's still to come, and has to end within the year" {
  play(() => {
    home = carpool([]).home
    no_days = "None of those days is still to come by then."
    refusals: List<(Repeat, Text)> = [
      (Repeat { ..pickups(march(8)), request: pickup(march(3)) }, no_days),
      (Repeat { ..pickups(), weekdays: [] }, "Choose at least one day of the week."),
      (pickups(march(1)), "The last day can't come before the first."),
      (pickups(time.Date { year: 2028, month: 4, day: 1 }), too_far_off),
      (pickups(time.Date { year: 9999, month: 12, day: 31 }), too_far_off),
    ]

    for (repeat, message) in refusals {
      expect home.post_repeat(repeat) fails e and e.message == message
    }

    // A repeat and a single request reach just as far.
    (farthest, beyond) =
      (time.Date { year: 2028, month: 2, day: 29 }, time.Date { year: 2028, month: 3, day: 1 })
    expect home.post(pickup(beyond)) fails _
    expect home.post_repeat(pickups(beyond)) fails _
    expect home.post(pickup(farthest)) == 1 and home.post_repeat(pickups(farthest)) == 1
  })
}

test "a family can have ten repeats going, and no more" {
  play(() => {
    (home, next_door) = (carpool([]).home, household(parent_name: "Nia"))
    _ = home.post_repeat(pickups(march(2)))
    for _ in 0..9 { _ = home.post_repeat(pickups()) }
    expect next_door.post_repeat(pickups()) == 1
    skip_in_chicago(2, 23h + 59m)
    expect home.post_repeat(pickups()) fails e and e.message.contains("You have 10 repeats going.")
    skip_in_chicago(3, 0h)
    expect home.post_repeat(pickups()) == 11
  })
}

test "with a hundred searches going a new repeat is refused, but an old one's days start" {
  set_time_limit(2m)
  play(() => {
    pool = carpool(["Al"])
    (home, _) = (pool.home, pool.home.friend("Bo"))
    _ = home.post_repeat(pickups())
    _ = pool.say_yes()
    for _ in 0..100 { _ = home.post(mowing()) }
    expect home.post_repeat(Repeat { ..pickups(), request: pickup(march(23)) }) fails e
      and e.message.contains("You have 100 searches going.")
    skip_in_chicago(2, 9h)
    expect pool.turns() == ["Al 3/9"] and home.progress().count(it => it == "searching") == 101
  })
}

test "if the clock starts a day and nobody is left, the whole family is emailed" {
  play(() => {
    pool = carpool(["Bo"], limit: 2)
    _ = pool.home.let_in("Luis", is_family: true)
    _ = pool.home.post_repeat(pickups(april(6)))
    expect pool.say_yes() == ["Bo 3/2"] and pool.say_yes_on(2) == ["Bo 3/9"]
    skip_in_chicago(9, 8h)
    since = checkpoint()
    expect pool.say_yes_on(9) == [] and pool.home.progress() == ["Bo", "nobody left"]
    for parent in ["Maya", "Luis"] { expect mail_subjects(parent, since) == [nobody_left] }
    expect pool.say_yes_on(30) == ["Bo 4/6"]
  })
}

test "a parent who sees at once that nobody is left for the first days isn't emailed" {
  play(() => {
    home = carpool([]).home
    _ = home.let_in("Luis", is_family: true)
    wait(5s)
    since = checkpoint()
    _ = home.post_repeat(Repeat { ..pickups(), weekdays: [:tuesday, :friday] })
    expect home.progress() == ["nobody left", "nobody left"]
    expect mail_subjects("Maya", since) == []
    expect mail_subjects("Luis", since) == [nobody_left, nobody_left]
  })
}

test "days that start together go soonest first, whichever repeat was made first" {
  play(() => {
    pool = carpool(["Bo"], limit: 1)
    for hour in each([8, 15], [15, 8]) {
      request = Request { ..pickup(march(9)), time: time.TimeOfDay.of(hour, 0, 0) }
      _ = pool.home.post_repeat(Repeat { ..pickups(), request })
    }

    expect pool.say_yes_on(2) == ["Bo 3/9"] and pool.home.progress() == ["Bo", "nobody left"]
  })
}

test "days that were missed while the server was off start when it's back, and only once" {
  play(() => {
    pool = carpool()
    _ = pool.home.post_repeat(pickups())
    _ = pool.say_yes()
    skip_in_chicago(2, 8h)
    kill()
    move_clock(in_chicago(10, 12h) - Clock.now())
    since = checkpoint()
    start([])
    expect mail_subjects("Maya", since) == [nobody_left]
    past = pool.home.parent.send(Server.history.list(pool.home.id))
    expect past.map(it => (it.day, it.helper else "nobody"))
      == [(march(2), "Al"), (march(9), "nobody")]
    expect pool.say_yes() == ["Bo 3/16"]

    kill()
    start([])
    wait(1m)
    expect stored_rows("needs").size == 3
  })
}

test "ten daily repeats all catch up after the server has been off for a year" {
  set_time_limit(5m)
  play(() => {
    home = carpool(["Al"]).home
    daily = Repeat { ..pickups(time.Date { year: 2028, month: 2, day: 29 }), weekdays: Weekday.all }
    for _ in 0..10 { _ = home.post_repeat(daily) }
    kill()
    move_clock(24h * 360)
    start([])
    wait(2s)
    expect stored_rows("needs").size == 3_650
  })
}

test "a day starts once, even if the server crashes or its disk fails just then" {
  set_time_limit(2m)
  play(() => {
    pool = carpool(["Al", "Bo"])
    _ = pool.home.post_repeat(pickups())
    _ = pool.say_yes()
    skip_in_chicago(2, 8h + 59m + 50s)
    simulate(() => wait(10s))
    wait(5m)
    expect pool.turns() == ["Bo 3/9"] and stored_rows("needs").size == 2
  })
}

test "a repeat outlasts the parent who made it, and a canceled day" {
  play(() => {
    pool = carpool()
    _ = pool.home.let_in("Luis", is_family: true)
    _ = pool.home.post_repeat(pickups())
    pool.home.cancel(1)
    pool.home.leave(pool.home.parent)
    expect pool.turns() == [] and pool.say_yes_on(2) == ["Al 3/9"]
  })
}

// ## Friends

test "a Pass is for one day, and passing on all is for the rest of that repeat" with test_tabs {
  play(() => {
    pool = carpool()
    (home, al) = (pool.home, pool.friend("Al"))
    _ = home.post_repeat(pickups())
    home.pass(al, 1)
    expect pool.say_yes() == ["Bo 3/2"]

    skip_in_chicago(2, 9h)
    tab = al.open_tab("/")
    expect tab.is_visible("This request repeats. A yes is for this day alone, and so is Pass.")
    tab.click("Pass on all of these: Pick up Sofia")
    tab.click("Pass on all")
    tab.close()
    expect pool.say_yes() == ["Cy 3/9"]
    expect pool.say_yes_on(9) + pool.say_yes_on(16) + pool.say_yes_on(23)
      == ["Di 3/16", "Bo 3/23", "Cy 3/30"]

    skip_in_chicago(24, 10h)
    _ = home.post(pickup(march(26)))
    expect pool.turns() == ["Al 3/26"]
    later = al.open_tab("/")
    expect later.count(css(".your-turn button")) == 2 and later.count(css(".repeats")) == 0
    promised = pool.friend("Cy").open_tab("/")
    expect promised.is_visible("Repeats") and promised.is_visible("Your yes is for this day alone.")
  })
}

test "passing on all takes every waiting day of that repeat, and leaves the friend's others" {
  play(() => {
    pool = carpool(["Al"], limit: 9)
    (home, al) = (pool.home, pool.friend("Al"))
    _ = home.post_repeat(Repeat { ..pickups(), weekdays: [:tuesday, :wednesday, :thursday] })
    _ = home.post_repeat(Repeat { ..pickups(), weekdays: [:friday] })
    single = home.post(pickup(march(6)))
    home.accept(al, 1)
    expect home.pass_on_all(al, single) fails e and e.message == "That request doesn't repeat."
    home.pass_on_all(al, 3)
    expect pool.turns() == ["Al 3/5", "Al 3/6"] and stored_rows("passes").size == 2
    expect home.progress() == ["Al", "nobody left", "nobody left", "searching", "searching"]
  })
}

test "only the friend whose turn it is can pass on all" {
  play(() => {
    pool = carpool(["Al", "Bo"])
    home = pool.home
    _ = home.post_repeat(pickups())
    for other in [pool.friend("Bo"), copy home.parent] {
      expect home.pass_on_all(other, 1) fails e and e.kind is :not_found
    }

    _ = pool.say_yes()
    expect home.pass_on_all(pool.friend("Al"), 1) fails e and e.kind is :not_found
    expect stored_rows("repeat_passes").is_empty()
  })
}

test "nothing brings a repeat back to a friend who passed on all of it" {
  play(() => {
    pool = carpool(["Al"], limit: 1)
    (home, al) = (pool.home, pool.friend("Al"))
    _ = home.post_repeat(pickups(march(9)))
    home.pass_on_all(al, 1)
    if each(false, true) {
      home.remove("Al")
      home.ask_to_join(al)
      home.admit("Al")
      home.change_offer(al, Offer { kinds: [:pickup], monthly_limit: 1 })
    }

    // His only opening is held by this, but the repeat doesn't wait for it.
    skip_in_chicago(2, 8h)
    _ = home.post(pickup(march(20)))
    skip_in_chicago(2, 9h)
    expect home.progress() == ["nobody left", "nobody left", "searching"]

    home.cancel(2)
    expect home.look_again(3) is :nobody_left
    home.move_last_day(march(16))
    expect pool.say_yes_on(9) == [] and home.days() == ["3/9 nobody left", "3/16 nobody left"]
  })
}

// ## Generated histories, on the Street in state.tests

// Every other deed here is about a repeat, and one is going from the start.
test "repeats do just what the model says" (events: [(Event, RepeatDeed, Pause); 20]) {
  set_time_limit(5m)
  var street = Street()
  street.play_after(:moment, opening_offers)
  street.play_after(:moment, [:repeating(:post(0, 20, false, :three_days, :noon))])
  for (event, deed, after) in events {
    street.play(Event { ..event, after, is_next_door: false, deed: :repeating(deed) })
    street.play(Event { ..event, is_next_door: false })
  }
}
