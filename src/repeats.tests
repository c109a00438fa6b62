// What the family sees of a repeat, and what they can change.
import tasks
import test_tabs { BrowserTab, css }
import time
import server/scenarios { becomes_true, checkpoint, move_clock, stored_rows, wait }
import ../share/weekdays { Weekday }
import ./account { joined, signed_in }
import ./helpers {
  Carpool, Household, april, carpool, mail_subjects, march, no_longer_needed, pickup, pickups,
  skip_in_chicago,
}
import ./main { play }

with scenarios

// ## Asking

test "a parent asks once for every Tuesday, and a refusal keeps what they typed" with test_tabs {
  play(() => {
    pool = carpool()
    tab = pool.home.parent.open_tab("/")
    tab.click("Ask for help")
    tab.click("School pickup")
    tab.type("In a few words", "Pick up Sofia")
    tab.click("This repeats")
    tab.type("First day", "2027-03-03")
    tab.type("Time, if it matters", "15:05")
    tab.type("Anything a friend should know before saying yes", "She waits at the side door.")
    tab.type("Last day", "2027-03-08")
    tab.click("Find a friend")
    expect tab.is_visible("Choose at least one day of the week.")
    tab.click("Tue")
    tab.click("Find a friend")
    expect tab.is_visible("None of those days is still to come by then.")
    tab.type("Last day", "2028-04-01")
    tab.click("Find a friend")
    expect tab.is_visible("Choose a day within the next year.")
    expect tab.value("Last day") == "2028-04-01" and tab.is_checked("Tue")

    tab.type("First day", "2027-03-02")
    tab.type("Last day", "2027-03-30")
    tab.click("Find a friend")
    expect tab.texts(css(".pattern")) == ["Every Tuesday at 3:05 pm, through March 30"]
    expect tab.texts(css("#upcoming .when")) == ["Tomorrow, Mar 2 · 3:05 PM"]
    expect pool.home.postings()[0].request == pickup(march(2)) and pool.turns() == ["Al 3/2"]
  })
}

test "the form can ask for every other week, or go back to asking once" with test_tabs {
  play(() => {
    home = carpool(["Al"]).home
    tab = home.parent.open_tab("/family/{home.id}/ask")
    tab.click("School pickup")
    tab.type("In a few words", "Pick up Sofia")
    tab.type("Day", "2027-03-04")
    tab.click("This repeats")
    tab.click("Thu")
    tab.click("Mon")
    tab.type("How often", "Every other week")
    tab.type("Last day", "2027-04-01")
    if each(false, true) {
      tab.click("This repeats")
      tab.click("Find a friend")
      expect tab.count(css(".when")) == 1 and tab.count(css(".repeats, .pattern")) == 0
    } else {
      tab.click("Find a friend")
      expect tab.texts(css(".pattern")) == ["Every other Monday and Thursday, through April 1"]
      expect tab.count(css(".when")) == 2 and tab.count(css(".repeats")) == 2
    }
  })
}

// ## The board

test "the board shows each repeat once, until its last day ends" with test_tabs {
  play(() => {
    home = carpool([]).home
    from_april = Repeat {
      ..pickups(time.Date { year: 2028, month: 2, day: 1 }),
      request: pickup(april(5)),
    }

    _ = home.post_repeat(Repeat {
      ..from_april,
      weekdays: [:friday, :monday, :tuesday, :wednesday, :thursday],
    })

    tab = home.parent.open_tab("/")
    expect tab.is_visible("From April 5") and tab.count(css(".empty")) == 0
    expect tab.is_visible("Nothing is needed this week.")

    _ = home.post_repeat(pickups(march(10)))
    weekdays = "Every weekday at 3:05 pm, through February 1, 2028"
    skip_in_chicago(10, 23h + 59m)
    tab.reload()
    expect tab.is_visible("2 repeats")
    expect tab.texts(css(".pattern")) == [weekdays, "Every Tuesday at 3:05 pm, through March 10"]
    tab.visit("/family/{home.id}/repeats/2")
    expect tab.is_visible("There are none before the last day.")
    tab.visit("/")
    skip_in_chicago(11, 0h)
    tab.reload()
    expect tab.texts(css(".pattern")) == [weekdays]
  })
}

// ## Skipping

test "a skipped day never starts, unless it's put back" {
  play(() => {
    pool = carpool()
    home = pool.home
    _ = home.post_repeat(pickups())
    for day in [16, 23] { home.skip(march(day)) }
    expect pool.say_yes() == ["Al 3/2"] and pool.say_yes_on(2) == ["Bo 3/9"]
    expect pool.say_yes_on(9) == []
    expect home.days() == ["3/9 Bo", "3/16 skipped", "3/23 skipped", "3/30 planned"]

    skip_in_chicago(12, 12h)
    home.put_back(march(16))
    expect pool.say_yes() == ["Cy 3/16"]
    expect pool.say_yes_on(16) == [] and pool.say_yes_on(23) == ["Di 3/30"]
    expect stored_rows("needs").size == 4
  })
}

test "a day can be put back until it's due, and waits for its usual start" {
  play(() => {
    pool = carpool(["Al"])
    home = pool.home
    _ = home.post_repeat(pickups(march(16)))
    for day in [9, 16] { home.skip(march(day)) }
    home.put_back(march(16))
    expect home.days() == ["3/2 searching", "3/9 skipped", "3/16 planned"]

    if each(true, false) {
      skip_in_chicago(9, 15h + 4m)
      home.put_back(march(9))
      expect pool.turns() == ["Al 3/9", "Al 3/16"]
    } else {
      skip_in_chicago(9, 15h + 5m)
      expect home.put_back(march(9)) fails e and e.message == "That time has already passed."
      expect home.parent.send(Server.repeats.calendar(home.id, 1)).days[0].stage == :skipped(false)
    }
  })
}

test "only one of the repeat's own days can be skipped, and only before it starts" {
  play(() => {
    home = carpool(["Al"]).home
    _ = home.post_repeat(pickups(march(9)))
    expect home.skip(march(2)) fails e and e.message.contains("That day has started")
    for day in [3, 16] {
      expect home.skip(march(day)) fails e and e.kind is :not_found
      expect home.put_back(march(day)) fails e and e.kind is :not_found
    }

    // Putting back doesn't undo a Cancel.
    home.cancel(1)
    home.put_back(march(2))
    expect home.days() == ["3/2 canceled", "3/9 planned"]
  })
}

test "a day that two parents put back at once gets one request" {
  play(() => {
    home = carpool(["Al"]).home
    parents = [copy home.parent, home.let_in("Luis", is_family: true)]
    _ = home.post_repeat(Repeat { ..pickups(), request: pickup(march(9)) })
    home.skip(march(9))
    skip_in_chicago(3, 12h)
    putting_back = Server.repeats.put_back(home.id, 1, march(9))
    _ = simulate(only: [], () => tasks.map_index(2, i => parents[i].send(putting_back)))
    expect home.progress() == ["searching"]
  })
}

test "only the family makes, sees or changes a repeat" {
  play(() => {
    pool = carpool(["Al"])
    home = pool.home
    _ = home.post_repeat(pickups(march(16)))
    home.skip(march(16))
    seen = home.stakes()
    posting = Server.repeats.post(home.id, pickup(march(2)), :every_week, [:friday], march(30))
    for other in [pool.friend("Al"), home.newcomer("Cy"), joined("Mal"), signed_in("admin")] {
      expect other.send(Server.repeats.stop(home.id, seen)) fails e and e.kind is :not_found
      expect other.send(Server.repeats.move_last_day(home.id, seen, march(9), [])) fails e
        and e.kind is :not_found
      expect other.send(posting) fails e and e.kind is :not_found
      expect other.send(Server.repeats.calendar(home.id, 1)) fails e and e.kind is :not_found
      expect other.send(Server.repeats.skip(home.id, 1, march(9))) fails e and e.kind is :not_found
      expect other.send(Server.repeats.put_back(home.id, 1, march(16))) fails e
        and e.kind is :not_found
    }

    expect home.days() == ["3/2 searching", "3/9 planned", "3/16 skipped"]
  })
}

test "opening a repeat lists its remaining days by month, to skip and put back" with test_tabs {
  play(() => {
    pool = carpool(["Al"])
    home = pool.home
    _ = home.post_repeat(Repeat {
      ..pickups(april(6)),
      weekdays: [:tuesday, :wednesday, :thursday, :friday],
    })

    home.pass(pool.friend("Al"), 2)
    home.cancel(3)
    tab = home.parent.open_tab("/")
    tab.click(css(".repeat"))
    home.accept(pool.friend("Al"), 1)
    expect becomes_true(5s, () => tab.is_visible("Al said yes"))
    expect tab.texts(css(".stage"))[..5]
      == ["Al said yes", "Nobody is left to ask", "Canceled", "Looking for a friend", "Not started"]
    expect not tab.is_visible("Skip Tue, Apr 6")

    tab.click(css("summary strong", text: "April 2027"))
    tab.click("Skip Tue, Apr 6")
    expect tab.texts(css(".month summary small")) == ["18 days", "3 days, 1 skipped"]
    expect home.days().last() == "4/6 skipped"
    tab.click("Put back Tue, Apr 6")
    expect home.days().last() == "4/6 planned"
  })
}

// ## Moving the last day, and stopping

// The pickups at noon on March 9. Bo has that afternoon, and Cy has the next week.
fn second_tuesday() -> Carpool {
  pool = carpool()
  _ = pool.home.post_repeat(pickups())
  expect pool.say_yes() + pool.say_yes_on(2) + pool.say_yes_on(9) == ["Al 3/2", "Bo 3/9", "Cy 3/16"]
  skip_in_chicago(9, 12h)
  pool
}

test "moving the last day in cancels the days beyond it, which stay canceled" with test_tabs {
  play(() => {
    (pool, since) = (second_tuesday(), checkpoint())
    tab = pool.home.parent.open_tab("/family/{pool.home.id}/repeats/1")
    tab.type("Last day", "2027-03-08")
    tab.click("Move the last day")
    expect tab.is_visible("Choose today or a later day.")

    tab.type("Last day", "2027-03-10")
    tab.click("Move the last day")
    expect tab.is_visible(
      "That cancels March 16, and there's no Undo. It ends Cy's promise for March 16. We'll tell them."
    )
    tab.click("Go back")
    expect pool.home.progress() == ["Bo", "Cy"]
    tab.click("Move the last day")
    tab.click("Move it")
    expect pool.home.days() == ["3/9 Bo"] and pool.home.progress() == ["Bo"]
    expect mail_subjects("Cy", since) == [no_longer_needed] and mail_subjects("Bo", since) == []

    tab.type("Last day", "2027-04-06")
    tab.click("Move the last day")
    expect tab.texts(css(".pattern")) == ["Every Tuesday at 3:05 pm, through April 6"]
    expect pool.home.days()
      == ["3/9 Bo", "3/16 canceled", "3/23 planned", "3/30 planned", "4/6 planned"]
    tab.close()
    expect pool.say_yes_on(15) == [] and pool.say_yes_on(16) == ["Cy 3/23"]
  })
}

// Every weekday through March 30, which nobody has answered. Five days are on the board.
fn school_run() -> Household {
  home = carpool().home
  _ = home.post_repeat(Repeat { ..pickups(), weekdays: Weekday.all[..5] })
  home
}

fn try_last_day(tab: BrowserTab, day: time.Date) {
  tab.type("Last day", "{day}")
  tab.click("Move the last day")
}

test "a move asks first if it would cancel a day on the board, and only then" with test_tabs {
  play(() => {
    home = school_run()
    tab = home.parent.open_tab("/family/{home.id}/repeats/1")
    try_last_day(tab, march(2))
    expect tab.is_visible(
      "That cancels March 3, March 4, March 5, and March 8, and there's no Undo."
    )
    tab.click("Go back")
    expect home.progress() == List.filled(5, Text("searching"))

    for day in [march(8), april(2)] {
      try_last_day(tab, day)
      expect tab.count(css("dialog")) == 0 and home.stakes().value.last_day == day
    }

    expect home.progress() == List.filled(5, Text("searching"))
  })
}

test "a move that only rules out a canceled day asks nothing, and ends its Undo" with test_tabs {
  play(() => {
    home = school_run()
    home.cancel(5)
    expect home.days()[4] == "3/8 canceled" and home.progress().last() == "canceled"
    tab = home.parent.open_tab("/family/{home.id}/repeats/1")
    try_last_day(tab, march(5))
    expect tab.count(css("dialog")) == 0 and home.stakes().value.last_day == march(5)
    expect home.undo(5) fails e and e.message.contains("can't be undone now")
    expect home.postings().map(it => it.request.day) == march(2).through(march(5))
    expect home.progress() == List.filled(4, Text("searching"))
  })
}

test "a move has to be pressed again if another day that it cancels has started" with test_tabs {
  play(() => {
    home = school_run()
    skip_in_chicago(2, 8h + 59m)
    tab = home.parent.open_tab("/family/{home.id}/repeats/1")
    try_last_day(tab, march(5))
    expect tab.is_visible("That cancels March 8, and there's no Undo.")
    skip_in_chicago(2, 9h + 1m)
    tab.click("Move it")
    expect tab.has_text(css("form"), "Another day has gone on the board")
    expect home.days()[4..6] == ["3/8 searching", "3/9 searching"]

    tab.click("Move the last day")
    expect tab.is_visible("That cancels March 8 and March 9, and there's no Undo.")
    tab.click("Move it")
    expect home.postings().map(it => it.request.day) == march(2).through(march(5))
  })
}

// Something that happens while the family has the repeat's screen open.
type Meanwhile = nothing | day_starts | day_put_back | cancel_undone | yeses

// Returns the days that are then on the board, and aren't canceled.
fn Carpool.after(self, meanwhile: Meanwhile) -> List<time.Date> {
  match meanwhile {
    :nothing => {}
    :day_starts => move_clock(2m)
    :day_put_back => @home.put_back(march(9))
    :cancel_undone => @home.undo(5)
    :yeses => _ = @say_yes()
  }

  wait(3s)
  @home.postings().filter(it => it.progress is not :canceled).map(it => it.request.day)
}

test "a new last day cancels just the days that the family was shown" with test_tabs {
  set_time_limit(5m)
  (last, meanwhile, is_dialog_open) =
    (march(each(3, 8, 9, 10)), each(Meanwhile.all), each(false, true))
  play(() => {
    pool = carpool(["Al"])
    home = pool.home
    _ = home.post_repeat(Repeat { ..pickups(), weekdays: Weekday.all })
    home.skip(march(9))
    skip_in_chicago(3, 8h + 59m)
    home.cancel(5)
    home.pass(pool.friend("Al"), home.asked(pool.friend("Al"))[0])
    tab = home.parent.open_tab("/family/{home.id}/repeats/1")
    var on_board = pool.after(if is_dialog_open { :nothing } else { meanwhile })
    try_last_day(tab, last)

    question = tab.texts(css("dialog p")).join(" ").replace(",", " ").replace(".", " ")
    named = march(1).through(march(31)).filter(it => question.contains("March {it.day} "))
    expect named == on_board.filter(it => last < it)
    if not named.is_empty() {
      if is_dialog_open { on_board = pool.after(meanwhile) }
      tab.click("Move it")
    }

    is_moved = home.stakes().value.last_day == last
    still_on = pool.after(:nothing)
    expect on_board.filter(it => not still_on.has(it)) == if is_moved { named } else { [] }

    // Only another day to cancel, or a new promise, makes them press again.
    is_as_shown = on_board.all(it => it <= last or named.has(it))
    if meanwhile is not :yeses { expect is_moved == is_as_shown }
  })
}

test "the last day can move to today or later, from the first day to a year off" {
  play(() => {
    home = carpool(["Al"]).home
    _ = home.post_repeat(Repeat { ..pickups(), request: pickup(march(9)) })
    expect home.move_last_day(march(8)) fails e
      and e.message == "The last day can't come before the first."
    expect home.move_last_day(time.Date { year: 2028, month: 3, day: 1 }) fails e
      and e.message == "Choose a day within the next year."
    home.move_last_day(time.Date { year: 2028, month: 2, day: 29 })
    expect home.days().size == 52

    skip_in_chicago(10, 23h)
    expect home.move_last_day(march(9)) fails e and e.message == "Choose today or a later day."
    home.move_last_day(march(10))
    seen = home.stakes()
    skip_in_chicago(11, 0h)
    expect home.parent.send(Server.repeats.move_last_day(home.id, seen, march(30), [])) fails e
      and e.message == "That repeat has ended."
  })
}

test "when the last day moves out again, skipped days stay skipped and near ones start" {
  play(() => {
    pool = carpool(["Al"])
    home = pool.home
    _ = home.post_repeat(Repeat { ..pickups(), weekdays: [:tuesday, :wednesday] })
    home.skip(march(9))
    home.move_last_day(march(5))
    expect home.put_back(march(9)) fails e and e.kind is :not_found
    expect pool.say_yes() == ["Al 3/2", "Al 3/3"] and pool.say_yes_on(4) == []
    home.move_last_day(march(16))
    expect home.days() == ["3/9 skipped", "3/10 searching", "3/16 planned"]
  })
}

// That parent isn't emailed, so the day mustn't be folded away.
test "a parent who moves the last day out sees at once if nobody is left" with test_tabs {
  play(() => {
    home = carpool([]).home
    skip_in_chicago(29, 10h)
    _ = home.post_repeat(Repeat { ..pickups(), weekdays: [:tuesday, :thursday] })
    tab = home.parent.open_tab("/family/{home.id}/repeats/1")
    tab.type("Last day", "2027-04-01")
    tab.click("Move the last day")
    expect tab.is_visible("Thu, Apr 1")
    expect tab.texts(css(".stage")) == ["Nobody is left to ask", "Nobody is left to ask"]
  })
}

test "stopping a repeat cancels its days after today, for good" with test_tabs {
  play(() => {
    (pool, since) = (second_tuesday(), checkpoint())
    (home, seen) = (pool.home, pool.home.stakes())
    tab = home.parent.open_tab("/family/{home.id}/repeats/1")
    tab.click("Stop repeating")
    expect tab.has_text(css("dialog"), "That cancels Cy's promise for March 16. We'll tell them.")
    tab.click("Stop it")
    expect tab.texts(css(".outcome strong")) == ["Bo said yes"] and tab.count(css(".pattern")) == 0
    expect mail_subjects("Cy", since) == [no_longer_needed] and mail_subjects("Bo", since) == []
    expect home.parent.send(Server.repeats.move_last_day(home.id, seen, march(30), [])) fails e
      and e.message == "That repeat has ended."

    tab.close()
    expect pool.say_yes_on(16) + pool.say_yes_on(23) == [] and stored_rows("needs").size == 3
  })
}

test "a stop and a move each name every promise that they cancel" with test_tabs {
  play(() => {
    pool = carpool()
    _ = pool.home.post_repeat(Repeat { ..pickups(), weekdays: [:tuesday, :wednesday, :thursday] })
    tab = pool.home.parent.open_tab("/family/{pool.home.id}/repeats/1")
    stopping = "Its days after today will be canceled, and it can't be started again."
    tab.click("Stop repeating")
    expect tab.is_visible("Stop this repeat for good?") and tab.is_visible(stopping)
    tab.click("Keep it")

    expect pool.say_yes() == ["Al 3/2", "Bo 3/3", "Cy 3/4"]
    tab.reload()
    tab.click("Stop repeating")
    expect tab.is_visible(
      "{stopping} That cancels Al's promise for March 2, Bo's promise for March 3, and Cy's promise for March 4. We'll tell them."
    )
    tab.click("Keep it")
    try_last_day(tab, march(2))
    expect tab.is_visible("End on March 2?")
      and tab.is_visible(
        "That cancels March 3 and March 4, and there's no Undo. It ends Bo's promise for March 3 and Cy's promise for March 4. We'll tell them."
      )
    tab.click("Move it")
    expect tab.is_visible("The last day is now March 2.")
  })
}

test "neither change cancels a promise that the family hasn't seen" with test_tabs {
  play(() => {
    pool = carpool()
    home = pool.home
    _ = home.post_repeat(pickups())
    (tab, seen) = (home.parent.open_tab("/family/{home.id}/repeats/1"), home.stakes())
    tab.click("Stop repeating")
    _ = pool.say_yes()
    wait(3s)
    tab.click("Stop it")
    expect tab.has_text(css("body"), "has changed since")
    expect home.parent.send(Server.repeats.stop(home.id, seen)) fails e
      and e.message.contains("changed")
    expect home.progress() == ["Al"]

    skip_in_chicago(2, 9h)
    unanswered = home.stakes()
    _ = pool.say_yes()
    expect home.parent.send(Server.repeats.move_last_day(home.id, unanswered, march(2), [
      march(9),
    ])) fails e and e.message.contains("changed")
    expect home.progress() == ["Al", "Bo"]
  })
}

test "a parent doesn't undo the other's move without being told" with test_tabs {
  play(() => {
    home = carpool([]).home
    luis = home.let_in("Luis", is_family: true)
    _ = home.post_repeat(pickups())
    tab = luis.open_tab("/family/{home.id}/repeats/1")
    tab.type("Last day", "2027-03-16")
    home.move_last_day(april(6))
    wait(3s)
    tab.click("Move the last day")
    expect tab.has_text(css("body"), "has changed since") and home.days().last() == "4/6 planned"
    tab.click("Move the last day")
    expect home.days().last() == "3/16 planned"
  })
}

test "an opening that a stop frees goes to another request, and not to a day that's also off" {
  play(() => {
    pool = carpool(["Al"], limit: 1)
    _ = pool.home.post_repeat(Repeat { ..pickups(), weekdays: [:tuesday, :wednesday] })
    _ = pool.home.post(pickup(march(20)))
    expect pool.turns() == ["Al 3/2"]
    pool.home.stop()
    expect pool.turns() == ["Al 3/20"] and pool.home.progress() == ["searching"]
  })
}
