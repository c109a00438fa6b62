// Undoing a cancel. Most of these are in Chicago, and begin at 10 am on March 1.
import calls
import tasks
import test_tabs { css }
import server/scenarios { becomes_true, checkpoint, kill, last_as_reply, start, stored_rows, wait }
import ./board { Helper, Progress }
import ./helping
import ./helpers {
  Carpool, april, back_on, carpool, change_of_plan, mail_subjects, march, no_longer_needed, pickup,
  pickups, skip_in_chicago,
}
import ./main { play }

with scenarios

fn with_als_yes(limit: rows.MonthlyLimit = 4) -> Carpool {
  pool = carpool(limit: limit)
  pool.get_als_yes()
  pool
}

const too_late_to_undo = "That can't be undone now. You can ask for it as a new request."

// ## The card

test "a canceled card stays on an open board for an hour, and isn't counted" with test_tabs {
  play(() => {
    home = with_als_yes().home
    _ = (home.post(pickup(march(4))), home.post(pickup(march(6))))
    skip_in_chicago(1, 12h)
    home.cancel(1)
    skip_in_chicago(1, 12h + 59m)
    tab = home.parent.open_tab("/")
    expect tab.texts(css(".outcome strong"))
      == ["Looking for a friend", "Canceled", "Looking for a friend"]
    expect tab.texts(css(".canceled .when")) == ["Friday, Mar 5 · 3:05 PM"]
    expect tab.is_visible("0 of 2 requests covered")
    expect becomes_true(70s, () => tab.count(css(".canceled")) == 0)
    expect stored_rows("undos").is_empty()
  })
}

test "days that a stop or a new last day cancels leave the board at once" {
  play(() => {
    pool = carpool()
    _ = pool.home.post_repeat(pickups())
    expect pool.say_yes() == ["Al 3/2"] and pool.say_yes_on(2) == ["Bo 3/9"]
    if each(true, false) { pool.home.stop() } else { pool.home.move_last_day(march(8)) }
    expect pool.home.progress() == ["Al"]
    expect pool.home.undo(2) fails e and e.message == too_late_to_undo
  })
}

// ## What comes back, and until when

test "either parent can undo, and the promise stands again as it was" with test_tabs {
  play(() => {
    pool = with_als_yes()
    (home, al) = (pool.home, pool.friend("Al"))
    luis = home.let_in("Luis", is_family: true)
    _ = home.parent.send(home.moving_to("14 Alder Court"))
    skip_in_chicago(1, 12h)
    (since, mayas_tab) = (checkpoint(), home.parent.open_tab("/"))
    mayas_tab.click("Cancel Pick up Sofia")
    expect mayas_tab.has_text(css("dialog"), "March 5")
    mayas_tab.click("Cancel request")
    expect mail_subjects("Al", since) == [no_longer_needed]
    expect al.send(Server.helping.overview(home.id)).promises[0].directions is none
    mayas_tab.close()

    skip_in_chicago(1, 12h + 59m)
    tab = luis.open_tab("/")
    tab.click("Undo: Pick up Sofia")
    luis.send(Server.board.undo_cancel(home.id, 1))
    expect tab.is_visible("Al said yes") and tab.is_visible("“I have a car seat”")
    expect tab.is_visible("1 of 1 request covered") and tab.count(css(".request")) == 1
    expect mail_subjects("Al", since) == [no_longer_needed, back_on]
    expect al.send(Server.helping.overview(home.id)).promises is [shown]
      and shown.directions?.address == "14 Alder Court"
      and shown.may_back_out
    tab.close()

    _ = home.post(pickup(march(8)))
    expect pool.say_yes() == ["Bo 3/8"]
    skip_in_chicago(4, 17h + 59m)
    expect mail_subjects("Al", since).size == 2
    skip_in_chicago(4, 18h)
    expect mail_subjects("Al", since)[2..] == ["A reminder: Pick up Sofia"]
  })
}

test "only the family can undo, for an hour that outlasts a restart" with test_tabs {
  play(() => {
    pool = with_als_yes()
    home = pool.home
    skip_in_chicago(1, 12h)
    home.cancel(1)
    expect pool.friend("Al").send(Server.board.undo_cancel(home.id, 1)) fails e
      and e.kind is :not_found
    skip_in_chicago(1, 12h + 30m)
    kill()
    start([])
    expect home.parent.open_tab("/").is_visible("Undo: Pick up Sofia")
    skip_in_chicago(1, 13h + 1m)
    expect home.parent.open_tab("/").is_visible("Nothing is on the board.")
    expect home.undo(1) fails e and e.message == too_late_to_undo
  })
}

test "a cancel can't be undone once the help is due" {
  play(() => {
    home = with_als_yes().home
    skip_in_chicago(5, 14h + 45m)
    home.cancel(1)
    skip_in_chicago(5, 15h + 4m)
    expect home.progress() == ["canceled"]
    skip_in_chicago(5, 15h + 6m)
    expect home.undo(1) fails e and e.message == too_late_to_undo
    expect home.progress() == []
  })
}

test "a search goes on after Undo, without those who passed or whose turns ran out" {
  play(() => {
    pool = carpool()
    home = pool.home
    home.pass(pool.friend("Al"), home.post(pickup(march(5))))
    skip_in_chicago(2, 12h)
    expect pool.turns() == ["Cy 3/5"]
    home.cancel(1)
    expect pool.turns() == []
    home.undo(1)
    expect pool.turns() == ["Cy 3/5"]
    for name in ["Cy", "Di"] { home.pass(pool.friend(name), 1) }
    expect home.progress() == ["nobody left"]

    // Nor does it reach Bo now that the search has ended.
    home.cancel(1)
    home.undo(1)
    expect home.progress() == ["nobody left"]
  })
}

test "the search goes on without a friend who has left since, even one who is back" {
  play(() => {
    pool = with_als_yes()
    (home, al) = (pool.home, pool.friend("Al"))
    skip_in_chicago(1, 12h)
    since = checkpoint()
    home.cancel(1)
    if each(true, false) { home.leave(al) } else { home.remove("Al") }

    if each(false, true) {
      home.ask_to_join(al)
      home.admit("Al")
      home.change_offer(al, Offer { kinds: [:pickup] })
    }

    skip_in_chicago(1, 12h + 30m)
    home.undo(1)
    expect home.asked(pool.friend("Bo")) == [1]
    expect mail_subjects("Al", since).filter(it => it.ends_with("Sofia")) == [no_longer_needed]
    expect mail_subjects("Maya", since).has(change_of_plan)
    for name in ["Bo", "Cy", "Di"] { home.pass(pool.friend(name), 1) }
    expect home.progress() == ["nobody left"]
  })
}

test "a repeat's day comes back as itself, until a stop or a new last day rules it out" {
  play(() => {
    pool = carpool()
    home = pool.home
    _ = home.post_repeat(pickups())
    expect pool.say_yes() == ["Al 3/2"] and pool.say_yes_on(2) == ["Bo 3/9"]
    skip_in_chicago(2, 12h)
    home.cancel(2)
    home.undo(2)
    expect home.days()[..2] == ["3/2 Al", "3/9 Bo"]
    expect home.postings().map(it => it.request.day) == [march(2), march(9)]

    for number in [1, 2] { home.cancel(number) }
    ending = each("moved in", "moved in and out", "stopped")
    if ending == "stopped" { home.stop() } else { home.move_last_day(march(8)) }
    if ending == "moved in and out" { home.move_last_day(march(30)) }
    expect home.undo(2) fails e and e.message == too_late_to_undo

    // Today's wasn't ruled out.
    home.undo(1)
    expect home.progress() == ["Al"]
  })
}

test "Undo brings back a yes from a friend who has passed on all, and asks them nothing more" {
  play(() => {
    pool = carpool(["Al"])
    (home, al) = (pool.home, pool.friend("Al"))
    _ = home.post_repeat(Repeat { ..pickups(), weekdays: [:tuesday, :wednesday] })
    home.accept(al, 1)
    home.pass_on_all(al, 2)
    for number in [1, 2] { home.cancel(number) }
    for number in [1, 2] { home.undo(number) }
    expect home.days()[..2] == ["3/2 Al", "3/3 nobody left"]
  })
}

// ## Limits

test "Undo doesn't put a friend down once they've used the opening that the cancel freed" {
  play(() => {
    limit = each<rows.MonthlyLimit>(1, 2)
    pool = with_als_yes(limit)
    (home, since) = (pool.home, checkpoint())
    home.cancel(1)
    _ = home.post(pickup(march(8)))
    expect pool.say_yes() == ["Al 3/8"]
    home.undo(1)
    expect home.progress() == [if limit == 1 { "searching" } else { "Al" }, "Al"]
    expect pool.turns() == if limit == 1 { ["Bo 3/5"] } else { [] }
    expect mail_subjects("Al", since).has(back_on) == (limit == 2)
  })
}

test "two Undos can't share one opening" {
  play(() => {
    pool = with_als_yes(limit: 1)
    home = pool.home
    home.cancel(1)
    home.accept(pool.friend("Al"), home.post(pickup(march(8))))
    home.cancel(2)
    for number in [1, 2] { home.undo(number) }
    expect home.progress() == ["Al", "searching"]
  })
}

test "the family is told that a yes no longer stands, with no blame or reason" with test_tabs {
  play(() => {
    pool = with_als_yes(limit: 1)
    home = pool.home
    home.cancel(1)
    home.accept(pool.friend("Al"), home.post(pickup(march(8))))
    home.cancel(2)
    home.undo(1)
    wait(5s)
    (tab, since) = (home.parent.open_tab("/"), checkpoint())
    tab.click("Undo: Pick up Sofia")
    expect home.progress() == ["Al", "searching"] and pool.turns() == ["Bo 3/8"]
    expect mail_subjects("Maya", since) == [change_of_plan]
    letter = last_as_reply(since.outgoing_calls("MAIL Maya@example.com")).body
    expect letter.starts_with("The earlier yes no longer stands")
    expect tab.texts(css(".lost-yes")) == ["The earlier yes no longer stands."]
    for words in ["limit", "make it"] {
      expect not letter.contains(words) and not tab.screen().contains(words)
    }

    _ = pool.say_yes()
    expect becomes_true(5s, () => tab.count(css(".lost-yes")) == 0)
  })
}

test "a card says that a yes no longer stands, except while it's canceled" with test_tabs {
  play(() => {
    pool = with_als_yes()
    home = pool.home
    home.remove("Al")
    tab = home.parent.open_tab("/")
    expect tab.is_visible("The earlier yes no longer stands.")
    tab.click("Cancel Pick up Sofia")
    tab.click("Cancel request")
    expect tab.is_visible("Canceled") and tab.count(css(".lost-yes")) == 0
    tab.click("Undo: Pick up Sofia")
    expect tab.is_visible("The earlier yes no longer stands.")
    home.accept(pool.friend("Bo"), 1)
    expect becomes_true(5s, () => tab.is_visible("Bo said yes"))
    expect tab.count(css(".lost-yes")) == 0
  })
}

// Every way that a promise can fall through.
type Loss = backs_out | leaves | is_removed | is_full_by_undo | is_gone_by_undo

test "only a friend's own choice is put down to them" with test_tabs {
  play(() => {
    (pool, loss) = (with_als_yes(limit: 1), each(Loss.all))
    (home, al, since) = (pool.home, pool.friend("Al"), checkpoint())
    is_undone = loss is :is_full_by_undo | :is_gone_by_undo
    if is_undone { home.cancel(1) }
    match loss {
      :backs_out => home.back_out(al, 1)
      :leaves | :is_gone_by_undo => home.leave(al)
      :is_removed => home.remove("Al")
      :is_full_by_undo => home.accept(al, home.post(pickup(march(8))))
    }

    if is_undone { home.undo(1) }
    wait(5s)
    letter = last_as_reply(since.outgoing_calls("MAIL Maya@example.com"))
    is_own_choice = loss is :backs_out | :leaves
    expect letter.contains("can no longer make it") == is_own_choice
    expect letter.contains("earlier yes no longer stands") == not is_own_choice
    expect home.parent.open_tab("/").is_visible("The earlier yes no longer stands.")
      == not is_own_choice

    // That's forgotten by the time the next friend backs out.
    home.accept(pool.friend("Bo"), 1)
    home.back_out(pool.friend("Bo"), 1)
    wait(5s)
    expect last_as_reply(since.outgoing_calls("MAIL Maya@example.com"))
      .contains("can no longer make it")
  })
}

test "two cancels that are undone in the order they were made both bring their promise back" {
  set_time_limit(2m)
  play(() => {
    pool = carpool(["Al"])
    (home, al) = (pool.home, pool.friend("Al"))
    for day in [5, 8] {
      home.accept(al, home.post(pickup(march(day))), "See you on the {day}th")
    }

    if each(true, false) {
      home.change_offer(al, Offer { kinds: [:pickup], monthly_limit: 1 })
    } else {
      for _ in 0..100 { _ = home.post(pickup(april(20))) }
    }

    since = checkpoint()
    for number in [1, 2] { home.cancel(number) }
    for number in [1, 2] { home.undo(number) }
    expect home.postings()[..2].map(it => it.progress)
      == [5, 8].map(day => Progress.covered(Helper { name: "Al", note: "See you on the {day}th" }))
    expect not mail_subjects("Maya", since).has(change_of_plan)
  })
}

test "a run of cancels can still be undone once the hour of its first is over" {
  play(() => {
    pool = carpool(["Al"])
    (home, al) = (pool.home, pool.friend("Al"))
    for day in [5, 8, 12] { home.accept(al, home.post(pickup(march(day)))) }
    home.change_offer(al, Offer { kinds: [:pickup], monthly_limit: 1 })
    for (number, canceled_at) in [(1, 12h), (2, 12h + 50m), (3, 13h + 30m)] {
      skip_in_chicago(1, canceled_at)
      home.cancel(number)
    }

    skip_in_chicago(1, 13h + 35m)
    expect home.undo(1) fails e and e.message == too_late_to_undo
    for number in [2, 3] { home.undo(number) }
    expect home.progress() == ["Al", "Al"]
  })
}

test "a promise that's back on takes its opening from a turn" {
  play(() => {
    pool = with_als_yes(limit: 1)
    home = pool.home
    home.cancel(1)
    _ = home.post(pickup(march(8)))
    expect pool.turns() == ["Al 3/8"]
    home.undo(1)
    expect home.progress() == ["Al", "searching"] and pool.turns() == ["Bo 3/8"]
  })
}

test "when an Undo and a yes want the same opening, just one of them gets it" {
  play(() => {
    pool = with_als_yes(limit: 1)
    (home, luis) = (pool.home, pool.home.let_in("Luis", is_family: true))
    home.cancel(1)
    racing = [
      pool.friend("Al").new_call(Server.helping.accept(home.id, home.post(pickup(march(8))), "")),
      home.parent.new_call(Server.board.undo_cancel(home.id, 1)),
      luis.new_call(Server.board.undo_cancel(home.id, 1)),
    ]

    replies = simulate(only: [], () => tasks.map_index(3, i => racing[i].send()))
    expect replies[1..].all(it => it.status() == 200)
    expect home.progress()
      == if replies[0].status() == 200 { ["searching", "Al"] } else { ["Al", "searching"] }
  })
}

test "like any promise, one that's back on outlasts a narrower offer or a lower limit" {
  play(() => {
    pool = carpool(["Al"])
    (home, al) = (pool.home, pool.friend("Al"))
    for day in [5, 8] { home.accept(al, home.post(pickup(march(day)))) }
    home.cancel(1)
    home.change_offer(al, Offer { kinds: [:meal], monthly_limit: 1 })
    home.undo(1)
    expect home.progress() == ["Al", "Al"]
  })
}

test "help that still counted comes back, and counts once unless its friend has left" {
  play(() => {
    pool = carpool(["Al"], limit: 1)
    (home, al) = (pool.home, pool.friend("Al"))
    home.accept(al, home.post(Request { ..pickup(march(1)), time: none }))
    home.cancel(1)
    has_left = each(false, true)
    if has_left { home.leave(al) }
    home.undo(1)
    expect home.progress() == [if has_left { "nobody left" } else { "Al" }]
    expect has_left or al.send(Server.helping.overview(home.id)).allowance?.used == 1
  })
}

test "an Undo that could start a 101st search is refused, and keeps its card" {
  set_time_limit(2m)
  play(() => {
    pool = carpool(["Al", "Bo"])
    (home, al, bo) = (pool.home, pool.friend("Al"), pool.friend("Bo"))
    for friend in [al, bo] { home.accept(friend, home.post(pickup(march(5)))) }
    _ = home.post(pickup(march(5)))
    for number in 1..=3 { home.cancel(number) }
    home.leave(bo)
    for _ in 0..100 { _ = home.post(pickup(april(5))) }
    for number in [2, 3] {
      expect home.undo(number) fails e and e.message.contains("You have 100 searches going.")
    }

    home.undo(1)
    expect home.progress()[..3] == ["Al", "canceled", "canceled"]
    home.cancel(4)
    home.undo(3)
    expect home.progress().count(it => it == "searching") == 100
  })
}

// ## Timing

test "a reminder whose time went by during the hour isn't sent late" {
  play(() => {
    home = with_als_yes().home
    skip_in_chicago(4, 17h + 30m)
    since = checkpoint()
    home.cancel(1)
    skip_in_chicago(4, 18h + 10m)
    home.undo(1)
    expect mail_subjects("Al", since) == [no_longer_needed, back_on]
  })
}

test "canceling again starts a new hour, and the friend can still back out" with test_tabs {
  play(() => {
    pool = with_als_yes()
    home = pool.home
    for canceled_at in [12h, 12h + 55m] {
      skip_in_chicago(1, canceled_at)
      home.cancel(1)
      skip_in_chicago(1, canceled_at + 50m)
      home.undo(1)
    }

    tab = home.parent.open_tab("/")
    for _ in 0..2 {
      tab.click("Cancel Pick up Sofia")
      tab.click("Cancel request")
      tab.click("Undo: Pick up Sofia")
      expect tab.is_visible("Al said yes")
    }

    home.back_out(pool.friend("Al"), 1)
    expect pool.turns() == ["Bo 3/5"]
  })
}

test "an Undo happens once, even if the server crashes or its disk fails" {
  set_time_limit(2m)
  play(() => {
    // With just Al, a run is short enough that every single fault is tried.
    pool = carpool(["Al"])
    home = pool.home
    pool.get_als_yes()
    home.cancel(1)
    wait(5s)
    _ = simulate(() => home.parent.post_call(Server.board.undo_cancel(home.id, 1)))
    home.undo(1)
    expect home.progress() == ["Al"] and stored_rows("undos").is_empty()
  })
}

// ## Generated histories, on the Street in state.tests

// Long histories seldom undo within the hour, so here each cancel is followed by two deeds and an
// Undo, all within minutes. The friends have few openings, and say yes to much of what's posted.
test "Undo does just what the model says" (
  limits: (Bool, Bool),
  rounds: [(Deed, Few, Deed, Bool, Few, [Bool; 3]); 6],
) {
  set_time_limit(5m)
  var street = Street()
  street.play_after(:moment, [
    :offer(:bo, true, if limits.0 { 0 } else { 1 }, :any_day),
    :offer(:cy, true, if limits.1 { 0 } else { 2 }, :any_day),
    :repeating(:post(0, 20, false, :three_days, :any_time)),
    :accept(0),
    :accept(0),
  ])

  for (first, canceled, meanwhile, asks_again, undone, pauses) in rounds {
    var round: List<Deed> = [first, :cancel(canceled), meanwhile]
    if asks_again { round += [:post(false, undone, :any_time), :accept(0)] }
    round += [:undo(undone), :undo(0)]
    for at, deed in round {
      after: Pause = if pauses[at % 3] { :minutes } else { :moment }
      street.play_after(after, [deed], is_job_late: asks_again)
    }
  }
}

// Bo is the only friend. He has said yes four times this month, and then set that limit.
fn with_four_promises(limit: Few) -> Street {
  var street = Street()
  street.play_after(:moment, [:offer(:bo, false, 3, :any_day)])
  for _ in 0..4 {
    street.play_after(:moment, [:post(false, 1, :noon), :accept(0)])
  }

  street.play_after(:moment, [:offer(:bo, false, limit, :any_day)])
  street
}

fn Street.bos_promises(self) -> Int {
  @db.needs_of("a").count(((_, need)) => need.promise() is not none)
}

test "while a friend takes on nothing else, every Undo brings their promise back" (
  limit: Few,
  presses: [(Bool, Few, Bool); 12],
) {
  set_time_limit(5m)
  var street = with_four_promises(limit)
  for (is_undo, which, is_late) in presses {
    deed: Deed = if is_undo { :undo(which) } else { :cancel(which) }
    street.play_after(if is_late { :minutes } else { :moment }, [deed])
    expect street.db.needs_of("a").all(((_, need)) => need.status is :covered(_) | :canceled(_))
  }
}

type Shuffle = cancel(Few) | undo(Few) | take_on | back_out(Few) | set_limit(Few)

test "Undo takes a friend beyond their limit only back to what they had before a cancel" (
  first_limit: Few,
  steps: [(Shuffle, Few, Bool); 12],
) {
  set_time_limit(5m)
  var street = with_four_promises(first_limit), most_before_a_cancel = 0
  for (step, which, is_undo) in steps {
    deeds: List<Deed> = match step {
      :cancel(nth) => [:cancel(nth)]
      :undo(nth) => [:undo(nth)]
      :take_on => [:post(false, 1, :noon), :accept(0)]
      :back_out(nth) => [:back_out(nth)]
      :set_limit(limit) => [:offer(:bo, false, limit, :any_day)]
    }

    for deed in deeds + [if is_undo { :undo(which) } else { :cancel(which) }] {
      had = street.bos_promises()
      if deed is :cancel(_) { most_before_a_cancel = max(most_before_a_cancel, had) }
      street.play_after(:moment, [deed])
      expect street.bos_promises()
        <= max(had, max(street.db.offer("a", "bo").monthly_limit, most_before_a_cancel))
    }
  }
}

test "Undo doesn't ask a friend whose turn ran out just before the cancel, if the job was late" {
  var street = Street()
  deeds: List<(Pause, Deed)> = [
    (:moment, :offer(:bo, false, 1, :any_day)),
    (:moment, :post(false, 3, :noon)),
    (:day, :cancel(0)),
    (:moment, :undo(0)),
  ]

  street.play_timed(deeds, is_job_late: true)
  expect street.db.needs.get(("a", 1))?.status is some(:nobody_left)
}
