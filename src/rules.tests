// These tests break each rule on purpose. The mutations never do, so nothing else would notice if a
// rule were weakened or removed.

import ./helpers { april, march, mowing }

// Maya's family needs the lawn mowed. Their friend Bo mows once a month, and Cy is waiting to be
// let in.
fn sample_state() -> State {
  var sample = State {}
  sample.circles.insert("c", Circle { name: "The Riveras", zone: "UTC", invitation: "code" })
  set_standing(edit sample, "maya", :family)
  set_standing(edit sample, "bo", :friend)
  set_standing(edit sample, "cy", :waiting)
  sample.offers.insert(("c", "bo"), Offer { kinds: [:yard], monthly_limit: 1 })
  sample.needs.insert(("c", 1), lawn(:searching))
  sample
}

fn lawn(status: rows.Status) -> Need {
  Need { request: mowing(), due_at: Moment.epoch() + 9h, status }
}

fn set_standing(edit db: State, user_id: Str, standing: Standing) {
  db.memberships.put(("c", user_id), Membership { standing, email: "", since: Moment.epoch() })
}

fn move_on(edit db: State) {
  var tx = saved_state.fake_tx("", Moment.epoch())
  db.advance_searches(edit tx, "c")
}

// Returns the name of the first rule that the edit breaks, or "" if it's allowed.
fn broken_by(
  actor: Str,
  before: State = sample_state(),
  role: Int = 0,
  make_edit: fn(edit State),
) -> Text {
  var after = copy before, tx = saved_state.fake_tx(actor, Moment.epoch(), role)
  make_edit(edit after)
  saved_state.run_rules(before, after, edit tx)
  if tx.broken_rule is some(rule) { "{rule.text()}" } else { "" }
}

test "only staff can set someone else's name" {
  rule = "only staff can set someone else's name"
  expect broken_by("bo", db => db.names.put("bo", "Bo")) == ""
  expect broken_by("maya", db => db.names.put("bo", "Bo")) == rule
  expect broken_by("maya", role: Role.staff.rank(), db => db.names.put("bo", "Bo")) == ""
}

test "only its family changes a circle" {
  renamed = Circle { name: "Mine", zone: "UTC", invitation: "code" }
  expect broken_by("maya", db => db.circles.put("c", renamed)) == ""
  expect broken_by(each("bo", "cy", ""), db => db.circles.put("c", renamed))
    == "only its family changes a circle"
  expect broken_by("bo", db => db.homes.put("c", Private("c", Home {})))
    == "only its family changes a circle"
}

test "only the family lets people in" {
  rule = "only the family lets people in"
  expect broken_by("maya", db => set_standing(edit db, "cy", :friend)) == ""
  expect broken_by("di", db => set_standing(edit db, "di", :waiting)) == ""
  expect broken_by(each("bo", "cy", ""), db => set_standing(edit db, "cy", :friend)) == rule
  expect broken_by("bo", db => set_standing(edit db, "bo", :family)) == rule
  expect broken_by("bo", db => db.memberships.remove(("c", "maya"))) == rule
}

test "only a friend sets their offer" {
  rule = "only a friend sets their offer"
  generous = Offer { kinds: [:meal], monthly_limit: 31 }
  expect broken_by("bo", db => db.offers.put(("c", "bo"), generous)) == ""
  expect broken_by("maya", db => db.offers.put(("c", "bo"), generous)) == rule
  expect broken_by("cy", db => db.offers.put(("c", "cy"), generous)) == rule
}

test "only the family asks or cancels" {
  rule = "only the family asks or cancels"
  (number, need) = each((1, lawn(:canceled(none))), (2, lawn(:searching)))
  expect broken_by("maya", db => {
    db.needs.put(("c", number), need)
    move_on(edit db)
  }) == ""

  expect broken_by("bo", db => db.needs.put(("c", number), need)) == rule
  expect broken_by("bo", db => db.needs.remove(("c", 1))) == rule
}

test "what was asked never changes" {
  moved = each(
    Need { ..lawn(:searching), request: mowing(march(21)) },
    Need { ..lawn(:searching), repeat: 1 },
  )
  expect broken_by("maya", db => db.needs.put(("c", 1), moved)) == "what was asked never changes"
}

fn cancel_lawn(edit db: State, undo_lasts: Duration = 1h) {
  need = db.needs.get(("c", 1)) else panic("it was asked")
  db.needs.put(("c", 1), need.canceled(time.date(Moment.epoch())))
  numbers_before_run: List<Int> = if need.status is :covered(_) { [1] } else { [] }
  db.undos.put(("c", 1), Undo {
    ends_at: Moment.epoch() + undo_lasts,
    count_before_cancel: numbers_before_run.size,
    numbers_before_run,
  })
}

test "an Undo begins with its cancel, and lasts an hour or until the help is due" {
  rule = "an Undo begins with its cancel, and lasts an hour or until the help is due"
  expect broken_by("maya", db => cancel_lawn(edit db)) == ""
  undo_lasts = each(59m, 61m)
  expect broken_by("maya", db => cancel_lawn(edit db, undo_lasts)) == rule
  expect broken_by("maya", db => db.undos.put(("c", 1), Undo { ends_at: Moment.epoch() + 1h }))
    == rule

  var before = sample_state()
  before.needs.put(("c", 1), Need { ..lawn(:searching), due_at: Moment.epoch() + 20m })
  expect broken_by("maya", before: before, db => cancel_lawn(edit db)) == rule
  cancel_lawn(edit before, 10m)
  expect broken_by("maya", before: before, db => cancel_lawn(edit db, 20m)) == rule
  expect broken_by("", before: before, db => db.undos.remove(("c", 1))) == rule
}

test "an Undo remembers only promises that its friend had" {
  var before = sample_state()
  say_yes(edit before, "bo")
  is_padded = each(false, true)
  expect broken_by("maya", before: before, db => {
    cancel_lawn(edit db)
    if is_padded {
      _ = db.undos.update(("c", 1), undo => undo.numbers_before_run.push(2))
    }
  })
    == if is_padded {
      "an Undo begins with its cancel, and lasts an hour or until the help is due"
    } else {
      ""
    }
}

// Bo's promise has just been canceled.
fn with_bo_canceled() -> State {
  var sample = sample_state()
  say_yes(edit sample, "bo")
  cancel_lawn(edit sample)
  sample
}

fn bring_back(edit db: State, need: Need = covered_by("bo")) {
  db.needs.put(("c", 1), need)
  db.undos.remove(("c", 1))
}

test "only the family undoes a cancel, and only within the hour" {
  rule = "only the family undoes a cancel, and only within the hour"
  var before = with_bo_canceled()
  expect broken_by("maya", before: before, db => bring_back(edit db)) == ""
  expect broken_by(each("bo", ""), before: before, db => bring_back(edit db))
    == "only the family asks or cancels"
  expect broken_by("maya", before: before, db => db.needs.put(("c", 1), covered_by("bo"))) == rule
  before.undos.put(("c", 1), Undo { ends_at: Moment.epoch() })
  expect broken_by("maya", before: before, db => bring_back(edit db)) == rule
  before.undos.remove(("c", 1))
  expect broken_by("maya", before: before, db => bring_back(edit db)) == rule
}

test "Undo brings back a promise as it was, unless its friend can't be held to it" {
  rule = "Undo brings back a promise as it was, unless its friend can't be held to it"
  var before = with_bo_canceled()
  reworded = lawn(:covered(Promise { friend_id: "bo", made_at: Moment.epoch(), note: "Maybe" }))
  other = each(reworded, covered_by("cy"), lawn(:nobody_left))
  expect broken_by("maya", before: before, db => bring_back(edit db, other)) == rule

  before.memberships.remove(("c", "bo"))
  expect broken_by("maya", before: before, db => bring_back(edit db)) == rule
  is_pass_recorded = each(true, false)
  expect broken_by("maya", before: before, db => {
    bring_back(edit db, lawn(:nobody_left))
    if is_pass_recorded { db.record_pass(("c", 1), "bo", Moment.epoch()) }
  }) == if is_pass_recorded { "" } else { rule }
}

test "Undo doesn't take a friend beyond their limit" {
  var before = with_bo_canceled()
  is_promised = each(true, false)
  if is_promised {
    before.needs.put(("c", 2), covered_by("bo"))
  } else {
    before.turns.put(("c", 2), turn_for("bo"))
  }

  expect broken_by("maya", before: before, db => bring_back(edit db))
    == if is_promised {
      "Undo brings back a promise as it was, unless its friend can't be held to it"
    } else {
      "a friend's open turns fit beside a promise that's back on"
    }
}

test "Undo doesn't drop a promise that its friend had together with the rest" {
  var before = with_bo_canceled()
  before.needs.put(("c", 2), covered_by("bo"))
  _ = before.undos.update(("c", 1), undo => undo.numbers_before_run.push(2))
  expect broken_by("maya", before: before, db => bring_back(edit db)) == ""
  expect broken_by("maya", before: before, db => {
    bring_back(edit db, lawn(:nobody_left))
    db.record_pass(("c", 1), "bo", Moment.epoch())
  }) == "Undo brings back a promise as it was, unless its friend can't be held to it"
}

test "Undo never puts down a friend who hadn't said yes" {
  rule = "only the friend whose turn it is says yes"
  var before = sample_state()
  cancel_lawn(edit before)
  expect broken_by("maya", before: before, db => bring_back(edit db)) == rule
  planted = lawn(:canceled(covered_by("bo").promise()))
  expect broken_by("maya", before: before, db => db.needs.put(("c", 1), planted)) == rule
}

const weekly: Repeat = Repeat {
  request: mowing(),
  pace: :every_week,
  weekdays: [:saturday],
  last_day: march(31),
}

const saturday: DayKey = ("c", 1, march(27))

fn with_repeat(day: Day = :planned(Moment.epoch())) -> State {
  var sample = sample_state()
  sample.repeats.put(("c", 1), weekly)
  sample.days.put(saturday, day)
  sample
}

fn add_weekly(edit db: State, dates: [time.Date]) {
  db.repeats.put(("c", 1), weekly)
  _ = db.plan_days(("c", 1), dates, Moment.epoch())
}

fn start_saturday(edit db: State) {
  _ = db.start_day(saturday)
  move_on(edit db)
}

test "only the family makes a repeat, and it stays as they wrote it" {
  rule = "only the family makes a repeat, and it stays as they wrote it"
  expect broken_by("maya", db => add_weekly(edit db, [march(20), march(27)])) == ""
  expect broken_by(each("bo", ""), db => db.repeats.put(("c", 1), weekly)) == rule

  stopped = Repeat { ..weekly, last_day: march(28), is_stopped: true }
  var before = with_repeat()
  expect broken_by("maya", before: before, db => db.repeats.put(("c", 1), stopped)) == ""
  expect broken_by("bo", before: before, db => db.repeats.put(("c", 1), stopped)) == rule
  before.repeats.put(("c", 1), stopped)
  expect broken_by("maya", before: before, db => db.repeats.put(("c", 1), weekly)) == rule

  reworded = each(
    Repeat { ..weekly, request: mowing(march(21)) },
    Repeat { ..weekly, pace: :every_other_week },
    Repeat { ..weekly, weekdays: [:sunday] },
  )
  expect broken_by("maya", before: with_repeat(), db => db.repeats.put(("c", 1), reworded)) == rule
  expect broken_by("maya", before: with_repeat(), db => db.repeats.remove(("c", 1))) == rule
}

test "a repeat whose last day has ended stays ended" {
  days_ago = each(0, 1)
  last_day = time.date(Moment.epoch() - 24h * days_ago)
  var before = with_repeat()
  before.repeats.put(("c", 1), Repeat { ..weekly, last_day })
  expect broken_by("maya", before: before, db => add_weekly(edit db, [march(20)]))
    == if days_ago == 0 { "" } else { "a repeat whose last day has ended stays ended" }
}

test "only the family decides a repeat's days" {
  rule = "only the family decides a repeat's days"
  later = Day.planned(Moment.epoch() + 1h)
  expect broken_by("", before: with_repeat(), db => start_saturday(edit db)) == ""
  expect broken_by("", before: with_repeat(later), db => start_saturday(edit db)) == rule
  expect broken_by("bo", before: with_repeat(), db => db.days.put(saturday, later)) == rule
  expect broken_by("", before: with_repeat(), db => db.days.put(saturday, :skipped)) == rule
  expect broken_by("maya", before: with_repeat(), db => db.days.put(("c", 1, march(28)), later))
    == rule
  not_planned = each(Day.skipped, Day.started(1))
  expect broken_by("", before: with_repeat(not_planned), db => start_saturday(edit db))
    == "only the family asks or cancels"
}

test "a day of a repeat gets one request, as it was written" {
  rule = "a day of a repeat gets one request, as it was written"
  expect broken_by("maya", before: with_repeat(:started(1)), db => start_saturday(edit db)) == rule
  expect broken_by("maya", before: with_repeat(), db => db.days.put(saturday, :started(1))) == rule
  day = each(Day.started(1), Day.skipped, Day.planned(Moment.epoch()))
  expect broken_by("maya", before: with_repeat(day), db => db.days.remove(saturday)) == rule
  expect broken_by("maya", before: with_repeat(day), db => {
    db.repeats.put(("c", 1), Repeat { ..weekly, last_day: march(26) })
    db.days.remove(saturday)
  }) == if day is :planned(_) { "" } else { rule }

  slip = each(0..3)
  expect broken_by("maya", before: with_repeat(), db => {
    start_saturday(edit db)
    need = db.needs.get(("c", 2)) else panic("it has started")
    match slip {
      0 => db.needs.put(("c", 2), Need {
        ..need,
        request: Request { ..need.request, title: "Rake" },
      })
      1 => db.needs.put(("c", 3), need)
      else => db.days.put(saturday, :planned(Moment.epoch()))
    }
  }) == rule
}

test "no day of a repeat is missed" {
  rule = "no day of a repeat is missed"
  expect broken_by("maya", db => add_weekly(edit db, [march(20)])) == rule
  longer = Repeat { ..weekly, last_day: april(3) }
  expect broken_by("maya", before: with_repeat(), db => db.repeats.put(("c", 1), longer)) == rule
}

test "a repeat's days past its end are off" {
  shorter = Repeat { ..weekly, last_day: march(26) }
  day = each(Day.planned(Moment.epoch()), Day.started(1), Day.skipped)
  expect broken_by("maya", before: with_repeat(day), db => db.repeats.put(("c", 1), shorter))
    == if day is :skipped { "" } else { "a repeat's days past its end are off" }

  var before = with_repeat(:started(1))
  cancel_lawn(edit before)
  keeps_undo = each(true, false)
  expect broken_by("maya", before: before, db => {
    db.repeats.put(("c", 1), shorter)
    if not keeps_undo { db.undos.remove(("c", 1)) }
  }) == if keeps_undo { "a repeat's days past its end are off" } else { "" }
}

fn turn_for(friend_id: Str) -> Turn {
  Turn { friend_id, month: march(1), ends_at: Moment.epoch() + 1h }
}

fn covered_by(friend_id: Str) -> Need {
  lawn(:covered(Promise { friend_id, made_at: Moment.epoch(), note: "" }))
}

test "a friend is only asked what they offered, and never twice" {
  var before = sample_state()
  expect broken_by("", db => db.turns.put(("c", 1), turn_for("bo"))) == ""
  match each(0..6) {
    0 => before.offers.put(("c", "bo"), Offer { kinds: [:meal] })
    1 => before.passes.put(("c", 1, "bo"), Moment.epoch())
    2 => before.lapses.put(("c", 1, "bo"), Moment.epoch())
    3 => set_standing(edit before, "bo", :waiting)
    4 => {
      before.needs.put(("c", 1), Need { ..lawn(:searching), repeat: 7 })
      before.repeat_passes.put(("c", 7, "bo"), Moment.epoch())
    }
    else => before.needs.put(("c", 1), covered_by("di"))
  }

  expect broken_by("", before: before, db => db.turns.put(("c", 1), turn_for("bo")))
    == "a friend is only asked what they offered, and never twice"
}

fn with_bo_resting() -> State {
  var sample = sample_state()
  sample.silences.put(("c", "bo"), Silence { dates: [march(3), march(5), march(7)] })
  sample
}

test "a resting friend gets no new turn" {
  expect broken_by("", before: with_bo_resting(), db => db.turns.put(("c", 1), turn_for("bo")))
    == "a resting friend gets no new turn"
}

test "only a friend ends their rest" {
  before = with_bo_resting()
  expect broken_by("bo", before: before, db => db.silences.remove(("c", "bo"))) == ""
  expect broken_by(each("maya", ""), before: before, db => db.silences.remove(("c", "bo")))
    == "only a friend ends their rest"
}

test "no friend is asked beyond their limit" {
  var before = sample_state()
  if each(true, false) {
    before.needs.put(("c", 2), covered_by("bo"))
  } else {
    before.turns.put(("c", 2), turn_for("bo"))
  }

  expect broken_by("", before: before, db => db.turns.put(("c", 1), turn_for("bo")))
    == "no friend is asked beyond their limit"
}

test "a request goes to the eligible friend who helped longest ago" {
  var before = sample_state()
  set_standing(edit before, "cy", :friend)
  before.offers.put(("c", "cy"), Offer { kinds: [:yard], monthly_limit: 2 })
  before.needs.put(("c", 2), covered_by("cy"))
  expect broken_by("", before: before, db => db.turns.put(("c", 1), turn_for("bo"))) == ""
  expect broken_by("", before: before, db => db.turns.put(("c", 1), turn_for("cy")))
    == "a request goes to the eligible friend who helped longest ago"

  // Cy is next if Bo has passed, or his one opening is held by another request.
  if each(true, false) {
    before.passes.put(("c", 1, "bo"), Moment.epoch())
  } else {
    before.turns.put(("c", 3), turn_for("bo"))
  }

  expect broken_by("", before: before, db => db.turns.put(("c", 1), turn_for("cy"))) == ""
}

fn say_yes(edit db: State, friend_id: Str) {
  db.needs.put(("c", 1), covered_by(friend_id))
  db.turns.remove(("c", 1))
}

test "only the friend whose turn it is says yes" {
  rule = "only the friend whose turn it is says yes"
  var before = sample_state()
  before.turns.put(("c", 1), turn_for("bo"))
  expect broken_by("bo", before: before, db => say_yes(edit db, "bo")) == ""
  expect broken_by("maya", before: before, db => say_yes(edit db, "bo")) == rule
  expect broken_by("cy", before: before, db => say_yes(edit db, "cy")) == rule
  expect broken_by("bo", db => say_yes(edit db, "bo")) == rule

  before.turns.put(("c", 1), Turn { ..turn_for("bo"), ends_at: Moment.epoch() })
  expect broken_by("bo", before: before, db => say_yes(edit db, "bo")) == rule
}

test "only its friend or the family undoes a promise" {
  var before = sample_state()
  say_yes(edit before, "bo")
  expect broken_by(each("bo", "maya"), before: before, db => reopen(edit db, "bo")) == ""
  expect broken_by(each("cy", ""), before: before, db => reopen(edit db, "bo"))
    == "only its friend or the family undoes a promise"
}

fn reopen(edit db: State, passed_by: Str) {
  db.needs.put(("c", 1), lawn(:searching))
  db.record_pass(("c", 1), passed_by, Moment.epoch())
  move_on(edit db)
}

test "help that has come due stays on record" {
  rule = "help that has come due stays on record"
  var before = sample_state()
  done = Need { ..covered_by("bo"), due_at: Moment.epoch() }
  before.needs.put(("c", 1), done)
  status: rows.Status = each(rows.Status.canceled(done.promise()), rows.Status.nobody_left)
  expect broken_by("maya", before: before, db => db.needs.put(("c", 1), Need { ..done, status }))
    == rule
  expect broken_by("maya", before: before, db => db.needs.remove(("c", 1))) == rule
  expect broken_by("maya", before: before, db => {
    db.needs.remove(("c", 1))
    db.circles.remove("c")
  }) == ""
}

test "help that may have been given still counts" {
  rule = "help that may have been given still counts"
  var before = sample_state()
  today = Need { ..covered_by("bo"), request: mowing(time.date(Moment.epoch())) }
  before.needs.put(("c", 1), today)
  forgotten = Need { ..today, status: :canceled(today.promise()) }
  expect broken_by("maya", before: before, db => db.needs.put(("c", 1), forgotten)) == rule

  counted = today.promise().map(promise => Promise { ..promise, still_counts: true })
  canceled = Need { ..today, status: :canceled(counted) }
  expect broken_by("maya", before: before, db => db.needs.put(("c", 1), canceled)) == ""

  // Once it's canceled, it stays on record even if its friend has gone.
  before.needs.put(("c", 1), canceled)
  if each(true, false) { before.memberships.remove(("c", "bo")) }
  expect broken_by("maya", before: before, db => db.needs.put(("c", 1), forgotten)) == rule
  expect broken_by("maya", before: before, db => db.needs.remove(("c", 1))) == rule
}

test "backing out counts as a pass" {
  var before = sample_state()
  say_yes(edit before, "bo")
  expect broken_by("maya", before: before, db => db.needs.put(("c", 1), lawn(:canceled(none))))
    == ""
  expect broken_by("bo", before: before, db => {
    db.needs.put(("c", 1), lawn(:searching))
    move_on(edit db)
  }) == "backing out counts as a pass"
}

test "not answering is never a pass" {
  var before = sample_state()
  before.turns.put(("c", 1), turn_for("bo"))
  expect broken_by("bo", before: before, db => reopen(edit db, "bo")) == ""
  expect broken_by("", before: before, db => reopen(edit db, "bo"))
    == "not answering is never a pass"

  before.turns.put(("c", 1), Turn { ..turn_for("bo"), ends_at: Moment.epoch() })
  expect broken_by(each("bo", ""), before: before, db => reopen(edit db, "bo"))
    == "not answering is never a pass"
}

test "only looking again goes back to a friend whose turn ran out" {
  rule = "only looking again goes back to a friend whose turn ran out"
  var before = sample_state()
  before.lapses.put(("c", 1, "bo"), Moment.epoch())
  expect broken_by(each("maya", ""), before: before, db => db.lapses.remove(("c", 1, "bo"))) == rule

  before.needs.put(("c", 1), lawn(:nobody_left))
  expect broken_by("maya", before: before, db => db.lapses.remove(("c", 1, "bo"))) == ""
  expect broken_by("bo", before: before, db => db.lapses.remove(("c", 1, "bo"))) == rule
}

test "a turn that runs out is recorded" {
  var before = sample_state()
  before.turns.put(("c", 1), Turn { ..turn_for("bo"), ends_at: Moment.epoch() })
  expect broken_by("", before: before, db => move_on(edit db)) == ""
  renews = each(true, false)
  expect broken_by("", before: before, db => {
    if renews { db.turns.put(("c", 1), turn_for("bo")) } else { db.turns.remove(("c", 1)) }
  }) == "a turn that runs out is recorded"
}

test "a pass lasts as long as its request" {
  var before = sample_state()
  before.passes.put(("c", 1, "bo"), Moment.epoch())
  expect broken_by("maya", before: before, db => db.passes.remove(("c", 1, "bo")))
    == "a pass lasts as long as its request"
}

test "only a friend passes on all of a repeat, and that lasts" {
  rule = "only a friend passes on all of a repeat, and that lasts"
  var before = with_repeat()
  expect broken_by("bo", before: before, db => db.repeat_passes.put(("c", 1, "bo"), Moment.epoch()))
    == ""
  expect broken_by(
    each("maya", ""),
    before: before,
    db => db.repeat_passes.put(("c", 1, "bo"), Moment.epoch()),
  ) == rule

  before.repeat_passes.put(("c", 1, "bo"), Moment.epoch())
  expect broken_by(
    each("maya", "bo"),
    before: before,
    db => db.repeat_passes.remove(("c", 1, "bo")),
  ) == rule
}

test "a search ends only when nobody is left" {
  ended = lawn(:nobody_left)
  expect broken_by(each("maya", ""), db => db.needs.put(("c", 1), ended))
    == "a search ends only when nobody is left"

  var before = sample_state()
  match each(0..3) {
    0 => before.offers.put(("c", "bo"), Offer { kinds: [:meal] })
    1 => before.passes.put(("c", 1, "bo"), Moment.epoch())
    else => before.needs.put(("c", 2), covered_by("bo"))
  }

  expect broken_by("", before: before, db => db.needs.put(("c", 1), ended)) == ""
}

test "a search goes on to the next friend" {
  rule = "a search goes on to the next friend"
  expect broken_by("maya", db => db.needs.put(("c", 2), lawn(:searching))) == rule

  var before = sample_state()
  before.turns.put(("c", 1), turn_for("bo"))
  expect broken_by("bo", before: before, db => db.record_pass(("c", 1), "bo", Moment.epoch()))
    == rule

  // This one may wait, since the first request holds Bo's only opening.
  expect broken_by("maya", before: before, db => db.needs.put(("c", 2), lawn(:searching))) == ""
}

test "a friend's open turns fit their new offer" {
  var before = sample_state()
  before.turns.put(("c", 1), turn_for("bo"))
  expect broken_by("bo", before: before, db => db.offers.put(("c", "bo"), Offer { kinds: [:meal] }))
    == "a friend's open turns fit their new offer"
}
