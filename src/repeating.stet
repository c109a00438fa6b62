// Plans the days of a repeat, and turns each into an ordinary request a week ahead.
part of state

const max_repeats = 10

// ## What the family does

pub fn State.post_repeat(edit self, edit tx: Tx, family: Family, repeat: Repeat) -> Int {
  circle = @circle(family.circle_id)
  check_days(circle, repeat, tx.now)
  today = schedule.today(circle, tx.now)
  if @going_repeats(family, today).size >= max_repeats {
    fail calls.invalid("You have {max_repeats} repeats going. Stop one, or wait for one to end.")
  }

  @check_room_for_search(family)
  number = @repeats.count_under(family.circle_id) + 1
  @repeats.insert((family.circle_id, number), repeat)
  @ask_for_days(edit tx, (family.circle_id, number), dates_ahead(circle, repeat, today, tx.now))
  number
}

fn check_days(circle: Circle, repeat: Repeat, now: Moment) {
  if repeat.weekdays.is_empty() {
    fail calls.invalid("Choose at least one day of the week.", field: "weekdays")
  }

  check_last_day(circle, repeat, now)
  if dates_ahead(circle, repeat, schedule.today(circle, now), now).is_empty() {
    fail calls.invalid("None of those days is still to come by then.", field: "last_day")
  }
}

fn check_last_day(circle: Circle, repeat: Repeat, now: Moment) {
  if repeat.last_day < repeat.request.day {
    fail calls.invalid("The last day can't come before the first.", field: "last_day")
  }

  if is_too_far_off(schedule.due_at(circle, repeat.request_on(repeat.last_day)), now) {
    fail calls.invalid(too_far_off, field: "last_day")
  }
}

pub fn State.skip_day(edit self, family: Family, number: Int, date: time.Date, now: Moment) {
  if @day_of(family, number, date, now) is :started(_) {
    fail calls.invalid("That day has started, so cancel it on the board instead.")
  }

  @days.put((family.circle_id, number, date), :skipped)
}

pub fn State.put_day_back(edit self, edit tx: Tx, family: Family, number: Int, date: time.Date) {
  if @day_of(family, number, date, tx.now) is not :skipped { return }
  request = @going_repeat(family, number, tx.now).request_on(date)
  if schedule.due_at(@circle(family.circle_id), request) <= tx.now { fail calls.invalid(too_late) }
  @days.remove((family.circle_id, number, date))
  @ask_for_days(edit tx, (family.circle_id, number), [date])
}

fn State.day_of(self, family: Family, number: Int, date: time.Date, now: Moment) -> Day {
  repeat = @going_repeat(family, number, now)
  if repeat.falls_on(date) and @days.get((family.circle_id, number, date)) is some(day) {
    return day
  }

  fail calls.not_found("That isn't one of this repeat's days now.")
}

pub fn State.move_last_day(
  edit self,
  edit tx: Tx,
  family: Family,
  number: Int,
  last_day: time.Date,
  shown: [time.Date],
) {
  key: RepeatKey = (family.circle_id, number)
  earlier = @going_repeat(family, number, tx.now)
  (circle, moved) = (@circle(family.circle_id), Repeat { ..earlier, last_day })
  if last_day < schedule.today(circle, tx.now) {
    fail calls.invalid("Choose today or a later day.", field: "last_day")
  }

  check_last_day(circle, moved, tx.now)
  @repeats.put(key, moved)
  if last_day < earlier.last_day {
    if not @were_all_shown(key, last_day, shown) {
      fail calls.invalid(
        "Another day has gone on the board, so nothing was changed. Press again to see it."
      )
    }

    @call_off_days_after(edit tx, key, last_day)
    @advance_searches(edit tx, family.circle_id)
  } else {
    @ask_for_days(edit tx, key, dates_ahead(circle, moved, earlier.last_day, tx.now))
  }
}

// The family was shown each of the repeat's later days that's on the board and isn't canceled.
fn State.were_all_shown(self, key: RepeatKey, last_day: time.Date, shown: [time.Date]) -> Bool {
  claim result == every date: time.Date {
    date <= last_day or @cancels_nothing_unseen((key.0, key.1, date), shown)
  }

  @days.keys_in(:under(key)).all(day => day.2 <= last_day or @cancels_nothing_unseen(day, shown))
}

// Ruling this day out would cancel no request, or else one that the family was shown.
fn State.cancels_nothing_unseen(self, key: DayKey, shown: [time.Date]) -> Bool {
  some(:started(number)) = @days.get(key) else return true
  need = @needs.get((key.0, number)) else return true
  need.status is :canceled(_) or shown.has(need.request.day)
}

pub fn State.stop_repeat(edit self, edit tx: Tx, family: Family, number: Int) {
  repeat = @going_repeat(family, number, tx.now)
  today = schedule.today(@circle(family.circle_id), tx.now)
  @repeats.put((family.circle_id, number), Repeat { ..repeat, last_day: today, is_stopped: true })
  @call_off_days_after(edit tx, (family.circle_id, number), today)
  @advance_searches(edit tx, family.circle_id)
}

fn State.ask_for_days(edit self, edit tx: Tx, key: RepeatKey, dates: [time.Date]) {
  started = @plan_days(key, dates, tx.now)
  @advance_searches(edit tx, key.0, just_asked: started)
}

// ## Keeping a row for each day

// The repeat's days from that date on, leaving out any that's already due.
fn dates_ahead(circle: Circle, repeat: Repeat, from: time.Date, now: Moment) -> List<time.Date> {
  claim every date in result { from <= date and is_ahead(circle, repeat, date, now) }
  claim every date: time.Date {
    if from <= date and is_ahead(circle, repeat, date, now) { result.has(date) }
  }

  dates = from.through(repeat.last_day)
  prove every date: time.Date { dates.has(date) == (from <= date <= repeat.last_day) }
  var ahead = List<time.Date>()
  for done, date in dates {
    invariant every kept in ahead { dates.has(kept) and is_ahead(circle, repeat, kept, now) }
    invariant every earlier in dates[..done] {
      if is_ahead(circle, repeat, earlier, now) { ahead.has(earlier) }
    }

    if repeat.falls_on(date) and now < schedule.due_at(circle, repeat.request_on(date)) {
      ahead.push(date)
    }
  }

  ahead
}

// This doesn't move the searches on, or a freed opening could go to a day that's also off.
fn State.call_off_days_after(edit self, edit tx: Tx, key: RepeatKey, last_day: time.Date) {
  claim @has_nothing_after(key, last_day)
  claim @has_only_dropped_days_since(old self, key, last_day)
  claim @has_only_canceled_since(old self, key.0, tx.now)
  claim @spares_other_needs_since(old self, key, last_day)
  claim @has_only_ended_undos_since(old self, key.0)
  claim @keeps_lapses_of(old self) and @keeps_silences_of(old self, tx.now)

  day_keys = @days.keys_in(:under(key))
  for done, day_key in day_keys {
    invariant @has_only_canceled_since(old self, key.0, tx.now)
    invariant @spares_other_needs_since(old self, key, last_day)
    invariant @has_only_ended_undos_since(old self, key.0)
    invariant @keeps_lapses_of(old self) and @keeps_silences_of(old self, tx.now)
    invariant @has_only_dropped_days_since(old self, key, last_day)
    invariant every earlier in day_keys[..done] {
      earlier.2 <= last_day or @is_day_off_for_good(earlier)
    }

    if day_key.2 <= last_day { continue }
    match @days.get(day_key) {
      some(:planned(_)) => @days.remove(day_key)
      some(:started(number)) => {
        prove (old self).days.row((key.0, key.1, day_key.2)) == Day.started(number)
        need = @needs.get((key.0, number)) else panic("a day that has started has a request")
        if need.due_at <= tx.now { panic("a day after today isn't due yet") }
        if need.status is not :canceled(_) { @call_off(edit tx, (key.0, number), need) }
        @undos.remove((key.0, number))
      }
      some(:skipped) | none => {}
    }
  }
}

// Gives each date its time to start, and starts those for which that has passed. Returns the
// numbers of their requests.
fn State.plan_days(edit self, key: RepeatKey, dates: [time.Date], now: Moment) -> List<Int> {
  claim @has_only_started_days_since(old self, key.0)
  claim every date in dates { @has_given_a_row_since(old self, (key.0, key.1, date)) }
  claim @has_only_planned_since(old self, key, dates)

  (circle_id, repeat_number) = key
  circle = @circle(circle_id)
  var started = List<Int>()
  for done, date in dates {
    invariant @has_only_started_days_since(old self, circle_id)
    invariant @has_only_planned_since(old self, key, dates)
    invariant every earlier in dates[..done] {
      @days.row((circle_id, repeat_number, earlier)) is not none
    }

    // A date that has a row keeps it, so one that was skipped or canceled doesn't come back.
    day_key = (circle_id, repeat_number, date)
    if @days.has(day_key) { continue }
    starts_at = schedule.start_time(circle, date)
    if starts_at <= now {
      started.push(@start_day(day_key))
    } else {
      @days.put(day_key, :planned(starts_at))
    }
  }

  started
}

// ## Starting a day

// Returns the number of the day's new request.
fn State.start_day(edit self, key: DayKey) -> Int {
  (circle_id, repeat_number, date) = key
  repeat = @repeats.get((circle_id, repeat_number)) else panic("a repeat's days go when it does")
  request = repeat.request_on(date)
  due_at = schedule.due_at(@circle(circle_id), request)
  number = @add_need(circle_id, Need { request, due_at, status: :searching, repeat: repeat_number })
  @days.put(key, :started(number))
  number
}

pub fn add_repeat_timer(edit router: backend.Router) {
  router.background(() => jobs.when_due(database, db => db.days.times(it => it.starts), start_days))
}

// This starts all of the circle's days that are ready, so that the soonest gets a friend first.
fn start_days(edit db: State, edit tx: Tx, first: DayKey) {
  claim every key: DayKey {
    if key.0 == first.0
        and (old db).days.row(key) is some(:planned(starts_at))
        and starts_at <= tx.now {
      db.days.row(key) is some(:started(_))
    }
  }

  circle_id = first.0
  keys = db.days.keys_in(:under(circle_id))
  for done, key in keys {
    invariant db.has_only_started_days_since(old db, circle_id)
    invariant every other: DayKey {
      db.days.row(other) == (old db).days.row(other)
        or ((old db).days.row(other) is some(was)
          and was.is_ready(tx.now)
          and db.days.row(other) is some(:started(_)))
    }

    invariant every earlier in keys[..done] { db.days.row(earlier)?.is_ready(tx.now) != true }

    if db.days.get(key) is some(day) and day.is_ready(tx.now) { _ = db.start_day(key) }
  }

  db.advance_searches(edit tx, circle_id)
}
