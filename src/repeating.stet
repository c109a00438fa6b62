// Plans the days of a repeat, and turns each into an ordinary request a week ahead.
part of state

const max_repeats = 10

// ## What the family does

pub fn State.post_repeat(edit self, edit tx: Tx, family: Family, repeat: Repeat) -> Int {
  circle = @circle(family.circle_id)
  today = schedule.today(circle, tx.now)
  if repeat.weekdays.is_empty() {
    fail calls.invalid("Choose at least one day of the week.", field: "weekdays")
  }

  check_last_day(circle, repeat, tx.now)
  dates = dates_ahead(circle, repeat, today, tx.now)
  if dates.is_empty() {
    fail calls.invalid("None of those days is still to come by then.", field: "last_day")
  }

  if @going_repeats(family, today).size >= max_repeats {
    fail calls.invalid("You have {max_repeats} repeats going. Stop one, or wait for one to end.")
  }

  @check_room_for_search(family)
  number = @repeats.count_under(family.circle_id) + 1
  @repeats.insert((family.circle_id, number), repeat)
  @plan_days(edit tx, (family.circle_id, number), dates)
  number
}

fn check_last_day(circle: Circle, repeat: Repeat, now: Moment) {
  if repeat.last_day < repeat.request.day {
    fail calls.invalid("The last day can't come before the first.", field: "last_day")
  }

  if is_too_far_off(schedule.due_at(circle, repeat.request_on(repeat.last_day)), now) {
    fail calls.invalid(too_far_off, field: "last_day")
  }
}

// The repeat's days from that date on, leaving out any that's already due.
fn dates_ahead(circle: Circle, repeat: Repeat, from: time.Date, now: Moment) -> List<time.Date> {
  from.through(repeat.last_day).filter(date => {
    repeat.falls_on(date) and now < schedule.due_at(circle, repeat.request_on(date))
  })
}

pub fn State.skip_day(edit self, family: Family, number: Int, date: time.Date, now: Moment) {
  if @day_of(family, number, date, now) is :started(_) {
    fail calls.invalid("That day has started, so cancel it on the board instead.")
  }

  @days.put((family.circle_id, number, date), :skipped)
}

pub fn State.put_day_back(edit self, edit tx: Tx, family: Family, number: Int, date: time.Date) {
  if @day_of(family, number, date, tx.now) is not :skipped { return }
  request = @going_repeat(family, number, tx.now).request_on(date)
  if schedule.due_at(@circle(family.circle_id), request) <= tx.now { fail calls.invalid(too_late) }
  @plan_days(edit tx, (family.circle_id, number), [date])
}

fn State.day_of(self, family: Family, number: Int, date: time.Date, now: Moment) -> Day {
  repeat = @going_repeat(family, number, now)
  if date <= repeat.last_day and @days.get((family.circle_id, number, date)) is some(day) {
    return day
  }

  fail calls.not_found("That isn't one of this repeat's days now.")
}

// Gives each date its time to start, and starts those for which that has passed.
fn State.plan_days(edit self, edit tx: Tx, key: RepeatKey, dates: [time.Date]) {
  (circle_id, repeat_number) = key
  circle = @circle(circle_id)
  var started = List<Int>()
  for date in dates {
    day_key = (circle_id, repeat_number, date)
    starts_at = schedule.start_time(circle, date)
    if starts_at <= tx.now {
      started.push(@start_day(day_key))
    } else {
      @days.put(day_key, :planned(starts_at))
    }
  }

  @advance_searches(edit tx, circle_id, just_asked: started)
}

// ## Starting a day

// Returns the number of the day's new request.
fn State.start_day(edit self, key: DayKey) -> Int {
  (circle_id, repeat_number, date) = key
  repeat = @repeats.get((circle_id, repeat_number)) else panic("a repeat's days go when it does")
  request = repeat.request_on(date)
  due_at = schedule.due_at(@circle(circle_id), request)
  number = @add_need(circle_id, Need { request, due_at, status: :searching, repeat: repeat_number })
  @days.put(key, :started(number))
  number
}

pub fn add_repeat_timer(edit router: backend.Router) {
  router.background(() => jobs.when_due(database, db => db.days.times(it => it.starts), start_days))
}

// This starts all of the circle's days that are ready, so that the soonest gets a friend first.
fn start_days(edit db: State, edit tx: Tx, first: DayKey) {
  circle_id = first.0
  for key in db.days.keys_in(:under(circle_id)) {
    if db.days.get(key) is some(day) and day.is_ready(tx.now) { _ = db.start_day(key) }
  }

  db.advance_searches(edit tx, circle_id)
}
