// The family's repeating requests.
import calls { Seen }
import time
import server/backend { Now, Tx, User }
import ./account
import ./board { Progress }
import ./rows { Repeat, Request, Weekdays }
import ./schedule
import ./state { Family, State }

pub type Pace = rows.Pace

pub data PostedRepeat {
  key number: Int,
  request: Request,
  pace: Pace,
  weekdays: Weekdays,
  last_day: time.Date,
}

pub fn PostedRepeat.new(number: Int, repeat: Repeat) -> PostedRepeat {
  Repeat { request, pace, weekdays, last_day, .. } = repeat
  PostedRepeat { number, request, pace, weekdays, last_day }
}

pub type Stage = planned | skipped(may_put_back: Bool) | started(Progress)
pub data ListedDay { key date: time.Date, stage: Stage }

// `days` goes from today through the last day.
pub data Calendar { repeat: PostedRepeat, today: time.Date, days: List<ListedDay>, stakes: Stakes }

pub data PromisedDay { date: time.Date, helper: Text }

// What the family needs to have seen before they move the last day or stop the repeat.
pub data Stakes { number: Int, last_day: time.Date, after_today: List<PromisedDay> }

export query calendar(user: User, db: State, now: Now, circle_id: Text, number: Int) -> Calendar {
  family = db.as_family(user, circle_id)
  repeat = db.going_repeat(family, number, now)
  circle = db.circle(circle_id)
  today = schedule.today(circle, now)
  var days = List<ListedDay>()
  for (date, day) in db.family_days(family, number) {
    if date < today or repeat.last_day < date { continue }
    stage: Stage = match day {
      :planned(_) => :planned
      :skipped => :skipped(now < schedule.due_at(circle, repeat.request_on(date)))
      :started(need_number) => :started(board.progress_of(db, db.family_need(family, need_number)))
    }

    days.push(ListedDay { date, stage })
  }

  Calendar {
    repeat: PostedRepeat(number, repeat),
    today,
    days,
    stakes: stakes(db, family, number, now),
  }
}

fn stakes(db: State, family: Family, number: Int, now: Moment) -> Stakes {
  last_day = db.going_repeat(family, number, now).last_day
  today = schedule.today(db.circle(family.circle_id), now)
  after_today = db.promises_after(family, number, today)
    .map(((date, id)) => PromisedDay { date, helper: account.name_of(db, id) })
  Stakes { number, last_day, after_today }
}

// The request's day is the first day.
export mutation post(
  user: User,
  edit db: State,
  edit tx: Tx,
  circle_id: Text,
  request: Request,
  pace: Pace,
  weekdays: Weekdays,
  last_day: time.Date,
) -> Int {
  db.post_repeat(edit tx, db.as_family(user, circle_id), Repeat {
    request,
    pace,
    weekdays,
    last_day,
  })
}

export mutation skip(
  user: User,
  edit db: State,
  edit tx: Tx,
  circle_id: Text,
  number: Int,
  date: time.Date,
) {
  db.skip_day(db.as_family(user, circle_id), number, date, tx.now)
}

export mutation put_back(
  user: User,
  edit db: State,
  edit tx: Tx,
  circle_id: Text,
  number: Int,
  date: time.Date,
) {
  db.put_day_back(edit tx, db.as_family(user, circle_id), number, date)
}

// `shown` has the days that the family was told this would cancel. Those aren't among the Stakes,
// since a day that starts shouldn't stop a move that leaves it alone.
export mutation move_last_day(
  user: User,
  edit db: State,
  edit tx: Tx,
  circle_id: Text,
  seen: Seen<Stakes>,
  last_day: time.Date,
  shown: List<time.Date>,
) {
  (family, number) = (db.as_family(user, circle_id), seen.value.number)
  seen.check_unchanged(stakes(db, family, number, tx.now))
  db.move_last_day(edit tx, family, number, last_day, shown)
}

export mutation stop(user: User, edit db: State, edit tx: Tx, circle_id: Text, seen: Seen<Stakes>) {
  (family, number) = (db.as_family(user, circle_id), seen.value.number)
  seen.check_unchanged(stakes(db, family, number, tx.now))
  db.stop_repeat(edit tx, family, number)
}
