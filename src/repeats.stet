// The family's repeating requests.
import time
import server/backend { Tx, User }
import ./rows { Repeat, Request, Weekdays }
import ./state { State }

pub type Pace = rows.Pace

pub data PostedRepeat {
  key number: Int,
  request: Request,
  pace: Pace,
  weekdays: Weekdays,
  last_day: time.Date,
}

pub fn PostedRepeat.new(number: Int, repeat: Repeat) -> PostedRepeat {
  Repeat { request, pace, weekdays, last_day, .. } = repeat
  PostedRepeat { number, request, pace, weekdays, last_day }
}

// The request's day is the first day.
export mutation post(
  user: User,
  edit db: State,
  edit tx: Tx,
  circle_id: Text,
  request: Request,
  pace: Pace,
  weekdays: Weekdays,
  last_day: time.Date,
) -> Int {
  db.post_repeat(edit tx, db.as_family(user, circle_id), Repeat {
    request,
    pace,
    weekdays,
    last_day,
  })
}
