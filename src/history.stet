// The family's requests whose day has gone by, and their thank-you notes.
import fields
import time
import server/backend { Now, Tx, User }
import ./account
import ./rows { Need, Thanks }
import ./schedule
import ./state { State }

pub data PastRequest { number: Int, day: time.Date, title: Text, helper: Text?, is_thanked: Bool }

pub PastRequest is fields.Fields

export query list(user: User, db: State, now: Now, circle_id: Text) -> List<PastRequest> {
  needs = db.family_needs(db.as_family(user, circle_id))
  today = schedule.today(db.circle(circle_id), now)
  needs
    .filter(((_, need)) => need.request.day < today and need.status is not :canceled(_))
    .map(((number, need)) => describe(db, number, need))
}

fn describe(db: State, number: Int, need: Need) -> PastRequest {
  PastRequest {
    number,
    day: need.request.day,
    title: need.request.title,
    helper: need.promise().map(promise => account.name_of(db, promise.friend_id)),
    is_thanked: need.promise() is some(promise) and promise.thanks is not none,
  }
}

export mutation thank(
  user: User,
  edit db: State,
  edit tx: Tx,
  circle_id: Text,
  number: Int,
  thanks: Thanks,
) {
  db.thank(edit tx, db.as_family(user, circle_id), number, thanks)
}
