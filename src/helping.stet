// What a friend is being asked, and their answers.
import time
import server/backend { Now, Tx, User }
import ./rows { Directions, Note, Request }
import ./schedule
import ./state { Friend, State }

// This doesn't say when it was posted, from which a friend could tell that others had passed. Nor
// does it say more of a repeat than that there is one, since its last day may be the homecoming.
pub data Ask { key number: Int, request: Request, repeats: Bool, answer_by: Moment }

pub data OwnPromise {
  key number: Int,
  request: Request,
  repeats: Bool,
  is_canceled: Bool,
  may_back_out: Bool,
  directions: Directions?,
  thanks: Text?,
}

// How many times a friend has said yes for this month, and how many they offered.
pub data Allowance { used: Int, limit: Int }

// Both lists are soonest first. A friend who offers nothing has no allowance.
pub data Overview {
  family_name: Text,
  today: time.Date,
  allowance: Allowance?,
  is_resting: Bool,
  asks: List<Ask>,
  promises: List<OwnPromise>,
}

export query overview(user: User, db: State, now: Now, circle_id: Text) -> Overview {
  claim if succeeds {
    local_today = schedule.today(db.circle(circle_id), now)
    every shown in result.promises {
      shown.directions is none or db.is_expected((circle_id, shown.number), user.id, local_today)
    }
  }

  friend = db.as_friend(user, circle_id)
  circle = db.circle(circle_id)
  today = schedule.today(circle, now)
  Overview {
    family_name: circle.name,
    today,
    allowance: allowance(db, friend, today),
    is_resting: db.is_own_rest(friend),
    asks: asks(db, friend, now),
    promises: promises(db, friend, now, today),
  }
}

fn allowance(db: State, friend: Friend, today: time.Date) -> Allowance? {
  offer = db.own_offer(friend)
  if offer.kinds.is_empty() { return none }
  Allowance { used: db.own_promise_count(friend, today.with_day(1)), limit: offer.monthly_limit }
}

fn asks(db: State, friend: Friend, now: Moment) -> List<Ask> {
  turns = db.own_turns(friend, now).sorted_by(it => it.need.due_at)
  turns.map(it => Ask {
    number: it.number,
    request: it.need.request,
    repeats: it.need.repeat is not none,
    answer_by: it.ends_at,
  })
}

fn promises(db: State, friend: Friend, now: Moment, today: time.Date) -> List<OwnPromise> {
  promised = db.promised_needs(friend).sorted_by(((_, need)) => need.due_at)
  promised.map(((number, need)) => OwnPromise {
    number,
    request: need.request,
    repeats: need.repeat is not none,
    is_canceled: need.status is :canceled(_),
    may_back_out: need.is_promised_ahead(now),
    directions: db.directions(friend, number, today),
    thanks: need.promise()?.thanks,
  })
}

// A request never changes, so its number says exactly what the friend is agreeing to.
export mutation accept(
  user: User,
  edit db: State,
  edit tx: Tx,
  circle_id: Text,
  number: Int,
  note: Note,
) {
  claim if succeeds { db.has_no_silent_dates(circle_id, user.id) }

  db.accept(edit tx, db.as_friend(user, circle_id), number, note)
}

export mutation pass(user: User, edit db: State, edit tx: Tx, circle_id: Text, number: Int) {
  claim if succeeds { db.has_passed((circle_id, number), user.id) }
  claim if succeeds { db.has_no_silent_dates(circle_id, user.id) }
  claim db.is_discreet_since(old db)

  db.pass(edit tx, db.as_friend(user, circle_id), number)
}

export mutation pass_on_all(user: User, edit db: State, edit tx: Tx, circle_id: Text, number: Int) {
  claim if succeeds { db.has_no_silent_dates(circle_id, user.id) }
  claim db.is_discreet_since(old db)

  db.pass_on_all(edit tx, db.as_friend(user, circle_id), number)
}

export mutation back_out(user: User, edit db: State, edit tx: Tx, circle_id: Text, number: Int) {
  claim if succeeds { db.has_passed((circle_id, number), user.id) }

  db.back_out(edit tx, db.as_friend(user, circle_id), number)
}

export mutation resume(user: User, edit db: State, edit tx: Tx, circle_id: Text) {
  claim if succeeds { db.has_no_silent_dates(circle_id, user.id) }
  claim db.is_discreet_since(old db)

  db.resume(edit tx, db.as_friend(user, circle_id))
}
