// The family's requests, and how each one stands.
import calls { Seen }
import time
import server/backend { Now, Tx, User }
import ./account
import ./repeats { PostedRepeat }
import ./rows { Need }
import ./schedule
import ./state { Family, State }

pub type Request = rows.Request

pub data Helper { name: Text, note: Text }

// This is all that the family learns of a search.
pub type Progress = searching | covered(Helper) | nobody_left | canceled

pub data Posting {
  key number: Int,
  request: Request,
  progress: Progress,
  has_lost_yes: Bool,
  is_ahead: Bool,
  would_count_if_canceled: Bool,
  repeats: Bool,
}

pub data Board {
  family_name: Text,
  today: time.Date,
  postings: List<Posting>,
  repeats: List<PostedRepeat>,
}

pub fn progress_of(db: State, need: Need) -> Progress {
  match need.status {
    :searching => :searching
    :covered(promise) =>
      :covered(Helper { name: account.name_of(db, promise.friend_id), note: promise.note })
    :nobody_left => :nobody_left
    :canceled(_) => :canceled
  }
}

fn describe(db: State, number: Int, need: Need, now: Moment, today: time.Date) -> Posting {
  Posting {
    number,
    request: need.request,
    progress: progress_of(db, need),
    has_lost_yes: need.has_lost_yes and need.status is :searching | :nobody_left,
    is_ahead: now < need.due_at,
    would_count_if_canceled: need.would_count_if_canceled(today),
    repeats: need.repeat is not none,
  }
}

fn current_posting(db: State, family: Family, number: Int, now: Moment) -> Posting {
  today = schedule.today(db.circle(family.circle_id), now)
  describe(db, number, db.family_need(family, number), now, today)
}

// Gives the requests from today on, soonest first, and the repeats that are going. A canceled
// request is there for as long as that can be undone.
export query upcoming(user: User, db: State, now: Now, circle_id: Text) -> Board {
  family = db.as_family(user, circle_id)
  needs = db.family_needs(family)
  circle = db.circle(circle_id)
  today = schedule.today(circle, now)
  postings = needs
    .filter(((number, need)) => {
      need.request.day >= today
        and (need.status is not :canceled(_) or db.open_undo(family, number, now) is not none)
    })
    .sorted_by(((_, need)) => need.due_at)
    .map(((number, need)) => describe(db, number, need, now, today))
  going = db.going_repeats(family, today).map(((number, repeat)) => PostedRepeat(number, repeat))
  Board { family_name: circle.name, today, postings, repeats: going }
}

// An earlier request for a new one to start from.
export query template(user: User, db: State, circle_id: Text, number: Int?) -> Request? {
  db.family_need(db.as_family(user, circle_id), try number).request
}

export mutation post(
  user: User,
  edit db: State,
  edit tx: Tx,
  circle_id: Text,
  request: Request,
) -> Int {
  db.post(edit tx, db.as_family(user, circle_id), request)
}

// This takes what was shown, so that nobody cancels without knowing that a friend has said yes, or
// that the promise will still count.
export mutation cancel(
  user: User,
  edit db: State,
  edit tx: Tx,
  circle_id: Text,
  seen: Seen<Posting>,
) {
  (family, number) = (db.as_family(user, circle_id), seen.value.number)
  seen.check_unchanged(current_posting(db, family, number, tx.now))
  db.cancel(edit tx, family, number)
}

export mutation undo_cancel(user: User, edit db: State, edit tx: Tx, circle_id: Text, number: Int) {
  db.undo_cancel(edit tx, db.as_family(user, circle_id), number)
}

export mutation look_again(
  user: User,
  edit db: State,
  edit tx: Tx,
  circle_id: Text,
  number: Int,
) -> Progress {
  claim if succeeds and result is :nobody_left { db.is_honest((circle_id, number), tx.now) }

  family = db.as_family(user, circle_id)
  db.look_again(edit tx, family, number)
  current_posting(db, family, number, tx.now).progress
}
