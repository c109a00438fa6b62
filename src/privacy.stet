// Proves that no reply to the family says who passed, whose turn ran out, who is resting, who is
// being asked, or what anyone has offered, and that a friend isn't shown a repeat's days. Nothing
// calls this code.
import calls { CallError, Edit, Seen }
import error { Error }
import time
import server/backend { Now, Tx, User }
import ./account
import ./board { Posting, Progress, Request }
import ./circles
import ./helping
import ./history
import ./homes { Home }
import ./invitations
import ./repeats { Stakes }
import ./roster { Member }
import ./rows { Repeat, Thanks }
import ./state { State }

type Outcome<T> = replied(T) | refused(CallError) | failed(Error)

// A refusal could give a secret away too, so it's compared like a reply.
fn outcome<T>(ask: fn() -> T fails CallError | Error) -> Outcome<T> {
  :replied(ask() catch failure {
    return match failure {
      CallError(refusal) => :refused(refusal)
      Error(fault) => :failed(fault)
    }
  })
}

// ## Queries

type FamilyScreens {
  upcoming: Outcome<board.Board>,
  template: Outcome<Request?>,
  past: Outcome<List<history.PastRequest>>,
  members: Outcome<List<Member>>,
  home: Outcome<Home>,
  code: Outcome<Text>,
  invitation: Outcome<invitations.Invitation>,
  own_circles: Outcome<List<circles.OwnCircle>>,
  own_name: Outcome<Text>,
}

pub data Inputs { user: User, now: Now, circle_id: Text, number: Int?, code: Text }

fn FamilyScreens.new(db: State, inputs: Inputs) -> FamilyScreens {
  Inputs { user, now, circle_id, number, code } = inputs
  FamilyScreens {
    upcoming: outcome(() => board.upcoming(user, db, now, circle_id)),
    template: outcome(() => board.template(user, db, circle_id, number)),
    past: outcome(() => history.list(user, db, now, circle_id)),
    members: outcome(() => roster.list(user, db, circle_id)),
    home: outcome(() => homes.ours(user, db, circle_id)),
    code: outcome(() => invitations.current_code(user, db, circle_id)),
    invitation: outcome(() => invitations.open(user, db, code)),
    own_circles: outcome(() => circles.mine(user, db)),
    own_name: outcome(() => account.my_name(user, db)),
  }
}

// Swapping every pass, lapse, rest, turn and offer for any others changes none of those replies.
pub fn family_sees_no_secrets(db: State, other: State, inputs: Inputs) -> ProofOnly<Bool>
    fails nothing {
  claim result

  shown = FamilyScreens(db, inputs)
  shown_otherwise = FamilyScreens((copy db).with_secrets_of(other), inputs)
  proof_only(identical(shown, shown_otherwise))
}

pub fn calendar_shows_no_secrets(
  db: State,
  other: State,
  inputs: Inputs,
  number: Int,
) -> ProofOnly<Bool> fails nothing {
  claim result

  Inputs { user, now, circle_id, .. } = inputs
  swapped = (copy db).with_secrets_of(other)
  shown = outcome(() => repeats.calendar(user, db, now, circle_id, number))
  shown_otherwise = outcome(() => repeats.calendar(user, swapped, now, circle_id, number))
  proof_only(identical(shown, shown_otherwise))
}

// Swapping every repeat and its days for any others changes nothing on a friend's screen.
pub fn friend_sees_no_repeats(db: State, other: State, inputs: Inputs) -> ProofOnly<Bool>
    fails nothing {
  claim result

  Inputs { user, now, circle_id, .. } = inputs
  swapped = (copy db).with_repeats_of(other)
  shown = outcome(() => helping.overview(user, db, now, circle_id))
  shown_otherwise = outcome(() => helping.overview(user, swapped, now, circle_id))
  proof_only(identical(shown, shown_otherwise))
}

// ## Mutations

pub type Change =
  | post(Request)
  | look_again(Int)
  | thank(Int, Thanks)
  | change_home(Edit<Home>)
  | let_in(person_id: Text, is_family: Bool)
  | remove(Seen<Member>)
  | leave
  | close
  | ask_to_join(code: Text)

// Two servers that are about to make the same change.
pub type Twins { db: State, tx: Tx, other_db: State, other_tx: Tx }

fn Twins.agree<T>(
  edit self,
  call: fn(edit State, edit Tx) -> T fails CallError | Error,
) -> ProofOnly<Bool> {
  reply = outcome(() => call(edit @db, edit @tx))
  other_reply = outcome(() => call(edit @other_db, edit @other_tx))
  proof_only(identical(reply, other_reply))
}

// The same swap changes no reply to a mutation, except that "Look again" says whether anyone is
// left. Both twins have the same emails waiting, so delivery.tests checks that those tell nothing.
pub fn family_is_told_no_secrets(
  edit twins: Twins,
  change: Change,
  user: User,
  circle_id: Text,
) -> ProofOnly<Bool> fails nothing {
  proved require identical(twins.tx, twins.other_tx)
  claim result

  twins.other_db = (copy twins.db).with_secrets_of(twins.other_db)
  match change {
    :post(request) =>
      twins.agree((db, tx) => board.post(user, edit db, edit tx, circle_id, request))
    :look_again(number) => twins.agree((db, tx) => {
      progress = board.look_again(user, edit db, edit tx, circle_id, number)
      if progress is :nobody_left { Progress.searching } else { progress }
    })
    :thank(number, thanks) =>
      twins.agree((db, tx) => history.thank(user, edit db, edit tx, circle_id, number, thanks))
    :change_home(typed) => twins.agree((db, _) => homes.change(user, edit db, circle_id, typed))
    :let_in(id, is_family) =>
      twins.agree((db, tx) => roster.let_in(user, edit db, edit tx, circle_id, id, is_family))
    :remove(seen) => twins.agree((db, tx) => roster.remove(user, edit db, edit tx, circle_id, seen))
    :leave => twins.agree((db, tx) => roster.leave(user, edit db, edit tx, circle_id))
    :close => twins.agree((db, tx) => circles.close(user, edit db, edit tx, circle_id))
    :ask_to_join(code) =>
      twins.agree((db, tx) => invitations.ask_to_join(user, edit db, edit tx, code))
  }
}

// These two have their own proofs, since the one above takes too long with them.
pub fn canceling_tells_no_secrets(
  edit twins: Twins,
  user: User,
  circle_id: Text,
  seen: Seen<Posting>,
) -> ProofOnly<Bool> fails nothing {
  proved require identical(twins.tx, twins.other_tx)
  claim result

  twins.other_db = (copy twins.db).with_secrets_of(twins.other_db)
  twins.agree((db, tx) => board.cancel(user, edit db, edit tx, circle_id, seen))
}

pub fn undoing_tells_no_secrets(
  edit twins: Twins,
  user: User,
  circle_id: Text,
  number: Int,
) -> ProofOnly<Bool> fails nothing {
  proved require identical(twins.tx, twins.other_tx)
  claim result

  twins.other_db = (copy twins.db).with_secrets_of(twins.other_db)
  twins.agree((db, tx) => board.undo_cancel(user, edit db, edit tx, circle_id, number))
}

// ## Mutations of repeats

// One proof for all of these takes too long, so they're split up.
pub fn repeating_tells_no_secrets(
  edit twins: Twins,
  user: User,
  circle_id: Text,
  repeat: Repeat,
) -> ProofOnly<Bool> fails nothing {
  proved require identical(twins.tx, twins.other_tx)
  claim result

  twins.other_db = (copy twins.db).with_secrets_of(twins.other_db)
  Repeat { request, pace, weekdays, last_day, .. } = repeat
  twins.agree(
    (db, tx) => repeats.post(user, edit db, edit tx, circle_id, request, pace, weekdays, last_day)
  )
}

pub fn skipping_tells_no_secrets(
  edit twins: Twins,
  user: User,
  circle_id: Text,
  number: Int,
  date: time.Date,
  is_put_back: Bool,
) -> ProofOnly<Bool> fails nothing {
  proved require identical(twins.tx, twins.other_tx)
  claim result

  twins.other_db = (copy twins.db).with_secrets_of(twins.other_db)
  if is_put_back {
    twins.agree((db, tx) => repeats.put_back(user, edit db, edit tx, circle_id, number, date))
  } else {
    twins.agree((db, tx) => repeats.skip(user, edit db, edit tx, circle_id, number, date))
  }
}

pub fn moving_tells_no_secrets(
  edit twins: Twins,
  user: User,
  circle_id: Text,
  seen: Seen<Stakes>,
  date: time.Date,
  shown: List<time.Date>,
) -> ProofOnly<Bool> fails nothing {
  proved require identical(twins.tx, twins.other_tx)
  claim result

  twins.other_db = (copy twins.db).with_secrets_of(twins.other_db)
  twins.agree(
    (db, tx) => repeats.move_last_day(user, edit db, edit tx, circle_id, seen, date, shown)
  )
}

pub fn stopping_tells_no_secrets(
  edit twins: Twins,
  user: User,
  circle_id: Text,
  seen: Seen<Stakes>,
) -> ProofOnly<Bool> fails nothing {
  proved require identical(twins.tx, twins.other_tx)
  claim result

  twins.other_db = (copy twins.db).with_secrets_of(twins.other_db)
  twins.agree((db, tx) => repeats.stop(user, edit db, edit tx, circle_id, seen))
}
