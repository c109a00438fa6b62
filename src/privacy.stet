// Proves that the family's screens say nothing of who passed, who is being asked, or what anyone
// has offered. Nothing calls this code.
import calls { CallError }
import error { Error }
import server/backend { Now, User }
import ./board
import ./history
import ./roster
import ./state { State }

type Outcome<T> = replied(T) | refused(CallError) | failed(Error)

// A refusal could give a secret away too, so it's compared like a reply.
fn outcome<T>(ask: fn() -> T fails CallError | Error) -> Outcome<T> {
  :replied(ask() catch failure {
    return match failure {
      CallError(refusal) => :refused(refusal)
      Error(fault) => :failed(fault)
    }
  })
}

type FamilyScreens {
  upcoming: Outcome<board.Board>,
  past: Outcome<List<history.PastRequest>>,
  members: Outcome<List<roster.Member>>,
}

fn FamilyScreens.new(user: User, db: State, now: Now, circle_id: Text) -> FamilyScreens {
  FamilyScreens {
    upcoming: outcome(() => board.upcoming(user, db, now, circle_id)),
    past: outcome(() => history.list(user, db, now, circle_id)),
    members: outcome(() => roster.list(user, db, circle_id)),
  }
}

// Swapping every pass, turn and offer for any others at all changes none of those replies.
pub fn family_sees_no_secrets(
  db: State,
  other: State,
  user: User,
  now: Now,
  circle_id: Text,
) -> ProofOnly<Bool> fails nothing {
  claim result

  shown = FamilyScreens(user, db, now, circle_id)
  shown_otherwise = FamilyScreens(user, (copy db).with_secrets_of(other), now, circle_id)
  proof_only(identical(shown, shown_otherwise))
}
