// What a friend is being asked, and their answers.
import server/backend { Now, Tx, User }
import ./rows { Note, Request }
import ./state { State }

// This doesn't say when it was posted, from which a friend could tell that others had passed.
pub data Ask { key number: Int, request: Request, answer_by: Moment }

export query asks(user: User, db: State, now: Now, circle_id: Text) -> List<Ask> {
  turns = db.own_turns(db.as_friend(user, circle_id), now).sorted_by(it => it.need.due_at)
  turns.map(it => Ask { number: it.number, request: it.need.request, answer_by: it.ends_at })
}

// A request never changes, so its number says exactly what the friend is agreeing to.
export mutation accept(
  user: User,
  edit db: State,
  edit tx: Tx,
  circle_id: Text,
  number: Int,
  note: Note,
) {
  db.accept(edit tx, db.as_friend(user, circle_id), number, note)
}

export mutation pass(user: User, edit db: State, edit tx: Tx, circle_id: Text, number: Int) {
  db.pass(edit tx, db.as_friend(user, circle_id), number)
}
