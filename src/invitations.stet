// A circle's invitation link. It only lets someone ask to join, so it's safe in a group chat.
import server/backend { After, Tx, User }
import ./circles
import ./rows { Standing }
import ./state { State }

// `standing` is the reader's own, if they're in the circle already.
pub data Invitation { family_name: Text, is_signed_in: Bool, standing: Standing? }

export query open(user: User?, db: State, code: Text) -> Invitation by anyone {
  circle_id = db.invited_to(code)
  Invitation {
    family_name: db.circle(circle_id).name,
    is_signed_in: user is not none,
    standing: if user is some(reader) { db.own_standing(reader, circle_id) } else { none },
  }
}

export mutation ask_to_join(user: User, edit db: State, edit tx: Tx, code: Text) {
  circle_id = db.invited_to(code)
  if db.own_standing(user, circle_id) is none { db.add_newcomer(edit tx, circle_id) }
}

export query current_code(user: User, db: State, circle_id: Text) -> Text {
  db.circle(db.as_family(user, circle_id).circle_id).invitation
}

export mutation replace_code(_user: User, circle_id: Text) -> After<NewCode, ()> {
  After(NewCode { circle_id, code: circles.random_id() })
}

data NewCode { circle_id: Text, code: Text }

NewCode is backend.Change {
  fn save(self, user: User, edit db: State, edit _tx: Tx) {
    family = db.as_family(user, @circle_id)
    _ = db.circles.update(family.circle_id, circle => { circle.invitation = @code })
  }
}
