// Who is in a circle: letting people in, removing them, and leaving.
import calls { Seen }
import server/backend { Tx, User }
import ./account
import ./rows { Membership, Standing }
import ./state { State }

// This says nothing of a friend's offer, from which the family could work out who was asked.
pub data Member { key id: Text, name: Text, email: Text, standing: Standing, is_me: Bool }

fn describe(db: State, user: User, id: Str, membership: Membership) -> Member {
  Membership { email, standing, .. } = membership
  Member { id, name: account.name_of(db, id), email, standing, is_me: id == user.id }
}

export query list(user: User, db: State, circle_id: Text) -> List<Member> {
  everyone = db.roster(db.as_family(user, circle_id))
  everyone.map(((id, membership)) => describe(db, user, id, membership)).sorted_by(it => it.name)
}

export mutation let_in(
  user: User,
  edit db: State,
  edit tx: Tx,
  circle_id: Text,
  person_id: Text,
  is_family: Bool,
) {
  standing: Standing = if is_family { :family } else { :friend }
  db.let_in(edit tx, db.as_family(user, circle_id), person_id, standing)
}

export mutation remove(
  user: User,
  edit db: State,
  edit tx: Tx,
  circle_id: Text,
  seen: Seen<Member>,
) {
  id = seen.value.id
  membership = db.membership(db.as_family(user, circle_id), id)
  seen.check_unchanged(describe(db, user, id, membership))
  end_membership(edit db, edit tx, circle_id, id)
}

export mutation leave(user: User, edit db: State, edit tx: Tx, circle_id: Text) {
  if db.own_standing(user, circle_id) is none { fail calls.not_found("You aren't in that circle.") }
  end_membership(edit db, edit tx, circle_id, user.id)
}

fn end_membership(edit db: State, edit tx: Tx, circle_id: Str, person_id: Str) {
  if db.family_ids(circle_id).all(id => id == person_id) {
    fail calls.invalid("A circle needs someone from the family, so you can't leave this one.")
  }

  db.remove_member(edit tx, circle_id, person_id)
}
