// A friend's standing offer, which only they can see or change.
import calls { Edit }
import server/backend { Tx, User }
import ./rows
import ./state { State }

pub type Offer = rows.Offer

export query mine(user: User, db: State, circle_id: Text) -> Offer {
  db.own_offer(db.as_friend(user, circle_id))
}

// allow(mass-assignment): every part of an offer is its friend's to set.
export mutation change(
  user: User,
  edit db: State,
  edit tx: Tx,
  circle_id: Text,
  change: Edit<Offer>,
) -> Offer {
  claim if succeeds { db.has_no_silent_dates(circle_id, user.id) }
  claim db.is_discreet_since(old db)

  friend = db.as_friend(user, circle_id)
  offer = change.over(db.own_offer(friend))
  db.set_offer(edit tx, friend, offer)
  offer
}
