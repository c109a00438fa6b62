// What a family tells the friend who is coming over, and the day that they're counting down to.
import calls { Edit }
import server/backend { User }
import ./rows
import ./state { State }

pub type Home = rows.Home
pub type Directions = rows.Directions

export query ours(user: User, db: State, circle_id: Text) -> Home {
  db.own_home(db.as_family(user, circle_id))
}

// allow(mass-assignment): every part of a home is its family's to set.
export mutation change(user: User, edit db: State, circle_id: Text, change: Edit<Home>) -> Home {
  family = db.as_family(user, circle_id)
  home = change.over(db.own_home(family))
  db.set_home(family, home)
  home
}
