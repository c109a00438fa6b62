// Starting and closing a circle, and listing the ones that someone is in.
import calls
import codec
import tzdata
import server/backend { After, Tx, User }
import ./rows { Circle, CircleName, Membership, Standing }
import ./state { State }

pub data OwnCircle { key id: Text, name: Text, standing: Standing }

export query mine(user: User, db: State) -> List<OwnCircle> {
  var circles = List<OwnCircle>()
  for (id, standing) in db.own_standings(user) {
    circles.push(OwnCircle { id, name: db.circle(id).name, standing })
  }

  circles.sorted_by(circle => circle.name)
}

export mutation start(_user: User, name: CircleName, zone: Text) -> After<NewCircle, Text> {
  if tzdata.load(zone) is none {
    fail calls.invalid("Choose a time zone from the list.", field: "zone")
  }

  After(NewCircle { id: random_id(), circle: Circle { name, zone, invitation: random_id() } })
}

data NewCircle { id: Text, circle: Circle }

NewCircle is backend.Change {
  fn save(self, user: User, edit db: State, edit tx: Tx) -> Text {
    db.circles.insert(@id, @circle)
    db.memberships.insert((@id, user.id), state.new_membership(tx, :family))
    @id
  }
}

export mutation close(user: User, edit db: State, edit tx: Tx, circle_id: Text) {
  db.close_circle(db.as_family(user, circle_id), tx)
}

// The store's own ids begin with a counter, whose gaps would let a family count hidden changes.
pub fn random_id() -> Text { codec.hex(Random.bytes(12)) }

export query time_zones(_user: User) -> List<Text> { tzdata.names() }
