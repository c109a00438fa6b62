// The rows that the server saves. A form shows the message that follows each `where`.
import server/store

pub type UserName = Text
  where not it.is_blank() and it.char_count() <= 100, "Enter a name of up to 100 characters."

// ## Circles

pub type CircleName = Text
  where not it.is_blank() and it.char_count() <= 60, "Enter a name of up to 60 characters."

// One family and its friends. Its dates and times are in `zone`, which is where the family lives.
pub data Circle { name: CircleName, zone: Text, invitation: Text }

pub data CircleIndexes { invitation: store.Index<Text> }

pub CircleIndexes is store.Indexes<Text, Circle> {
  fn add_keys(edit self, _id: Text, circle: Circle) { @invitation.add_unique(circle.invitation) }
}

pub type Standing = waiting | friend | family

pub data Membership { standing: Standing, email: Text, since: Moment }

pub data MembershipIndexes { person: store.Index<Text> }

pub MembershipIndexes is store.Indexes<(Text, Text), Membership> {
  fn add_keys(edit self, key: (Text, Text), _membership: Membership) { @person.add(key.1) }
}
