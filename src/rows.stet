// The rows that the server saves. A form shows the message that follows each `where`.
import json { Json }
import time
import server/store
import ../share/kinds { Kind }
import ../share/weekdays { Weekday, weekday_of }

pub type UserName = Text
  where not it.is_blank() and it.char_count() <= 100, "Enter a name of up to 100 characters."

// ## Circles

pub type CircleName = Text
  where not it.is_blank() and it.char_count() <= 60, "Enter a name of up to 60 characters."

// One family and its friends. Its dates and times are in `zone`, which is where the family lives.
pub data Circle { name: CircleName, zone: Text, invitation: Text }

pub data CircleIndexes { invitation: store.Index<Text> }

pub CircleIndexes is store.Indexes<Text, Circle> {
  fn add_keys(edit self, _id: Text, circle: Circle) { @invitation.add_unique(circle.invitation) }
}

pub type Standing = waiting | friend | family

pub data Membership { standing: Standing, email: Text, since: Moment }

pub data MembershipIndexes { person: store.Index<Text> }

pub MembershipIndexes is store.Indexes<(Text, Text), Membership> {
  fn add_keys(edit self, key: (Text, Text), _membership: Membership) { @person.add(key.1) }
}

// ## Offers

pub type MonthlyLimit = Int where 1 <= it <= 31, "Choose a number from 1 to 31."
pub type Kinds = List<Kind> where it.size <= Kind.all.size, "Choose each kind of help only once."
pub type Weekdays = List<Weekday> where it.size <= 7, "Choose each day only once."

pub data Away { first_day: time.Date, last_day: time.Date }
  where first_day <= last_day, "The last day can't come before the first."

// A friend who has offered nothing yet has the defaults.
pub data Offer {
  kinds: Kinds = [],
  monthly_limit: MonthlyLimit = 2,
  weekdays: Weekdays = [:monday, :tuesday, :wednesday, :thursday, :friday, :saturday, :sunday],
  away: Away? = none,
}

pub Offer is Json

pub fn Offer.covers(self, kind: Kind, day: time.Date) -> Bool {
  // The search and the rule that checks it both call this, so it needs a claim of its own.
  claim if result { @kinds.has(kind) }

  is_away = @away is some(away) and away.first_day <= day and day <= away.last_day
  @kinds.has(kind) and @weekdays.has(weekday_of(day)) and not is_away
}
