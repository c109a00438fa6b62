// The rows that the server saves. A form shows the message that follows each `where`.
import json { Json }
import time
import server/store
import ../share/kinds { Kind }
import ../share/weekdays { Weekday, weekday_of }

pub type UserName = Text
  where not it.is_blank() and it.char_count() <= 100, "Enter a name of up to 100 characters."

// ## Circles

pub type CircleName = Text
  where not it.is_blank() and it.char_count() <= 60, "Enter a name of up to 60 characters."

// One family and its friends. Its dates and times are in `zone`, which is where the family lives.
pub data Circle { name: CircleName, zone: Text, invitation: Text }

pub data CircleIndexes { invitation: store.Index<Text> }

pub CircleIndexes is store.Indexes<Text, Circle> {
  fn add_keys(edit self, _id: Text, circle: Circle) { @invitation.add_unique(circle.invitation) }
}

pub type Standing = waiting | friend | family

pub data Membership { standing: Standing, email: Text, since: Moment }

pub data MembershipIndexes { person: store.Index<Text> }

pub MembershipIndexes is store.Indexes<(Text, Text), Membership> {
  fn add_keys(edit self, key: (Text, Text), _membership: Membership) { @person.add(key.1) }
}

// ## Homes

pub type Line = Text where it.char_count() <= 200, "Keep this to 200 characters."

pub data Directions { address: Line = "", phone: Line = "", tips: Note = "" }
pub data Home { directions: Directions = Directions {}, homecoming: time.Date? = none }

pub Home is Json

// ## Offers

pub type MonthlyLimit = Int where 1 <= it <= 31, "Choose a number from 1 to 31."
pub type Kinds = List<Kind> where it.size <= Kind.all.size, "Choose each kind of help only once."
pub type Weekdays = List<Weekday> where it.size <= 7, "Choose each day only once."

pub data Away { first_day: time.Date, last_day: time.Date }
  where first_day <= last_day, "The last day can't come before the first."

// A friend who has offered nothing yet has the defaults.
pub data Offer {
  kinds: Kinds = [],
  monthly_limit: MonthlyLimit = 2,
  weekdays: Weekdays = [:monday, :tuesday, :wednesday, :thursday, :friday, :saturday, :sunday],
  away: Away? = none,
}

pub Offer is Json

pub fn Offer.covers(self, kind: Kind, day: time.Date) -> Bool {
  // The search and the rule that checks it both call this, so it needs claims of its own.
  claim if result { @kinds.has(kind) and @weekdays.has(weekday_of(day)) }
  claim if result and @away is some(trip) { day < trip.first_day or trip.last_day < day }
  claim if not result and @kinds.has(kind) and @weekdays.has(weekday_of(day)) {
    @away is some(trip) and trip.first_day <= day <= trip.last_day
  }

  is_away = @away is some(away) and away.first_day <= day and day <= away.last_day
  @kinds.has(kind) and @weekdays.has(weekday_of(day)) and not is_away
}

// ## Needs

pub type Title = Text
  where not it.is_blank() and it.char_count() <= 80, "Say what you need, in up to 80 characters."

pub type Note = Text where it.char_count() <= 1_000, "Keep this to 1,000 characters."

pub type Thanks = Text
  where not it.is_blank() and it.char_count() <= 1_000, "Write a note of up to 1,000 characters."

pub data Request { kind: Kind, title: Title, details: Note, day: time.Date, time: time.TimeOfDay? }

// The first day of the month whose limit this counts toward.
pub fn Request.month(self) -> time.Date {
  claim result.year == @day.year and result.month == @day.month and result.day == 1

  time.Date { ..@day, day: 1 }
}

pub data Promise {
  friend_id: Text,
  made_at: Moment,
  note: Note,
  remind_at: Moment? = none,
  thanks: Thanks? = none,
  still_counts: Bool = false,  // It was canceled when the help may already have been given.
}

// A canceled need keeps any promise that it had, so that the friend can be shown that it's off,
// and Undo can bring it back.
pub type Status = searching | covered(Promise) | nobody_left | canceled(Promise?)

// A request, and what has become of it. The family may know all of this. `repeat` is the number of
// the repeat that it's a day of. `has_lost_yes` says that the last promise to fall through didn't
// do so by its friend's own word.
pub data Need {
  request: Request,
  due_at: Moment,
  status: Status,
  repeat: Int? = none,
  has_lost_yes: Bool = false,
}

// A need's circle, and its number there.
pub type NeedKey = (Text, Int)

pub fn Need.promise(self) -> Promise? {
  // The changes and the rules that check them both call this.
  claim (result is not none) == (@status is :covered(_))
  claim if result is some(made) { @status == :covered(made) }

  if @status is :covered(promise) { promise } else { none }
}

// The promise, even if the family has canceled it.
pub fn Need.yes(self) -> Promise? {
  // Undo and the rules that check it both call this.
  claim (result is not none) == (@status is :covered(_) | :canceled(some(_)))
  claim if result is some(made) { @status == :covered(made) or @status == :canceled(made) }

  if @status is :canceled(promise) { promise } else { @promise() }
}

// The promise that counts toward its friend's limit and their place in line.
pub fn Need.counted_promise(self) -> Promise? {
  // The search and the rules that check it both call this.
  claim if @status is :covered(made) { result == made }
  claim if result is some(made) {
    @status == :covered(made) or (@status == :canceled(made) and made.still_counts)
  }

  match @status {
    :covered(promise) => promise
    :canceled(some(promise)) if promise.still_counts => promise
    else => none
  }
}

// Help with no time can be given at any hour of its day, and we can't tell whether it has been.
pub fn Need.would_count_if_canceled(self, today: time.Date) -> Bool {
  @status is :covered(_) and @request.time is none and @request.day <= today
}

pub fn Need.canceled(self, today: time.Date) -> Need {
  still_counts = @would_count_if_canceled(today)
  Need { ..self, status: :canceled(@promise().map(promise => Promise { ..promise, still_counts })) }
}

pub fn Need.is_promised_ahead(self, now: Moment) -> Bool {
  @status is :covered(_) and now < @due_at
}

// A circle, a friend in it, and a month.
pub type FriendsMonth = (Text, Text, time.Date)

pub data Reminder {}

pub data NeedIndexes {
  searching: store.Index<(Text, Moment)>,
  search_ends: store.Due,
  helper: store.Index<FriendsMonth>,
  reminder: store.Due<Reminder>,
}

pub NeedIndexes is store.Indexes<NeedKey, Need> {
  fn add_keys(edit self, key: NeedKey, need: Need) {
    if need.counted_promise() is some(promise) {
      @helper.add((key.0, promise.friend_id, need.request.month()))
    }

    match need.status {
      :searching => {
        @searching.add((key.0, need.due_at))
        @search_ends.add(need.due_at)
      }
      :covered(promise) => @reminder.add(promise.remind_at)
      :nobody_left | :canceled(_) => {}
    }
  }
}

// ## Undo

// The family's chance to bring back a need that they've canceled. If a friend had said yes, it
// notes in two ways what they had for that month. undoing.stet says why Undo needs both.
pub data Undo {
  ends_at: Moment,
  count_before_cancel: Int = 0,  // This includes the promise that was canceled.

  // This tells which of a friend's cancels was the latest. `ends_at` can't, since it's sooner if
  // the help is due within the hour.
  canceled_at: Moment = Moment.epoch(),

  // The needs that they had promised before the first cancel of this one's run.
  numbers_before_run: List<Int> = [],
}

// These are the names that earlier releases saved.
pub Undo is store.Row {
  count_before_cancel as "promises_held"
  numbers_before_run as "held_together"
}

pub fn Undo.had_all_before_run(self, numbers: [Int]) -> Bool {
  numbers.all(it => @numbers_before_run.has(it))
}

pub data UndoIndexes { ends: store.Due }

pub UndoIndexes is store.Indexes<NeedKey, Undo> {
  fn add_keys(edit self, _key: NeedKey, undo: Undo) { @ends.add(undo.ends_at) }
}

// ## Repeats

pub type Pace = every_week | every_other_week

// `request` is for the first day, which needn't be one of the weekdays.
pub data Repeat {
  request: Request,
  pace: Pace,
  weekdays: Weekdays,
  last_day: time.Date,
  is_stopped: Bool = false,
}

// A repeat's circle, and its number there.
pub type RepeatKey = (Text, Int)

pub fn Repeat.falls_on(self, day: time.Date) -> Bool {
  is_week_on = @pace is :every_week or time.days_between(@request.day, day) % 14 < 7
  @request.day <= day <= @last_day and is_week_on and @weekdays.has(weekday_of(day))
}

pub fn Repeat.request_on(self, day: time.Date) -> Request { Request { ..@request, day } }

pub fn Repeat.is_going(self, today: time.Date) -> Bool { not @is_stopped and today <= @last_day }

// One day of a repeat. Once it has started, it's the need that has that number.
pub type Day = planned(starts_at: Moment) | skipped | started(number: Int)

// A circle, the number of a repeat in it, and a date.
pub type DayKey = (Text, Int, time.Date)

pub fn Day.is_ready(self, now: Moment) -> Bool { self is :planned(starts_at) and starts_at <= now }

pub data DayIndexes { starts: store.Due }

pub DayIndexes is store.Indexes<DayKey, Day> {
  fn add_keys(edit self, _key: DayKey, day: Day) {
    if day is :planned(starts_at) { @starts.add(starts_at) }
  }
}

// ## Turns

// The friend whom a need is waiting on.
pub data Turn { friend_id: Text, month: time.Date, ends_at: Moment }

pub data TurnIndexes { friend: store.Index<FriendsMonth>, ends: store.Due }

pub TurnIndexes is store.Indexes<NeedKey, Turn> {
  fn add_keys(edit self, key: NeedKey, turn: Turn) {
    @friend.add((key.0, turn.friend_id, turn.month))
    @ends.add(turn.ends_at)
  }
}

const silent_dates_before_rest = 3

// The dates on which a friend's turns have run out since we last heard from them.
pub data Silence { heard_at: Moment = Moment.epoch(), dates: List<time.Date> = [] }

pub fn Silence.is_rest(self) -> Bool { @dates.size >= silent_dates_before_rest }
