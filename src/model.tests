// A plain model of one circle, written from NOTES.md. It shares no logic with the server, and
// fairness.tests compares the two.
import time
import ./rows { Offer, Request }

pub data ModelFriend {
  id: Text,
  offer: Offer = Offer {},
  answered_at: Moment = Moment.epoch(),
  ran_out_at: List<Moment> = [],
}

pub type Stage =
  | waiting
  | asking(friend_id: Text, until: Moment?)
  | promised(friend_id: Text, at: Moment)
  | nobody_left
  | canceled
  | canceled_on_the_day(friend_id: Text, at: Moment)

pub data ModelNeed {
  number: Int,
  request: Request,
  stage: Stage,
  passed: List<Text> = [],
  ran_out: List<Text> = [],
}

pub fn ModelNeed.is_with(self, id: Str) -> Bool { @stage is :asking(asked, _) and asked == id }

pub fn ModelNeed.is_promised_by(self, id: Str) -> Bool {
  @stage is :promised(helper, _) and helper == id
}

// When the friend said yes, if that counts toward their limit and their place in line.
pub fn ModelNeed.counted_yes(self, id: Str) -> Moment? {
  match @stage {
    :promised(helper, at) | :canceled_on_the_day(helper, at) if helper == id => at
    else => none
  }
}

pub fn ModelNeed.cancel(edit self, today: time.Date) {
  is_all_today = @request.time is none and @request.day == today
  @stage = match @stage {
    :promised(helper, at) if is_all_today => :canceled_on_the_day(helper, at)
    else => :canceled
  }
}

pub fn ModelNeed.pass(edit self, id: Str) {
  @passed.push(id)
  @stage = :waiting
}

pub fn ModelNeed.look_again(edit self) {
  @ran_out.clear()
  @stage = :waiting
}

// The zone is `ahead` of UTC all year, and `friends` is in the order that they were let in.
pub data Model {
  id: Text,
  ahead: Duration,
  friends: List<ModelFriend> = [],
  needs: List<ModelNeed> = [],
}

pub fn Model.today(self, now: Moment) -> time.Date { time.date(now + @ahead) }

pub fn Model.due(self, request: Request) -> Moment {
  into_day = if request.time is some(given) {
    1h * given.hour + 1m * given.minute
  } else {
    24h - 1s
  }

  request.day.start_of_day() + into_day - @ahead
}

pub fn Model.note_answer(edit self, id: Str, now: Moment) {
  for edit friend in @friends {
    if friend.id == id { friend.answered_at = now }
  }
}

pub fn Model.note_silence(edit self, id: Str, deadline: Moment) {
  for edit friend in @friends {
    if friend.id == id { friend.ran_out_at.push(deadline) }
  }
}

pub fn Model.is_resting(self, friend: ModelFriend) -> Bool {
  unanswered = friend.ran_out_at.filter(it => friend.answered_at < it)
  Set.of(unanswered.map(it => @today(it))).size >= 3
}

// What the app does by itself, after every action and whenever a deadline comes.
pub fn Model.settle(edit self, now: Moment) {
  soonest_first = @needs.sorted_by(it => @due(it.request)).map(it => it.number - 1)

  // Each open turn is taken back, and returned to its friend if they still have room for it.
  stages = @needs.map(it => copy it.stage)
  for edit need in @needs {
    if need.stage is :asking(_, _) { need.stage = :waiting }
  }

  for at in soonest_first {
    :asking(id, until) = stages[at] else continue
    if until is some(deadline) and deadline <= now {
      @needs[at].ran_out.push(id)
      @note_silence(id, deadline)
    } else if @friends.any(it => it.id == id and @spare_room(it, @needs[at]) > 0) {
      @needs[at].stage = stages[at]
    }
  }

  for at in soonest_first {
    if @needs[at].stage is :waiting { @needs[at].stage = @next_stage(@needs[at], now) }
  }
}

fn Model.next_stage(self, need: ModelNeed, now: Moment) -> Stage {
  askable = @friends.filter(it => not @is_resting(it))
  if @due(need.request) <= now or askable.all(it => @room(it, need) <= 0) { return :nobody_left }
  free = askable.filter(it => @spare_room(it, need) > 0)
  line = free.sorted_by(it => (@last_help(it.id, now), @needs.count(other => other.is_with(it.id))))
  first = line.first() else return :waiting
  :asking(first.id, none)
}

// How many more times the friend would say yes that month. It's -1 if they wouldn't to this need.
fn Model.room(self, friend: ModelFriend, need: ModelNeed) -> Int {
  if need.passed.has(friend.id)
      or need.ran_out.has(friend.id)
      or not suits(friend.offer, need.request) {
    return -1
  }

  Int(friend.offer.monthly_limit) - @used(friend.id, need.request.day)
}

// How much of the friend's limit is gone in the month of that day.
pub fn Model.used(self, id: Str, day: time.Date) -> Int {
  @same_month(day).count(it => it.counted_yes(id) is not none)
}

fn Model.spare_room(self, friend: ModelFriend, need: ModelNeed) -> Int {
  @room(friend, need) - @same_month(need.request.day).count(it => it.is_with(friend.id))
}

fn Model.same_month(self, day: time.Date) -> List<ModelNeed> {
  @needs.filter(it => it.request.day.year == day.year and it.request.day.month == day.month)
}

const week: List<Text> = ["Thu", "Fri", "Sat", "Sun", "Mon", "Tue", "Wed"]  // as 1970 began

fn suits(offer: Offer, request: Request) -> Bool {
  weekday = week[request.day.start_of_day().ms() / 86_400_000 % 7]
  offer.kinds.has(request.kind)
    and offer.weekdays.any(it => it.short_name == weekday)
    and not (offer.away is some(trip) and trip.first_day.through(trip.last_day).has(request.day))
}

fn Model.last_help(self, id: Str, now: Moment) -> Moment {
  var latest = Moment.epoch()
  for need in @needs {
    if need.counted_yes(id) is some(at) {
      latest = max(latest, if @due(need.request) <= now { @due(need.request) } else { at })
    }
  }

  latest
}
