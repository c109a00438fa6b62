// A plain model of one circle, written from NOTES.md. It shares no logic with the server, and
// the Street in state.tests compares the two.
import time
import ../share/weekdays { Weekday }
import ./rows { Offer, Request }

pub data ModelFriend {
  id: Text,
  offer: Offer = Offer {},
  answered_at: Moment = Moment.epoch(),
  ran_out_at: List<Moment> = [],
}

pub type Stage =
  | waiting
  | asking(friend_id: Text, until: Moment?)
  | promised(friend_id: Text, at: Moment)
  | nobody_left
  | canceled
  | canceled_on_the_day(friend_id: Text, at: Moment)

// A press of Cancel, which the family may want to take back. `before_run` has the requests that
// its friend had said yes to that month, before the first cancel of its run.
pub data Mistake {
  at: Moment,
  was: Stage,
  used_then: Int,
  before_run: Set<Int>,
  has_friend_left: Bool = false,
}

pub data ModelNeed {
  number: Int,
  request: Request,
  stage: Stage,
  passed: List<Text> = [],
  ran_out: List<Text> = [],
  repeat: Int? = none,
  mistake: Mistake? = none,
}

// The request's day is the first day.
pub data ModelRepeat {
  number: Int,
  request: Request,
  is_every_other_week: Bool,
  weekdays: List<Weekday>,
  last_day: time.Date,
  made_at: Moment,
  skipped: List<time.Date> = [],
  passed_on_all: List<Text> = [],
  is_stopped: Bool = false,
}

pub fn ModelNeed.is_with(self, id: Str) -> Bool { @stage is :asking(asked, _) and asked == id }

pub fn ModelNeed.is_promised_by(self, id: Str) -> Bool {
  @stage is :promised(helper, _) and helper == id
}

// When the friend said yes, if that counts toward their limit and their place in line.
pub fn ModelNeed.counted_yes(self, id: Str) -> Moment? {
  match @stage {
    :promised(helper, at) | :canceled_on_the_day(helper, at) if helper == id => at
    else => none
  }
}

pub fn ModelNeed.cancel(edit self, today: time.Date) {
  is_all_today = @request.time is none and @request.day == today
  @stage = match @stage {
    :promised(helper, at) if is_all_today => :canceled_on_the_day(helper, at)
    else => :canceled
  }
}

pub fn ModelNeed.pass(edit self, id: Str) {
  @passed.push(id)
  @stage = :waiting
}

pub fn ModelNeed.look_again(edit self) {
  @ran_out.clear()
  @stage = :waiting
}

// The zone is `ahead` of UTC all year, and `friends` is in the order that they were let in.
pub data Model {
  id: Text,
  ahead: Duration,
  friends: List<ModelFriend> = [],
  needs: List<ModelNeed> = [],
  repeats: List<ModelRepeat> = [],
}

pub fn Model.today(self, now: Moment) -> time.Date { time.date(now + @ahead) }

pub fn Model.due(self, request: Request) -> Moment {
  into_day = if request.time is some(given) {
    1h * given.hour + 1m * given.minute
  } else {
    24h - 1s
  }

  request.day.start_of_day() + into_day - @ahead
}

pub fn Model.has_room(self) -> Bool {
  @needs.count(it => it.stage is :waiting | :asking(_, _)) < 100
}

pub fn Model.press_cancel(edit self, number: Int, now: Moment) {
  earlier = copy @needs[number - 1]
  used_then = if earlier.stage is :promised(id, _) { @used(id, earlier.request.day) } else { 0 }
  before_run = if earlier.stage is :promised(id, _) {
    @before_run(id, earlier.request.day, now)
  } else {
    Set<Int>()
  }

  if earlier.stage is :asking(id, some(until)) and until <= now {
    @needs[number - 1].ran_out.push(id)
    @note_silence(id, until)
  }

  edit need = @needs[number - 1]
  need.mistake = Mistake { at: now, was: earlier.stage, used_then, before_run }
  need.cancel(time.date(now + @ahead))
}

fn Model.before_run(self, id: Str, day: time.Date, now: Moment) -> Set<Int> {
  undoable = @same_month(day).filter(it => @shows_undo(it, now)).filter_map(it => it.mistake)
  for mistake in reverse undoable.sorted_by(it => it.at) {
    if mistake.was is :promised(helper, _)
        and helper == id
        and not @has_taken_on(id, day, mistake) {
      return mistake.before_run
    }
  }

  Set.of(@same_month(day).filter(it => it.counted_yes(id) is not none).map(it => it.number))
}

fn Model.has_taken_on(self, id: Str, day: time.Date, since: Mistake) -> Bool {
  @same_month(day).any(it => it.counted_yes(id) is not none and not since.before_run.has(it.number))
}

pub fn Model.shows_undo(self, need: ModelNeed, now: Moment) -> Bool {
  need.mistake is some(mistake) and now - mistake.at < 60m and now < @due(need.request)
}

// Returns false if it's refused.
pub fn Model.press_undo(edit self, number: Int, now: Moment) -> Bool {
  var need = copy @needs[number - 1]
  if not @shows_undo(need, now) { return false }
  mistake = need.mistake.take() else panic("it's shown")
  if mistake.was is :promised(id, _) {
    used = @used(id, need.request.day) + if need.counted_yes(id) is none { 1 } else { 0 }
    is_no_more = need.counted_yes(id) is not none
      or used <= mistake.used_then
      or not @has_taken_on(id, need.request.day, mistake)
    if (mistake.has_friend_left or not is_no_more) and not @has_room() { return false }
    fits = is_no_more or @friends.any(it => it.id == id and used <= it.offer.monthly_limit)
    if fits and not mistake.has_friend_left { need.stage = mistake.was } else { need.pass(id) }
  } else {
    if not @has_room() { return false }
    need.stage = :waiting
  }

  @needs[number - 1] = need
  true
}

pub fn Model.note_leaving(edit self, id: Str) {
  @friends.retain(it => it.id != id)
  for edit need in @needs {
    if edit need.mistake is some(mistake) and mistake.was is :promised(helper, _) and helper == id {
      mistake.has_friend_left = true
    }
  }
}

pub fn Model.note_answer(edit self, id: Str, now: Moment) {
  for edit friend in @friends {
    if friend.id == id { friend.answered_at = now }
  }
}

pub fn Model.note_silence(edit self, id: Str, deadline: Moment) {
  for edit friend in @friends {
    if friend.id == id { friend.ran_out_at.push(deadline) }
  }
}

pub fn Model.is_resting(self, friend: ModelFriend) -> Bool {
  unanswered = friend.ran_out_at.filter(it => friend.answered_at < it)
  Set.of(unanswered.map(it => @today(it))).size >= 3
}

// What the app does by itself, after every action and whenever a deadline comes.
pub fn Model.settle(edit self, now: Moment) {
  soonest_first = @needs.sorted_by(it => @due(it.request)).map(it => it.number - 1)

  // Each open turn is taken back, and returned to its friend if they still have room for it.
  stages = @needs.map(it => copy it.stage)
  for edit need in @needs {
    if need.stage is :asking(_, _) { need.stage = :waiting }
  }

  for at in soonest_first {
    :asking(id, until) = stages[at] else continue
    if until is some(deadline) and deadline <= now {
      @needs[at].ran_out.push(id)
      @note_silence(id, deadline)
    } else if @friends.any(it => it.id == id and @spare_room(it, @needs[at]) > 0) {
      @needs[at].stage = stages[at]
    }
  }

  for at in soonest_first {
    if @needs[at].stage is :waiting { @needs[at].stage = @next_stage(@needs[at], now) }
  }
}

fn Model.next_stage(self, need: ModelNeed, now: Moment) -> Stage {
  askable = @friends.filter(it => not @is_resting(it))
  if @due(need.request) <= now or askable.all(it => @room(it, need) <= 0) { return :nobody_left }
  free = askable.filter(it => @spare_room(it, need) > 0)
  line = free.sorted_by(it => (@last_help(it.id, now), @needs.count(other => other.is_with(it.id))))
  first = line.first() else return :waiting
  :asking(first.id, none)
}

// How many more times the friend would say yes that month. It's -1 if they wouldn't to this need.
fn Model.room(self, friend: ModelFriend, need: ModelNeed) -> Int {
  if need.passed.has(friend.id)
      or need.ran_out.has(friend.id)
      or @repeats.any(it => need.repeat == it.number and it.passed_on_all.has(friend.id))
      or not suits(friend.offer, need.request) {
    return -1
  }

  Int(friend.offer.monthly_limit) - @used(friend.id, need.request.day)
}

// How much of the friend's limit is gone in the month of that day.
pub fn Model.used(self, id: Str, day: time.Date) -> Int {
  @same_month(day).count(it => it.counted_yes(id) is not none)
}

fn Model.spare_room(self, friend: ModelFriend, need: ModelNeed) -> Int {
  @room(friend, need) - @same_month(need.request.day).count(it => it.is_with(friend.id))
}

fn Model.same_month(self, day: time.Date) -> List<ModelNeed> {
  @needs.filter(it => it.request.day.year == day.year and it.request.day.month == day.month)
}

const week: List<Text> = ["Thu", "Fri", "Sat", "Sun", "Mon", "Tue", "Wed"]  // as 1970 began

fn is_on(weekdays: [Weekday], day: time.Date) -> Bool {
  weekdays.any(it => it.short_name == week[day.start_of_day().ms() / 86_400_000 % 7])
}

fn suits(offer: Offer, request: Request) -> Bool {
  offer.kinds.has(request.kind)
    and is_on(offer.weekdays, request.day)
    and not (offer.away is some(trip) and trip.first_day.through(trip.last_day).has(request.day))
}

fn Model.last_help(self, id: Str, now: Moment) -> Moment {
  var latest = Moment.epoch()
  for need in @needs {
    if need.counted_yes(id) is some(at) {
      latest = max(latest, if @due(need.request) <= now { @due(need.request) } else { at })
    }
  }

  latest
}

// ## Repeats

pub fn Model.going(self, now: Moment) -> List<ModelRepeat> {
  @repeats.filter(it => not it.is_stopped and @today(now) <= it.last_day)
}

pub fn Model.days(self, repeat: ModelRepeat) -> List<time.Date> {
  var days = List<time.Date>()
  for count, seven in repeat.request.day.through(repeat.last_day).chunks(7) {
    if count % 2 == 0 or not repeat.is_every_other_week { days.extend(seven) }
  }

  days.filter(day => {
    is_on(repeat.weekdays, day) and repeat.made_at < @due(Request { ..repeat.request, day })
  })
}

pub fn Model.need_on(self, repeat: ModelRepeat, day: time.Date) -> ModelNeed? {
  @needs.first_where(it => it.repeat == repeat.number and it.request.day == day)
}

// Of the days whose time has come, starts those that `is_meant` picks. Returns whether any did.
pub fn Model.start_days(edit self, now: Moment, is_meant: fn(Int, time.Date) -> Bool) -> Bool {
  earlier = @needs.size
  for repeat in copy @repeats {
    for day in @days(repeat) {
      if now < day.start_of_day() - 24h * 7 + 9h - @ahead or not is_meant(repeat.number, day) {
        continue
      }

      if repeat.skipped.has(day) or @need_on(repeat, day) is not none { continue }
      request = Request { ..repeat.request, day }
      @needs.push(ModelNeed {
        number: @needs.size + 1,
        request,
        stage: :waiting,
        repeat: repeat.number,
      })
    }
  }

  @needs.size > earlier
}

pub fn Model.end_on(edit self, number: Int, last_day: time.Date, now: Moment) {
  @repeats[number - 1].last_day = last_day
  for need in copy @needs {
    if need.repeat != number or need.request.day <= last_day { continue }
    if need.stage is :asking(id, some(until)) and until <= now { @note_silence(id, until) }
    @needs[need.number - 1].cancel(@today(now))
    @needs[need.number - 1].mistake = none
  }
}

pub fn Model.pass_on_all(edit self, number: Int, id: Str, now: Moment) {
  @repeats[number - 1].passed_on_all.push(id)
  for edit need in @needs {
    if need.repeat == number
        and need.stage is :asking(asked, some(until))
        and asked == id
        and now < until {
      need.pass(id)
    }
  }
}
