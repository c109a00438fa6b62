// A Street plays generated histories through the exports, in two circles that have the same
// friends. After each step, the rules have to hold, and every screen has to show what model.tests
// says. It's here because only this file's helpers can be used by the tests of every part of state.
// The histories are with their subjects, in the tests of fairness, needs, undoing, repeating and
// resting.
import calls { Edit, Seen }
import error
import ../share/kinds { Kind }
import ../share/weekdays { Weekday }
import ./board
import ./helping
import ./model { Model, ModelFriend, ModelNeed, ModelRepeat }
import ./offers
import ./repeats
import ./roster
import ./rows { Away }

type Person = bo | cy | di
type Few = Int where 0 <= it <= 3
type Free = any_day | weekends | weekdays | unless_away(in_days: Few, more_days: Few)
type When = any_time | early | noon | late

// A `Few` picks among the requests that the deed makes sense for, from the newest.
type Deed =
  | offer(Person, also_cooks: Bool, limit: Few, Free)
  | post(is_meal: Bool, in_days: Few, When)
  | accept(Few)
  | pass(Few)
  | back_out(Few)
  | cancel(Few)
  | undo(Few)
  | look_again(Few)
  | resume(Person)
  | remove(Person, is_own_choice: Bool)
  | repeating(RepeatDeed)

type Days = Int where -2 <= it <= 20
type Often = daily | three_days | sundays

type RepeatDeed =
  | post(first_in: Days, more: Days, is_every_other_week: Bool, Often, When)
  | skip(Few, days_before_end: Days)
  | put_back(Few, day: Few)
  | move_last_day(Few, in_days: Days)
  | stop(Few)
  | pass_on_all(Few)

table Pause | span: Duration {
  moment    | 1s
  minutes   | 20m
  hours     | 5h
  day       | 24h
}

data Event { after: Pause, is_job_late: Bool, is_next_door: Bool, deed: Deed }

type Street { db: State = State {}, now: Moment, models: List<Model> = [] }

// It's still March 29 for one family, and March 30 for the other.
fn Street.new() -> Street {
  var street = Street { now: time.Date { year: 2027, month: 3, day: 29 }.start_of_day() + 20h }
  for (id, zone, ahead) in [("a", "Pacific/Honolulu", -10h), ("b", "Asia/Tokyo", 9h)] {
    street.db.circles.insert(id, Circle { name: id, zone, invitation: id })
    street.db.memberships.insert((id, "parent"), long_since(:family))
    street.db.homes.insert(id, Private(id, Home { directions: Directions { address: id } }))
    street.models.push(Model { id, ahead })
  }

  for person in Person.all { street.db.names.insert(person.name, person.name) }
  street
}

fn long_since(standing: Standing) -> Membership {
  Membership { standing, email: "", since: Moment.epoch() }
}

// Makes one change as the server would, and returns false if it's refused.
fn Street.change(
  edit self,
  actor: Str,
  make: fn(User, edit State, edit Tx) fails calls.CallError | error.Error,
) -> Bool {
  var after = copy @db, tx = saved_state.fake_tx(actor, @now)
  make(backend.fake_user(actor), edit after, edit tx) catch calls.CallError(_) { return false }
  saved_state.run_rules(@db, after, edit tx)
  expect tx.broken_rule is none
  for circle_id in after.circles.all().keys() {
    expect take_parents_mail(edit tx, circle_id).sorted()
      == news_between(@db, after, circle_id, actor)
    expect take_rest_mail(edit tx, circle_id).sorted()
      == Person.all
        .map(it => Text(it.name))
        .filter(id => after.is_resting(circle_id, id) and not @db.is_resting(circle_id, id))
  }

  @db = after
  true
}

// Each email that the change has queued for the parent, as a request's number and its news.
fn take_parents_mail(edit tx: Tx, circle_id: Str) -> List<(Int, Text)> {
  var mail = List<(Int, Text)>()
  loop {
    job = Notices {}.first_for(tx, circle_id) else return mail
    Notices {}.cancel(edit tx, job)
    if job.value.recipient_id == "parent" and job.value.subject is :need(number, news) {
      mail.push((number, news.name))
    }
  }
}

// Whom the change has told that they're resting.
fn take_rest_mail(edit tx: Tx, circle_id: Str) -> List<Text> {
  var told = List<Text>()
  loop {
    job = Notices {}.first_for(tx, "turns in {circle_id}") else return told
    Notices {}.cancel(edit tx, job)
    if job.value.subject is :circle(:resting) { told.push(job.value.recipient_id) }
  }
}

// The parent has to hear of all this, whoever caused it. They see a new request's first answer,
// unless the clock started it.
fn news_between(before: State, after: State, circle_id: Str, actor: Str) -> List<(Int, Text)> {
  var news = List<(Int, Text)>()
  for (number, need) in after.needs_of(circle_id) {
    if actor == "parent" and not before.needs.has((circle_id, number)) { continue }
    was: rows.Status = before.needs.get((circle_id, number))?.status else :searching
    if was == need.status or need.status is :canceled(_) { continue }
    if was is :canceled(promise) {
      // The parent pressed Undo, so they see how it stands.
      if promise is not none and need.status is not :covered(_) {
        news.push((number, "fell_through"))
      }

      continue
    }

    if was is :covered(_) { news.push((number, "fell_through")) }
    if need.status is :nobody_left { news.push((number, "nobody_left")) }
    if need.status is :covered(_) { news.push((number, "said_yes")) }
  }

  news
}

fn pick(model: Model, from_newest: Few, suits: fn(ModelNeed) -> Bool) -> ModelNeed? {
  one_of(model.needs.filter(suits), from_newest)
}

fn one_of<T: Copy + Owned>(items: [T], from_last: Few) -> T? {
  if items.is_empty() { none } else { copy items[items.size - 1 - from_last % items.size] }
}

fn offer_of(today: time.Date, also_cooks: Bool, limit: Few, free: Free) -> Offer {
  kinds: List<Kind> = if also_cooks { [:yard, :meal] } else { [:yard] }
  offer = Offer { kinds, monthly_limit: Int(limit) + 1 }
  match free {
    :any_day => offer
    :weekends => Offer { ..offer, weekdays: [:saturday, :sunday] }
    :weekdays => Offer { ..offer, weekdays: Weekday.all[..5] }
    :unless_away(in_days, more_days) => Offer {
      ..offer,
      away: Away {
        first_day: days_after(today, in_days),
        last_day: days_after(today, Int(in_days) + more_days),
      },
    }
  }
}

fn days_after(day: time.Date, days: Int) -> time.Date { day.plus_days(days) else panic("too far") }

fn request_of(today: time.Date, is_meal: Bool, in_days: Few, when: When) -> Request {
  of_day = match when {
    :any_time => none
    :early => time.TimeOfDay.of(0, 30, 0)
    :noon => time.TimeOfDay.of(12, 0, 0)
    :late => time.TimeOfDay.of(21, 15, 0)
  }

  kind: Kind = if is_meal { :meal } else { :yard }
  Request { kind, title: "Help", details: "", day: days_after(today, in_days), time: of_day }
}

// ## Deeds

// Does the deed in both, and returns false if it's refused or there's nothing to do it to. So does
// each function that this calls.
fn Street.act(edit self, edit model: Model, deed: Deed) -> Bool {
  today = model.today(@now)
  match deed {
    :offer(person, also_cooks, limit, free) =>
      @offer(edit model, person.name, offer_of(today, also_cooks, limit, free))
    :post(is_meal, in_days, when) => @post(edit model, request_of(today, is_meal, in_days, when))
    :accept(which) | :pass(which) => @answer(edit model, which, is_pass: deed is :pass(_))
    :back_out(which) => @back_out(edit model, which)
    :cancel(which) => @cancel(edit model, which)
    :undo(which) => @undo(edit model, which)
    :look_again(which) => @look_again(edit model, which)
    :resume(person) => @resume(edit model, person.name)
    :remove(person, is_own_choice) => @remove(edit model, person.name, is_own_choice)
    :repeating(repeat_deed) => @act_on_repeat(edit model, repeat_deed)
  }
}

fn Street.offer(edit self, edit model: Model, id: Str, offer: Offer) -> Bool {
  if not model.friends.any(it => it.id == id) { @admit(edit model, id) }
  expect @change(id, (user, db, tx) => {
    change = Edit.of(offers.mine(user, db, model.id), offer)
    _ = offers.change(user, edit db, edit tx, model.id, change)
  })

  for edit friend in model.friends {
    if friend.id == id { friend.offer = offer }
  }

  model.note_answer(id, @now)
  true
}

fn Street.admit(edit self, edit model: Model, id: Str) {
  @db.memberships.insert((model.id, id), long_since(:waiting))
  expect @change(
    "parent",
    (user, db, tx) => roster.let_in(user, edit db, edit tx, model.id, id, false),
  )
  model.friends.push(ModelFriend { id })
}

fn Street.post(edit self, edit model: Model, request: Request) -> Bool {
  is_taken =
    @change("parent", (user, db, tx) => _ = board.post(user, edit db, edit tx, model.id, request))
  expect is_taken == (@now < model.due(request) and model.has_room())
  if is_taken {
    model.needs.push(ModelNeed { number: model.needs.size + 1, request, stage: :waiting })
  }

  is_taken
}

// Each friend tries in turn, so those whose turn it isn't have to be refused.
fn Street.answer(edit self, edit model: Model, which: Few, is_pass: Bool) -> Bool {
  need = pick(model, which, it => it.stage is :asking(_, _)) else return false
  :asking(id, some(until)) = need.stage else panic("its deadline was noted")
  for person in Person.all {
    is_taken = @change(person.name, (user, db, tx) => {
      if is_pass {
        return helping.pass(user, edit db, edit tx, model.id, need.number)
      }

      helping.accept(user, edit db, edit tx, model.id, need.number, "")
    })

    expect is_taken == (person.name == id and @now < until)
    if is_taken { break }
  }

  if until <= @now { return false }
  model.note_answer(id, @now)
  edit answered = model.needs[need.number - 1]
  if is_pass { answered.pass(id) } else { answered.stage = :promised(id, @now) }
  true
}

fn Street.back_out(edit self, edit model: Model, which: Few) -> Bool {
  need = pick(model, which, it => it.stage is :promised(_, _)) else return false
  :promised(id, _) = need.stage else return false
  is_taken =
    @change(id, (user, db, tx) => helping.back_out(user, edit db, edit tx, model.id, need.number))
  expect is_taken == (@now < model.due(need.request))
  if is_taken { model.needs[need.number - 1].pass(id) }
  is_taken
}

fn Street.cancel(edit self, edit model: Model, which: Few) -> Bool {
  need = pick(model, which, it => is_wanted(model, it, @now)) else return false
  is_taken = @change("parent", (user, db, tx) => {
    postings = board.upcoming(user, db, tx.now, model.id).postings
    shown = postings.first_where(it => it.number == need.number) else panic("not shown")
    board.cancel(user, edit db, edit tx, model.id, Seen.of(shown))
  })

  expect is_taken == (need.stage is not :promised(_, _) or @now < model.due(need.request))
  if is_taken { model.press_cancel(need.number, @now) }
  is_taken
}

fn Street.undo(edit self, edit model: Model, which: Few) -> Bool {
  need =
    pick(model, which, it => it.stage is :canceled | :canceled_on_the_day(_, _)) else return false
  is_taken = @change(
    "parent",
    (user, db, tx) => board.undo_cancel(user, edit db, edit tx, model.id, need.number),
  )
  expect is_taken == model.press_undo(need.number, @now)
  is_taken
}

fn Street.look_again(edit self, edit model: Model, which: Few) -> Bool {
  need = pick(model, which, it => it.stage is :nobody_left) else return false
  is_taken = @change(
    "parent",
    (user, db, tx) => _ = board.look_again(user, edit db, edit tx, model.id, need.number),
  )
  expect is_taken == (@now < model.due(need.request) and model.has_room())
  if is_taken { model.needs[need.number - 1].look_again() }
  is_taken
}

fn Street.resume(edit self, edit model: Model, id: Str) -> Bool {
  is_taken = @change(id, (user, db, tx) => helping.resume(user, edit db, edit tx, model.id))
  expect is_taken == model.friends.any(it => it.id == id)
  if is_taken { model.note_answer(id, @now) }
  is_taken
}

fn Street.remove(edit self, edit model: Model, id: Str, is_own_choice: Bool) -> Bool {
  if not model.friends.any(it => it.id == id) { return false }
  expect @change(if is_own_choice { id } else { "parent" }, (user, db, tx) => {
    if is_own_choice { return roster.leave(user, edit db, edit tx, model.id) }
    shown = roster.list(user, db, model.id).first_where(it => it.id == id) else panic("not shown")
    roster.remove(user, edit db, edit tx, model.id, Seen.of(shown))
  })

  model.note_leaving(id)
  for need in copy model.needs {
    if need.is_promised_by(id) and @now < model.due(need.request) {
      model.needs[need.number - 1].pass(id)
    }
  }

  true
}

// ## Deeds about repeats

fn Street.act_on_repeat(edit self, edit model: Model, deed: RepeatDeed) -> Bool {
  today = model.today(@now)
  match deed {
    :post(first_in, more, is_every_other_week, often, when) => {
      request = Request { ..request_of(today, false, 0, when), day: days_after(today, first_in) }
      @post_repeat(edit model, ModelRepeat {
        number: model.repeats.size + 1,
        request,
        is_every_other_week,
        weekdays: weekdays_of(often),
        last_day: days_after(request.day, more),
        made_at: @now,
      })
    }
    :skip(which, days_before_end) => {
      @skip(edit model, which, days_before_end)
      false  // No search is affected, so none is moved on.
    }
    :put_back(which, nth) => @put_back(edit model, which, nth)
    :move_last_day(which, in_days) => @move_last_day(edit model, which, days_after(today, in_days))
    :stop(which) => @stop(edit model, which)
    :pass_on_all(which) => @pass_on_all(edit model, which)
  }
}

fn weekdays_of(often: Often) -> List<Weekday> {
  match often {
    :daily => Weekday.all
    :three_days => [:friday, :monday, :tuesday]
    :sundays => [:sunday]
  }
}

fn Street.post_repeat(edit self, edit model: Model, repeat: ModelRepeat) -> Bool {
  ModelRepeat { number, request, is_every_other_week, weekdays, last_day, .. } = repeat
  pace: repeats.Pace = if is_every_other_week { :every_other_week } else { :every_week }
  is_taken = @change("parent", (user, db, tx) => {
    _ = repeats.post(user, edit db, edit tx, model.id, request, pace, weekdays, last_day)
  })

  expect is_taken
    == (not model.days(repeat).is_empty() and model.going(@now).size < 10 and model.has_room())
  if not is_taken { return false }
  model.repeats.push(repeat)
  _ = model.start_days(@now, (of, _) => of == number)
  true
}

fn Street.skip(edit self, edit model: Model, which: Few, days_before_end: Days) {
  repeat = one_of(model.going(@now), which) else return
  day = model.days(repeat).last_where(it => it <= days_after(repeat.last_day, -days_before_end))
    else return
  is_taken = @change(
    "parent",
    (user, db, tx) => repeats.skip(user, edit db, edit tx, model.id, repeat.number, day),
  )
  expect is_taken == (model.need_on(repeat, day) is none)
  if is_taken and not repeat.skipped.has(day) { model.repeats[repeat.number - 1].skipped.push(day) }
}

fn Street.put_back(edit self, edit model: Model, which: Few, nth: Few) -> Bool {
  repeat = one_of(model.going(@now), which) else return false
  day = one_of(repeat.skipped, nth) else return false
  is_taken = @change(
    "parent",
    (user, db, tx) => repeats.put_back(user, edit db, edit tx, model.id, repeat.number, day),
  )
  expect is_taken
    == (day <= repeat.last_day and @now < model.due(Request { ..repeat.request, day }))
  if not is_taken { return false }
  model.repeats[repeat.number - 1].skipped.retain(it => it != day)
  _ = model.start_days(@now, (of, date) => of == repeat.number and date == day)
  true
}

fn Street.move_last_day(edit self, edit model: Model, which: Few, last_day: time.Date) -> Bool {
  repeat = one_of(model.going(@now), which) else return false
  lost = model.needs
    .filter(it => it.repeat == repeat.number and is_wanted(model, it, @now))
    .map(it => it.request.day)
    .filter(day => last_day < day)
  is_taken = @change("parent", (user, db, tx) => {
    seen = Seen.of(repeats.calendar(user, db, tx.now, model.id, repeat.number).stakes)
    repeats.move_last_day(user, edit db, edit tx, model.id, seen, last_day, lost)
  })

  expect is_taken == (model.today(@now) <= last_day and repeat.request.day <= last_day)
  if not is_taken { return false }
  model.end_on(repeat.number, last_day, @now)
  _ = model.start_days(@now, (of, date) => of == repeat.number and repeat.last_day < date)
  true
}

fn Street.stop(edit self, edit model: Model, which: Few) -> Bool {
  repeat = one_of(model.going(@now), which) else return false
  expect @change("parent", (user, db, tx) => {
    seen = Seen.of(repeats.calendar(user, db, tx.now, model.id, repeat.number).stakes)
    repeats.stop(user, edit db, edit tx, model.id, seen)
  })

  model.end_on(repeat.number, model.today(@now), @now)
  model.repeats[repeat.number - 1].is_stopped = true
  true
}

fn Street.pass_on_all(edit self, edit model: Model, which: Few) -> Bool {
  need = pick(model, which, it => it.stage is :asking(_, _)) else return false
  :asking(id, some(until)) = need.stage else panic("its deadline was noted")
  is_taken = @change(
    id,
    (user, db, tx) => helping.pass_on_all(user, edit db, edit tx, model.id, need.number),
  )
  expect is_taken == (@now < until and need.repeat is not none)
  if not is_taken { return false }
  model.note_answer(id, @now)
  model.pass_on_all(need.repeat else panic("it was taken"), id, @now)
  true
}

// ## After each deed

// How long a turn lasts is tested in schedule.tests, so the model takes that from the server.
fn Street.settle(self, edit model: Model) {
  model.settle(@now)
  for need in copy model.needs {
    :asking(id, none) = need.stage else continue
    turn = @db.turns.get((model.id, need.number))
    expect turn is some(given) and @now < given.ends_at and given.ends_at <= model.due(need.request)
    model.needs[need.number - 1].stage = :asking(id, turn?.ends_at)
  }
}

fn Street.run_jobs(edit self, edit model: Model) {
  ready = @db.days.all().under(model.id).to_list().first_where(((_, day)) => day.is_ready(@now))
  expect model.start_days(@now, (_, _) => true) == (ready is not none)
  if ready is some((first, _)) {
    expect @change("", (_, db, tx) => start_days(edit db, edit tx, first))
    @settle(edit model)
  }

  overdue = model.needs.first_where(it => match it.stage {
    :asking(_, some(until)) => until <= @now
    :waiting => model.due(it.request) <= @now
    else => false
  })

  key: NeedKey = (model.id, overdue?.number else return)
  expect @change("", (_, db, tx) => time_is_up(edit db, edit tx, key))
  @settle(edit model)
}

fn is_wanted(model: Model, need: ModelNeed, now: Moment) -> Bool {
  need.stage is not (:canceled | :canceled_on_the_day(_, _))
    and model.today(now) <= need.request.day
}

fn Street.check_screens(self, model: Model) {
  needs = model.needs
    .filter(it => is_wanted(model, it, @now) or model.shows_undo(it, @now))
    .sorted_by(it => model.due(it.request))
  upcoming = board.upcoming(backend.fake_user("parent"), @db, @now, model.id)
  expect upcoming.postings.map(it => (it.number, it.progress, it.request, it.repeats))
    == needs.map(it => (it.number, progress_at(it.stage), it.request, it.repeat is not none))
  expect upcoming.repeats.map(it => (it.number, it.last_day))
    == model.going(@now).map(it => (it.number, it.last_day))
  for repeat in model.going(@now) { @check_calendar(model, repeat) }

  for friend in model.friends {
    shown = helping.overview(backend.fake_user(friend.id), @db, @now, model.id)
    expect shown.asks.map(it => it.number).sorted()
      == model.needs.filter(it => it.is_with(friend.id)).map(it => it.number)
    expect shown.is_resting == model.is_resting(friend)
    expect shown.allowance?.used == model.used(friend.id, model.today(@now))
    expect shown.promises.filter_map(it => (it.number, Text(try it.directions?.address)))
      == needs.filter(it => it.is_promised_by(friend.id)).map(it => (it.number, copy model.id))
  }
}

fn Street.check_calendar(self, model: Model, repeat: ModelRepeat) {
  shown = repeats.calendar(backend.fake_user("parent"), @db, @now, model.id, repeat.number)
  expect shown.days.map(it => it.date) == model.days(repeat).filter(it => model.today(@now) <= it)
  for day in shown.days {
    if model.need_on(repeat, day.date) is some(need) {
      expect day.stage == :started(progress_at(need.stage))
    } else if repeat.skipped.has(day.date) {
      expect day.stage == :skipped(@now < model.due(Request { ..repeat.request, day: day.date }))
    } else {
      expect day.stage is :planned
    }
  }
}

fn progress_at(stage: model.Stage) -> board.Progress {
  match stage {
    :waiting | :asking(_, _) => :searching
    :promised(name, _) => :covered(board.Helper { name, note: "" })
    :nobody_left => :nobody_left
    :canceled | :canceled_on_the_day(_, _) => :canceled
  }
}

// ## Playing

fn Street.play(edit self, event: Event) {
  @now += event.after.span
  var models = copy @models
  if not event.is_job_late {
    for edit model in models { @run_jobs(edit model) }
  }

  edit home = models[if event.is_next_door { 1 } else { 0 }]
  if @act(edit home, event.deed) { @settle(edit home) }
  for edit model in models { @run_jobs(edit model) }
  for model in models { @check_screens(model) }
  @models = models
}

// Plays each deed after the same pause.
fn Street.play_after(
  edit self,
  after: Pause,
  deeds: [Deed],
  is_job_late: Bool = false,
  is_next_door: Bool = false,
) {
  for deed in deeds { @play(Event { after, is_job_late, is_next_door, deed }) }
}

// Plays each deed after its own pause.
fn Street.play_timed(
  edit self,
  deeds: [(Pause, Deed)],
  is_job_late: Bool = false,
  is_next_door: Bool = false,
) {
  for (after, deed) in deeds { @play_after(after, [deed], is_job_late, is_next_door) }
}

// These give a circle three friends.
const opening_offers: List<Deed> = [
  :offer(:di, true, 0, :any_day),
  :offer(:bo, false, 1, :any_day),
  :offer(:cy, true, 1, :unless_away(2, 0)),
]
