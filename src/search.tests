// Plays generated histories, and checks every search after each step against the brief. The
// answers here come from plain scans, and share no code with the search or its rules.
//
// The Street in state.tests covers more features, but it only shows that the server and model.tests
// agree, and both follow the same steps from NOTES.md. This predicts no answer. It asks whether the
// server's is allowed, and whether a friend lost a turn that they still had room for, so it can
// catch a mistake that those two share. Its histories also have no set length.
import ../share/kinds { Kind }

type Pick = Int where 0 <= it <= 2

type Step =
  | offer(friend: Pick, also_cooks: Bool, limit: Pick)
  | post(is_meal: Bool, day: Pick)
  | accept(Pick)
  | pass(Pick)
  | back_out(Pick)
  | cancel(Pick)
  | look_again(Pick)
  | remove(Pick)
  | next_day

const friend_ids: List<Text> = ["bo", "cy", "di"]

type World {
  db: State,
  now: Moment,

  // Each request's number, with a friend who passed or backed out.
  refusals: List<(Int, Text)> = [],

  // The same for each turn that has run out since the family last looked again.
  lapses: List<(Int, Text)> = [],

  // Each date on which a friend's turn has run out since they last answered.
  silences: Set<(Text, time.Date)> = Set(),

  // The requests that were canceled on their own day, as they stood before that.
  canceled_on_the_day: List<Need> = [],
}

// It starts on March 30, so that requests fall in two months.
fn World.new() -> World {
  var db = State {}
  now = time.Date { year: 2027, month: 3, day: 30 }.start_of_day() + 12h
  db.circles.insert("c", Circle { name: "The Riveras", zone: "UTC", invitation: "code" })
  for id in friend_ids {
    db.memberships.insert(("c", id), Membership { standing: :friend, email: "", since: now })
    db.offers.insert(("c", id), Offer { kinds: [:yard] })
  }

  World { db, now }
}

fn as_friend(id: Str) -> Friend { Friend { circle_id: "c", id } }

fn World.play(edit self, step: Step) {
  var tx = saved_state.fake_tx("", @now)
  family = Family { circle_id: "c" }
  match step {
    :offer(friend, also_cooks, limit) => {
      // Someone who was removed has to be let in again before they can make an offer.
      @db.memberships.put(("c", friend_ids[friend]), Membership {
        standing: :friend,
        email: "",
        since: @now,
      })

      kinds: List<Kind> = if also_cooks { [:yard, :meal] } else { [:yard] }
      @db.set_offer(edit tx, as_friend(friend_ids[friend]), Offer {
        kinds,
        monthly_limit: Int(limit) + 1,
      })

      @note_answer(friend_ids[friend])
    }
    :post(is_meal, days_ahead) => {
      kind: Kind = if is_meal { :meal } else { :yard }
      day = time.date(@now + 24h * days_ahead)
      _ = @db.post(edit tx, family, Request { kind, title: "Help", details: "", day, time: none })
    }
    :accept(pick) => {
      (key, turn) = @db.turns.all().to_list().get(pick) else return
      @db.accept(edit tx, as_friend(turn.friend_id), key.1, "")
      @note_answer(turn.friend_id)
    }
    :pass(pick) => {
      (key, turn) = @db.turns.all().to_list().get(pick) else return
      @db.pass(edit tx, as_friend(turn.friend_id), key.1)
      @refusals.push((key.1, turn.friend_id))
      @note_answer(turn.friend_id)
    }
    :back_out(pick) => {
      number = @recent(pick)
      helper = @db.needs.get(("c", number))?.promise()?.friend_id else return
      @db.back_out(edit tx, as_friend(helper), number)
      @refusals.push((number, helper))
    }
    :cancel(pick) => {
      need = @db.needs.get(("c", @recent(pick))) else return
      @db.cancel(edit tx, family, @recent(pick))
      if need.request.day == time.date(@now) { @canceled_on_the_day.push(need) }
    }
    :look_again(pick) => {
      number = @recent(pick)
      had_ended = @db.needs.get(("c", number))?.status is some(:nobody_left)
      @db.look_again(edit tx, family, number)
      if had_ended { @lapses.retain(it => it.0 != number) }
    }
    :remove(friend) => {
      id = friend_ids[friend]
      for (key, need) in @db.needs.all().to_list() {
        if need.promise()?.friend_id == id { @refusals.push((key.1, id)) }
      }

      @db.remove_member(edit tx, "c", id)
    }
    :next_day => {
      for (key, turn) in @db.turns.all().to_list() {
        if @now < turn.ends_at { continue }
        @lapses.push((key.1, turn.friend_id))
        @silences.add((turn.friend_id, time.date(turn.ends_at)))
      }

      @db.advance_searches(edit tx, "c")
    }
  }
}

fn World.note_answer(edit self, id: Str) { @silences.retain(it => it.0 != id) }

fn World.recent(self, pick: Pick) -> Int { Int(@db.needs.size()) - pick }

fn World.promised_by(self, id: Str) -> List<Need> {
  needs = @db.needs.all().values() + @canceled_on_the_day
  needs.filter(it => it.status is :covered(promise) and promise.friend_id == id)
}

fn World.waiting_on(self, id: Str) -> List<Need> {
  theirs = @db.turns.all().to_list().filter(((_, turn)) => turn.friend_id == id)
  theirs.filter_map(((key, _)) => @db.needs.get(key))
}

fn count_in_month(needs: [Need], of: Need) -> Int {
  needs.count(it => it.request.day.month == of.request.day.month)
}

// How many more times the friend would say yes that month. It's 0 if they wouldn't to this need.
fn World.room_for(self, id: Str, number: Int, need: Need) -> Int {
  offer = @db.offers.get(("c", id)) else return 0
  if not offer.kinds.has(need.request.kind) or @refusals.has((number, id)) { return 0 }
  if @lapses.has((number, id)) { return 0 }
  Int(offer.monthly_limit) - count_in_month(@promised_by(id), need)
}

fn World.spare_room(self, id: Str, number: Int, need: Need) -> Int {
  @room_for(id, number, need) - count_in_month(@waiting_on(id), need)
}

fn World.latest_help(self, id: Str) -> Moment {
  var latest = Moment.epoch()
  for need in @promised_by(id) {
    if need.status is :covered(promise) { latest = max(latest, promise.made_at) }
    if need.due_at <= @now { latest = max(latest, need.due_at) }
  }

  latest
}

fn World.check_search(self, before: State, key: NeedKey, need: Need) {
  askable = friend_ids.filter(id => @silences.count(it => it.0 == id) < 3)
  free = askable.filter(id => @spare_room(id, key.1, need) > 0)
  has_hope = @now < need.due_at and askable.any(id => @room_for(id, key.1, need) > 0)
  if @db.turns.get(key) is some(turn) {
    expect need.status is :searching and @spare_room(turn.friend_id, key.1, need) >= 0
    if before.turns.get(key) != turn {
      expect askable.has(turn.friend_id)
      expect free.all(id => @latest_help(turn.friend_id) <= @latest_help(id))
    }
  } else if need.status is :searching {
    expect free.is_empty() and has_hope
  } else if need.status is :nobody_left and before.needs.get(key) != need {
    expect not has_hope
  }
}

// A friend who hasn't answered loses a turn only if the sooner ones that they keep leave no room.
fn World.check_lost_turn(self, before: State, key: NeedKey, need: Need) {
  turn = before.turns.get(key) else return
  if @db.turns.get(key) == turn or need.status is :covered(_) | :canceled(_) { return }
  kept = before.turns.all().to_list().filter(((other, theirs)) => {
    theirs.friend_id == turn.friend_id and @db.turns.get(other) == theirs
  })

  sooner =
    kept.filter_map(((other, _)) => @db.needs.get(other)).filter(it => it.due_at <= need.due_at)
  expect @room_for(turn.friend_id, key.1, need) <= count_in_month(sooner, need)
}

fn check_history(steps: [Step]) {
  var world = World()
  for step in steps {
    before = copy world.db
    world.now += if step is :next_day { 24h } else { 1s }
    world.play(step) catch refusal {
      is_full = before.needs.all().values().count(it => it.status is :searching) >= 100
      expect refusal.message == too_late or (is_full and refusal.message.contains("100 searches"))
    }

    for (key, need) in world.db.needs.all().to_list() {
      world.check_search(before, key, need)
      world.check_lost_turn(before, key, need)
    }
  }
}

test "every search is with the right friend, and ends only when nobody is left" (
  steps: List<Step>,
) {
  set_time_limit(5m)
  opening: List<Step> = [
    :post(false, 0), :accept(0), :post(false, 1), :post(false, 1), :post(false, 2),
  ]
  check_history(opening + steps)
}

// Histories seldom leave one friend with several turns of different kinds, so this starts there.
test "a new offer takes away only the turns that don't fit it" (
  asks: [(Bool, Pick); 3],
  also_cooks: Bool,
  limit: Pick,
) {
  only_bo: List<Step> = [:remove(1), :remove(2), :offer(0, true, 2)]
  posts = asks.map(((is_meal, day)) => Step.post(is_meal, day))
  check_history(only_bo + posts + [:offer(1, true, 2), :offer(0, also_cooks, limit)])
}
