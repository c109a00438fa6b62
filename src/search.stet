// Takes each need to one friend at a time.
part of state

// Brings all of a circle's searches up to date. Every change that could affect one ends with this,
// since an answer to one request can free a friend for another. `just_asked` has the searches that
// the caller has just started. They're about to see those, so they need no email if one ends.
fn State.advance_searches(edit self, edit tx: Tx, circle_id: Str, just_asked: [Int] = []) {
  claim @has_only_fair_turns_since(old self)
  claim @has_only_honest_ends_since(old self, tx.now)
  claim @has_only_turns_in_order_since(old self, tx.now)
  claim @has_only_ended_searches_since(old self)
  claim @spares_other_circles_since(old self, circle_id)
  claim identical(@passes, (old self).passes) and @keeps_lapses_of(old self)
  claim @has_only_true_lapses_since(old self, tx.now)
  claim @keeps_silences_of(old self, tx.now)
  claim every key: NeedKey {
    if key.0 == circle_id { @is_moving(key) }
  }

  claim every number: Int {
    @has_noted_lapse_since(old self, (circle_id, number), tx.now)
  }

  soonest_first = @needs.all_by(it => it.searching).under(circle_id).keys()
  prove every number: Int {
    if @needs.row((circle_id, number))?.status is some(:searching) {
      soonest_first.has((circle_id, number))
    }
  }

  prove every key in soonest_first { key.0 == circle_id }

  // Going backward lets a friend who has lowered their limit keep the most urgent of their turns.
  for at, key in reverse soonest_first {
    invariant @has_no_new_turns_since(old self)
    invariant @keeps_lapses_of(old self)
    invariant @has_only_true_lapses_since(old self, tx.now)
    invariant @keeps_silences_of(old self, tx.now)
    invariant @spares_other_circles_since(old self, circle_id)
    invariant every any_key: NeedKey {
      @turns.row(any_key) == (old self).turns.row(any_key)
        or @has_noted_lapse_since(old self, any_key, tx.now)
    }

    invariant every later in soonest_first[at..] { @has_noted_lapse_since(old self, later, tx.now) }

    @review_turn(edit tx, key)
  }

  for done, key in soonest_first {
    invariant @has_only_ended_searches_since(old self)
    invariant @spares_other_circles_since(old self, circle_id)
    invariant every earlier in soonest_first[..done] { @is_moving(earlier) }
    invariant @has_only_fair_turns_since(old self)
    invariant @has_only_honest_ends_since(old self, tx.now)
    invariant @has_only_turns_in_order_since(old self, tx.now)

    @ask_next_friend(edit tx, key, just_asked.has(key.1))
  }
}

// Ends a turn that has run out or been canceled, or whose friend has left or no longer offers it.
fn State.review_turn(edit self, edit tx: Tx, key: NeedKey) {
  turn = @turns.get(key) else return
  if turn.ends_at <= tx.now {
    @lapses.put((key.0, key.1, turn.friend_id), turn.ends_at)
    @turns.remove(key)
    @count_silence(edit tx, key.0, turn)
  } else if not @is_welcome(key, turn) or @has_too_many_turns(key.0, turn, tx.now) {
    @turns.remove(key)
  }
}

fn State.record_pass(edit self, key: NeedKey, friend_id: Str, now: Moment) {
  @passes.put((key.0, key.1, friend_id), now)
  @turns.remove(key)
}

fn State.ask_next_friend(edit self, edit tx: Tx, key: NeedKey, is_just_asked: Bool) {
  claim @has_only_fair_turns_since(old self)
  claim every other: NeedKey {
    if (old self).is_fair(other) { @is_fair(other) }
  }

  claim @has_only_honest_ends_since(old self, tx.now)
  claim @has_only_turns_in_order_since(old self, tx.now)
  claim every other: NeedKey {
    if (old self).is_in_order(other, tx.now) { @is_in_order(other, tx.now) }
  }

  claim every month: FriendsMonth { @promises_in(month) == (old self).promises_in(month) }
  claim @has_only_ended_searches_since(old self)
  claim @spares_other_circles_since(old self, key.0)
  claim @is_moving(key)
  claim every other: NeedKey {
    if (old self).is_moving(other) { @is_moving(other) }
  }

  need = @needs.get(key) else return
  if need.status is not :searching or @turns.has(key) { return }
  if need.due_at <= tx.now { return @give_up(edit tx, key, need, is_just_asked) }

  (circle_id, month) = (key.0, need.request.month())
  willing = @willing_friends(key, need)
  if @first_free_friend(circle_id, willing, month, tx.now) is some(friend_id) {
    prove @is_next(key, need, friend_id, tx.now)
    ends_at = schedule.turn_end(@circle(circle_id), tx.now, need.due_at)
    @give_turn(edit tx, key, Turn { friend_id, month, ends_at })
    prove @is_in_order(key, tx.now)
  } else if willing.all(id => @is_fully_booked(circle_id, id, month)) {
    // Otherwise someone's last opening is held by another turn, so this waits for their answer.
    @give_up(edit tx, key, need, is_just_asked)
  }
}

fn State.give_turn(edit self, edit tx: Tx, key: NeedKey, turn: Turn) {
  claim every month: FriendsMonth {
    @load(month)
      <= (old self).load(month) + if month == (key.0, turn.friend_id, turn.month) { 1 } else { 0 }
  }

  @turns.insert(key, turn)
  @tell(edit tx, turn.friend_id, key.0, :need(key.1, :your_turn))
}

fn State.give_up(edit self, edit tx: Tx, key: NeedKey, need: Need, is_just_asked: Bool) {
  proved require @needs.row(key) == need and need.status is :searching
  claim every month: FriendsMonth { @load(month) <= (old self).load(month) }
  claim every month: FriendsMonth { @promises_in(month) == (old self).promises_in(month) }

  @needs.put(key, Need { ..need, status: :nobody_left })
  @tell_family(edit tx, key.0, :need(key.1, :nobody_left), is_on_callers_screen: is_just_asked)
}

fn State.willing_friends(self, key: NeedKey, need: Need) -> List<Text> {
  claim every id in result { @is_willing(key, need, id) }
  claim every id: Text {
    if @is_left_for(key, need, id) { result.has(id) }
  }

  offer_keys = @offers.all().under(key.0).keys()
  friend_ids = offer_keys.map(it => it.1)
  prove every id: Text {
    if @offers.row((key.0, id)) is not none { offer_keys.has((key.0, id)) }
  }

  friend_ids.filter(id => @is_willing(key, need, id))
}

fn State.is_willing(self, key: NeedKey, need: Need, friend_id: Str) -> Bool {
  (circle_id, number) = key
  @standing(circle_id, friend_id) == :friend
    and @offer(circle_id, friend_id).covers(need.request.kind, need.request.day)
    and not @passes.has((circle_id, number, friend_id))
    and not (need.repeat is some(repeat) and @repeat_passes.has((circle_id, repeat, friend_id)))
    and not @lapses.has((circle_id, number, friend_id))
    and not @is_resting(circle_id, friend_id)
}

fn State.first_free_friend(
  self,
  circle_id: Str,
  willing: [Text],
  month: time.Date,
  now: Moment,
) -> Text? {
  claim if result is some(id) {
    willing.has(id) and @load((circle_id, id, month)) < @offer(circle_id, id).monthly_limit
  }

  claim every other in willing {
    if @load((circle_id, other, month)) < @offer(circle_id, other).monthly_limit {
      result is some(id) and @helped_as_long_ago(circle_id, id, other, now)
    }
  }

  free = willing.filter(id => @has_opening(circle_id, id, month))
  line.first_in_line(free.map(id => @candidate(circle_id, id, now)))?.id
}

fn State.candidate(self, circle_id: Str, id: Str, now: Moment) -> Candidate {
  Candidate {
    id,
    last_helped: @last_helped(circle_id, id, now),
    open_turns: @turns.all_by(it => it.friend).under((circle_id, id)).count(),
    joined_at: @memberships.get((circle_id, id))?.since else panic("only members are willing"),
  }
}

fn State.last_helped(self, circle_id: Str, friend_id: Str, now: Moment) -> Moment? {
  claim every number: Int {
    if @helped_at((circle_id, number), friend_id, now) is some(helped) {
      result is some(latest) and helped <= latest
    }
  }

  claim if result is not none {
    any number: Int { @helped_at((circle_id, number), friend_id, now) == result }
  }

  counted = @needs.all_by(it => it.helper).under((circle_id, friend_id)).values()
  prove every number: Int {
    if @helped_at((circle_id, number), friend_id, now) is not none {
      @needs.row((circle_id, number)) is some(need) and counted.has(need)
    }
  }

  prove every need in counted {
    any number: Int {
      @needs.row((circle_id, number)) == need and need.counted_promise()?.friend_id == friend_id
    }
  }

  times = counted.filter_map(
    need => line.counts_from(try need.counted_promise()?.made_at, need.due_at, now)
  )
  prove every need in counted {
    if need.counted_promise() is some(promise) {
      times.has(line.counts_from(promise.made_at, need.due_at, now))
    }
  }

  times.max()
}

// ## Monthly limits

fn State.promise_count(self, circle_id: Str, friend_id: Str, month: time.Date) -> Int {
  @needs.count_by(it => it.helper, (circle_id, friend_id, month))
}

// A turn holds an opening too, so that a friend can say yes to everything that they're shown.
fn State.has_opening(self, circle_id: Str, friend_id: Str, month: time.Date) -> Bool {
  asked = @turns.count_by(it => it.friend, (circle_id, friend_id, month))
  @promise_count(circle_id, friend_id, month) + asked < @offer(circle_id, friend_id).monthly_limit
}

// This leaves out any turn that's about to end anyway, so that it doesn't cost the friend another.
fn State.has_too_many_turns(self, circle_id: Str, turn: Turn, now: Moment) -> Bool {
  Turn { friend_id, month, .. } = turn
  theirs = @turns.all_with_key(it => it.friend, (circle_id, friend_id, month)).to_list()
  asked = theirs.count(((key, other)) => now < other.ends_at and @is_welcome(key, other))
  @promise_count(circle_id, friend_id, month) + asked > @offer(circle_id, friend_id).monthly_limit
}

fn State.is_fully_booked(self, circle_id: Str, friend_id: Str, month: time.Date) -> Bool {
  @promise_count(circle_id, friend_id, month) >= @offer(circle_id, friend_id).monthly_limit
}

// ## The clock

// Moves a search on when a turn runs out, and ends it when the help is due.
pub fn add_search_timers(edit router: backend.Router) {
  router.background(() => jobs.when_due(database, db => db.turns.times(it => it.ends), time_is_up))
  router.background(
    () => jobs.when_due(database, db => db.needs.times(it => it.search_ends), time_is_up)
  )
}

fn time_is_up(edit db: State, edit tx: Tx, key: NeedKey) {
  claim db.has_noted_lapse_since(old db, key, tx.now) and db.is_moving(key)
  claim db.is_discreet_since(old db)
  claim before State.tell(_, _, _, _, subject) { subject.is_search_news() }

  db.advance_searches(edit tx, key.0)
}
