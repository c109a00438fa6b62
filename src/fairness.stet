// What the search's claims are written in. They let the prover show that every change keeps the
// rules about turns and searches, however many it moves on. Keep them in terms of the saved rows,
// and don't call the search's helpers here, since a slip in one would then be in its claim too.
part of state

// The need's turn, if it has one, is within its friend's offer and their limit, and they aren't
// resting.
spec fn State.is_fair(self, key: NeedKey) -> Bool {
  if @turns.row(key) is some(turn) {
    @is_welcome(key, turn)
      and not @is_at_rest(key.0, turn.friend_id)
      and @offers.row((key.0, turn.friend_id)) is some(offer)
      and @load((key.0, turn.friend_id, turn.month)) <= offer.monthly_limit
  }
}

spec fn State.promises_in(self, month: FriendsMonth) -> Int {
  @needs.rows_with(it => it.helper, month).size()
}

// A friend's promises and open turns in one month.
spec fn State.load(self, month: FriendsMonth) -> Int {
  @promises_in(month) + @turns.rows_with(it => it.friend, month).size()
}

// The limits are counted by two indexes, so this says which rows those have.
pub fn loads_count_the_right_rows(db: State, month: FriendsMonth, key: NeedKey) -> Bool {
  claim result

  promised = db.needs.all_with_key(it => it.helper, month).keys()
  asked = db.turns.all_with_key(it => it.friend, month).keys()
  is_promised = db.needs.get(key) is some(need)
    and need.counted_promise() is some(promise)
    and month == (key.0, promise.friend_id, need.request.month())
  is_asked = db.turns.get(key) is some(turn) and month == (key.0, turn.friend_id, turn.month)
  promised.has(key) == is_promised and asked.has(key) == is_asked
}

// The friend is in the circle and isn't resting, has offered this, hasn't passed on it or let their
// turn run out, and hasn't used up that month.
spec fn State.is_left_for(self, key: NeedKey, need: Need, id: Str) -> Bool {
  @memberships.row((key.0, id))?.standing == :friend
    and @offers.row((key.0, id)) is some(offer)
    and offer.covers(need.request.kind, need.request.day)
    and not @has_passed(key, id)
    and not @has_passed_on_all(key.0, need, id)
    and not @has_lapsed(key, id)
    and not @is_at_rest(key.0, id)
    and @promises_in((key.0, id, need.request.month())) < offer.monthly_limit
}

// If the family is told that nobody is left, then that's true, or else the help is already due.
pub spec fn State.is_honest(self, key: NeedKey, now: Moment) -> Bool {
  if @needs.row(key) is some(need) and need.status is :nobody_left {
    need.due_at <= now or every id: Text { not @is_left_for(key, need, id) }
  }
}

spec fn State.is_waiting_on(self, key: NeedKey, friend_id: Str, now: Moment) -> Bool {
  @needs.row(key)?.status is some(:searching)
    and @turns.row(key) is some(turn)
    and turn.friend_id == friend_id
    and now < turn.ends_at
}

pub spec fn State.has_passed(self, key: NeedKey, friend_id: Str) -> Bool {
  @passes.row((key.0, key.1, friend_id)) is not none
}

// The need is a day of a repeat, and the friend has pressed "Pass on all of these" on that.
pub spec fn State.has_passed_on_all(self, circle_id: Str, need: Need, friend_id: Str) -> Bool {
  need.repeat is some(number) and @repeat_passes.row((circle_id, number, friend_id)) is not none
}

// The friend's turn has run out since the family last looked again.
spec fn State.has_lapsed(self, key: NeedKey, friend_id: Str) -> Bool {
  @lapses.row((key.0, key.1, friend_id)) is not none
}

spec fn State.is_at_rest(self, circle_id: Str, friend_id: Str) -> Bool {
  @silences.row((circle_id, friend_id)) is some(silence) and silence.dates.size >= 3
}

pub spec fn State.has_no_silent_dates(self, circle_id: Str, friend_id: Str) -> Bool {
  if @silences.row((circle_id, friend_id)) is some(silence) { silence.dates.is_empty() }
}

// ## Who is next

// The friend could be given a turn now, since their other turns leave them an opening.
spec fn State.is_eligible(self, key: NeedKey, need: Need, id: Str) -> Bool {
  @is_left_for(key, need, id)
    and @offers.row((key.0, id)) is some(offer)
    and @load((key.0, id, need.request.month())) < offer.monthly_limit
}

// When the friend counts as having helped with this need, if they've said yes to it.
spec fn State.helped_at(self, key: NeedKey, id: Str, now: Moment) -> Moment? {
  need = try @needs.row(key)
  promise = try need.counted_promise()
  if promise.friend_id != id { return none }
  if need.due_at <= now { need.due_at } else { promise.made_at }
}

// Whenever `id` has helped this circle, `other` has helped it then or since.
spec fn State.helped_as_long_ago(self, circle_id: Str, id: Str, other: Str, now: Moment) -> Bool {
  every number: Int {
    if @helped_at((circle_id, number), id, now) is some(ours) {
      any later: Int {
        @helped_at((circle_id, later), other, now) is some(theirs) and ours <= theirs
      }
    }
  }
}

spec fn State.is_next(self, key: NeedKey, need: Need, id: Str, now: Moment) -> Bool {
  every other: Text {
    if @is_eligible(key, need, other) { @helped_as_long_ago(key.0, id, other, now) }
  }
}

// The need's turn, if it has one, is with the eligible friend who helped longest ago.
spec fn State.is_in_order(self, key: NeedKey, now: Moment) -> Bool {
  if @turns.row(key) is some(turn) and @needs.row(key) is some(need) {
    @is_next(key, need, turn.friend_id, now)
  }
}

// ## Moving on

// An open search is with a friend, unless all who are left have their openings held by other turns.
spec fn State.is_moving(self, key: NeedKey) -> Bool {
  if @needs.row(key) is some(need) and need.status is :searching and @turns.row(key) is none {
    @is_held_up(key, need)
  }
}

spec fn State.is_held_up(self, key: NeedKey, need: Need) -> Bool {
  (any id: Text { @is_left_for(key, need, id) })
    and every id: Text { not @is_eligible(key, need, id) }
}

// ## What a change may do

spec fn State.has_only_honest_ends_since(self, earlier: State, now: Moment) -> Bool {
  every key: NeedKey {
    @needs.row(key) == earlier.needs.row(key) or @is_honest(key, now)
  }
}

spec fn State.has_only_fair_turns_since(self, earlier: State) -> Bool {
  every key: NeedKey { @turns.row(key) == earlier.turns.row(key) or @is_fair(key) }
}

spec fn State.has_no_new_turns_since(self, earlier: State) -> Bool {
  every key: NeedKey {
    @turns.row(key) == earlier.turns.row(key) or @turns.row(key) is none
  }
}

spec fn State.has_no_new_ends_since(self, earlier: State) -> Bool {
  every key: NeedKey {
    @needs.row(key) == earlier.needs.row(key) or @needs.row(key)?.status is not some(:nobody_left)
  }
}

spec fn State.has_only_turns_in_order_since(self, earlier: State, now: Moment) -> Bool {
  every key: NeedKey {
    @turns.row(key) == earlier.turns.row(key) or @is_in_order(key, now)
  }
}

// No need has changed, except that a search may have ended with nobody left.
spec fn State.has_only_ended_searches_since(self, earlier: State) -> Bool {
  every key: NeedKey {
    @needs.row(key) == earlier.needs.row(key)
      or (earlier.needs.row(key) is some(was)
        and was.status is :searching
        and @needs.row(key) == Need { ..was, status: :nobody_left })
  }
}

// If the search's turn had run out in `earlier`, then that's on record.
spec fn State.has_noted_lapse_since(self, earlier: State, key: NeedKey, now: Moment) -> Bool {
  if earlier.needs.row(key)?.status is some(:searching) and earlier.turns.row(key) is some(turn) {
    now < turn.ends_at or @has_lapsed(key, turn.friend_id)
  }
}

spec fn State.spares_other_circles_since(self, earlier: State, circle_id: Str) -> Bool {
  every key: NeedKey {
    key.0 == circle_id
      or (@needs.row(key) == earlier.needs.row(key) and @turns.row(key) == earlier.turns.row(key))
  }
}

spec fn State.keeps_lapses_of(self, earlier: State) -> Bool {
  every key: (Text, Int, Text) {
    earlier.lapses.row(key) is none or @lapses.row(key) is not none
  }
}

spec fn State.has_only_true_lapses_since(self, earlier: State, now: Moment) -> Bool {
  every key: (Text, Int, Text) {
    @lapses.row(key) == earlier.lapses.row(key)
      or (earlier.turns.row((key.0, key.1)) is some(turn)
        and turn.friend_id == key.2
        and turn.ends_at <= now)
  }
}

// No rest has ended, and nothing has been counted against a friend who has only just answered.
spec fn State.keeps_silences_of(self, earlier: State, now: Moment) -> Bool {
  every key: (Text, Text) {
    if earlier.silences.row(key) is some(was) and (was.dates.size >= 3 or now <= was.heard_at) {
      @silences.row(key) == was
    }
  }
}
