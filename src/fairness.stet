// What the search's claims are written in. They let the prover show that every change keeps the two
// rules about new turns, however many searches it moves on.
part of state

// The need's turn, if it has one, is within its friend's offer and their limit.
spec fn State.is_fair(self, key: NeedKey) -> Bool {
  if @turns.row(key) is some(turn) {
    @is_welcome(key, turn)
      and @offers.row((key.0, turn.friend_id)) is some(offer)
      and @load((key.0, turn.friend_id, turn.month)) <= offer.monthly_limit
  }
}

spec fn State.promises_in(self, month: FriendsMonth) -> Int {
  @needs.rows_with(it => it.helper, month).size()
}

// A friend's promises and open turns in one month.
spec fn State.load(self, month: FriendsMonth) -> Int {
  @promises_in(month) + @turns.rows_with(it => it.friend, month).size()
}

// The friend is in the circle, has offered this, hasn't passed on it, and hasn't used up that
// month.
spec fn State.is_left_for(self, key: NeedKey, request: Request, id: Str) -> Bool {
  @memberships.row((key.0, id))?.standing == :friend
    and @offers.row((key.0, id)) is some(offer)
    and offer.covers(request.kind, request.day)
    and not @has_passed(key, id)
    and @promises_in((key.0, id, request.month())) < offer.monthly_limit
}

// If the family is told that nobody is left, then that's true, or else the help is already due.
pub spec fn State.is_honest(self, key: NeedKey, now: Moment) -> Bool {
  if @needs.row(key) is some(need) and need.status is :nobody_left {
    need.due_at <= now or every id: Text { not @is_left_for(key, need.request, id) }
  }
}

spec fn State.has_only_honest_ends_since(self, earlier: State, now: Moment) -> Bool {
  every key: NeedKey {
    @needs.row(key) == earlier.needs.row(key) or @is_honest(key, now)
  }
}

pub spec fn State.has_passed(self, key: NeedKey, friend_id: Str) -> Bool {
  @passes.row((key.0, key.1, friend_id)) is not none
}

spec fn State.has_only_fair_turns_since(self, earlier: State) -> Bool {
  every key: NeedKey { @turns.row(key) == earlier.turns.row(key) or @is_fair(key) }
}

spec fn State.has_no_new_turns_since(self, earlier: State) -> Bool {
  every key: NeedKey {
    @turns.row(key) == earlier.turns.row(key) or @turns.row(key) is none
  }
}

spec fn State.has_no_new_ends_since(self, earlier: State) -> Bool {
  every key: NeedKey {
    @needs.row(key) == earlier.needs.row(key) or @needs.row(key)?.status is not some(:nobody_left)
  }
}
