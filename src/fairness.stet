// What the search's claims are written in. They let the prover show that every change keeps the two
// rules about new turns, however many searches it moves on.
part of state

// The need's turn, if it has one, is within its friend's offer and their limit.
spec fn State.is_fair(self, key: NeedKey) -> Bool {
  if @turns.row(key) is some(turn) {
    @is_welcome(key, turn)
      and @offers.row((key.0, turn.friend_id)) is some(offer)
      and @load((key.0, turn.friend_id, turn.month)) <= offer.monthly_limit
  }
}

// A friend's promises and open turns in one month.
spec fn State.load(self, month: FriendsMonth) -> Int {
  @needs.rows_with(it => it.helper, month).size() + @turns.rows_with(it => it.friend, month).size()
}

pub spec fn State.has_passed(self, key: NeedKey, friend_id: Str) -> Bool {
  @passes.row((key.0, key.1, friend_id)) is not none
}

spec fn State.has_only_fair_turns_since(self, earlier: State) -> Bool {
  every key: NeedKey { @turns.row(key) == earlier.turns.row(key) or @is_fair(key) }
}

spec fn State.has_no_new_turns_since(self, earlier: State) -> Bool {
  every key: NeedKey {
    @turns.row(key) == earlier.turns.row(key) or @turns.row(key) is none
  }
}
