// Gives the family an hour to take back a Cancel.
part of state

const time_to_undo = 1h

// ## What Cancel notes

fn State.offer_undo(edit self, key: NeedKey, need: Need, now: Moment) {
  if need.due_at <= now { return }
  count = need.promise().map(it => @promise_count(key.0, it.friend_id, need.request.month()))
  @undos.put(key, Undo {
    ends_at: min(now + time_to_undo, need.due_at),
    count_before_cancel: count else 0,
    canceled_at: now,
    numbers_before_run: @numbers_before_run(key.0, need, now),
  })
}

// A cancel continues the run of its friend's latest one that can still be undone, unless they've
// taken on something else since that run began. Otherwise it begins a run of its own.
fn State.numbers_before_run(self, circle_id: Str, need: Need, now: Moment) -> List<Int> {
  // Cancel and the rule that checks it both call this.
  claim every number in @promise_numbers_that_month(circle_id, need) { result.has(number) }
  claim result == @promise_numbers_that_month(circle_id, need) or any key: NeedKey {
    key.0 == circle_id
      and @undos.row(key)?.numbers_before_run == result
      and @needs.row(key)?.yes()?.friend_id == need.yes()?.friend_id
  }

  held = @promise_numbers_that_month(circle_id, need)
  helper = need.yes()?.friend_id else return held
  runs = @undos.keys_in(:under(circle_id)).filter_map(key => {
    undo = try @undos.get(key)
    is_theirs = @needs.get(key)?.yes()?.friend_id == helper
    if is_theirs and now < undo.ends_at and undo.had_all_before_run(held) { undo } else { none }
  })

  runs.max_by(it => it.canceled_at)?.numbers_before_run else held
}

// The numbers of the promises that the friend who said yes to this need has in its month.
fn State.promise_numbers_that_month(self, circle_id: Str, need: Need) -> List<Int> {
  // Undo and the rule that checks it both call this.
  claim every number: Int {
    result.has(number)
      == (@needs.row((circle_id, number)) is some(other)
        and other.counted_promise() is some(promise)
        and promise.friend_id == need.yes()?.friend_id
        and other.request.month() == need.request.month())
  }

  helper = need.yes()?.friend_id else return []
  keys = @needs.all_with_key(it => it.helper, (circle_id, helper, need.request.month())).keys()
  numbers = keys.map(it => it.1)
  prove every number: Int { numbers.has(number) == keys.has((circle_id, number)) }
  numbers
}

// ## Pressing Undo

pub fn State.undo_cancel(edit self, edit tx: Tx, family: Family, number: Int) {
  // It's the same request that comes back, and no other is added or brought back with it.
  claim if succeeds { not @is_canceled_or_erased((family.circle_id, number)) }
  claim every other: NeedKey {
    @needs.row(other)?.request == (old self).needs.row(other)?.request
      and (other == (family.circle_id, number)
        or @is_canceled_or_erased(other) == (old self).is_canceled_or_erased(other))
  }

  // Within its hour, only the limit on searches can stop it.
  claim if (old self).needs.has((family.circle_id, number))
      and (old self).undos.row((family.circle_id, number)) is some(offered)
      and tx.now < offered.ends_at
      and (old self).search_count(family) < 100 {
    succeeds
  }

  key: NeedKey = (family.circle_id, number)
  need = @family_need(family, number)
  if need.status is not :canceled(_) { return }
  undo = @open_undo(family, number, tx.now)
    else fail calls.invalid("That can't be undone now. You can ask for it as a new request.")

  // With 100 searches going, any Undo that might start another is refused. That comes before we
  // look at the friend's limit, since a refusal mustn't depend on an offer.
  comeback = @comeback(key.0, need, undo)
  if comeback is not :certain { @check_room_for_search(family) }

  if need.yes() is some(promise) {
    comes_back = match comeback {
      :certain => true
      :if_within_limit => not @is_fully_booked(key.0, promise.friend_id, need.request.month())
      :ruled_out => false
    }

    if comes_back {
      @restore_promise(edit tx, key, need, promise)
    } else {
      @release_promise(edit tx, key, need, promise.friend_id)
    }
  } else {
    @needs.put(key, Need { ..need, status: :searching })
  }

  @undos.remove(key)
  @advance_searches(edit tx, family.circle_id, just_asked: [number])
}

// Whether Undo brings a promise back, as far as that can be told without its friend's offer.
type Comeback = certain | if_within_limit | ruled_out

fn State.comeback(self, circle_id: Str, need: Need, undo: Undo) -> Comeback {
  promise = need.yes() else return :ruled_out
  if not @has_stayed(circle_id, promise) { return :ruled_out }
  if @is_no_more_than_they_had(circle_id, need, promise, undo) {
    :certain
  } else {
    :if_within_limit
  }
}

// A friend may have had more promises than their limit, since lowering it keeps them all. Undo can
// give those back, and neither of its notes would do for that alone:
// - The count lets a promise back if they've swapped another of theirs for a new one meanwhile.
// - The numbers let several cancels be undone in any order. Each cancel counts one fewer than the
//   last, so by the count alone, undoing the first would leave no room for the second.
fn State.is_no_more_than_they_had(
  self,
  circle_id: Str,
  need: Need,
  promise: Promise,
  undo: Undo,
) -> Bool {
  promise.still_counts
    or @promise_count(circle_id, promise.friend_id, need.request.month()) < undo.count_before_cancel
    or undo.had_all_before_run(@promise_numbers_that_month(circle_id, need))
}

// The friend has been in the circle ever since they said yes.
fn State.has_stayed(self, circle_id: Str, promise: Promise) -> Bool {
  @memberships.get((circle_id, promise.friend_id)) is some(membership)
    and membership.standing == :friend
    and membership.since <= promise.made_at
}

fn State.restore_promise(edit self, edit tx: Tx, key: NeedKey, need: Need, promise: Promise) {
  remind_at = if promise.remind_at is some(evening) and tx.now < evening { evening } else { none }
  restored = Promise { ..promise, remind_at, still_counts: false }
  @needs.put(key, Need { ..need, status: :covered(restored) })
  @tell(edit tx, promise.friend_id, key.0, :need(key.1, :back_on))
}

// ## The clock

// An open board is only brought up to date by a change, so this is what takes the card off it.
pub fn add_undo_timer(edit router: backend.Router) {
  router.background(() => jobs.when_due(database, db => db.undos.times(it => it.ends), end_undo))
}

fn end_undo(edit db: State, edit tx: Tx, key: NeedKey) {
  if db.undos.get(key) is some(undo) and undo.ends_at <= tx.now { db.undos.remove(key) }
}
