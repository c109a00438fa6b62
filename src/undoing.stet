// Gives the family an hour to take back a Cancel.
part of state

const time_to_undo = 1h

fn State.offer_undo(edit self, key: NeedKey, need: Need, now: Moment) {
  if need.due_at <= now { return }
  held = need.promise().map(it => @promise_count(key.0, it.friend_id, need.request.month()))
  @undos.put(key, Undo {
    ends_at: min(now + time_to_undo, need.due_at),
    promises_held: held else 0,
    canceled_at: now,
    held_together: @held_before_cancels(key.0, need, now),
  })
}

// A cancel continues the run of its friend's latest one that can still be undone, unless they've
// taken on something else since. So one Undo doesn't make the next look like more than they had.
fn State.held_before_cancels(self, circle_id: Str, need: Need, now: Moment) -> List<Int> {
  // Cancel and the rule that checks it both call this.
  claim every number in @numbers_beside(circle_id, need) { result.has(number) }
  claim result == @numbers_beside(circle_id, need) or any key: NeedKey {
    key.0 == circle_id
      and @undos.row(key)?.held_together == result
      and @needs.row(key)?.yes()?.friend_id == need.yes()?.friend_id
  }

  held = @numbers_beside(circle_id, need)
  helper = need.yes()?.friend_id else return held
  runs = @undos.keys_in(:under(circle_id)).filter_map(key => {
    undo = try @undos.get(key)
    is_theirs = @needs.get(key)?.yes()?.friend_id == helper
    if is_theirs and now < undo.ends_at and undo.has_all(held) { undo } else { none }
  })

  runs.max_by(it => it.canceled_at)?.held_together else held
}

// The numbers of the promises that the friend who said yes to this need has in its month.
fn State.numbers_beside(self, circle_id: Str, need: Need) -> List<Int> {
  // Undo and the rule that checks it both call this.
  claim every number: Int {
    result.has(number)
      == (@needs.row((circle_id, number)) is some(other)
        and other.counted_promise() is some(promise)
        and promise.friend_id == need.yes()?.friend_id
        and other.request.month() == need.request.month())
  }

  helper = need.yes()?.friend_id else return []
  keys = @needs.all_with_key(it => it.helper, (circle_id, helper, need.request.month())).keys()
  numbers = keys.map(it => it.1)
  prove every number: Int { numbers.has(number) == keys.has((circle_id, number)) }
  numbers
}

pub fn State.undo_cancel(edit self, edit tx: Tx, family: Family, number: Int) {
  // It's the same request that comes back, and no other is added or brought back with it.
  claim if succeeds { not @is_dropped((family.circle_id, number)) }
  claim every other: NeedKey {
    @needs.row(other)?.request == (old self).needs.row(other)?.request
      and (other == (family.circle_id, number)
        or @is_dropped(other) == (old self).is_dropped(other))
  }

  // Within its hour, only the limit on searches can stop it.
  claim if (old self).needs.has((family.circle_id, number))
      and (old self).undos.row((family.circle_id, number)) is some(offered)
      and tx.now < offered.ends_at
      and (old self).search_count(family) < 100 {
    succeeds
  }

  key: NeedKey = (family.circle_id, number)
  need = @family_need(family, number)
  if need.status is not :canceled(_) { return }
  undo = @open_undo(family, number, tx.now)
    else fail calls.invalid("That can't be undone now. You can ask for it as a new request.")

  if need.yes() is some(promise) {
    has_stayed = @has_stayed(key.0, promise)
    month = need.request.month()
    has_taken_on_more = not promise.still_counts
      and @promise_count(key.0, promise.friend_id, month) >= undo.promises_held
      and not undo.has_all(@numbers_beside(key.0, need))

    // This leaves the friend's limit out of it, since a refusal mustn't depend on an offer.
    if not has_stayed or has_taken_on_more { @check_room_for_search(family) }

    // The cancel freed an opening, and if they've said yes again, that may have been their last.
    is_full = has_taken_on_more and @is_fully_booked(key.0, promise.friend_id, month)
    if has_stayed and not is_full {
      @restore_promise(edit tx, key, need, promise)
    } else {
      @release_promise(edit tx, key, need, promise.friend_id)
    }
  } else {
    @check_room_for_search(family)
    @needs.put(key, Need { ..need, status: :searching })
  }

  @undos.remove(key)
  @advance_searches(edit tx, family.circle_id, just_asked: [number])
}

// The friend has been in the circle ever since they said yes.
fn State.has_stayed(self, circle_id: Str, promise: Promise) -> Bool {
  @memberships.get((circle_id, promise.friend_id)) is some(membership)
    and membership.standing == :friend
    and membership.since <= promise.made_at
}

fn State.restore_promise(edit self, edit tx: Tx, key: NeedKey, need: Need, promise: Promise) {
  remind_at = if promise.remind_at is some(evening) and tx.now < evening { evening } else { none }
  restored = Promise { ..promise, remind_at, still_counts: false }
  @needs.put(key, Need { ..need, status: :covered(restored) })
  @tell(edit tx, promise.friend_id, key.0, :need(key.1, :back_on))
}

// An open board is only brought up to date by a change, so this is what takes the card off it.
pub fn add_undo_timer(edit router: backend.Router) {
  router.background(() => jobs.when_due(database, db => db.undos.times(it => it.ends), end_undo))
}

fn end_undo(edit db: State, edit tx: Tx, key: NeedKey) {
  if db.undos.get(key) is some(undo) and undo.ends_at <= tx.now { db.undos.remove(key) }
}
