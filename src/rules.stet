// The rules that state.stet holds every change to. Each compares the data before a change with the
// data after it. `actor` is the user who made the change, or "" for a background job. They're in
// the same order as in `State.rules`.
part of state

// ## Who may do what

fn only_family_changes_circles(before: State, after: State, actor: Str) -> Bool {
  own_circles = after.circles.all_changes(before.circles, (id, old_circle, _) => {
    old_circle is none or before.standing(id, actor) == :family
  })

  own_circles
    and after.homes.all_changes(before.homes, (id, _, _) => before.standing(id, actor) == :family)
}

// Anyone may found a new circle, ask to join one, or leave.
fn only_family_lets_people_in(before: State, after: State, actor: Str) -> Bool {
  after.memberships.all_changes(before.memberships, (key, _, membership) => {
    (circle_id, user_id) = key
    needs_no_permission = match membership?.standing {
      none | some(:waiting) => true
      some(:friend) => false
      some(:family) => not before.circles.has(circle_id)
    }

    before.standing(circle_id, actor) == :family or (user_id == actor and needs_no_permission)
  })
}

// An offer also goes when its friend leaves the circle.
fn only_friend_sets_offer(before: State, after: State, actor: Str) -> Bool {
  after.offers.all_changes(before.offers, (key, _, offer) => {
    (circle_id, friend_id) = key
    standing = after.standing(circle_id, friend_id)
    if offer is none { standing is none } else { friend_id == actor and standing == :friend }
  })
}

fn only_family_asks_or_cancels(before: State, after: State, actor: Str) -> Bool {
  after.needs.all_changes(before.needs, (key, old_need, need) => {
    is_just_progress = old_need is some(was)
      and need is some(now)
      and was.status is not :canceled(_)
      and now.status is not :canceled(_)
    is_asked_already = old_need is none
      and need is some(new)
      and new.status is not :canceled(_)
      and new.repeat is some(repeat_number)
      and before.days.get((key.0, repeat_number, new.request.day)) is some(:planned(_))
    is_just_progress or is_asked_already or before.standing(key.0, actor) == :family
  })
}

fn requests_stay_as_asked(before: State, after: State) -> Bool {
  after.needs.all_changes(before.needs, (_, old_need, need) => {
    (some(was), some(now)) = (old_need, need) else return true
    now.request == was.request and now.due_at == was.due_at and now.repeat == was.repeat
  })
}

// ## Undo

// Only the family can end one early, as by using it.
fn undos_last_their_hour(before: State, after: State, actor: Str, now: Moment) -> Bool {
  after.undos.all_changes(before.undos, (key, old_undo, new_undo) => {
    undo = new_undo
      else return before.standing(key.0, actor) == :family
        or (old_undo is some(was) and was.ends_at <= now)

    before.needs.get(key) is some(need)
      and need.status is not :canceled(_)
      and after.needs.get(key)?.status is some(:canceled(_))
      and undo.ends_at == min(now + 1h, need.due_at)
      and undo.count_before_cancel == before.promise_count_that_month(key.0, need)
      and undo.numbers_before_run == before.numbers_before_run(key.0, need, now)
  })
}

// How many promises the friend who said yes to this need has in its month.
fn State.promise_count_that_month(self, circle_id: Str, need: Need) -> Int {
  helper = need.yes()?.friend_id else return 0
  @needs.count_by(it => it.helper, (circle_id, helper, need.request.month()))
}

fn is_brought_back(old_need: Need?, need: Need?) -> Bool {
  old_need?.status is some(:canceled(_)) and need?.status is not (none | some(:canceled(_)))
}

fn cancels_are_undone_in_time(before: State, after: State, actor: Str, now: Moment) -> Bool {
  after.needs.all_changes(before.needs, (key, old_need, need) => {
    if not is_brought_back(old_need, need) { return true }
    undo = before.undos.get(key) else return false
    before.standing(key.0, actor) == :family and now < undo.ends_at and not after.undos.has(key)
  })
}

// A friend whose promise doesn't come back is never asked that request again.
fn undos_bring_back_promises(before: State, after: State) -> Bool {
  after.needs.all_changes(before.needs, (key, old_need, need) => {
    if not is_brought_back(old_need, need) { return true }
    (some(was), some(undo)) = (old_need, before.undos.get(key)) else return false
    made = was.yes() else return true
    most = max(undo.count_before_cancel, before.offer(key.0, made.friend_id).monthly_limit)
    has_room = made.still_counts
      or before.promise_count_that_month(key.0, was) < most
      or before.promise_numbers_that_month(key.0, was)
        .all(number => undo.numbers_before_run.has(number))
    is_held_to_it = has_room and before.has_stayed(key.0, made)
    kept = need?.promise()
      else return not is_held_to_it and after.passes.has((key.0, key.1, made.friend_id))

    is_held_to_it and kept == Promise { ..made, remind_at: kept.remind_at, still_counts: false }
  })
}

// A cancel frees an opening, which a turn may be holding by the time of the Undo.
fn turns_follow_undos(before: State, after: State) -> Bool {
  after.needs.all_changes(before.needs, (key, old_need, need) => {
    if not is_brought_back(old_need, need) { return true }
    helper = need?.promise()?.friend_id else return true
    turns = after.turns.all_by(it => it.friend).under((key.0, helper)).values()
    turns.all(turn => after.is_within_limit(key.0, turn))
  })
}

// ## Repeats

// Only its last day can move, until it's stopped.
fn repeats_stay_as_written(before: State, after: State, actor: Str) -> Bool {
  after.repeats.all_changes(before.repeats, (key, old_repeat, repeat) => {
    is_kept = match (old_repeat, repeat) {
      (none, _) => true
      (some(_), none) => not after.circles.has(key.0)
      (some(was), some(now)) => not was.is_stopped
        and now == Repeat { ..was, last_day: now.last_day, is_stopped: now.is_stopped }
    }

    is_kept and before.standing(key.0, actor) == :family
  })
}

fn ended_repeats_stay_ended(before: State, after: State, now: Moment) -> Bool {
  after.repeats.all_changes(before.repeats, (key, old_repeat, _) => {
    (some(was), some(circle)) = (old_repeat, after.circles.get(key.0)) else return true
    schedule.today(circle, now) <= was.last_day
  })
}

// The clock may only start a day whose time has come, and the family only has the repeat's own.
fn only_family_decides_days(before: State, after: State, actor: Str, now: Moment) -> Bool {
  after.days.all_changes(before.days, (key, old_day, day) => {
    is_on_time = old_day is some(was) and was.is_ready(now) and day is some(:started(_))
    is_own_day =
      day is none or (after.repeats.get((key.0, key.1)) is some(repeat) and repeat.falls_on(key.2))
    is_on_time or (is_own_day and before.standing(key.0, actor) == :family)
  })
}

// A day's row and its request name each other, and once it has started, that never changes.
fn days_get_one_request(before: State, after: State) -> Bool {
  are_days_kept = after.days.all_changes(before.days, (key, old_day, day) => match day {
    none =>
      not after.circles.has(key.0) or (old_day is some(:planned(_)) and after.is_past_end(key))
    some(_) if old_day is some(:started(_)) => false
    some(:started(number)) => after.is_request_for(key, number)
    some(_) => true
  })

  are_days_kept and after.needs.all_changes(before.needs, (key, old_need, need) => {
    (none, some(new)) = (old_need, need) else return true
    repeat_number = new.repeat else return true
    after.days.get((key.0, repeat_number, new.request.day)) == Day.started(key.1)
  })
}

// A new repeat has a row for each day that isn't due, and so does each stretch that's added later.
fn no_day_is_missed(before: State, after: State, now: Moment) -> Bool {
  after.repeats.all_changes(before.repeats, (key, old_repeat, new_repeat) => {
    (some(repeat), some(circle)) = (new_repeat, after.circles.get(key.0)) else return true
    if old_repeat is some(was) and repeat.last_day <= was.last_day { return true }
    from = old_repeat?.last_day else schedule.today(circle, now)
    dates_ahead(circle, repeat, from, now).all(date => after.days.has((key.0, key.1, date)))
  })
}

fn days_past_the_end_are_off(before: State, after: State) -> Bool {
  after.repeats.all_changes(before.repeats, (key, old_repeat, new_repeat) => {
    (some(was), some(repeat)) = (old_repeat, new_repeat) else return true
    was.last_day <= repeat.last_day or after.are_days_off_after(key, repeat.last_day)
  })
}

fn State.are_days_off_after(self, key: RepeatKey, last_day: time.Date) -> Bool {
  claim result == @has_nothing_after(key, last_day)

  @days.keys_in(:under(key)).all(day => day.2 <= last_day or @is_day_off_for_good(day))
}

// The day isn't going to start, or else its request is canceled with no Undo.
fn State.is_day_off_for_good(self, key: DayKey) -> Bool {
  match @days.get(key) {
    some(:planned(_)) => false
    some(:started(number)) =>
      @needs.get((key.0, number))?.status is some(:canceled(_)) and not @undos.has((key.0, number))
    some(:skipped) | none => true
  }
}

fn State.is_past_end(self, key: DayKey) -> Bool {
  @repeats.get((key.0, key.1)) is some(repeat) and repeat.last_day < key.2
}

fn State.is_request_for(self, key: DayKey, number: Int) -> Bool {
  (circle_id, repeat_number, date) = key
  @repeats.get((circle_id, repeat_number)) is some(repeat)
    and @needs.get((circle_id, number)) is some(need)
    and need.repeat == repeat_number
    and need.request == Request { ..repeat.request, day: date }
}

// ## Who is asked

fn new_turns_are_welcome(before: State, after: State) -> Bool {
  after.turns.all_changes(
    before.turns,
    (key, _, turn) => after.is_welcome(key, turn else return true),
  )
}

// The need is still open, and the friend is in the circle, has offered this, and hasn't passed on
// it or on all of its repeat, or let their turn run out since the family last looked again.
fn State.is_welcome(self, key: NeedKey, turn: Turn) -> Bool {
  (circle_id, number) = key
  need = @needs.get(key) else return false
  offer = @offers.get((circle_id, turn.friend_id)) else return false
  need.status is :searching
    and turn.month == need.request.month()
    and @standing(circle_id, turn.friend_id) == :friend
    and offer.covers(need.request.kind, need.request.day)
    and not @passes.has((circle_id, number, turn.friend_id))
    and not (need.repeat is some(repeat)
      and @repeat_passes.has((circle_id, repeat, turn.friend_id)))
    and not @lapses.has((circle_id, number, turn.friend_id))
}

fn new_turns_spare_the_resting(before: State, after: State) -> Bool {
  after.turns.all_changes(
    before.turns,
    (key, _, turn) => not after.is_resting(key.0, turn?.friend_id else return true),
  )
}

// A rest also goes when its friend leaves the circle.
fn rests_stand(before: State, after: State, actor: Str) -> Bool {
  after.silences.all_changes(before.silences, (key, _, _) => {
    (circle_id, friend_id) = key
    not before.is_resting(circle_id, friend_id)
      or after.is_resting(circle_id, friend_id)
      or friend_id == actor
      or after.standing(circle_id, friend_id) is none
  })
}

fn new_turns_are_within_limits(before: State, after: State) -> Bool {
  after.turns.all_changes(
    before.turns,
    (key, _, turn) => after.is_within_limit(key.0, turn else return true),
  )
}

// The friend could say yes to this and to all their other turns that month, and not be over.
fn State.is_within_limit(self, circle_id: Str, turn: Turn) -> Bool {
  offer = @offers.get((circle_id, turn.friend_id)) else return false
  promised = @needs.count_by(it => it.helper, (circle_id, turn.friend_id, turn.month))
  asked = @turns.count_by(it => it.friend, (circle_id, turn.friend_id, turn.month))
  promised + asked <= offer.monthly_limit
}

fn new_turns_are_in_order(before: State, after: State, now: Moment) -> Bool {
  after.turns.all_changes(before.turns, (key, _, turn) => {
    (some(given), some(need)) = (turn, after.needs.get(key)) else return true
    after.skips_nobody(key, need, given.friend_id, now)
  })
}

fn State.skips_nobody(self, key: NeedKey, need: Need, id: Str, now: Moment) -> Bool {
  // This borrows the search's helpers, so it's held to a definition that doesn't.
  claim result == @is_next(key, need, id, now)

  helped = @last_helped(key.0, id, now) else return true
  @willing_friends(key, need).all(other => {
    not @has_opening(key.0, other, need.request.month())
      or (@last_helped(key.0, other, now) is some(theirs) and helped <= theirs)
  })
}

fn turns_follow_offers(before: State, after: State) -> Bool {
  after.offers.all_changes(before.offers, (circle_and_friend, _, _) => {
    turns = after.turns.all_by(it => it.friend).under(circle_and_friend).to_list()
    turns.all(((key, turn)) => after.is_welcome(key, turn) and after.is_within_limit(key.0, turn))
  })
}

// ## Promises

// This covers canceled promises too, since Undo can bring one back.
fn yeses_are_in_turn(before: State, after: State, actor: Str, now: Moment) -> Bool {
  after.needs.all_changes(before.needs, (key, old_need, need) => {
    helper = need?.yes()?.friend_id else return true
    if old_need?.yes()?.friend_id == helper { return true }
    turn = before.turns.get(key) else return false
    helper == actor and turn.friend_id == actor and now < turn.ends_at
  })
}

fn promises_stand(before: State, after: State, actor: Str) -> Bool {
  after.needs.all_changes(before.needs, (key, old_need, need) => {
    helper = old_need?.promise()?.friend_id else return true
    need?.promise()?.friend_id == helper
      or helper == actor
      or before.standing(key.0, actor) == :family
  })
}

// Limits and the line are worked out from promises, so losing one would have its friend asked
// again.
fn given_help_stands(before: State, after: State, now: Moment) -> Bool {
  after.needs.all_changes(before.needs, (key, old_need, need) => {
    was = old_need else return true
    helper = was.promise()?.friend_id else return true
    now < was.due_at or need?.promise()?.friend_id == helper or not after.circles.has(key.0)
  })
}

// Help with no time may be given at any hour of its day. From then on it only stops counting if its
// friend backs out, leaves or is removed while the promise is still ahead. If it was canceled by
// then, that takes an Undo.
fn possible_help_counts(before: State, after: State, actor: Str, now: Moment) -> Bool {
  after.needs.all_changes(before.needs, (key, old_need, need) => {
    (some(was), some(circle)) = (old_need, after.circles.get(key.0)) else return true
    promise = was.counted_promise() else return true
    is_kept = need?.counted_promise() is some(kept)
      and kept.friend_id == promise.friend_id
      and kept.made_at == promise.made_at
    if is_kept { return true }
    if is_brought_back(old_need, need) { return not before.has_stayed(key.0, promise) }
    is_too_early = was.request.time is not none or schedule.today(circle, now) < was.request.day
    is_friend_out = promise.friend_id == actor or after.standing(key.0, promise.friend_id) is none
    was.is_promised_ahead(now) and (is_too_early or is_friend_out)
  })
}

// ## Passes, and turns that run out

fn passes_stand(before: State, after: State) -> Bool {
  after.passes.all_changes(
    before.passes,
    (key, _, pass) => pass is not none or not after.needs.has((key.0, key.1)),
  )
}

fn repeat_passes_stand(before: State, after: State, actor: Str) -> Bool {
  after.repeat_passes.all_changes(before.repeat_passes, (key, _, pass) => {
    if pass is none { not after.circles.has(key.0) } else { key.2 == actor }
  })
}

// A friend has either pressed Pass while it was their turn, or had their promise undone. That
// includes one that was canceled, once the search goes on without them.
fn passes_are_deliberate(before: State, after: State, actor: Str, now: Moment) -> Bool {
  after.passes.all_changes(before.passes, (key, _, pass) => {
    (circle_id, number, friend_id) = key
    is_pressed = friend_id == actor
      and before.turns.get((circle_id, number)) is some(turn)
      and turn.friend_id == actor
      and now < turn.ends_at
    was = before.needs.get((circle_id, number))
    pass is none
      or is_pressed
      or was?.promise()?.friend_id == friend_id
      or (was?.yes()?.friend_id == friend_id
        and is_brought_back(was, after.needs.get((circle_id, number))))
  })
}

// A turn that has run out can also end because the family has canceled, or closed the circle.
fn lapsed_turns_are_recorded(before: State, after: State, now: Moment) -> Bool {
  after.turns.all_changes(before.turns, (key, old_turn, _) => {
    turn = old_turn else return true
    now < turn.ends_at
      or before.needs.get(key)?.status is not some(:searching)
      or after.lapses.has((key.0, key.1, turn.friend_id))
      or after.is_canceled_or_erased(key)
  })
}

fn lapses_stand(before: State, after: State, actor: Str) -> Bool {
  after.lapses.all_changes(before.lapses, (key, _, lapse) => {
    (circle_id, number, _) = key
    is_looking_again = before.standing(circle_id, actor) == :family
      and before.needs.get((circle_id, number))?.status is some(:nobody_left)
    lapse is not none or is_looking_again or not after.needs.has((circle_id, number))
  })
}

fn broken_promises_are_passes(before: State, after: State) -> Bool {
  after.needs.all_changes(before.needs, (key, old_need, need) => {
    helper = old_need?.promise()?.friend_id else return true
    need?.promise()?.friend_id == helper
      or after.passes.has((key.0, key.1, helper))
      or after.is_canceled_or_erased(key)
  })
}

fn State.is_canceled_or_erased(self, key: NeedKey) -> Bool {
  @needs.get(key)?.status is none | some(:canceled(_))
}

// ## How a search goes on and ends

fn searches_end_honestly(before: State, after: State, now: Moment) -> Bool {
  after.needs.all_changes(before.needs, (key, _, need) => {
    ended = need else return true
    ended.status is not :nobody_left or ended.due_at <= now or after.has_nobody_left(key, ended)
  })
}

fn State.has_nobody_left(self, key: NeedKey, need: Need) -> Bool {
  claim result == every id: Text { not @is_left_for(key, need, id) }

  @willing_friends(key, need).all(id => @is_fully_booked(key.0, id, need.request.month()))
}

// This looks at each search that has just begun, or whose turn has just ended.
fn searches_go_on(before: State, after: State) -> Bool {
  after.needs.all_changes(before.needs, (key, _, _) => not after.is_stalled(key))
    and after.turns.all_changes(before.turns, (key, _, _) => not after.is_stalled(key))
}

fn State.is_stalled(self, key: NeedKey) -> Bool {
  claim result == not @is_moving(key)

  need = @needs.get(key) else return false
  if need.status is not :searching or @turns.has(key) { return false }
  @has_nobody_left(key, need)
    or @willing_friends(key, need).any(id => @has_opening(key.0, id, need.request.month()))
}
