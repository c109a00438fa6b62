// What people do to a need, from posting it onward.
part of state

const too_late = "That time has already passed."
const too_far_off = "Choose a day within the next year."

// Each change goes through all of a circle's searches while other families' changes wait.
const max_searches = 100

// ## What the family does

pub fn State.post(edit self, edit tx: Tx, family: Family, request: Request) -> Int {
  due_at = schedule.due_at(@circle(family.circle_id), request)
  if due_at <= tx.now { fail calls.invalid(too_late, field: "day") }
  if is_too_far_off(due_at, tx.now) { fail calls.invalid(too_far_off, field: "day") }
  @check_room_for_search(family)
  number = @add_need(family.circle_id, Need { request, due_at, status: :searching })
  @advance_searches(edit tx, family.circle_id, just_asked: [number])
  number
}

fn is_too_far_off(due_at: Moment, now: Moment) -> Bool { due_at > now + 24h * 366 }

// Each circle counts its own, so the numbers say nothing of what else the server has saved.
fn State.add_need(edit self, circle_id: Str, take need: Need) -> Int {
  number = @needs.count_under(circle_id) + 1
  @needs.insert((circle_id, number), need)
  number
}

fn State.search_count(self, family: Family) -> Int {
  @needs.all_by(it => it.searching).under(family.circle_id).count()
}

fn State.check_room_for_search(self, family: Family) {
  if @search_count(family) >= max_searches {
    fail calls.invalid("You have {max_searches} searches going. Wait for an answer, or cancel one.")
  }
}

pub fn State.cancel(edit self, edit tx: Tx, family: Family, number: Int) {
  // Any other cancellation gives the friend their opening and their place in line back.
  claim if succeeds
      and (old self).needs.row((family.circle_id, number)) is some(was)
      and was.status is :covered(_) {
    today = schedule.today((old self).circle(family.circle_id), tx.now)
    (@needs.row((family.circle_id, number))?.counted_promise() is not none)
      == (was.request.time is none and was.request.day <= today)
  }

  // Every cancel of help that's still ahead can be undone.
  claim if succeeds
      and (old self).needs.row((family.circle_id, number)) is some(wanted)
      and wanted.status is not :canceled(_)
      and tx.now < wanted.due_at {
    @undos.row((family.circle_id, number)) is not none
  }

  need = @family_need(family, number)
  if need.status is :canceled(_) { return }
  if need.status is :covered(_) and need.due_at <= tx.now { fail calls.invalid(too_late) }
  @offer_undo((family.circle_id, number), need, tx.now)
  @call_off(edit tx, (family.circle_id, number), need)
  @advance_searches(edit tx, family.circle_id)
}

fn State.call_off(edit self, edit tx: Tx, key: NeedKey, need: Need) {
  claim @needs.differs_only_at((old self).needs, key)
  claim @needs.row(key) == need.canceled(schedule.today((old self).circle(key.0), tx.now))
  claim @turns.differs_only_at((old self).turns, key) and @turns.row(key) is none
  claim @keeps_lapses_of(old self) and @keeps_silences_of(old self, tx.now)

  @needs.put(key, need.canceled(schedule.today(@circle(key.0), tx.now)))
  @review_turn(edit tx, key)
  if need.promise() is some(promise) {
    @tell(edit tx, promise.friend_id, key.0, :need(key.1, :no_longer_needed))
  }
}

// A search that has ended never restarts by itself, since the family may have made other plans.
pub fn State.look_again(edit self, edit tx: Tx, family: Family, number: Int) {
  // Nobody is held back by a turn of theirs that ran out.
  claim if succeeds
      and (old self).needs.row((family.circle_id, number))?.status is some(:nobody_left)
      and (old self).turns.row((family.circle_id, number)) is none {
    every id: Text { not @has_lapsed((family.circle_id, number), id) }
  }

  need = @family_need(family, number)
  if need.status is not :nobody_left { return }
  if need.due_at <= tx.now { fail calls.invalid(too_late) }
  @check_room_for_search(family)
  @needs.put((family.circle_id, number), Need { ..need, status: :searching })
  _ = @lapses.remove_range(:under((family.circle_id, number)))
  @advance_searches(edit tx, family.circle_id, just_asked: [number])
}

pub fn State.thank(edit self, edit tx: Tx, family: Family, number: Int, thanks: Thanks) {
  need = @family_need(family, number)
  promise = need.promise() else fail calls.invalid("Nobody is down for that request.")
  if promise.thanks is not none { fail calls.invalid("Your family has thanked them already.") }
  @needs.put((family.circle_id, number), Need {
    ..need,
    status: :covered(Promise { ..promise, thanks }),
  })

  @tell(edit tx, promise.friend_id, family.circle_id, :need(number, :thanked))
}

// ## What a friend does

pub fn State.accept(edit self, edit tx: Tx, friend: Friend, number: Int, note: Note) {
  // The friend whose turn it is can always say yes.
  claim succeeds == (old self).is_waiting_on((friend.circle_id, number), friend.id, tx.now)
  claim if succeeds {
    @needs.row((friend.circle_id, number))?.promise()?.friend_id == friend.id
  }

  need = @own_turn(friend, number, tx.now).need
  remind_at = schedule.reminder_time(@circle(friend.circle_id), need.request, tx.now)
  promise = Promise { friend_id: friend.id, made_at: tx.now, note, remind_at }
  @needs.put((friend.circle_id, number), Need { ..need, status: :covered(promise) })
  @turns.remove((friend.circle_id, number))
  @hear_from(friend, tx.now)
  @tell_family(edit tx, friend.circle_id, :need(number, :said_yes))
  @advance_searches(edit tx, friend.circle_id)
}

pub fn State.pass(edit self, edit tx: Tx, friend: Friend, number: Int) {
  claim succeeds == (old self).is_waiting_on((friend.circle_id, number), friend.id, tx.now)
  claim before State.tell(_, _, _, _, subject) { subject.is_search_news() }

  _ = @own_turn(friend, number, tx.now)
  @record_pass((friend.circle_id, number), friend.id, tx.now)
  @hear_from(friend, tx.now)
  @advance_searches(edit tx, friend.circle_id)
}

pub fn State.pass_on_all(edit self, edit tx: Tx, friend: Friend, number: Int) {
  claim succeeds
    == ((old self).is_waiting_on((friend.circle_id, number), friend.id, tx.now)
      and (old self).needs.row((friend.circle_id, number))?.repeat is not none)
  claim if succeeds and (old self).needs.row((friend.circle_id, number)) is some(need) {
    @has_passed_on_all(friend.circle_id, need, friend.id)
  }

  // Each day of the repeat that was waiting on them has had its Pass.
  claim if succeeds {
    repeat_number = (old self).needs.row((friend.circle_id, number))?.repeat
    every other: Int {
      if (old self).is_waiting_on((friend.circle_id, other), friend.id, tx.now)
          and (old self).needs.row((friend.circle_id, other))?.repeat == repeat_number {
        @has_passed((friend.circle_id, other), friend.id)
      }
    }
  }

  claim before State.tell(_, _, _, _, subject) { subject.is_search_news() }

  repeat = @own_turn(friend, number, tx.now).need.repeat
    else fail calls.invalid("That request doesn't repeat.")
  turns = @own_turns(friend, tx.now)
  for done, turn in turns {
    invariant @has_no_new_turns_since(old self)
    invariant @spares_other_circles_since(old self, friend.circle_id)
    invariant every earlier in turns[..done] {
      if earlier.need.repeat == repeat {
        @has_passed((friend.circle_id, earlier.number), friend.id)
      }
    }

    if turn.need.repeat == repeat {
      @record_pass((friend.circle_id, turn.number), friend.id, tx.now)
    }
  }

  @repeat_passes.put((friend.circle_id, repeat, friend.id), tx.now)
  @hear_from(friend, tx.now)
  @advance_searches(edit tx, friend.circle_id)
}

pub fn State.back_out(edit self, edit tx: Tx, friend: Friend, number: Int) {
  need = @promised_need(friend, number)
  if not need.is_promised_ahead(tx.now) { fail calls.invalid(too_late) }
  @release_promise(edit tx, (friend.circle_id, number), need, friend.id)
  @advance_searches(edit tx, friend.circle_id)
}

fn State.release_promise(edit self, edit tx: Tx, key: NeedKey, need: Need, friend_id: Str) {
  @needs.put(key, Need { ..need, status: :searching, has_lost_yes: friend_id != tx.user_id })
  @record_pass(key, friend_id, tx.now)
  @tell_family(edit tx, key.0, :need(key.1, :fell_through))
}

// ## What the clock does

pub fn add_reminder_timer(edit router: backend.Router) {
  router.background(() => jobs.when_due(database, db => db.needs.times(it => it.reminder), remind))
}

fn remind(edit db: State, edit tx: Tx, key: NeedKey) {
  need = db.needs.get(key) else return
  promise = need.promise() else return
  db.needs.put(key, Need { ..need, status: :covered(Promise { ..promise, remind_at: none }) })
  db.tell(edit tx, promise.friend_id, key.0, :need(key.1, :reminder))
}
