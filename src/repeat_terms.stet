// What the claims about repeats are written in, as fairness.stet is for the search. Keep these in
// terms of the saved rows, and don't call the helpers in repeating.stet from them.
part of state

// The date is one of the repeat's days, and isn't due yet.
spec fn is_ahead(circle: Circle, repeat: Repeat, date: time.Date, now: Moment) -> Bool {
  repeat.falls_on(date) and now < schedule.due_at(circle, Request { ..repeat.request, day: date })
}

// None of the repeat's later days is going to start, and those that have are canceled for good.
spec fn State.has_nothing_after(self, of: RepeatKey, last_day: time.Date) -> Bool {
  every key: DayKey {
    if (key.0, key.1) == of and last_day < key.2 and @days.row(key) is some(day) {
      day is :skipped
        or (day is :started(number)
          and @needs.row((key.0, number))?.status is some(:canceled(_))
          and @undos.row((key.0, number)) is none)
    }
  }
}

// ## What a change may do

// The day is planned or has started, unless it had a row already.
spec fn State.has_given_a_row_since(self, earlier: State, key: DayKey) -> Bool {
  if earlier.days.row(key) is none {
    @days.row(key) is some(:planned(_) | :started(_))
  } else {
    @days.row(key) == earlier.days.row(key)
  }
}

spec fn State.has_only_planned_since(
  self,
  earlier: State,
  of: RepeatKey,
  dates: [time.Date],
) -> Bool {
  every key: DayKey {
    @days.row(key) == earlier.days.row(key)
      or ((key.0, key.1) == of and dates.has(key.2) and @has_given_a_row_since(earlier, key))
  }
}

// The only new needs are for days that have just started, and each such day has its own.
spec fn State.has_only_started_days_since(self, earlier: State, circle_id: Str) -> Bool {
  are_needs_new = every key: NeedKey {
    @needs.row(key) == earlier.needs.row(key)
      or (key.0 == circle_id
        and earlier.needs.row(key) is none
        and @needs.row(key) is some(need)
        and need.status is :searching
        and need.repeat is some(number)
        and @days.row((key.0, number, need.request.day)) == Day.started(key.1)
        and earlier.days.row((key.0, number, need.request.day)) is not some(:started(_)))
  }

  are_needs_new and every key: DayKey {
    if @days.row(key) != earlier.days.row(key) and @days.row(key) is some(:started(number)) {
      @is_request_for(key, number)
    }
  }
}

spec fn State.has_only_dropped_days_since(
  self,
  earlier: State,
  of: RepeatKey,
  last_day: time.Date,
) -> Bool {
  every key: DayKey {
    @days.row(key) == earlier.days.row(key)
      or ((key.0, key.1) == of
        and last_day < key.2
        and earlier.days.row(key) is some(:planned(_))
        and @days.row(key) is none)
  }
}

// No need or turn has changed, except that a need that wasn't due may have been canceled.
spec fn State.has_only_canceled_since(self, earlier: State, circle_id: Str, now: Moment) -> Bool {
  every key: NeedKey {
    (@needs.row(key) == earlier.needs.row(key) and @turns.row(key) == earlier.turns.row(key))
      or (key.0 == circle_id
        and earlier.needs.row(key) is some(was)
        and was.status is not :canceled(_)
        and now < was.due_at
        and earlier.circles.row(key.0) is some(circle)
        and @needs.row(key) == was.canceled(schedule.today(circle, now))
        and @turns.row(key) is none)
  }
}

// No need has changed, apart from those of the repeat's days after that one.
spec fn State.spares_other_needs_since(
  self,
  earlier: State,
  of: RepeatKey,
  last_day: time.Date,
) -> Bool {
  every key: NeedKey {
    @needs.row(key) == earlier.needs.row(key)
      or (key.0 == of.0 and any date: time.Date {
        last_day < date and earlier.days.row((of.0, of.1, date)) == Day.started(key.1)
      })
  }
}

spec fn State.has_only_ended_undos_since(self, earlier: State, circle_id: Str) -> Bool {
  every key: NeedKey {
    @undos.row(key) == earlier.undos.row(key) or (key.0 == circle_id and @undos.row(key) is none)
  }
}

// ## Moving the last day

// A new last day cancels no request whose day the family wasn't shown. This isn't a claim of
// `move_last_day`, since the proofs of the rules would then know nothing else about that function.
pub fn moves_cancel_only_what_was_shown(
  edit db: State,
  edit tx: Tx,
  family: Family,
  number: Int,
  last_day: time.Date,
  shown: [time.Date],
) {
  claim every key: NeedKey {
    if (old db).needs.row(key) is some(was) and db.is_canceled_or_erased(key) {
      was.status is :canceled(_) or shown.has(was.request.day)
    }
  }

  db.move_last_day(edit tx, family, number, last_day, shown)
}
