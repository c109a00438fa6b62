// Stops asking a friend who doesn't answer, until we hear from them.
part of state

fn State.silence(self, circle_id: Str, friend_id: Str) -> Silence {
  @silences.get((circle_id, friend_id)) else Silence {}
}

fn State.is_resting(self, circle_id: Str, friend_id: Str) -> Bool {
  @silence(circle_id, friend_id).is_rest()
}

// This goes by when the turn ran out, since the job that ends it may run late. By then its friend
// may have answered something else, or left.
fn State.count_silence(edit self, edit tx: Tx, circle_id: Str, turn: Turn) {
  var silence = @silence(circle_id, turn.friend_id)
  if @standing(circle_id, turn.friend_id) != :friend or turn.ends_at <= silence.heard_at { return }
  date = schedule.today(@circle(circle_id), turn.ends_at)
  if silence.is_rest() or silence.dates.has(date) { return }
  silence.dates.push(date)
  if silence.is_rest() { @tell(edit tx, turn.friend_id, circle_id, :circle(:resting)) }
  @silences.put((circle_id, turn.friend_id), silence)
}

pub fn State.resume(edit self, edit tx: Tx, friend: Friend) {
  claim before State.tell(_, _, _, _, subject) { subject.is_search_news() }

  @hear_from(friend, tx.now)
  @advance_searches(edit tx, friend.circle_id)
}

fn State.hear_from(edit self, friend: Friend, now: Moment) {
  @silences.put((friend.circle_id, friend.id), Silence { heard_at: now })
}
