// What people do to a need, from posting it onward.
part of state

pub fn State.post(edit self, edit tx: Tx, family: Family, request: Request) -> Int {
  due_at = schedule.due_at(@circle(family.circle_id), request)
  if due_at <= tx.now {
    fail calls.invalid("That time has already passed.", field: "day")
  }

  if due_at > tx.now + 24h * 366 {
    fail calls.invalid("Choose a day within the next year.", field: "day")
  }

  // Each circle counts its own, so the numbers say nothing of what else the server has saved.
  number = @needs.count_under(family.circle_id) + 1
  @needs.insert((family.circle_id, number), Need { request, due_at, status: :searching })
  @advance_searches(edit tx, family.circle_id)
  number
}

pub fn State.cancel(edit self, edit tx: Tx, family: Family, number: Int) {
  need = @family_need(family, number)
  if need.status is :canceled(_) { return }
  @needs.put((family.circle_id, number), Need { ..need, status: :canceled(need.promise()) })
  @turns.remove((family.circle_id, number))
  @advance_searches(edit tx, family.circle_id)
}

pub fn State.accept(edit self, edit tx: Tx, friend: Friend, number: Int, note: Note) {
  need = @own_turn(friend, number, tx.now).need
  promise = Promise { friend_id: friend.id, made_at: tx.now, note }
  @needs.put((friend.circle_id, number), Need { ..need, status: :covered(promise) })
  @turns.remove((friend.circle_id, number))
  @advance_searches(edit tx, friend.circle_id)
}

pub fn State.pass(edit self, edit tx: Tx, friend: Friend, number: Int) {
  _ = @own_turn(friend, number, tx.now)
  @record_pass((friend.circle_id, number), friend.id, tx.now)
  @advance_searches(edit tx, friend.circle_id)
}
