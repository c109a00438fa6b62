// What people do to a need, from posting it onward.
part of state

pub fn State.post(edit self, tx: Tx, family: Family, request: Request) -> Int {
  due_at = schedule.due_at(@circle(family.circle_id), request)
  if due_at <= tx.now {
    fail calls.invalid("That time has already passed.", field: "day")
  }

  if due_at > tx.now + 24h * 366 {
    fail calls.invalid("Choose a day within the next year.", field: "day")
  }

  // Each circle counts its own, so the numbers say nothing of what else the server has saved.
  number = @needs.count_under(family.circle_id) + 1
  @needs.insert((family.circle_id, number), Need { request, due_at, status: :searching })
  number
}

pub fn State.cancel(edit self, family: Family, number: Int) {
  need = @family_need(family, number)
  if need.status is :canceled(_) { return }
  @needs.put((family.circle_id, number), Need { ..need, status: :canceled(need.promise()) })
}
