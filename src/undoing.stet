// Gives the family an hour to take back a Cancel.
part of state

const time_to_undo = 1h

fn State.offer_undo(edit self, key: NeedKey, need: Need, now: Moment) {
  if need.due_at <= now { return }
  @undos.put(key, Undo { ends_at: min(now + time_to_undo, need.due_at) })
}

// An open board is only brought up to date by a change, so this is what takes the card off it.
pub fn add_undo_timer(edit router: backend.Router) {
  router.background(() => jobs.when_due(database, db => db.undos.times(it => it.ends), end_undo))
}

fn end_undo(edit db: State, edit _tx: Tx, key: NeedKey) { db.undos.remove(key) }
