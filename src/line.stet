// The order in which friends are asked.

// A friend who could be asked now. `open_turns` counts the other requests that are waiting on them.
pub data Candidate { id: Text, last_helped: Moment?, open_turns: Int, joined_at: Moment }

pub fn first_in_line(candidates: [Candidate]) -> Candidate? {
  claim (result is none) == candidates.is_empty()
  claim if result is some(first) {
    candidates.has(first) and every other in candidates { not helped_longer_ago(other, first) }
  }

  candidates.min_by(it => it.place())
}

fn Candidate.place(self) -> (Bool, Moment, Int, Moment) {
  (@last_helped is not none, @last_helped else Moment.epoch(), @open_turns, @joined_at)
}

spec fn helped_longer_ago(one: Candidate, other: Candidate) -> Bool {
  match (one.last_helped, other.last_helped) {
    (some(ones), some(others)) => ones < others
    (none, some(_)) => true
    (_, none) => false
  }
}

// When a yes counts as having helped. Until the help is due, that's when it was promised, so a
// promise for next summer doesn't keep someone at the back of the line until then.
pub fn counts_from(promised_at: Moment, due_at: Moment, now: Moment) -> Moment {
  claim if promised_at <= now { result <= now }

  if due_at <= now { due_at } else { promised_at }
}
