// The rules that state.stet holds every change to. Each compares the data before a change with the
// data after it. `actor` is the user who made the change, or "" for a background job.
part of state

fn only_family_changes_circles(before: State, after: State, actor: Str) -> Bool {
  after.circles.all_changes(before.circles, (id, old_circle, _) => {
    old_circle is none or before.standing(id, actor) == :family
  })
}

// Anyone may found a new circle, ask to join one, or leave.
fn only_family_lets_people_in(before: State, after: State, actor: Str) -> Bool {
  after.memberships.all_changes(before.memberships, (key, _, membership) => {
    (circle_id, user_id) = key
    needs_no_permission = match membership?.standing {
      none | some(:waiting) => true
      some(:friend) => false
      some(:family) => not before.circles.has(circle_id)
    }

    before.standing(circle_id, actor) == :family or (user_id == actor and needs_no_permission)
  })
}

// An offer also goes when its friend leaves the circle.
fn only_friend_sets_offer(before: State, after: State, actor: Str) -> Bool {
  after.offers.all_changes(before.offers, (key, _, offer) => {
    (circle_id, friend_id) = key
    standing = after.standing(circle_id, friend_id)
    if offer is none { standing is none } else { friend_id == actor and standing == :friend }
  })
}
