// Joining a circle, leaving it and closing it.
part of state

pub fn State.add_newcomer(edit self, edit tx: Tx, circle_id: Str) {
  @memberships.insert((circle_id, tx.user_id), new_membership(tx, :waiting))
  @tell_family(edit tx, circle_id, :newcomer(tx.user_id))
}

pub fn new_membership(tx: Tx, standing: Standing) -> Membership {
  email = tx.members.get(tx.user_id)?.name else fail calls.refusal(:signed_out)
  Membership { standing, email, since: tx.now }
}

pub fn State.let_in(edit self, edit tx: Tx, family: Family, person_id: Str, standing: Standing) {
  membership = @membership(family, person_id)
  if membership.standing != :waiting { fail calls.invalid("They've been let in already.") }
  @memberships.put((family.circle_id, person_id), Membership {
    ..membership,
    standing,
    since: tx.now,
  })

  @tell(edit tx, person_id, family.circle_id, :circle(:let_in))
}

// What a friend has already done stays on record, and what's still ahead goes to someone else.
pub fn State.remove_member(edit self, edit tx: Tx, circle_id: Str, person_id: Str) {
  for key in @needs.keys_in(:under(circle_id)) {
    invariant @has_no_new_turns_since(old self)
    invariant @has_no_new_ends_since(old self)
    invariant @spares_other_circles_since(old self, circle_id)
    invariant every any_key: NeedKey {
      @needs.row(any_key) == (old self).needs.row(any_key)
        or ((old self).needs.row(any_key) is some(was)
          and was.promise()?.friend_id == person_id
          and was.is_promised_ahead(tx.now))
    }

    need = @needs.get(key) else continue
    if need.promise()?.friend_id != person_id or not need.is_promised_ahead(tx.now) { continue }
    @release_promise(edit tx, key, need, person_id)

    // Someone who has been removed would otherwise still turn up.
    if person_id != tx.user_id {
      @tell(edit tx, person_id, circle_id, :need(key.1, :no_longer_needed))
    }
  }

  @memberships.remove((circle_id, person_id))
  @offers.remove((circle_id, person_id))
  @silences.remove((circle_id, person_id))
  @advance_searches(edit tx, circle_id)
}

pub fn State.close_circle(edit self, family: Family, tx: Tx) {
  id = family.circle_id
  if @needs_of(id).any(((_, need)) => need.is_promised_ahead(tx.now)) {
    fail calls.invalid(
      "A friend is still planning to help. Cancel that request first, so that they're told."
    )
  }

  // A cancellation couldn't be put into words once its request had gone.
  if Notices {}.count_for(tx, id) > 0 {
    fail calls.invalid(
      "We're still emailing your friends. Try again in a few minutes. If an email won't go, we keep trying for three days."
    )
  }

  @circles.remove(id)
  @homes.remove(id)
  _ = @memberships.remove_range(:under(id))
  _ = @offers.remove_range(:under(id))
  _ = @needs.remove_range(:under(id))
  _ = @undos.remove_range(:under(id))
  _ = @repeats.remove_range(:under(id))
  _ = @days.remove_range(:under(id))
  _ = @turns.remove_range(:under(id))
  _ = @passes.remove_range(:under(id))
  _ = @repeat_passes.remove_range(:under(id))
  _ = @lapses.remove_range(:under(id))
  _ = @silences.remove_range(:under(id))
  _ = @latest_notices.remove_range(:under(id))
}
