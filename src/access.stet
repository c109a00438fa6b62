// Who may see and do what. Queries and mutations get their rows from these functions, and don't
// test the user themselves.
part of state

fn State.standing(self, circle_id: Str, user_id: Str) -> Standing? {
  @memberships.get((circle_id, user_id))?.standing
}

// The user's own standing in each of their circles, by the circle's id.
pub fn State.own_standings(self, user: User) -> List<(Text, Standing)> {
  @memberships
    .all_with_key(it => it.person, user.id)
    .map(row => (row.key().0, row.value().standing))
}
