// Who may see and do what. Queries and mutations get their rows from these functions, and don't
// test the user themselves.
part of state

fn State.standing(self, circle_id: Str, user_id: Str) -> Standing? {
  @memberships.get((circle_id, user_id))?.standing
}

pub fn State.own_standing(self, user: User, circle_id: Str) -> Standing? {
  @standing(circle_id, user.id)
}

// The user's own standing in each of their circles, by the circle's id.
pub fn State.own_standings(self, user: User) -> List<(Text, Standing)> {
  @memberships
    .all_with_key(it => it.person, user.id)
    .map(row => (row.key().0, row.value().standing))
}

// The id of the circle that an invitation is for.
pub fn State.invited_to(self, code: Str) -> Text {
  (circle_id, _) = @circles.find(it => it.invitation, code)
    else fail calls.not_found("That invitation link no longer works. Ask the family for a new one.")
  circle_id
}

// ## The family

// A caller who is in a circle's family. Only this module can make one, so no query can skip the
// test.
pub check Family { pub readonly circle_id: Text }

pub fn State.as_family(self, user: User, circle_id: Str) -> Family {
  claim succeeds == (@memberships.row((circle_id, user.id))?.standing == :family)
  claim if succeeds { result.circle_id == circle_id }

  if @standing(circle_id, user.id) != :family {
    fail calls.not_found("That's only for the circle's family.")
  }

  Family { circle_id }
}

// Everyone who is in the circle or has asked to be, by their id.
pub fn State.roster(self, family: Family) -> List<(Text, Membership)> {
  @memberships.all().under(family.circle_id).map(row => (row.key().1, row.value()))
}

pub fn State.membership(self, family: Family, person_id: Str) -> Membership {
  @memberships.get((family.circle_id, person_id))
    else fail calls.not_found("They've left the circle.")
}

// The circle's needs, by number.
pub fn State.family_needs(self, family: Family) -> List<(Int, Need)> { @needs_of(family.circle_id) }

pub fn State.family_need(self, family: Family, number: Int) -> Need {
  @needs.get((family.circle_id, number)) else fail calls.not_found("There's no such request.")
}

// This goes by the clock, since the job that ends an Undo may run late.
pub fn State.open_undo(self, family: Family, number: Int, now: Moment) -> Undo? {
  undo = try @undos.get((family.circle_id, number))
  if now < undo.ends_at { undo } else { none }
}

// The circle's repeats that haven't ended, by number.
pub fn State.going_repeats(self, family: Family, today: time.Date) -> List<(Int, Repeat)> {
  repeats = @repeats.all().under(family.circle_id).map(row => (row.key().1, row.value()))
  repeats.filter(((_, repeat)) => repeat.is_going(today))
}

pub fn State.going_repeat(self, family: Family, number: Int, now: Moment) -> Repeat {
  repeat =
    @repeats.get((family.circle_id, number)) else fail calls.not_found("There's no such repeat.")
  if not repeat.is_going(schedule.today(@circle(family.circle_id), now)) {
    fail calls.not_found("That repeat has ended.")
  }

  repeat
}

// A repeat's days in order, including any that were skipped or canceled and are now beyond its end.
pub fn State.family_days(self, family: Family, number: Int) -> List<(time.Date, Day)> {
  @days.all().under((family.circle_id, number)).map(row => (row.key().2, row.value()))
}

// Who has said yes to each of the repeat's days after that date.
pub fn State.promises_after(
  self,
  family: Family,
  number: Int,
  after: time.Date,
) -> List<(time.Date, Text)> {
  @family_days(family, number).filter_map(((date, day)) => {
    :started(need_number) = day else return none
    promise = try @needs.get((family.circle_id, need_number))?.promise()
    if after < date { (date, promise.friend_id) } else { none }
  })
}

// ## Friends

// A caller whom a circle's family has let in as a friend.
pub check Friend { pub readonly circle_id: Text, pub readonly id: Text }

pub fn State.as_friend(self, user: User, circle_id: Str) -> Friend {
  claim succeeds == (@memberships.row((circle_id, user.id))?.standing == :friend)
  claim if succeeds { result.circle_id == circle_id and result.id == user.id }

  if @standing(circle_id, user.id) != :friend {
    fail calls.not_found("That's only for the circle's friends.")
  }

  Friend { circle_id, id: user.id }
}

pub fn State.own_offer(self, friend: Friend) -> Offer { @offer(friend.circle_id, friend.id) }

pub fn State.is_own_rest(self, friend: Friend) -> Bool { @is_resting(friend.circle_id, friend.id) }

pub data OwnTurn { number: Int, need: Need, ends_at: Moment }

pub fn State.own_turns(self, friend: Friend, now: Moment) -> List<OwnTurn> {
  claim every number: Int {
    if @is_waiting_on((friend.circle_id, number), friend.id, now) {
      any turn in result {
        turn.number == number and @needs.row((friend.circle_id, number)) == turn.need
      }
    }
  }

  keys = @turns.all_by(it => it.friend).under((friend.circle_id, friend.id)).keys()
  prove every number: Int {
    if @is_waiting_on((friend.circle_id, number), friend.id, now) {
      keys.has((friend.circle_id, number))
    }
  }

  keys.filter_map(key => @find_own_turn(friend, key.1, now))
}

// This goes by the clock, since the job that ends a turn may run late.
fn State.find_own_turn(self, friend: Friend, number: Int, now: Moment) -> OwnTurn? {
  turn = try @turns.get((friend.circle_id, number))
  need = try @needs.get((friend.circle_id, number))
  is_open = turn.friend_id == friend.id and now < turn.ends_at and need.status is :searching
  if is_open { OwnTurn { number, need, ends_at: turn.ends_at } } else { none }
}

// The refusal is the same whatever has happened, so that it says nothing about anyone else.
fn State.own_turn(self, friend: Friend, number: Int, now: Moment) -> OwnTurn {
  @find_own_turn(friend, number, now)
    else fail calls.not_found("That request isn't waiting on you now, so there's nothing to do.")
}

// The needs that the friend has said yes to, by number, including those that were then canceled.
pub fn State.promised_needs(self, friend: Friend) -> List<(Int, Need)> {
  @needs_of(friend.circle_id).filter(((_, need)) => match need.status {
    :covered(promise) | :canceled(some(promise)) => promise.friend_id == friend.id
    else => false
  })
}

fn State.promised_need(self, friend: Friend, number: Int) -> Need {
  if @needs.get((friend.circle_id, number)) is some(need)
      and need.promise()?.friend_id == friend.id {
    return need
  }

  fail calls.not_found("You aren't down for that request now.")
}

pub fn State.own_promise_count(self, friend: Friend, month: time.Date) -> Int {
  @promise_count(friend.circle_id, friend.id, month)
}

// ## Homes

pub fn State.own_home(self, family: Family) -> Home {
  stored = @homes.get(family.circle_id) else return Home {}
  stored.read(private_rows.read_as(family.circle_id)) else panic("a circle owns its home")
}

// The friend has said yes to this need, and its day hasn't ended.
pub spec fn State.is_expected(self, key: NeedKey, friend_id: Str, today: time.Date) -> Bool {
  @needs.row(key) is some(promised)
    and promised.status is :covered(promise)
    and promise.friend_id == friend_id
    and today <= promised.request.day
}

pub fn State.directions(self, friend: Friend, number: Int, today: time.Date) -> Directions? {
  claim if result is not none { @is_expected((friend.circle_id, number), friend.id, today) }

  need = try @needs.get((friend.circle_id, number))
  if need.promise()?.friend_id != friend.id or need.request.day < today { return none }
  stored = try @homes.get(friend.circle_id)
  stored.read(private_rows.read_as(friend.circle_id))?.directions
}
