// What the server saves. Rows are held in memory, and each change is synced to a log on disk before
// the reply is sent.
part access
part fairness
part mail_privacy
part memberships
part needs
part notices
part repeat_terms
part repeating
part resting
part rules
part search
part undoing

import calls
import json { Json }
import time
import server/backend { User }
import server/jobs
import server/members
import server/private_rows { Private }
import server/saved_state { Tx }
import server/store
import ./delivery
import ./letters { CircleNews, Letter, NeedNews }
import ./line { Candidate }
import ./roles { Role }
import ./rows {
  Circle, CircleIndexes, Day, DayIndexes, DayKey, Repeat, RepeatKey, Directions, FriendsMonth, Home,
  Membership, MembershipIndexes, Need, NeedIndexes, NeedKey, Note, Offer, Promise, Request, Silence,
  Standing, Thanks, Turn, TurnIndexes, Undo, UndoIndexes, UserName,
}
import ./schedule

pub type State {
  pub names: store.Table<Text, UserName> = store.Table(),  // by user
  pub circles: store.Table<Text, Circle, store.InMemory, CircleIndexes> = store.Table(),

  // By circle and user.
  pub memberships: store.Table<(Text, Text), Membership, store.InMemory, MembershipIndexes> =
    store.Table(),

  // The tables below are private to this module, so a query has to ask access.stet for their rows.
  homes: store.Table<Text, Private<Home>> = store.Table(),   // by circle, which owns the row
  offers: store.Table<(Text, Text), Offer> = store.Table(),  // by circle and friend
  needs: store.Table<NeedKey, Need, store.InMemory, NeedIndexes> = store.Table(),
  undos: store.Table<NeedKey, Undo, store.InMemory, UndoIndexes> = store.Table(),
  repeats: store.Table<RepeatKey, Repeat> = store.Table(),

  // A repeat has room for just one row for each date, so no day can start twice.
  days: store.Table<DayKey, Day, store.InMemory, DayIndexes> = store.Table(),

  // A need has room for just one row here, so it can't be with two friends at once.
  turns: store.Table<NeedKey, Turn, store.InMemory, TurnIndexes> = store.Table(),

  // When each friend passed, by circle, need and friend.
  passes: store.Table<(Text, Int, Text), Moment> = store.Table(),

  // When each friend passed on all of a repeat, by circle, repeat and friend.
  repeat_passes: store.Table<(Text, Int, Text), Moment> = store.Table(),

  // When each friend's turn ran out, by a pass's key. "Look again" erases a need's rows.
  lapses: store.Table<(Text, Int, Text), Moment> = store.Table(),

  silences: store.Table<(Text, Text), Silence> = store.Table(),  // by circle and friend

  // The serial of the latest notice, by circle, recipient and topic. This shows who has been asked.
  latest_notices: store.Table<(Text, Text, Text), Int> = store.Table(),
}

pub State is store.Tables

pub const database = saved_state.Database<State>.new()

// Users sign in with an email address that they've shown is theirs. Their session is in a cookie.
pub const store_options: saved_state.Options = saved_state.Options {
  members: members.Options {
    token_transport: :cookie,
    names: :confirmed_emails,
    // So that an admin who leaves can be removed by another. Any admin can then demote or disable
    // the rest, so say that in your README.
    top_role: Role.admin.rank(),
  },
}

pub State is saved_state.Stored {
  keeps_members = true
  keeps_jobs = true
  staff_role = Role.staff.rank()  // The lowest rank for an export that takes `Staff`.

  // This runs after every change, whichever mutation, job or sign-up made it. If a rule is broken,
  // nothing is saved. rules.stet spells each one out, under the same headings. A `keeps_rule` is
  // also proved of every change, which is what its `proved require` asks for. A `guard_rule` isn't.
  fn rules(before: State, after: State, edit tx: Tx) {
    // ## Who may do what

    only_own_name = after.names.all_changes(before.names, (id, _, _) => id == tx.user_id)
    tx.guard_rule(
      "only staff can set someone else's name",
      only_own_name or tx.role >= Role.staff.rank(),
    )

    kept_circles = tx.keeps_rule(
      "only its family changes a circle",
      only_family_changes_circles(before, after, tx.user_id),
    )
    proved require kept_circles

    kept_members = tx.keeps_rule(
      "only the family lets people in",
      only_family_lets_people_in(before, after, tx.user_id),
    )
    proved require kept_members

    kept_offers = tx.keeps_rule(
      "only a friend sets their offer",
      only_friend_sets_offer(before, after, tx.user_id),
    )
    proved require kept_offers

    kept_needs = tx.keeps_rule(
      "only the family asks or cancels",
      only_family_asks_or_cancels(before, after, tx.user_id),
    )
    proved require kept_needs

    kept_requests =
      tx.keeps_rule("what was asked never changes", requests_stay_as_asked(before, after))
    proved require kept_requests

    // ## Undo

    kept_hours = tx.keeps_rule(
      "an Undo begins with its cancel, and lasts an hour or until the help is due",
      undos_last_their_hour(before, after, tx.user_id, tx.now),
    )
    proved require kept_hours

    kept_undos = tx.keeps_rule(
      "only the family undoes a cancel, and only within the hour",
      cancels_are_undone_in_time(before, after, tx.user_id, tx.now),
    )
    proved require kept_undos

    kept_returns = tx.keeps_rule(
      "Undo brings back a promise as it was, unless its friend can't be held to it",
      undos_bring_back_promises(before, after),
    )
    proved require kept_returns

    tx.guard_rule(
      "a friend's open turns fit beside a promise that's back on",
      turns_follow_undos(before, after),
    )

    // ## Repeats

    kept_repeats = tx.keeps_rule(
      "only the family makes a repeat, and it stays as they wrote it",
      repeats_stay_as_written(before, after, tx.user_id),
    )
    proved require kept_repeats

    kept_endings = tx.keeps_rule(
      "a repeat whose last day has ended stays ended",
      ended_repeats_stay_ended(before, after, tx.now),
    )
    proved require kept_endings

    kept_plans = tx.keeps_rule(
      "only the family decides a repeat's days",
      only_family_decides_days(before, after, tx.user_id, tx.now),
    )
    proved require kept_plans

    kept_days = tx.keeps_rule(
      "a day of a repeat gets one request, as it was written",
      days_get_one_request(before, after),
    )
    proved require kept_days

    kept_planning =
      tx.keeps_rule("no day of a repeat is missed", no_day_is_missed(before, after, tx.now))
    proved require kept_planning

    kept_last_days = tx.keeps_rule(
      "a repeat's days past its end are off",
      days_past_the_end_are_off(before, after),
    )
    proved require kept_last_days

    // ## Who is asked

    kept_welcome = tx.keeps_rule(
      "a friend is only asked what they offered, and never twice",
      new_turns_are_welcome(before, after),
    )
    proved require kept_welcome

    kept_rests =
      tx.keeps_rule("a resting friend gets no new turn", new_turns_spare_the_resting(before, after))
    proved require kept_rests

    kept_wakes =
      tx.keeps_rule("only a friend ends their rest", rests_stand(before, after, tx.user_id))
    proved require kept_wakes

    kept_limits = tx.keeps_rule(
      "no friend is asked beyond their limit",
      new_turns_are_within_limits(before, after),
    )
    proved require kept_limits

    kept_order = tx.keeps_rule(
      "a request goes to the eligible friend who helped longest ago",
      new_turns_are_in_order(before, after, tx.now),
    )
    proved require kept_order

    tx.guard_rule("a friend's open turns fit their new offer", turns_follow_offers(before, after))

    // ## Promises

    kept_turns = tx.keeps_rule(
      "only the friend whose turn it is says yes",
      yeses_are_in_turn(before, after, tx.user_id, tx.now),
    )
    proved require kept_turns

    kept_promises = tx.keeps_rule(
      "only its friend or the family undoes a promise",
      promises_stand(before, after, tx.user_id),
    )
    proved require kept_promises

    kept_help = tx.keeps_rule(
      "help that has come due stays on record",
      given_help_stands(before, after, tx.now),
    )
    proved require kept_help

    kept_counts = tx.keeps_rule(
      "help that may have been given still counts",
      possible_help_counts(before, after, tx.user_id, tx.now),
    )
    proved require kept_counts

    // ## Passes, and turns that run out

    kept_passes = tx.keeps_rule("a pass lasts as long as its request", passes_stand(before, after))
    proved require kept_passes

    kept_repeat_passes = tx.keeps_rule(
      "only a friend passes on all of a repeat, and that lasts",
      repeat_passes_stand(before, after, tx.user_id),
    )
    proved require kept_repeat_passes

    kept_silence = tx.keeps_rule(
      "not answering is never a pass",
      passes_are_deliberate(before, after, tx.user_id, tx.now),
    )
    proved require kept_silence

    kept_lapses = tx.keeps_rule(
      "a turn that runs out is recorded",
      lapsed_turns_are_recorded(before, after, tx.now),
    )
    proved require kept_lapses

    kept_retries = tx.keeps_rule(
      "only looking again goes back to a friend whose turn ran out",
      lapses_stand(before, after, tx.user_id),
    )
    proved require kept_retries

    kept_backouts =
      tx.keeps_rule("backing out counts as a pass", broken_promises_are_passes(before, after))
    proved require kept_backouts

    // ## How a search goes on and ends

    kept_ends = tx.keeps_rule(
      "a search ends only when nobody is left",
      searches_end_honestly(before, after, tx.now),
    )
    proved require kept_ends

    kept_moving =
      tx.keeps_rule("a search goes on to the next friend", searches_go_on(before, after))
    proved require kept_moving
  }
}

pub fn State.circle(self, id: Str) -> Circle {
  @circles.get(id) else panic("a circle's rows go when it does")
}

pub fn State.family_ids(self, circle_id: Str) -> List<Text> {
  everyone = @memberships.all().under(circle_id).map(row => row.key().1)
  everyone.filter(id => @standing(circle_id, id) == :family)
}

fn State.needs_of(self, circle_id: Str) -> List<(Int, Need)> {
  @needs.all().under(circle_id).map(row => (row.key().1, row.value()))
}

fn State.offer(self, circle_id: Str, friend_id: Str) -> Offer {
  @offers.get((circle_id, friend_id)) else Offer {}
}

pub fn State.set_home(edit self, family: Family, take home: Home) {
  @homes.put(family.circle_id, Private(family.circle_id, home))
}

pub fn State.set_offer(edit self, edit tx: Tx, friend: Friend, take offer: Offer) {
  claim before State.tell(_, _, _, _, subject) { subject.is_search_news() }

  @offers.put((friend.circle_id, friend.id), offer)
  @hear_from(friend, tx.now)
  @advance_searches(edit tx, friend.circle_id)
}

// ## For the proofs of privacy

// All that has changed, apart from the secrets, is that searches may have ended with nobody left.
pub spec fn State.is_discreet_since(self, earlier: State) -> Bool {
  identical(self, State {
    ..earlier,
    needs: @needs,
    offers: @offers,
    turns: @turns,
    passes: @passes,
    repeat_passes: @repeat_passes,
    lapses: @lapses,
    silences: @silences,
    latest_notices: @latest_notices,
  }) and @has_only_ended_searches_since(earlier)
}

pub fn State.with_secrets_of(take self, other: State) -> State {
  State {
    ..self,
    offers: copy other.offers,
    turns: copy other.turns,
    passes: copy other.passes,
    repeat_passes: copy other.repeat_passes,
    lapses: copy other.lapses,
    silences: copy other.silences,
    latest_notices: copy other.latest_notices,
  }
}

pub fn State.with_repeats_of(take self, other: State) -> State {
  State { ..self, repeats: copy other.repeats, days: copy other.days }
}
