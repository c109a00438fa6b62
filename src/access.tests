import calls { Edit, Seen }
import time
import server/access_test { Customer }
import server/scenarios { TestClient, anonymous, move_clock }
import server/two_worlds
import ../share/kinds { Kind }
import ../share/weekdays { Weekday }
import ./account
import ./account { joined, signed_in }
import ./board
import ./circles
import ./helpers { Household, april, household, march, mowing, reset_password, weekly_mowing }
import ./homes
import ./main { play }
import ./people { invited }
import ./roster
import ./rows { Repeat }

// This fails if a user can see or change what's another's, or use what's only for staff. It finds
// each export by itself. If the app is meant to share
// something, list that here.
test "each route keeps users apart" with scenarios {
  set_time_limit(5m)
  access_test.run(play_with_circles, set_up_users, [
    :shared("/_calls/account/join"),
    :shared("/_calls/reset/*"),
    :shared("/_calls/circles/time_zones"),
    :shared_input("POST /_calls/invitations/open", "code"),
    :shared_input("POST /_calls/invitations/ask_to_join", "code"),
  ])
}

// The test above lets a `:shared` route send anything. This one plays a scene twice, changing only
// a secret, and fails if any route then sends an outsider something different. Copy it for each
// thing that your app hides, such as a private title or a bid.
test "only staff can tell what a member's email address is" with scenarios {
  set_time_limit(5m)
  two_worlds.run(play, worlds => {
    (admin, home) = (signed_in("admin"), household())
    (bo, cy) = (home.let_in("Bo"), joined("cy"))
    _ = worlds.secretly_either(
      owner: admin,
      outsiders: [copy bo, copy cy, anonymous()],
      () => admin.post_call(Server.people.invite("Ann", "ann@example.com", :member)),
      () => admin.post_call(Server.people.invite("Ann", "amy@example.com", :member)),
    )

    // two_worlds can't make these calls up, since they need someone to have been let in.
    home.change_offer(bo, Offer { kinds: [:yard] })
    home.leave(bo)
    reset_password(cy, "cy")
  })
}

// List what a lower role may use after `except`, so that a route that's added later is refused too.
const only_for_admins = """
  /_calls/people/* except /_calls/people/list /_calls/people/invite /_calls/people/withdraw
  /_calls/people/set_disabled
  """

const only_for_family = """
  /_calls/board/* /_calls/repeats/* /_calls/history/* /_calls/homes/* /_calls/circles/close /_calls/invitations/*
  /_calls/roster/* except /_calls/roster/leave /_calls/invitations/open
  /_calls/invitations/ask_to_join
  """

const only_for_friends = "/_calls/helping/* /_calls/offers/*"

// A role can only try a request that works once if the set-up has finished with them by then. So
// the roles are let in before the set-up begins, and take no part in it.
fn play_with_circles(scene: fn()) {
  play(() => {
    for name in access_test.names {
      home = household(parent_name: name, name: "{name}'s family")
      for relative in ["spouse", "ex"] { _ = home.let_in("{relative}-{name}", is_family: true) }
      for friend in ["friend", "near"] { _ = home.let_in("{friend}-{name}") }
      (leaver, leaver_id) = invited("left-{name}", :staff)
      home.ask_to_join(leaver)
      home.parent.send(Server.roster.let_in(home.id, leaver_id, true))
    }

    scene()
  })
}

// This is called for each of two users, on one server. If the test can't make an export work, it
// prints a line to add here, and a release waits for that.
fn set_up_users(name: Str) -> Customer {
  (signed_out, admin) = (joined("old-{name}"), signed_in("admin"))
  expect signed_out.post("/_calls/sign_out", "").status() == 204
  ((clerk, _), parent) = (invited("clerk-{name}", :staff), signed_in(name))
  home = Household { id: parent.send(Server.circles.mine())[0].id, parent }
  (spouse, former) = (signed_in("spouse-{name}"), signed_in("ex-{name}"))

  // This ends their sessions, so it comes before the sign-in that's kept.
  signed_in("near-{name}").send(Server.account.change_password("a-password", "a-password"))
  (neighbor, waiting) = (signed_in("near-{name}"), home.newcomer("wait-{name}"))
  (leaver, leaver_id) = (signed_in("left-{name}"), home.member("left-{name}").id)
  home.leave(former)
  friend = make_busy(home, name)
  Customer {
    people: [copy home.parent, friend, copy spouse, copy neighbor],
    staff: [copy admin, copy clerk],
    staff_only: ["/_calls/people/*"],
    refused: [
      (signed_out, "/_calls/account/my_name"),
      (clerk, only_for_admins),
      (neighbor, only_for_family),
      (spouse, only_for_friends),
      (copy waiting, only_for_family),
      (waiting, only_for_friends),
      (former, only_for_family),
      (copy admin, only_for_family),
      (copy admin, only_for_friends),
    ],
    leavers: [(leaver, admin.new_call(Server.people.set_disabled(leaver_id, true)))],
  }
}

// Gives a circle something for each export to work on, and returns the friend who helps it.
fn make_busy(home: Household, name: Str) -> TestClient {
  friend = signed_in("friend-{name}")
  for newcomer in ["new", "late", "gone"] { _ = home.newcomer("{newcomer}-{name}") }

  // The list of people names every role, so this is the last time that it's read.
  (late, gone) = (home.member("late-{name}"), home.member("gone-{name}"))
  home.parent.send(Server.roster.let_in(home.id, late.id, false))
  home.parent.send(Server.roster.remove(home.id, Seen.of(gone)))
  moved = Home { directions: Directions { address: "1 {name} Street" }, homecoming: march(30) }
  _ = home.parent.send(Server.homes.change(home.id, Edit.of(Home {}, moved)))
  home.change_offer(friend, Offer { kinds: [:yard], monthly_limit: 9 })
  lawn = Request { ..mowing(), title: "Mow {name}'s lawn", time: time.TimeOfDay.of(9, 0, 0) }
  home.accept(friend, home.post(Request {
    ..lawn,
    day: home.parent.send(Server.board.upcoming(home.id)).today,
    time: none,
  }))

  move_clock(24h)
  home.accept(friend, home.post(lawn))
  backed_out = home.post(lawn)
  home.accept(friend, backed_out)
  home.back_out(friend, backed_out)
  home.pass(friend, home.post(lawn))
  undone = home.post(lawn)
  for number in [home.post(lawn), undone] { home.cancel(number) }
  home.undo(undone)
  weekly = home.post_repeat(Repeat {
    request: lawn,
    pace: :every_week,
    weekdays: Weekday.all,
    last_day: april(30),
  })

  for day in [25, 26] { home.skip(march(day), weekly) }
  home.put_back(march(26), weekly)
  home.move_last_day(march(30), weekly)

  // The test can't try every kind and weekday itself, since only ten repeats can be going.
  for at, kind in Kind.all {
    (request, weekday) = (Request { ..lawn, kind }, Weekday.all[at % 7])
    home.stop(home.post_repeat(Repeat {
      request,
      pace: :every_other_week,
      weekdays: [weekday],
      last_day: april(30),
    }))
  }

  for _ in 0..2 { _ = home.post_repeat(weekly_mowing()) }
  home.pass_on_all(friend, home.asked(friend)[0])

  // The busy circle can't be closed while a promise is ahead.
  _ = home.parent.send(Server.circles.start("{name}'s spare", "UTC"))
  friend
}
