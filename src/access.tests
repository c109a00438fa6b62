import calls { Seen }
import time
import server/access_test { Customer }
import server/scenarios { TestClient, anonymous, move_clock }
import server/two_worlds
import ./account { joined, signed_in }
import ./board
import ./helpers { mowing, Household, household }
import ./helping
import ./main { play }
import ./people { invited }
import ./roster

// This fails if a user can see or change what's another's, or use what's only for staff. It finds
// each export by itself. If the app is meant to share
// something, list that here.
test "each route keeps users apart" with scenarios {
  set_time_limit(5m)
  access_test.run(play, set_up_users, [
    :shared("/_calls/account/join"),
    :shared("/_calls/reset/*"),
    :shared("/_calls/circles/time_zones"),
    :shared_input("POST /_calls/invitations/open", "code"),
    :shared_input("POST /_calls/invitations/ask_to_join", "code"),
  ])
}

// The test above lets a `:shared` route send anything. This one plays a scene twice, changing only
// a secret, and fails if any route then sends an outsider something different. Copy it for each
// thing that your app hides, such as a private title or a bid.
test "only staff can tell what a member's email address is" with scenarios {
  set_time_limit(5m)
  two_worlds.run(play, worlds => {
    (admin, (bo, _)) = (signed_in("admin"), invited("bo"))
    _ = worlds.secretly_either(
      owner: admin,
      outsiders: [bo, anonymous()],
      () => admin.post_call(Server.people.invite("Ann", "ann@example.com", :member)),
      () => admin.post_call(Server.people.invite("Ann", "amy@example.com", :member)),
    )
  })
}

// List what a lower role may use after `except`, so that a route that's added later is refused too.
const only_for_admins = """
  /_calls/people/* except /_calls/people/list /_calls/people/invite /_calls/people/withdraw
  /_calls/people/set_disabled
  """

const only_for_family = """
  /_calls/board/* /_calls/history/* /_calls/homes/* /_calls/roster/* except /_calls/roster/leave
  """

const only_for_friends = "/_calls/helping/* /_calls/offers/*"

// This is called for each of two users, on one server. If the test can't make an export work, it
// prints a line to add here, and a release waits for that.
fn set_up_users(name: Str) -> Customer {
  (signed_out, admin) = (joined("old-{name}"), signed_in("admin"))
  expect signed_out.post("/_calls/sign_out", "").status() == 204
  ((clerk, _), (leaver, leaver_id)) =
    (invited("clerk-{name}", :staff), invited("left-{name}", :staff))
  (parent, friend, spouse) = busy_circle(name)
  Customer {
    people: [copy parent, copy friend, spouse],
    staff: [copy admin, copy clerk],
    staff_only: ["/_calls/people/*"],
    refused: [
      (signed_out, "/_calls/account/my_name"),
      (clerk, only_for_admins),
      (friend, only_for_family),
      (parent, only_for_friends),
    ],
    leavers: [(leaver, admin.new_call(Server.people.set_disabled(leaver_id, true)))],
  }
}

// Makes a circle that has something for each export to work on, and returns its people.
fn busy_circle(name: Str) -> (TestClient, TestClient, TestClient) {
  home = household(parent_name: name, name: "{name}'s family")
  _ = home.parent.send(home.moving_to("1 {name} Street"))
  spouse = home.let_in("spouse-{name}", is_family: true)
  spouse.send(Server.roster.leave(home.id))
  _ = home.let_in("gone-{name}")
  home.parent.send(Server.roster.remove(home.id, Seen.of(home.member("gone-{name}"))))
  _ = home.newcomer("new-{name}")
  friend = home.friend("friend-{name}")
  lawn = Request { ..mowing(), title: "Mow {name}'s lawn", time: time.TimeOfDay.of(9, 0, 0) }
  home.accept(friend, home.post(Request {
    ..lawn,
    day: home.parent.send(Server.board.upcoming(home.id)).today,
    time: none,
  }))

  move_clock(24h)
  home.accept(friend, home.post(lawn))
  backed_out = home.post(lawn)
  home.accept(friend, backed_out)
  friend.send(Server.helping.back_out(home.id, backed_out))
  home.pass(friend, home.post(lawn))
  home.cancel(home.post(lawn))
  _ = home.post(lawn)
  (home.parent, friend, spouse)
}
