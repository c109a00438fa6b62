// Each test plays a scene twice, changing only a secret. Then the outsiders call every export,
// including any that's added later, and the test fails if they're sent anything different.
import calls { Edit }
import server/scenarios { move_clock, wait }
import server/two_worlds
import ./circles
import ./helpers { Household, household, march, mowing, reset_password, skip_to, weekly_mowing }
import ./helping
import ./main { play }
import ./offers { Offer }
import ./repeats

with scenarios

// two_worlds can't make up the days that a move has to list, so a scene has an outsider do this.
fn shorten_a_repeat(home: Household) {
  home.move_last_day(march(23), number: home.post_repeat(weekly_mowing()))
}

test "nobody else can tell that a friend has passed" {
  set_time_limit(5m)
  two_worlds.run(play, worlds => {
    home = household()
    (bo, _, di) = (home.friend("Bo"), home.friend("Cy"), home.friend("Di"))
    (luis, lawn) = (home.let_in("luis", is_family: true), home.post(mowing()))
    _ = worlds.secretly(
      owner: bo,
      outsiders: [copy home.parent, di, copy luis],
      () => bo.post_call(Server.helping.pass(home.id, lawn)),
    )
    shorten_a_repeat(home)
    reset_password(luis, "luis")
  })
}

test "the family can't tell whether one friend has offered to mow, or two" {
  set_time_limit(5m)
  two_worlds.run(play, worlds => {
    home = household()
    bo = home.let_in("Bo")
    offering =
      Server.offers.change(home.id, Edit.of(Offer {}, Offer { kinds: [:yard], monthly_limit: 1 }))
    _ = home.friend("Cy")
    _ = worlds.secretly(owner: bo, outsiders: [copy home.parent], () => bo.post_call(offering))
    home.cancel(home.post(mowing()))
  })
}

test "the family can't tell whose turn ran out, even by looking again" {
  set_time_limit(5m)
  two_worlds.run(play, worlds => {
    home = household()
    bo = home.let_in("Bo")
    offering = Server.offers.change(home.id, Edit.of(Offer {}, Offer { kinds: [:yard] }))
    _ = worlds.secretly(owner: bo, outsiders: [copy home.parent], () => bo.post_call(offering))
    _ = home.friend("Cy")
    lawn = home.post(mowing())

    // Two turns run out in one world, and only one in the other.
    for _ in 0..2 {
      move_clock(25h)
      wait(5s)
    }

    expect home.progress() == ["nobody left"]
    expect home.look_again(lawn) is :searching
    shorten_a_repeat(home)
  })
}

test "the family can't tell that a friend is resting" {
  set_time_limit(5m)
  two_worlds.run(play, worlds => {
    home = household()
    (al, luis) = (home.friend("Al"), home.let_in("luis", is_family: true))
    for day in [2, 4] {
      skip_to(day, 10h)
      lawn = home.post(mowing())
      skip_to(day + 1, 11h)
      home.cancel(lawn)
    }

    // This clears his count in one world, so he only rests in the other.
    _ = worlds.secretly(
      owner: al,
      outsiders: [copy home.parent, copy luis],
      () => al.post_call(Server.helping.resume(home.id)),
    )
    _ = home.post(mowing())
    _ = (home.friend("Bo"), home.friend("Cy"))
    skip_to(6, 12h)
    _ = home.post(mowing())
    reset_password(luis, "luis")
  })
}

test "the family can't tell that a friend has passed on all of a repeat" {
  set_time_limit(5m)
  two_worlds.run(play, worlds => {
    home = household()
    (al, _, _) = (home.friend("Al"), home.friend("Bo"), home.friend("Cy"))
    luis = home.let_in("luis", is_family: true)
    _ = home.post_repeat(weekly_mowing())
    _ = worlds.secretly(
      owner: al,
      outsiders: [copy home.parent, copy luis],
      () => al.post_call(Server.helping.pass_on_all(home.id, 1)),
    )
    skip_to(2, 10h)
    home.skip(march(16))
    home.move_last_day(march(23))
    reset_password(luis, "luis")
  })
}

test "a friend can't tell when a repeat ends, or how many days remain" {
  set_time_limit(5m)
  two_worlds.run(play, worlds => {
    home = household()
    al = home.friend("al")
    ending = [march(16), march(30)].map(
      day => Server.repeats.post(home.id, mowing(march(2)), :every_week, [:tuesday], day)
    )
    _ = worlds.secretly_either(
      owner: home.parent,
      outsiders: [copy al],
      () => home.parent.post_call(ending[0]),
      () => home.parent.post_call(ending[1]),
    )
    home.accept(al, 1)
    skip_to(2, 10h)
    shorten_a_repeat(Household {
      id: al.send(Server.circles.start("Al's family", "UTC")),
      parent: al,
    })

    reset_password(al, "al")
  })
}
