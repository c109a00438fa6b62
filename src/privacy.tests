// Each test plays a scene twice, changing only a secret. Then the outsiders call every export,
// including any that's added later, and the test fails if they're sent anything different.
import calls { Edit }
import server/scenarios { move_clock, wait }
import server/two_worlds
import ./board
import ./helpers { household, mowing, reset_password, skip_to }
import ./helping
import ./main { play }
import ./offers { Offer }

with scenarios

test "nobody else can tell that a friend has passed" {
  set_time_limit(5m)
  two_worlds.run(play, worlds => {
    home = household()
    (bo, _, di) = (home.friend("Bo"), home.friend("Cy"), home.friend("Di"))
    (luis, lawn) = (home.let_in("luis", is_family: true), home.post(mowing()))
    _ = worlds.secretly(
      owner: bo,
      outsiders: [copy home.parent, di, copy luis],
      () => bo.post_call(Server.helping.pass(home.id, lawn)),
    )
    reset_password(luis, "luis")
  })
}

test "the family can't tell whether one friend has offered to mow, or two" {
  set_time_limit(5m)
  two_worlds.run(play, worlds => {
    home = household()
    bo = home.let_in("Bo")
    offering =
      Server.offers.change(home.id, Edit.of(Offer {}, Offer { kinds: [:yard], monthly_limit: 1 }))
    _ = home.friend("Cy")
    _ = worlds.secretly(owner: bo, outsiders: [copy home.parent], () => bo.post_call(offering))
    home.cancel(home.post(mowing()))
  })
}

test "the family can't tell whose turn ran out, even by looking again" {
  set_time_limit(5m)
  two_worlds.run(play, worlds => {
    home = household()
    bo = home.let_in("Bo")
    offering = Server.offers.change(home.id, Edit.of(Offer {}, Offer { kinds: [:yard] }))
    _ = worlds.secretly(owner: bo, outsiders: [copy home.parent], () => bo.post_call(offering))
    _ = home.friend("Cy")
    lawn = home.post(mowing())

    // Two turns run out in one world, and only one in the other.
    for _ in 0..2 {
      move_clock(25h)
      wait(5s)
    }

    expect home.progress() == ["nobody left"]
    expect home.parent.send(Server.board.look_again(home.id, lawn)) is :searching
  })
}

test "the family can't tell that a friend is resting" {
  set_time_limit(5m)
  two_worlds.run(play, worlds => {
    home = household()
    (al, luis) = (home.friend("Al"), home.let_in("luis", is_family: true))
    for day in [2, 4] {
      skip_to(day, 10h)
      lawn = home.post(mowing())
      skip_to(day + 1, 11h)
      home.cancel(lawn)
    }

    // This clears his count in one world, so he only rests in the other.
    _ = worlds.secretly(
      owner: al,
      outsiders: [copy home.parent, copy luis],
      () => al.post_call(Server.helping.resume(home.id)),
    )
    _ = home.post(mowing())
    _ = (home.friend("Bo"), home.friend("Cy"))
    skip_to(6, 12h)
    _ = home.post(mowing())
    reset_password(luis, "luis")
  })
}
