import calls { Seen }
import tasks
import time
import server/scenarios { kill, move_clock, start, wait }
import ./account { joined }
import ./board
import ./helpers { household, march, mowing }
import ./main { play }
import ./roster
import ./rows { Away, Offer }

with scenarios

fn mows(times: Int) -> Offer { Offer { kinds: [:yard], monthly_limit: times } }

test "a request goes to one friend at a time, until nobody is left" {
  play(() => {
    home = household()
    (bo, cy) = (home.friend("Bo"), home.friend("Cy"))
    lawn = home.post(mowing())
    expect home.asked(bo) == [lawn] and home.asked(cy) == []
    home.pass(bo, lawn)
    expect home.asked(bo) == [] and home.asked(cy) == [lawn] and home.progress() == ["searching"]
    home.pass(cy, lawn)
    expect home.asked(bo) == [] and home.asked(cy) == [] and home.progress() == ["nobody left"]
  })
}

test "the friend who helped longest ago is asked first, and a pass keeps their place" {
  play(() => {
    home = household()
    (bo, cy, di) = (home.friend("Bo"), home.friend("Cy"), home.friend("Di"))
    first = home.post(mowing())
    home.pass(bo, first)
    home.accept(cy, first)
    for next in [copy bo, di, cy, bo] { home.accept(next, home.post(mowing())) }
    expect home.progress() == ["Cy", "Bo", "Di", "Cy", "Bo"]
  })
}

test "once help has been given, its day counts, and not the day of the yes" {
  play(() => {
    home = household()
    (bo, cy) = (home.friend("Bo"), home.friend("Cy"))
    home.accept(bo, home.post(mowing(march(4))))
    home.accept(cy, home.post(mowing(march(2))))
    move_clock(24h * 5)
    lawn = home.post(mowing())
    expect home.asked(cy) == [lawn]
  })
}

test "nobody is asked for what they didn't offer, or for a day that they ruled out" {
  play(() => {
    home = household()
    _ = home.let_in("Al")
    _ = home.friend("Bo", Offer { kinds: [:meal] })
    _ = home.friend("Cy", Offer { kinds: [:yard], weekdays: [:friday, :sunday] })
    _ = home.friend("Di", Offer {
      kinds: [:yard],
      away: Away { first_day: march(20), last_day: march(20) },
    })

    _ = household(parent_name: "Nia").friend("Ed")
    _ = home.post(mowing(march(20)))
    expect home.progress() == ["nobody left"]
  })
}

test "a limit counts promises and open turns, in the month that the help is for" {
  play(() => {
    home = household()
    bo = home.friend("Bo", mows(2))
    for day in [10, 11, 12, 31] { _ = home.post(mowing(march(day))) }
    in_april = home.post(mowing(time.Date { year: 2027, month: 4, day: 1 }))
    expect home.asked(bo) == [1, 2, in_april]

    home.pass(bo, 1)
    home.accept(bo, 2)
    expect home.asked(bo) == [3, in_april]
    expect home.progress() == ["nobody left", "Bo", "searching", "searching", "searching"]
    home.accept(bo, 3)
    expect home.progress() == ["nobody left", "Bo", "Bo", "nobody left", "searching"]
  })
}

test "canceling gives a friend their opening back" {
  play(() => {
    home = household()
    bo = home.friend("Bo", mows(1))
    for day in [10, 11] { _ = home.post(mowing(march(day))) }
    home.cancel(1)
    expect home.accept(bo, 1) fails e and e.message.contains("isn't waiting on you")
    home.accept(bo, 2)
    home.cancel(2)
    home.accept(bo, home.post(mowing()))
  })
}

test "a turn moves on when its friend narrows their offer or leaves" {
  play(() => {
    home = household()
    (bo, cy) = (home.friend("Bo"), home.let_in("Cy"))
    for day in [12, 11, 10] { _ = home.post(mowing(march(day))) }
    home.change_offer(cy, mows(9))
    home.change_offer(bo, mows(1))
    expect home.asked(bo) == [3] and home.asked(cy) == [2, 1]
    home.change_offer(bo, Offer { kinds: [:meal] })
    expect home.asked(bo) == [] and home.asked(cy) == [3, 2, 1]
    cy.send(Server.roster.leave(home.id))
    expect home.progress() == ["nobody left", "nobody left", "nobody left"]
  })
}

test "only the friend whose turn it is can answer" {
  play(() => {
    home = household()
    (bo, cy, di) = (home.friend("Bo"), home.friend("Cy"), home.friend("Di"))
    lawn = home.post(mowing())
    home.pass(bo, lawn)
    for other in [bo, di, copy home.parent, home.newcomer("Ed"), joined("Mal")] {
      expect home.accept(other, lawn) fails e and e.kind is :not_found
      expect home.pass(other, lawn) fails e and e.kind is :not_found
    }

    expect home.asked(cy) == [lawn]
  })
}

test "an unanswered turn moves on, even if the server was down when it ran out" {
  play(() => {
    home = household()
    (bo, cy) = (home.friend("Bo"), home.friend("Cy"))
    lawn = home.post(mowing())
    move_clock(23h)
    wait(5s)
    expect home.asked(bo) == [lawn]

    kill()
    move_clock(50h)
    start([])
    expect home.accept(bo, lawn) fails e and e.message.contains("isn't waiting on you")
    wait(5s)
    expect home.asked(bo) == [] and home.asked(cy) == [lawn]
    move_clock(24h)
    wait(5s)
    expect home.progress() == ["nobody left"]
  })
}

test "a search that's waiting for an opening ends when the help is due" {
  play(() => {
    home = household()
    _ = home.friend("Bo", mows(1))
    _ = home.post(mowing())
    _ = home.post(Request { ..mowing(march(1)), time: time.TimeOfDay.of(11, 0, 0) })
    expect home.progress() == ["searching", "searching"]
    move_clock(2h)
    wait(5s)
    expect home.progress() == ["nobody left", "searching"]
  })
}

test "when a yes and a cancel cross, just one of them happens" {
  play(() => {
    home = household()
    bo = home.friend("Bo")
    lawn = home.post(mowing())
    racing = [
      bo.new_call(Server.helping.accept(home.id, lawn, "")),
      home.parent.new_call(Server.board.cancel(home.id, Seen.of(home.postings()[0]))),
    ]

    replies = simulate(only: [], () => tasks.map_index(2, i => racing[i].send()))
    expect replies.count(it => it.status() == 200) == 1
    expect home.progress().join("") == if replies[0].status() == 200 { "Bo" } else { "" }
  })
}

test "requests that two parents post at once don't take a friend over their limit" {
  play(() => {
    home = household()
    (bo, parents) =
      (home.friend("Bo", mows(2)), [copy home.parent, home.let_in("Luis", is_family: true)])
    posting = Server.board.post(home.id, mowing())
    numbers = simulate(only: [], () => tasks.map_index(4, i => parents[i % 2].send(posting)))
    expect numbers.sorted() == [1, 2, 3, 4] and home.asked(bo) == [1, 2]
  })
}
