import calls
import tasks
import test_tabs { css }
import server/scenarios { TestClient, checkpoint, last_as_reply, set_peer, stored_rows, wait }
import ./board
import ./helpers { Household, household, mail_about_rest, march, mowing, rest_heading, skip_to }
import ./helping
import ./main { play }
import ./offers

with scenarios

// The request goes to Al, whose turn runs out the next morning. Bo then says yes.
fn miss_turn(home: Household, al: TestClient, bo: TestClient, day: Int) {
  lawn = home.post_on(day)
  expect home.asked(al) == [lawn]
  skip_to(day + 1, 11h)
  home.accept(bo, lawn)
}

test "a friend whose turns ran out on three dates isn't asked until they press the button"
    with test_tabs {
  play(() => {
    home = household()
    (al, bo) = (home.friend("Al"), home.friend("Bo"))
    for day in [2, 4, 6] { miss_turn(home, al, bo, day) }
    lawn = home.post_on(8)
    expect home.asked(al) == [] and home.asked(bo) == [lawn]

    home.pass(bo, lawn)
    expect home.look_again(lawn) is :nobody_left

    tab = al.open_tab("/")
    expect tab.is_visible(rest_heading) and tab.count(css(".empty")) == 0
    expect not bo.open_tab("/").is_visible(rest_heading)
    tab.click("Start asking me again")
    expect not tab.is_visible(rest_heading) and tab.count(css(".empty")) == 1
    next = home.post(mowing())
    expect home.asked(al) == [next]
  })
}

test "a friend who starts resting gets one email, and the family gets none" {
  play(() => {
    home = household()
    (al, bo, since) = (home.friend("Al"), home.friend("Bo"), checkpoint())
    for day in [2, 4] { miss_turn(home, al, bo, day) }
    _ = home.post_on(6)
    skip_to(6, 15h)
    _ = home.post(mowing())
    wait(5s)
    expect mail_about_rest(since).is_empty()

    (board_before, last_day) = (home.postings(), checkpoint())
    skip_to(7, 11h)
    expect home.postings() == board_before
    expect last_day.outgoing_calls("MAIL Maya@example.com").is_empty()
    letter = last_as_reply(last_day.outgoing_calls("MAIL Al@example.com"))
    expect letter.contains("Start asking me again")
    expect letter.contains("https://app.example/helping/{home.id}")

    // The turn that he still held runs out too.
    skip_to(9, 11h)
    expect mail_about_rest(since).size == 1
  })
}

test "a pass clears the count" {
  play(() => {
    home = household()
    (al, bo) = (home.friend("Al"), home.friend("Bo"))
    for day in [2, 4] { miss_turn(home, al, bo, day) }
    lawn = home.post_on(6)
    home.pass(al, lawn)
    home.accept(bo, lawn)
    for day in [8, 10, 12] { miss_turn(home, al, bo, day) }
    next = home.post_on(14)
    expect home.asked(bo) == [next]
  })
}

test "turns that run out on one date count once" {
  play(() => {
    home = household()
    al = home.friend("Al")
    skip_to(2, 10h)
    for day in [10, 11, 12, 13] { _ = home.post(mowing(march(day))) }
    skip_to(3, 11h)
    expect home.progress().count(it => it == "nobody left") == 4
    lawn = each(1..=4)
    expect home.look_again(lawn) is :searching
    expect home.asked(al) == [lawn]
  })
}

test "the dates go by the clock at the family's home" {
  play(() => {
    // Turns run out at noon and at 8 pm in Chicago, which is two dates in UTC.
    home = household(zone: "America/Chicago")
    al = home.friend("Al")
    for (day, hour) in [(2, 18h), (3, 2h), (5, 18h)] {
      skip_to(day, hour)
      _ = home.post(mowing())
    }

    skip_to(7, 18h)
    lawn = home.post(mowing())
    expect home.asked(al) == [lawn]
  })
}

// Al has promised request 1, and is resting with a turn still open on request 5.
fn rest_with_a_turn(home: Household, al: TestClient) {
  home.accept(al, home.post(mowing()))
  for day in [2, 4, 6] { _ = home.post_on(day) }
  skip_to(6, 15h)
  _ = home.post(mowing())
  skip_to(7, 11h)
}

test "a resting friend keeps their promise and their turn, and no search waits for them" {
  play(() => {
    home = household()
    al = home.friend("Al", Offer { kinds: [:yard], monthly_limit: 3 })
    home.accept(al, home.post(mowing()))
    for day in [2, 4, 6] { _ = home.post_on(day) }
    skip_to(6, 15h)
    (held, _) = (home.post(mowing(march(21))), home.post(mowing(march(22))))
    expect home.progress()[3..] == ["Al", "searching", "searching"]

    skip_to(7, 11h)
    expect home.progress()[3..] == ["Al", "searching", "nobody left"] and home.asked(al) == [held]
    expect al.send(Server.offers.mine(home.id)).monthly_limit == 3
  })
}

test "a yes, a pass or a saved offer ends a rest, but backing out doesn't" {
  play(() => {
    home = household()
    al = home.friend("Al")
    rest_with_a_turn(home, al)
    answer = each("yes", "pass", "offer", "back out")
    match answer {
      "yes" => home.accept(al, 5)
      "pass" => home.pass(al, 5)
      "offer" => home.change_offer(al, al.send(Server.offers.mine(home.id)))
      else => home.back_out(al, 1)
    }

    lawn = home.post(mowing())
    expect home.asked(al).has(lawn) == (answer != "back out")
  })
}

test "a resting friend still sees their turn, and can save their offer unchanged" with test_tabs {
  play(() => {
    home = household()
    al = home.friend("Al")
    rest_with_a_turn(home, al)
    tab = al.open_tab("/")
    expect tab.is_visible(rest_heading)
    expect tab.count(css("#asks h3")) == 1 and tab.count(css("#promises h3")) == 1
    tab.click("My offer")
    tab.click("Save my offer")
    expect tab.is_visible("Your turn") and not tab.is_visible(rest_heading)
  })
}

test "a search that's waiting on someone else goes to a friend who starts again" {
  play(() => {
    home = household()
    al = home.friend("Al")
    rest_with_a_turn(home, al)
    bo = home.friend("Bo", Offer { kinds: [:yard], monthly_limit: 1 })
    (first, second) = (home.post(mowing(march(21))), home.post(mowing(march(22))))
    expect home.asked(al) == [5]

    racing = [
      al.new_call(Server.helping.resume(home.id)),
      home.parent.new_call(Server.board.post(home.id, mowing(march(23)))),
    ]

    _ = simulate(only: [], () => tasks.map_index(2, i => racing[i].send()))
    expect home.asked(al) == [5, second, second + 1] and home.asked(bo) == [first]
  })
}

test "a friend who rests in one circle is still asked by another" {
  play(() => {
    (home, next_door) = (household(), household(parent_name: "Nia"))
    al = home.friend("Al")
    next_door.ask_to_join(al)
    next_door.admit("Al")
    next_door.change_offer(al, Offer { kinds: [:yard] })
    rest_with_a_turn(home, al)
    next_door.accept(al, next_door.post(mowing()))
    _ = home.post(mowing())
    expect home.asked(al) == [5]
  })
}

test "a turn counts toward resting even if its email never went out" {
  play(() => {
    home = household()
    (al, bo) = (home.friend("Al"), home.friend("Bo"))
    wait(5s)
    set_peer("smtp", :down)
    for day in [2, 4, 6] { miss_turn(home, al, bo, day) }
    expect al.send(Server.helping.overview(home.id)).is_resting
  })
}

test "a rest is erased when its friend is removed" {
  play(() => {
    home = household()
    rest_with_a_turn(home, home.friend("Al"))
    home.remove("Al")
    expect stored_rows("silences") == []
  })
}

// ## Generated histories, on the Street in state.tests

// Bo's turns have run out on two dates, and he holds two more.
const silent_deeds: List<(Pause, Deed)> = [
  (:moment, :offer(:bo, true, 2, :any_day)),
  (:moment, :post(false, 3, :noon)),
  (:day, :post(false, 3, :noon)),
  (:day, :post(false, 1, :noon)),
  (:moment, :post(true, 3, :late)),
  (:moment, :offer(:cy, false, 1, :any_day)),
]

test "a friend rests and starts again just when the model says" (events: [Event; 8]) {
  set_time_limit(5m)
  var street = Street()
  street.play_timed(silent_deeds)
  for event in events { street.play(Event { ..event, is_next_door: false }) }
}

// Bo's third turn runs out just before each of these, and the job hasn't noticed yet.
test "a late job makes no difference to who rests" {
  var street = Street()
  street.play_timed(silent_deeds)
  deed = each<Deed>(
    :cancel(0),
    :cancel(1),
    :resume(:bo),
    :offer(:bo, true, 2, :any_day),
    :remove(:bo, true),
  )
  street.play_after(:day, [deed], is_job_late: true)
  expect street.db.is_resting("a", "bo") == (deed is :cancel(_))
  expect street.db.silences.has(("a", "bo")) == (deed is not :remove(_, _))
}
