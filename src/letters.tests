// Who is emailed about what, while the relay is working. delivery.tests has mail that's held up.
import calls
import time
import server/scenarios { last_as_reply, move_clock, wait }
import ./account { signed_in }
import ./helpers { household, mail_subjects, march, mowing, quiet_moment }
import ./history
import ./main { play }
import ./people
import ./rows { Offer }

with scenarios

test "each friend is emailed in turn, and the family only when there's an answer" {
  play(() => {
    home = household()
    (bo, cy, since) = (home.friend("Bo"), home.friend("Cy"), quiet_moment())
    lawn = home.post(Request { ..mowing(), time: time.TimeOfDay.of(15, 5, 0) })
    expect mail_subjects("Bo", since) == ["Can you help The Riveras? Mow the lawn"]
    letter = last_as_reply(since.outgoing_calls("MAIL"))
    expect letter.contains("Saturday, March 20 at 3:05 PM")
    expect letter.contains("https://app.example/helping/{home.id}")
    expect mail_subjects("Cy", since) == []

    home.pass(bo, lawn)
    expect mail_subjects("Cy", since).size == 1 and mail_subjects("Maya", since) == []
    home.accept(cy, lawn)
    expect mail_subjects("Maya", since) == ["Cy said yes: Mow the lawn"]

    later = quiet_moment()
    home.back_out(cy, lawn)
    expect mail_subjects("Maya", later).sorted()
      == ["A change of plan: Mow the lawn", "Nobody is left to ask: Mow the lawn"]
    expect not since.outgoing_calls("MAIL Maya@example.com").any(it => it.body.contains("Bo"))
  })
}

test "the family gets no email when a turn ends without a yes, until nobody is left" {
  play(() => {
    home = household()
    _ = home.let_in("Luis", is_family: true)
    (bo, cy, since) = (home.friend("Bo"), home.friend("Cy"), quiet_moment())
    lawn = home.post(mowing())
    expect mail_subjects("Bo", since).size == 1
    match each(0..4) {
      0 => move_clock(25h)
      1 => home.pass(bo, lawn)
      2 => home.change_offer(bo, Offer { kinds: [:meal] })
      else => home.leave(bo)
    }

    expect mail_subjects("Cy", since).size == 1 and home.asked(cy) == [lawn]
    expect since.outgoing_calls("MAIL").size == 2

    move_clock(25h)
    for parent in ["Maya", "Luis"] {
      expect mail_subjects(parent, since) == ["Nobody is left to ask: Mow the lawn"]
      letter = last_as_reply(since.outgoing_calls("MAIL {parent}@example.com"))
      expect not letter.contains("Bo") and not letter.contains("Cy")
    }
  })
}

test "no email has a request's details, a friend's note or anything about the home" {
  play(() => {
    (home, since) = (household(), quiet_moment())
    _ = home.parent.send(home.moving_to("14 Alder Court"))
    (bo, _) = (home.friend("Bo"), home.newcomer("Cy"))
    for _ in 0..3 {
      number = home.post(Request { ..mowing(march(2)), details: "The key is under the mat." })
      wait(5s)
      home.accept(bo, number, "I'll bring my mower.")
      wait(5s)
    }

    home.cancel(1)
    wait(5s)
    home.undo(1)
    wait(5s)
    home.back_out(bo, 2)
    move_clock(9h)
    wait(5s)
    home.parent.send(Server.history.thank(home.id, 3, "It looks wonderful."))

    for _ in 0..3 {
      _ = home.post(Request { ..mowing(), details: "The key is under the mat." })
      move_clock(48h)
      wait(5s)
    }

    // Every kind of letter has been sent.
    sent = mail_subjects("Bo", since) + mail_subjects("Maya", since)
    expect Set.of(sent).size == 11
    for secret in ["under the mat", "my mower", "Alder Court"] {
      expect since.places_reached(secret) == []
    }
  })
}

test "a disabled account gets no email, and its turn runs out unanswered" {
  play(() => {
    home = household()
    (_, cy) = (home.friend("Bo"), home.friend("Cy"))
    since = quiet_moment()
    signed_in("admin").send(Server.people.set_disabled(home.member("Bo").id, true))
    lawn = home.post(mowing())
    expect mail_subjects("Bo", since) == [] and home.asked(cy) == []
    move_clock(25h)
    expect mail_subjects("Cy", since).size == 1 and home.asked(cy) == [lawn]
  })
}

test "a helper is reminded the evening before, thanked, and told of a cancellation" {
  play(() => {
    home = household()
    bo = home.friend("Bo")
    for _ in 0..2 { home.accept(bo, home.post(mowing(march(2)))) }
    since = quiet_moment()
    home.cancel(2)
    move_clock(8h)
    expect mail_subjects("Bo", since) == ["No longer needed: Mow the lawn"]
    move_clock(1h)
    expect mail_subjects("Bo", since)[1..] == ["A reminder: Mow the lawn"]
    home.parent.send(Server.history.thank(home.id, 1, "It looks wonderful."))
    expect mail_subjects("Bo", since)[2..] == ["A thank-you from The Riveras"]
  })
}

test "a friend who is removed is told not to come" {
  play(() => {
    home = household()
    home.accept(home.friend("Bo"), home.post(mowing()))
    since = quiet_moment()
    home.remove("Bo")
    expect mail_subjects("Bo", since) == ["No longer needed: Mow the lawn"]
  })
}

test "a parent who removes a friend is told which requests that has left uncovered" {
  play(() => {
    home = household()
    home.accept(home.friend("Bo"), home.post(mowing()))
    _ = home.post(Request { ..mowing(), title: "Rake the leaves" })
    since = quiet_moment()
    home.remove("Bo")
    expect mail_subjects("Maya", since).sorted() == [
      "A change of plan: Mow the lawn",
      "Nobody is left to ask: Mow the lawn",
      "Nobody is left to ask: Rake the leaves",
    ]
  })
}

test "a parent who sees at once that nobody is left gets no email, but the other parent does" {
  play(() => {
    home = household()
    (_, since) = (home.let_in("Luis", is_family: true), quiet_moment())
    lawn = home.post(mowing())
    expect mail_subjects("Luis", since) == ["Nobody is left to ask: Mow the lawn"]
    expect home.look_again(lawn) is :nobody_left
    expect mail_subjects("Maya", since) == []
  })
}

test "both sides hear about joining" {
  play(() => {
    (home, since) = (household(), quiet_moment())
    _ = home.newcomer("Bo")
    expect mail_subjects("Maya", since) == ["Someone has asked to join your circle"]
    home.admit("Bo")
    expect mail_subjects("Bo", since) == ["You've joined The Riveras"]
  })
}

test "a line break in a title can't add a header to an email" {
  play(() => {
    home = household()
    (_, since) = (home.friend("Bo"), quiet_moment())
    _ = home.post(Request { ..mowing(), title: "Mow\r\nBcc: mal@example.com" })
    expect mail_subjects("Bo", since)[0].ends_with("Bcc: mal@example.com")
  })
}
