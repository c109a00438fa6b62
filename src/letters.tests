import calls { Seen }
import time
import server/scenarios {
  Checkpoint, checkpoint, kill, last_as_reply, move_clock, set_peer, start, wait,
}
import ./helpers { household, march, mowing }
import ./helping
import ./history
import ./main { play }
import ./roster

with scenarios

// A point after which only new mail arrives.
fn quiet_moment() -> Checkpoint {
  wait(5s)
  checkpoint()
}

fn subjects(name: Str, since: Checkpoint) -> List<Text> {
  wait(5s)
  since.outgoing_calls("MAIL {name}@example.com").map(it => it.header("subject"))
}

test "each friend is emailed in turn, and the family only when there's an answer" {
  play(() => {
    home = household()
    (bo, cy, since) = (home.friend("Bo"), home.friend("Cy"), quiet_moment())
    lawn = home.post(Request { ..mowing(), time: time.TimeOfDay.of(15, 5, 0) })
    expect subjects("Bo", since) == ["Can you help The Riveras? Mow the lawn"]
    letter = last_as_reply(since.outgoing_calls("MAIL"))
    expect letter.contains("Saturday, March 20 at 3:05 PM")
    expect letter.contains("https://app.example/helping/{home.id}")
    expect subjects("Cy", since) == []

    home.pass(bo, lawn)
    expect subjects("Cy", since).size == 1 and subjects("Maya", since) == []
    home.accept(cy, lawn)
    expect subjects("Maya", since) == ["Cy said yes: Mow the lawn"]

    later = quiet_moment()
    cy.send(Server.helping.back_out(home.id, lawn))
    expect subjects("Maya", later).sorted()
      == ["A change of plan: Mow the lawn", "Nobody is left to ask: Mow the lawn"]
    expect not since.outgoing_calls("MAIL Maya@example.com").any(it => it.body.contains("Bo"))
  })
}

test "a helper is reminded the evening before, thanked, and told of a cancellation" {
  play(() => {
    home = household()
    bo = home.friend("Bo")
    for _ in 0..2 { home.accept(bo, home.post(mowing(march(2)))) }
    since = quiet_moment()
    home.cancel(2)
    move_clock(8h)
    expect subjects("Bo", since) == ["No longer needed: Mow the lawn"]
    move_clock(1h)
    expect subjects("Bo", since)[1..] == ["A reminder: Mow the lawn"]
    home.parent.send(Server.history.thank(home.id, 1, "It looks wonderful."))
    expect subjects("Bo", since)[2..] == ["A thank-you from The Riveras"]
  })
}

test "a friend who is removed is told not to come" {
  play(() => {
    home = household()
    home.accept(home.friend("Bo"), home.post(mowing()))
    since = quiet_moment()
    home.parent.send(Server.roster.remove(home.id, Seen.of(home.member("Bo"))))
    expect subjects("Bo", since) == ["No longer needed: Mow the lawn"]
  })
}

test "both sides hear about joining" {
  play(() => {
    (home, since) = (household(), quiet_moment())
    _ = home.let_in("Bo")
    expect subjects("Maya", since) == ["Someone has asked to join your circle"]
    expect subjects("Bo", since) == ["You've joined The Riveras"]
  })
}

test "mail outlasts an outage and a restart, unless it's no longer true" {
  play(() => {
    home = household()
    (bo, _, _) = (home.friend("Bo"), home.friend("Cy"), quiet_moment())
    set_peer("smtp", :down)
    home.pass(bo, home.post(mowing()))
    wait(2s)
    kill()
    set_peer("smtp", :ok)
    since = checkpoint()
    start([])
    wait(2m)
    expect subjects("Bo", since) == [] and subjects("Cy", since).size == 1
  })
}

test "a line break in a title can't add a header to an email" {
  play(() => {
    home = household()
    (_, since) = (home.friend("Bo"), quiet_moment())
    _ = home.post(Request { ..mowing(), title: "Mow\r\nBcc: mal@example.com" })
    expect subjects("Bo", since)[0].ends_with("Bcc: mal@example.com")
  })
}
