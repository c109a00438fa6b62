// What people are told when the mail relay refuses an email, is down or is slow.
import calls
import server/scenarios { TestClient, checkpoint, kill, move_clock, set_peer, start, wait }
import ./account { signed_in }
import ./circles
import ./helpers {
  Carpool, Household, back_on, can_you_help, carpool, household, mail_about_rest, mail_subjects,
  march, mowing, no_longer_needed, pickup, quiet_moment, skip_to,
}
import ./helping
import ./history
import ./main { play }
import ./offers { Offer }
import ./relay { Email, FakeRelay, Relay, Stage, play_with_relay, subjects_taken }
import ./roster

with scenarios, Relay = FakeRelay {}

// ## Refusals

test "a cancellation that the relay refuses is sent later, and holds up only closing" {
  play_with_relay(pool => {
    (home, closing) = (pool.home, Server.circles.close(pool.home.id))
    pool.get_als_yes()
    Relay.refuse("Al", :addressing, "552 5.2.2 mailbox full")
    home.cancel(1)
    wait(1h)
    home.change_offer(pool.friend("Al"), Offer {})
    _ = home.post(pickup(march(8)))
    wait(1s)
    expect subjects_taken("Bo") == [can_you_help]
    expect home.parent.send(closing) fails e and e.message.contains("still emailing")

    Relay.stop_refusing()
    wait(1h)
    expect subjects_taken("Al") == [can_you_help, no_longer_needed]
    home.parent.send(closing)
  })
}

test "a refused email about a turn is sent later, unless the circle has been closed" {
  play_with_relay(pool => {
    (home, closes) = (pool.home, each(false, true))
    Relay.refuse("Al", :addressing, "552 5.2.2 mailbox full")
    _ = home.post(pickup(march(5)))
    wait(5m)
    if closes { home.parent.send(Server.circles.close(home.id)) }
    wait(5m)
    Relay.stop_refusing()
    wait(1h)
    expect subjects_taken("Al") == if closes { [] } else { [can_you_help] }
  })
}

const refusals: List<Text> = [
  "552 5.2.2 mailbox full",
  "550 Sending quota exceeded",
  "550 5.1.1 no such user",
  "554 5.7.1 rejected",
  "452 4.2.2 try later",
]

// None is an outage.
test "any refusal is tried again as an outage is, for about three days" {
  set_time_limit(5m)
  (stage, reply) =
    (each(Stage.addressing, Stage.confirming), each([none] + refusals.map(it => some(it))))
  lasts = each(1s, 70h, 75h)
  play_with_relay(names: ["Al"], pool => {
    pool.get_als_yes()
    if reply is some(refusal) { Relay.refuse("Al", stage, refusal) } else { Relay.set_down(true) }
    pool.home.cancel(1)
    wait(lasts, jumps: 20)
    Relay.stop_refusing()
    Relay.set_down(false)
    wait(15m, jumps: 20)
    expect subjects_taken("Al").count(it => it == no_longer_needed)
      == if lasts < 72h { 1 } else { 0 }
    pool.home.parent.send(Server.circles.close(pool.home.id))
  })
}

test "however much of one person's mail is refused, nobody else's waits" {
  set_time_limit(5m)
  reply = each(refusals)
  play_with_relay(names: ["Al"], limit: 31, pool => {
    (home, al) = (pool.home, pool.friend("Al"))
    Relay.refuse("Maya", :addressing, reply)
    for count in 1..=30 {
      home.accept(al, home.post(pickup(march(5))))
      home.parent.send(Server.history.thank(home.id, count, "Thank you!"))
      wait(1s)
      expect subjects_taken("Al").count(it => it.starts_with("A thank-you")) == count
    }

    Relay.stop_refusing()
    wait(15m, jumps: 20)
    expect subjects_taken("Maya").size == 30
  })
}

// ## Outages

fn end_outage() {
  wait(2s)
  Relay.set_down(false)
  wait(15m, jumps: 20)
}

test "after an outage, a friend hears of a cancel once, and not at all if it was undone" {
  play_with_relay(pool => {
    (home, backs_out) = (pool.home, each(true, false))
    pool.get_als_yes()
    Relay.set_down(true)
    home.cancel(1)
    home.undo(1)
    if backs_out { home.back_out(pool.friend("Al"), 1) } else { home.cancel(1) }

    end_outage()
    expect subjects_taken("Al")
      == if backs_out { [can_you_help] } else { [can_you_help, no_longer_needed] }
  })
}

// He may have seen on his screen that it was back on.
test "a second cancel is news, even to a friend who never heard of the Undo" {
  play_with_relay(pool => {
    home = pool.home
    pool.get_als_yes()
    home.cancel(1)
    wait(5s)
    expect subjects_taken("Al") == [can_you_help, no_longer_needed]
    Relay.set_down(true)
    home.undo(1)
    home.cancel(1)
    end_outage()
    expect subjects_taken("Al") == [can_you_help, no_longer_needed, no_longer_needed]
  })
}

test "after an outage, the family hears once who has said yes" {
  play_with_relay(pool => {
    Relay.set_down(true)
    pool.get_als_yes()
    pool.home.back_out(pool.friend("Al"), 1)
    pool.home.accept(pool.friend("Bo"), 1)
    end_outage()
    expect subjects_taken("Maya") == ["Bo said yes: Pick up Sofia"]
  })
}

test "a friend whose yes doesn't come back is told not to come, but not that it's canceled" {
  play_with_relay(limit: 1, pool => {
    home = pool.home
    pool.get_als_yes()
    Relay.set_down(true)
    home.cancel(1)
    home.accept(pool.friend("Al"), home.post(pickup(march(8))))
    home.undo(1)
    end_outage()
    expect subjects_taken("Al") == [can_you_help, no_longer_needed]
    expect Relay.taken("Al")[1].text.contains("You're no longer down for this")
  })
}

test "after an outage, the family hears of someone who asked to join only if they're waiting" {
  play_with_relay(pool => {
    (home, ed, asks_again) = (pool.home, signed_in("Ed"), each(false, true))
    Relay.set_down(true)
    home.ask_to_join(ed)
    home.leave(ed)
    if asks_again { home.ask_to_join(ed) }
    end_outage()
    expect subjects_taken("Maya").size == if asks_again { 1 } else { 0 }
  })
}

test "mail that was held up tells a friend only how things stand now" {
  play(() => {
    pool = carpool()
    home = pool.home
    pool.get_als_yes()
    set_peer("smtp", :down)
    home.cancel(1)
    wait(2s)
    home.undo(1)
    is_off_again = each(false, true)
    if is_off_again { home.cancel(1) }
    wait(2s)
    set_peer("smtp", :ok)
    since = checkpoint()
    wait(5m)
    expect mail_subjects("Al", since) == [if is_off_again { no_longer_needed } else { back_on }]
  })
}

test "a held-up email about a yes is dropped once that friend has backed out" {
  play(() => {
    home = household()
    (bo, cy, _) = (home.friend("Bo"), home.friend("Cy"), quiet_moment())
    set_peer("smtp", :down)
    lawn = home.post(mowing(march(2)))
    home.accept(bo, lawn)
    move_clock(9h)
    wait(5s)
    home.back_out(bo, lawn)
    is_covered_again = each(true, false)
    if is_covered_again { home.accept(cy, lawn) }
    set_peer("smtp", :ok)
    since = checkpoint()
    wait(5m)
    expect mail_subjects("Bo", since) == []
    news: Text = if is_covered_again { "Cy said yes" } else { "A change of plan" }
    expect mail_subjects("Maya", since) == ["{news}: Mow the lawn"]
  })
}

test "news that was held up doesn't go to someone who has since left the family" {
  play(() => {
    home = household()
    (luis, bo) = (home.let_in("Luis", is_family: true), home.friend("Bo"))
    _ = quiet_moment()
    set_peer("smtp", :down)
    for _ in 0..2 { home.accept(bo, home.post(mowing())) }
    home.back_out(bo, 2)
    home.leave(luis)

    // Asking to come back doesn't make him family again.
    if each(true, false) { home.ask_to_join(luis) }
    wait(2s)
    set_peer("smtp", :ok)
    since = checkpoint()
    wait(5m)
    expect mail_subjects("Luis", since) == []
    expect mail_subjects("Maya", since).count(it => it.ends_with("Mow the lawn")) == 3
  })
}

test "mail outlasts an outage and a restart, unless it's no longer true" {
  play(() => {
    home = household()
    (bo, _, _) = (home.friend("Bo"), home.friend("Cy"), quiet_moment())
    set_peer("smtp", :down)
    home.pass(bo, home.post(mowing()))
    wait(2s)
    kill()
    set_peer("smtp", :ok)
    since = checkpoint()
    start([])
    wait(2m)
    expect mail_subjects("Bo", since) == [] and mail_subjects("Cy", since).size == 1
  })
}

test "after a long outage, nobody is asked or reminded once it's too late" {
  play(() => {
    home = household()
    bo = home.friend("Bo")
    home.accept(bo, home.post(mowing(march(2))))
    _ = quiet_moment()
    set_peer("smtp", :down)
    _ = home.post(mowing())
    wait(2s)
    kill()
    move_clock(60h)
    set_peer("smtp", :ok)
    since = checkpoint()
    start([])
    wait(15m)
    expect mail_subjects("Bo", since) == []
    expect mail_subjects("Maya", since) == ["Nobody is left to ask: Mow the lawn"]
  })
}

// Al's third turn runs out while mail is down, and the search moves on to Bo.
fn rest_during_outage(home: Household) -> TestClient {
  al = home.friend("Al")
  for day in [2, 4, 6] { _ = home.post_on(day) }
  _ = home.friend("Bo")
  wait(5s)
  set_peer("smtp", :down)
  skip_to(7, 11h)
  al
}

test "a held-up email about a rest is dropped once the friend has started again" {
  play(() => {
    home = household()
    al = rest_during_outage(home)
    has_resumed = each(true, false)
    if has_resumed { al.send(Server.helping.resume(home.id)) }
    set_peer("smtp", :ok)
    since = checkpoint()
    wait(5m)
    expect mail_about_rest(since).size == if has_resumed { 0 } else { 1 }
  })
}

// ## Closing a circle while mail is down

// A pass queues an email to the next friend, and a refusal that waited for it would give it away.
test "closing a circle doesn't depend on whether a friend has just passed" {
  play(() => {
    home = household()
    (bo, _, lawn) = (home.friend("Bo"), home.friend("Cy"), home.post(mowing()))
    wait(5s)
    set_peer("smtp", :down, optional: true)
    if each(false, true) { home.pass(bo, lawn) }
    home.parent.send(Server.circles.close(home.id))

    set_peer("smtp", :ok)
    since = checkpoint()
    wait(5m)
    expect since.outgoing_calls("MAIL").is_empty()
  })
}

// A refusal that waited for that email would give the rest away.
test "closing a circle doesn't depend on whether a friend has just started resting" {
  play(() => {
    home = household()
    _ = rest_during_outage(home)
    home.parent.send(Server.circles.close(home.id))
    set_peer("smtp", :ok)
    since = checkpoint()
    wait(5m)
    expect since.outgoing_calls("MAIL").is_empty()
  })
}

// ## A slow relay

test "a slow connection doesn't leave a friend with the wrong last word" {
  play_with_relay(pool => {
    (home, stage, ends_canceled) =
      (pool.home, each(Stage.greeting, Stage.confirming), each(false, true))
    pool.get_als_yes()
    if ends_canceled {
      home.cancel(1)
      wait(5s)
    }

    Relay.delay_next(stage, 20s)
    if ends_canceled { home.undo(1) } else { home.cancel(1) }
    wait(5s)
    if ends_canceled { home.cancel(1) } else { home.undo(1) }
    wait(2m)
    expect subjects_taken("Al").last() == if ends_canceled { no_longer_needed } else { back_on }
  })
}

test "a slow connection holds up no other mail, however often the family changes its mind" {
  play_with_relay(pool => {
    home = pool.home
    pool.get_als_yes()
    Relay.delay_next(each(Stage.all), 50s)
    for _ in 0..10 {
      home.cancel(1)
      wait(1s)
      home.undo(1)
      wait(1s)
    }

    _ = home.post(pickup(march(8)))
    wait(1s)
    expect subjects_taken("Bo") == [can_you_help]
    wait(2m)
    expect subjects_taken("Al").count(it => it == back_on) == 1
      and subjects_taken("Al").last() == back_on
  })
}

// ## Any history

type Deed = say_yes | cancel | undo | back_out | pass | remove | look_again | ask_to_join | withdraw

// Picks among the deeds that make sense at the time.
type Pick = Int where 0 <= it <= 11

// The pickup's history. Its friends offer pickups, and Ed isn't in the circle. `counted_on` has the
// friends who have said yes, and haven't backed out.
type Story { pool: Carpool, ed: TestClient, counted_on: Set<Text> = Set() }

fn Story.new(pool: Carpool) -> Story {
  _ = pool.home.post(pickup(march(5)))
  Story { pool, ed: signed_in("Ed") }
}

// "searching", "nobody left", "canceled", or who said yes.
fn Story.progress(self) -> Text { copy @pool.home.progress()[0] }

fn Story.is_listed(self, name: Str) -> Bool {
  @pool.home.parent.send(Server.roster.list(@pool.home.id)).any(it => it.name == name)
}

fn Story.whose_turn(self) -> Text? {
  @pool.friends.first_where(
    ((name, friend)) => @is_listed(name) and @pool.home.asked(friend) == [1]
  )?.0
}

fn Story.go_on(edit self, pick: Pick) {
  (home, progress) = (@pool.home, @progress())
  var deeds: List<Deed> = match progress {
    "searching" => [:say_yes, :cancel, :say_yes, :pass, :say_yes]
    "canceled" => [:undo, :undo, :undo]
    "nobody left" => [:look_again, :cancel, :look_again]
    else => [:cancel, :back_out, :cancel, :remove, :cancel]
  }

  deeds.push(if @is_listed("Ed") { :withdraw } else { :ask_to_join })
  name = @whose_turn() else progress
  match deeds[pick % deeds.size] {
    :say_yes => {
      home.accept(@pool.friend(name), 1)
      @counted_on.add(name)
    }
    :back_out => {
      home.back_out(@pool.friend(name), 1)
      @counted_on.swap_remove(name)
    }
    :cancel => home.cancel(1)
    :undo => home.undo(1)
    :pass => home.pass(@pool.friend(name), 1)
    :remove => home.remove(name)
    :look_again => _ = home.look_again(1)
    :ask_to_join => home.ask_to_join(@ed)
    :withdraw => home.leave(@ed)
  }
}

fn Story.is_so(self, email: Email) -> Bool {
  (progress, subject) = (@progress(), email.subject)
  if email.text.contains("has been canceled") and progress != "canceled" { return false }
  match subject {
    helpers.no_longer_needed => progress != email.to and @counted_on.has(email.to)
    helpers.back_on => progress == email.to
    helpers.change_of_plan => progress is "searching" | "nobody left"
    helpers.nobody_left => progress == "nobody left"
    "Someone has asked to join your circle" => @is_listed("Ed")
    helpers.can_you_help => @whose_turn() == email.to
    else => subject == "{progress} said yes: Pick up Sofia"
  }
}

// Nobody turns up for nothing, stays home when they're expected, or misses their turn.
fn Story.check_last_words(self) {
  for name in @counted_on {
    last_word = subjects_taken(name).last_where(it => it == no_longer_needed or it == back_on)
    expect (last_word == no_longer_needed) == (@progress() != name)
  }

  if @whose_turn() is some(name) { expect subjects_taken(name).last() == can_you_help }
}

const everyone: List<Text> = ["Maya", "Al", "Bo", "Cy", "Di"]

test "whatever happens in an outage, nobody is told what's no longer so, or told it twice" (
  before: [Pick; 3],
  how_many_before: Pick,
  during: [Pick; 6],
) {
  set_time_limit(5m)
  play_with_relay(pool => {
    var story = Story(pool)
    for pick in before[..how_many_before % 4] { story.go_on(pick) }
    wait(5s)
    Relay.set_down(true)
    told_before = everyone.map(name => Relay.taken(name).size)
    for pick in during { story.go_on(pick) }
    end_outage()
    for at, name in everyone {
      emails = Relay.taken(name)[told_before[at]..].list()
      expect emails.filter(it => not story.is_so(it)) == []
      expect Set.of(emails.map(it => it.subject)).size == emails.size
    }

    story.check_last_words()
  })
}

test "however slow the relay is, each friend's last word agrees with the board" (
  steps: [(Pick, Stage?, Bool); 7],
) {
  set_time_limit(5m)
  play_with_relay(pool => {
    var story = Story(pool)
    for (pick, slow_at, is_very_slow) in steps {
      if slow_at is some(stage) {
        Relay.delay_next(stage, if is_very_slow { 90s } else { 12s })
      }

      told_before = everyone.map(name => Relay.taken(name).size)
      story.go_on(pick)
      wait(5s)

      // Only an email that the relay already had in full may have stopped being true.
      if steps.all(it => it.1 != Stage.confirming) {
        for at, name in everyone {
          expect Relay.taken(name)[told_before[at]..].filter(it => not story.is_so(it)) == []
        }
      }
    }

    wait(15m, jumps: 20)
    story.check_last_words()
  })
}
