// What people are told when the mail relay refuses an email, is down or is slow.
import server/scenarios { wait }
import ./circles
import ./helpers { Carpool, march, pickup }
import ./helping
import ./history
import ./offers { Offer }
import ./relay { FakeRelay, Relay, Stage, news_for, play_with_relay }

with scenarios, Relay = FakeRelay {}

const asked: Text = "Can you help The Riveras? Pick up Sofia"
const its_off: Text = "No longer needed"

// Al says yes to the pickup on March 5, which is request 1, and the mail about that goes out.
fn Carpool.get_als_yes(self) {
  number = @home.post(pickup(march(5)))
  wait(5s)
  @home.accept(@friend("Al"), number)
  wait(5s)
}

// ## Refusals

test "a cancellation that the relay refuses is sent later, and holds up only closing" {
  play_with_relay(pool => {
    (home, closing) = (pool.home, Server.circles.close(pool.home.id))
    pool.get_als_yes()
    Relay.refuse("Al", :addressing, "552 5.2.2 mailbox full")
    home.cancel(1)
    wait(1h)
    home.change_offer(pool.friend("Al"), Offer {})
    _ = home.post(pickup(march(8)))
    wait(1s)
    expect news_for("Bo") == [asked]
    expect home.parent.send(closing) fails e and e.message.contains("still emailing")

    Relay.stop_refusing()
    wait(1h)
    expect news_for("Al") == [asked, its_off]
    home.parent.send(closing)
  })
}

const refusals: List<Text> = [
  "552 5.2.2 mailbox full",
  "550 Sending quota exceeded",
  "550 5.1.1 no such user",
  "554 5.7.1 rejected",
  "452 4.2.2 try later",
]

// None is an outage.
test "any refusal is tried again as an outage is, for about three days" {
  set_time_limit(5m)
  (stage, reply) =
    (each(Stage.addressing, Stage.confirming), each([none] + refusals.map(it => some(it))))
  lasts = each(1s, 70h, 75h)
  play_with_relay(names: ["Al"], pool => {
    pool.get_als_yes()
    if reply is some(refusal) { Relay.refuse("Al", stage, refusal) } else { Relay.set_down(true) }
    pool.home.cancel(1)
    wait(lasts, jumps: 20)
    Relay.stop_refusing()
    Relay.set_down(false)
    wait(15m, jumps: 20)
    expect news_for("Al").count(it => it == its_off) == if lasts < 72h { 1 } else { 0 }
    pool.home.parent.send(Server.circles.close(pool.home.id))
  })
}

test "however much of one person's mail is refused, nobody else's waits" {
  set_time_limit(5m)
  reply = each(refusals)
  play_with_relay(names: ["Al"], limit: 31, pool => {
    (home, al) = (pool.home, pool.friend("Al"))
    Relay.refuse("Maya", :addressing, reply)
    for count in 1..=30 {
      home.accept(al, home.post(pickup(march(5))))
      home.parent.send(Server.history.thank(home.id, count, "Thank you!"))
      wait(1s)
      expect news_for("Al").count(it => it.starts_with("A thank-you")) == count
    }

    Relay.stop_refusing()
    wait(15m, jumps: 20)
    expect news_for("Maya").size == 30
  })
}

// ## Outages

fn end_outage() {
  wait(2s)
  Relay.set_down(false)
  wait(15m, jumps: 20)
}

test "after an outage, a friend hears of a cancel once, and not at all if it was undone" {
  play_with_relay(pool => {
    (home, backs_out) = (pool.home, each(true, false))
    pool.get_als_yes()
    Relay.set_down(true)
    home.cancel(1)
    home.undo(1)
    if backs_out {
      pool.friend("Al").send(Server.helping.back_out(home.id, 1))
    } else {
      home.cancel(1)
    }

    end_outage()
    expect news_for("Al") == if backs_out { [asked] } else { [asked, its_off] }
  })
}

test "after an outage, the family hears once who has said yes" {
  play_with_relay(pool => {
    Relay.set_down(true)
    pool.get_als_yes()
    pool.friend("Al").send(Server.helping.back_out(pool.home.id, 1))
    pool.home.accept(pool.friend("Bo"), 1)
    end_outage()
    expect news_for("Maya") == ["Bo said yes"]
  })
}
