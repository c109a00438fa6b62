// What people are told when the mail relay refuses an email, is down or is slow.
import server/scenarios { wait }
import ./circles
import ./helpers { Carpool, march, pickup }
import ./offers { Offer }
import ./relay { FakeRelay, Relay, news_for, play_with_relay }

with scenarios, Relay = FakeRelay {}

const asked: Text = "Can you help The Riveras? Pick up Sofia"
const its_off: Text = "No longer needed"

// Al says yes to the pickup on March 5, which is request 1, and the mail about that goes out.
fn Carpool.get_als_yes(self) {
  number = @home.post(pickup(march(5)))
  wait(5s)
  @home.accept(@friend("Al"), number)
  wait(5s)
}

// ## Refusals

test "a cancellation that the relay refuses is sent later, and holds up only closing" {
  play_with_relay(pool => {
    (home, closing) = (pool.home, Server.circles.close(pool.home.id))
    pool.get_als_yes()
    Relay.refuse("Al", :addressing, "552 5.2.2 mailbox full")
    home.cancel(1)
    wait(1h)
    home.change_offer(pool.friend("Al"), Offer {})
    _ = home.post(pickup(march(8)))
    wait(1s)
    expect news_for("Bo") == [asked]
    expect home.parent.send(closing) fails e and e.message.contains("still emailing")

    Relay.stop_refusing()
    wait(1h)
    expect news_for("Al") == [asked, its_off]
    home.parent.send(closing)
  })
}
