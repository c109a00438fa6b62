import server/scenarios { kill, start }
import ./account { joined, signed_in }
import ./helpers { household, march, mowing }
import ./main { play }

with scenarios

test "a request is posted once, even if it's sent again after the server is killed" {
  play(() => {
    home = household()
    same_call = home.parent.with_header("idempotency-key", "k1")
    _ = same_call.send(Server.board.post(home.id, mowing()))
    kill()
    start([])
    _ = same_call.send(Server.board.post(home.id, mowing()))
    expect home.postings().map(it => it.request) == [mowing()]
  })
}

test "a request has to be ahead, by the clock at the family's home" {
  play(() => {
    // It's 18:00 in Tokyo.
    home = household(zone: "Asia/Tokyo")
    at_five = Request { ..mowing(march(1)), time: time.TimeOfDay.of(17, 0, 0) }
    expect home.post(at_five) fails e and e.message == "That time has already passed."
    expect home.post(mowing(march(1))) == 1

    mistyped_year = time.Date { year: 2072, month: 3, day: 6 }
    expect home.post(mowing(mistyped_year)) fails e
      and e.message == "Choose a day within the next year."
  })
}

test "only the family sees the board, asks or cancels" {
  play(() => {
    home = household()
    _ = home.post(mowing())
    seen = Seen.of(home.postings()[0])
    for other in [home.friend("Bo"), home.newcomer("Cy"), joined("Mal"), signed_in("admin")] {
      expect other.send(Server.board.upcoming(home.id)) fails e and e.kind is :not_found
      expect other.send(Server.board.post(home.id, mowing())) fails e and e.kind is :not_found
      expect other.send(Server.board.cancel(home.id, seen)) fails e and e.kind is :not_found
    }

    home.parent.send(Server.board.cancel(home.id, seen))
    expect home.postings().is_empty()
  })
}
