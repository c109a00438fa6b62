// Undoing a cancel. Most of these are in Chicago, and begin at 10 am on March 1.
import test_tabs { css }
import server/scenarios { becomes_true, stored_rows, wait }
import ./helpers { Carpool, carpool, march, pickup, pickups, skip_in_chicago }
import ./main { play }

with scenarios

// Al has said yes to the pickup on March 5, which is request 1.
fn with_als_yes(limit: rows.MonthlyLimit = 4) -> Carpool {
  pool = carpool(limit: limit)
  pool.home.accept(pool.friend("Al"), pool.home.post(pickup(march(5))), "I have a car seat")
  pool
}

// ## The card

test "a canceled card stays on an open board for an hour, and isn't counted" with test_tabs {
  play(() => {
    home = with_als_yes().home
    _ = (home.post(pickup(march(4))), home.post(pickup(march(6))))
    skip_in_chicago(1, 12h)
    home.cancel(1)
    skip_in_chicago(1, 12h + 59m)
    tab = home.parent.open_tab("/")
    expect tab.texts(css(".outcome strong"))
      == ["Looking for a friend", "Canceled", "Looking for a friend"]
    expect tab.texts(css(".canceled .when")) == ["Friday, Mar 5 · 3:05 PM"]
    expect tab.is_visible("0 of 2 requests covered")
    expect becomes_true(70s, () => tab.count(css(".canceled")) == 0)
    expect stored_rows("undos").is_empty()
  })
}

test "days that a stop or a new last day cancels leave the board at once" {
  play(() => {
    pool = carpool()
    _ = pool.home.post_repeat(pickups())
    expect pool.say_yes() == ["Al 3/2"] and pool.say_yes_on(2) == ["Bo 3/9"]
    if each(true, false) { pool.home.stop() } else { pool.home.move_last_day(march(8)) }
    expect pool.home.progress() == ["Al"]
  })
}
