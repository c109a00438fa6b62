import ./helpers { march }

test "an offer covers only its kinds, on its weekdays, and not while the friend is away" {
  offer = Offer {
    kinds: [:yard],
    weekdays: [:monday, :sunday],
    away: Away { first_day: march(8), last_day: march(14) },
  }

  expect march(1).through(march(21)).filter(day => offer.covers(:yard, day)).map(it => it.day)
    == [1, 7, 15, 21]
  expect not offer.covers(:meal, march(1))
  expect not Offer {}.covers(each(:yard, :meal), march(1))
}
