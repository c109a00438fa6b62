import ./helpers { march, mowing }

fn at(text: Str) -> Moment { time.parse("2027-03-{text}") else panic("not a time") }

fn chicago() -> Circle {
  Circle { name: "The Riveras", zone: "America/Chicago", invitation: "" }
}

fn ends(now: Str, due: Str) -> Moment { turn_end(chicago(), at(now), at(due)) }

test "a turn lasts a quarter of the time that's left, from 15 minutes to a day" {
  expect ends("01T10:00:00-06:00", "01T18:00:00-06:00") == at("01T12:00:00-06:00")
  expect ends("01T10:00:00-06:00", "12T18:00:00-06:00") == at("02T10:00:00-06:00")
  expect ends("01T10:00:00-06:00", "01T10:20:00-06:00") == at("01T10:15:00-06:00")
  expect ends("01T10:00:00-06:00", "01T10:05:00-06:00") == at("01T10:05:00-06:00")
}

test "a turn doesn't run out overnight, unless the help is needed early" {
  expect ends("01T19:00:00-06:00", "02T15:00:00-06:00") == at("02T09:00:00-06:00")
  expect ends("01T22:00:00-06:00", "12T15:00:00-06:00") == at("03T09:00:00-06:00")
  expect ends("01T22:00:00-06:00", "02T10:00:00-06:00") == at("02T01:00:00-06:00")

  // The clocks go forward on this night.
  expect ends("13T22:00:00-06:00", "14T18:00:00-05:00") == at("14T09:00:00-05:00")
}

test "a request's day, its deadline and its reminder go by the clocks at home" {
  request = mowing(march(14))
  expect today(chicago(), at("14T23:59:59-05:00")) == march(14)
  expect today(chicago(), at("15T00:00:00-05:00")) == march(15)
  expect due_at(chicago(), request) == at("14T23:59:59-05:00")
  expect reminder_time(chicago(), request, at("13T17:59:00-06:00")) == at("13T18:00:00-06:00")
  expect reminder_time(chicago(), request, at("13T18:00:00-06:00")) is none

  // The clocks skip this time.
  expect due_at(chicago(), Request { ..request, time: time.TimeOfDay.of(2, 30, 0) })
    == at("14T03:30:00-05:00")
}
