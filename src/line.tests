fn on_day(day: Int) -> Moment { Moment.epoch() + 24h * day }

fn friend(id: Str, helped: Int? = none, open_turns: Int = 0, joined: Int = 0) -> Candidate {
  Candidate {
    id,
    last_helped: helped.map(day => on_day(day)),
    open_turns,
    joined_at: on_day(joined),
  }
}

test "whoever helped longest ago is first, after anyone who hasn't helped yet" {
  (bo, cy) = (friend("bo", helped: 9), friend("cy", helped: 3, open_turns: 2, joined: 1))
  expect first_in_line([bo, cy])?.id == "cy"
  expect first_in_line([bo, cy, friend("di", joined: 10)])?.id == "di"
  expect first_in_line([]) is none
}

test "a tie goes to whoever has fewer requests waiting, and then to whoever joined first" {
  (bo, cy, di) = (friend("bo", open_turns: 1), friend("cy", joined: 2), friend("di", joined: 1))
  expect first_in_line([bo, cy])?.id == "cy"
  expect first_in_line([bo, cy, di])?.id == "di"
}

test "a promise counts from when it was made, and later from when it was due" {
  expect counts_from(on_day(1), on_day(200), on_day(199)) == on_day(1)
  expect counts_from(on_day(1), on_day(200), on_day(200)) == on_day(200)
}
