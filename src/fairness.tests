// The whole search against the plain model, on the Street in state.tests.

// These leave some past help and some open turns.
const opening_requests: List<Deed> = [
  :post(false, 1, :noon),
  :accept(0),
  :post(false, 0, :any_time),
  :accept(0),
  :post(false, 2, :early),
  :post(true, 3, :late),
]

test "two circles do just what a plain model of the notes does" (events: [Event; 50]) {
  set_time_limit(5m)
  var street = Street()
  for deed in opening_offers + opening_requests {
    for is_next_door in [false, true] {
      street.play_after(:moment, [deed], is_next_door: is_next_door)
    }
  }

  for event in events { street.play(event) }
}
