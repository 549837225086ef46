import ./samples

fn ann(now: Time) -> Walker {
  Walker(samples.harbor(), route: 0, "ann", number: 0, stride: 20, now)
}

test "a walker reaches each stop a stride after leaving the last, and counts their waits" {
  var walker = ann(now: 5)
  expect walker.next_stop() == 0 and walker.arrives_at() == 5
  viewing = walker.take_turn([0, 1], now: 8)
  expect viewing.ends_at == 98

  walker = viewing.end(now: 98)
  expect walker.next_stop() == 1 and walker.arrives_at() == 118
  walker.pass(now: 125)
  expect walker.next_stop() == 2 and walker.arrives_at() == 145 and walker.waited == 3 + 7
  expect walker.stops.map(stop => (stop.kiosk, stop.was_down)) == [(0, false), (1, true)]
}

// What ann has seen on leaving the lobby, where welcome takes 40s and old-maps 50s.
fn seen_by(now: Time) -> (List<Size>, Bool) {
  walker = ann(now: 0).take_turn([0, 1], now: 0).end(now)
  (walker.seen().map(part => part.chapter), walker.stops[0].was_cut_short)
}

test seen_by {
  39 => ([], true)
  40 => ([0], true)
  89 => ([0], true)
  90 => ([0, 1], false)
}

test "a prerequisite that was cut short is recapped at the next stop" {
  walker = ann(now: 0).take_turn([0, 1], now: 0).end(now: 39)
  expect walker.take_turn([2], now: 59).showing.parts == [
    Part { chapter: 0, is_recap: true, seconds: 10 },
    Part { chapter: 2, is_recap: false, seconds: 60 },
  ]
}
