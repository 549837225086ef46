import ./harbor_ids { boathouse, founding, lobby, old_maps, quay, sea, welcome }
import ./samples

fn ann(now: Time) -> Walker {
  Walker(samples.harbor(), route: sea, "ann", number: 0, stride: 20, now)
}

test "a walker reaches each stop a stride after leaving the last, and counts their waits" {
  var walker = ann(now: 5)
  expect walker.next_stop() == lobby and walker.arrives_at() == 5
  viewing = walker.take_turn([welcome, old_maps], now: 8)
  expect viewing.ends_at == 98

  walker = viewing.end(now: 98)
  expect walker.next_stop() == quay and walker.arrives_at() == 118
  walker.pass(now: 125)
  expect walker.next_stop() == boathouse and walker.arrives_at() == 145 and walker.waited == 3 + 7
  expect walker.stops.map(stop => (stop.kiosk, stop.was_down)) == [(lobby, false), (quay, true)]
}

// What ann has seen on leaving the lobby, where welcome takes 40s and old-maps 50s.
fn seen_by(now: Time) -> (List<Size>, Bool) {
  walker = ann(now: 0).take_turn([welcome, old_maps], now: 0).end(now)
  (walker.seen().map(part => part.chapter), walker.stops[0].was_cut_short)
}

test seen_by {
  39 => ([], true)
  40 => ([welcome], true)
  89 => ([welcome], true)
  90 => ([welcome, old_maps], false)
}

test "a prerequisite that was cut short is recapped at the next stop" {
  walker = ann(now: 0).take_turn([welcome, old_maps], now: 0).end(now: 39)
  expect walker.take_turn([founding], now: 59).showing.parts == [
    Part { chapter: welcome, is_recap: true, seconds: 10 },
    Part { chapter: founding, is_recap: false, seconds: 60 },
  ]
}
