import ./museum { Kiosk, Route }

// The route "long" passes the hall and then the mill, "short" only the mill, and "none" nothing.
fn two_kiosks() -> Crowd {
  site = Museum {
    kiosks: [Kiosk { name: "hall", seconds: 0 }, Kiosk { name: "mill", seconds: 0 }],
    routes: [
      Route { name: "long", stops: [0, 1] },
      Route { name: "short", stops: [1] },
      Route { name: "none", stops: [] },
    ],
    chapters: [],
  }

  Crowd(Frozen.of(site), stride: 10)
}

test "turns go by arrival, and then by who set out first" {
  var crowd = two_kiosks()
  crowd.set_out(0, "ann", now: 0)
  crowd.set_out(0, "bo", now: 0)
  crowd.send_past(0, cutoff: 1, now: 0)
  crowd.set_out(1, "cy", now: 9)
  crowd.set_out(1, "dee", now: 10)
  expect not crowd.is_anyone_next(1, now: 8)
  for name in ["cy", "ann", "bo", "dee"] {
    expect not crowd.has_finished()
    crowd.take_turn(1, [], now: 10)
    expect not crowd.is_anyone_next(1, now: 10)
    expect crowd.walkers().map(walker => walker.name) == ["ann", "bo", "cy", "dee"]
    expect crowd.end_viewing(1, now: 10) == name
  }

  expect crowd.has_finished()
}

test "a route with no stops is finished at once" {
  var crowd = two_kiosks()
  crowd.set_out(2, "ann", now: 7)
  expect crowd.has_finished() and crowd.walkers()[0].left_at == 7
}
