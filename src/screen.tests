import ./harbor_ids {
  boathouse, exit, herring, lighthouse, market, quay, rebuilding, recipes, storm,
}
import ./samples

// The lighthouse is on both routes, and plays storm, which comes after herring.
fn lighthouse_screen() -> Screen {
  Screen(layout.opening(samples.harbor()), lighthouse, until: 10)
}

// What the lighthouse has heard, if these kiosks have each promised herring until some time.
fn herring_at(offers: [(KioskId, Time)], now: Time) -> Heard {
  var promises = List.filled(6, List<Promise>())
  for (kiosk, until) in offers { promises[kiosk].push(Promise { chapter: herring, until }) }
  Heard { promises, now, horizon: now + 20 }
}

test "a chapter is promised only as long as its prerequisite is, and then comes off" {
  var screen = lighthouse_screen()
  screen.update([storm], herring_at([(quay, 15)], now: 5))
  expect screen.playing == [Promise { chapter: storm, until: 15 }]
  screen.update([storm], herring_at([(quay, 15)], now: 15))
  expect screen.playlist() == []
}

test "a prerequisite has to be promised on both branches, and not at a later stop" {
  var screen = lighthouse_screen()
  screen.update([storm], herring_at([(boathouse, 30), (exit, 30)], now: 10))
  expect screen.playlist() == []
  screen.update([storm], herring_at([(boathouse, 30), (market, 20)], now: 11))
  expect screen.playing == [Promise { chapter: storm, until: 20 }]
}

test "a chapter isn't played before its content is here" {
  var screen = lighthouse_screen()
  screen.update([storm, rebuilding], herring_at([(quay, 30)], now: 1))
  expect screen.playlist() == [storm]
  screen.store(rebuilding)
  screen.update([storm, rebuilding], herring_at([(quay, 30)], now: 2))
  expect screen.playlist() == [storm, rebuilding]
}

test "a switch waits for the promises that it would break" {
  var screen = lighthouse_screen()
  screen.store(recipes)
  screen.update([recipes], herring_at([(quay, 30)], now: 9))
  expect screen.playlist() == [storm]
  screen.update([recipes], herring_at([(quay, 30)], now: 10))
  expect screen.playlist() == [recipes]
}

test "a chapter stays until its own visitor leaves" {
  var screen = lighthouse_screen()
  expect screen.visit("ada", now: 0, idle_limit: 30)
  expect not screen.visit("bo", now: 1, idle_limit: 30) and not screen.leave("bo")
  screen.update([], herring_at([], now: 50))
  expect screen.playlist() == [storm]
  expect screen.leave("ada")
  screen.update([], herring_at([], now: 50))
  expect screen.playlist() == []
}

test "a session times out after the playlist and the idle limit" {
  var screen = lighthouse_screen()
  expect screen.visit("ada", now: 5, idle_limit: 30)
  expect screen.time_out(104) is none
  expect screen.time_out(105)?.visitor == "ada"
}
