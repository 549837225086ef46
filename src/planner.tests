import random
import ./samples

fn harbor_without(down: [KioskId], unavailable: [ChapterId] = []) -> List<Text> {
  harbor = samples.harbor()
  playlists = plan(harbor, Situation { down, unavailable }).layout.playlists
  playlists.map(playlist => harbor.chapter_names(playlist))
}

test "a dead kiosk's chapters go onto both branches, and optional ones make room" {
  expect harbor_without([1]) == [
    "welcome, founding",
    "nothing",
    "herring, fleet",
    "herring, auction",
    "recipes, storm",
    "rebuilding, credits",
  ]
}

test "other chapters shift along to make room" {
  expect harbor_without([2]) == [
    "welcome, founding",
    "herring, fleet",
    "nothing",
    "auction, recipes",
    "shanties, storm",
    "rebuilding, credits",
  ]
}

test "a chapter with no content takes those that depend on it" {
  expect harbor_without([1], unavailable: [3])
    == ["welcome, old-maps", "nothing", "founding", "founding, recipes", "nothing", "credits"]
}

test "with every kiosk down, nothing is played" {
  expect harbor_without([0, 1, 2, 3, 4, 5]).all(names => names == "nothing")
}

test "with nothing down, the opening layout stands" (seed: u32) {
  var rng = random.new(seed)
  museum = samples.random_museum(edit rng, 6, 10)
  expect plan(museum, Situation {}).layout.playlists == museum.opening_playlists()
}

// The model below is written from the spec, and judges a layout by walking each route.
fn walk(playlists: [Playlist], stops: [KioskId]) -> List<ChapterId> {
  var met = List<ChapterId>()
  for stop in stops {
    for id in playlists[stop] { met.push_unique(id) }
  }

  met
}

fn was_on_route(museum: Museum, route: Route, id: ChapterId) -> Bool {
  museum.chapters[id].homes.any(home => route.stops.has(home))
}

fn follows_the_spec(museum: Museum, playlists: [Playlist]) -> Bool {
  for id, kiosk in museum.kiosks {
    chapters = playlists[id].map(chapter => museum.chapters[chapter])
    if chapters.sum(chapter => chapter.seconds) > kiosk.seconds { return false }
    if chapters.any(chapter => chapter.needs.any(need => not kiosk.has.has(need))) { return false }
  }

  for route in museum.routes {
    met = walk(playlists, route.stops)
    for at, id in met {
      if not museum.chapters[id].prerequisites.all(other => met[..at].has(other)) { return false }
    }

    if not met.filter(id => was_on_route(museum, route, id)).is_sorted() { return false }
  }

  true
}

// Whether each chapter is on each of its routes, from the chapter that matters most.
fn score(museum: Museum, playlists: [Playlist]) -> List<Bool> {
  var kept = List<Bool>()
  for is_optional in [false, true] {
    for importance in reverse 0..3 {
      for id, chapter in museum.chapters {
        if chapter.is_optional != is_optional or chapter.importance != importance { continue }
        for route in museum.routes {
          if was_on_route(museum, route, id) { kept.push(walk(playlists, route.stops).has(id)) }
        }
      }
    }
  }

  kept
}

test "no layout keeps more important chapters than the plan does" (seed: u32) {
  var rng = random.new(seed)
  museum = samples.random_museum(edit rng, 4, 4)
  situation = Situation {
    down: [rng.below(4)],
    unavailable: if rng.chance(0.2) { [rng.below(4)] } else { [] },
  }

  chosen = plan(museum, situation)
  expect chosen.undecided.is_empty()
  var places = List<(KioskId, ChapterId)>()
  for kiosk in 0..4 {
    for id in 0..museum.chapters.size {
      if not situation.down.has(kiosk) and not situation.unavailable.has(id) {
        places.push((kiosk, id))
      } else {
        expect not chosen.layout.playlists[kiosk].has(id)
      }
    }
  }

  var best = List<Bool>()
  for subset in 0..1 << places.size {
    var playlists = List.filled(4, Playlist())
    for bit, (kiosk, id) in places {
      if ((subset >> bit) & 1) == 1 { playlists[kiosk].push(id) }
    }

    if follows_the_spec(museum.value, playlists) {
      best = max(best, score(museum.value, playlists))
    }
  }

  expect follows_the_spec(museum.value, chosen.layout.playlists)
  expect score(museum.value, chosen.layout.playlists) == best
}

test "a planner that gives up still follows the rules" (seed: u32) {
  var rng = random.new(seed)
  museum = samples.random_museum(edit rng, 7, 12)
  chosen = plan(museum, Situation { down: [rng.below(7)] }, max_dead_ends: 0)
  expect follows_the_spec(museum.value, chosen.layout.playlists)
}
