// A slow model of the rules for layouts, which judges one by walking each route. It follows SPEC.md
// and the rules about order and equipment in NOTES.md, and calls none of the code that it checks.
import ./layout { Playlist }
import ./museum { ChapterId, KioskId, Museum, Route }
import ./planner { Situation }

// The chapters that a visitor meets at these stops, in the order that they first meet them.
pub fn walk(playlists: [Playlist], stops: [KioskId]) -> List<ChapterId> {
  var met = List<ChapterId>()
  for stop in stops {
    for id in playlists[stop] { met.push_unique(id) }
  }

  met
}

pub fn was_on_route(museum: Museum, route: Route, id: ChapterId) -> Bool {
  museum.chapters[id].homes.any(home => route.stops.has(home))
}

pub fn follows_the_spec(museum: Museum, playlists: [Playlist]) -> Bool {
  for id, kiosk in museum.kiosks {
    chapters = playlists[id].map(chapter => museum.chapters[chapter])
    if chapters.sum(chapter => chapter.seconds) > kiosk.seconds { return false }
    if chapters.any(chapter => chapter.needs.any(need => not kiosk.has.has(need))) { return false }
  }

  for route in museum.routes {
    met = walk(playlists, route.stops)
    for at, id in met {
      if not museum.chapters[id].prerequisites.all(other => met[..at].has(other)) { return false }
    }

    if not met.filter(id => was_on_route(museum, route, id)).is_sorted() { return false }
  }

  true
}

// Every layout that follows the spec, built up a chapter at a time.
pub fn all_layouts(museum: Museum, situation: Situation) -> List<List<Playlist>> {
  var layouts: List<List<Playlist>> = [List.filled(museum.kiosks.size, Playlist())]
  for id in 0..museum.chapters.size {
    if situation.unavailable.has(id) { continue }
    for kiosk in 0..museum.kiosks.size {
      if situation.down.has(kiosk) { continue }
      for at in 0..layouts.size {
        var playlists = copy layouts[at]
        playlists[kiosk].push(id)
        layouts.push(playlists)
      }
    }

    layouts.retain(playlists => follows_the_spec(museum, playlists))
  }

  layouts
}
