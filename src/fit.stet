// What stands in the way of one more chapter at a kiosk, with everything else left where it is.
import ./layout { Flaw, Layout, meets }
import ./museum { ChapterId, KioskId, Route }

// Each missing piece of equipment, then time, and then at most one rule about a route.
pub fn flaws_if_added(current: Layout, kiosk: KioskId, id: ChapterId) -> List<Flaw> {
  require kiosk < current.playlists.size, id < current.museum.chapters.size
  require not current.playlists[kiosk].has(id)

  museum = current.museum.value
  var flaws = List<Flaw>()
  for need in museum.chapters[id].needs {
    if not museum.kiosks[kiosk].has.has(need) { flaws.push_unique(:lacks(kiosk, id, need)) }
  }

  used = current.playlists[kiosk].sum(other => museum.chapters[other].seconds)
  if used + museum.chapters[id].seconds > museum.kiosks[kiosk].seconds {
    flaws.push(:overfull(kiosk))
  }

  if route_flaw(current, kiosk, id) is some(flaw) { flaws.push(flaw) }
  flaws
}

// A missing prerequisite comes before broken order, and then the first listed route.
fn route_flaw(current: Layout, kiosk: KioskId, id: ChapterId) -> Flaw? {
  for route in current.museum.routes {
    if missing_prerequisite(current, route, kiosk, id) is some(flaw) { return flaw }
  }

  for route in current.museum.routes {
    if broken_order(current, route, kiosk, id) is some(flaw) { return flaw }
  }

  none
}

fn missing_prerequisite(current: Layout, route: Route, kiosk: KioskId, id: ChapterId) -> Flaw? {
  at = try route.stops.find(kiosk)
  for prerequisite in current.museum.chapters[id].prerequisites {
    if not meets(current.playlists, route.stops[..at + 1], prerequisite) {
      return :prerequisite_missing(route.name, id, prerequisite)
    }
  }

  none
}

// The route's other chapters are in order already, so only this one's two neighbors matter.
fn broken_order(current: Layout, route: Route, kiosk: KioskId, id: ChapterId) -> Flaw? {
  at = try route.stops.find(kiosk)
  passed = route.stops[..at]
  if not route.tells(current.museum.chapters[id]) or meets(current.playlists, passed, id) {
    return none
  }

  if neighbor_before(current, route, id) is some(before) {
    is_too_early = not meets(current.playlists, route.stops[..at + 1], before)
    if is_too_early { return :out_of_order(route.name, before, id) }
  }

  after = try neighbor_after(current, route, id)
  if meets(current.playlists, passed, after) { :out_of_order(route.name, id, after) } else { none }
}

fn neighbor_before(current: Layout, route: Route, id: ChapterId) -> ChapterId? {
  for other in reverse 0..id {
    if is_still_told(current, route, other) { return other }
  }

  none
}

fn neighbor_after(current: Layout, route: Route, id: ChapterId) -> ChapterId? {
  for other in id + 1..current.museum.chapters.size {
    if is_still_told(current, route, other) { return other }
  }

  none
}

// It's one of the route's own chapters, and the route still meets it.
fn is_still_told(current: Layout, route: Route, id: ChapterId) -> Bool {
  route.tells(current.museum.chapters[id]) and meets(current.playlists, route.stops, id)
}
