// What stands in the way of one more chapter at a kiosk, with everything else left where it is.
import ./layout { Flaw, Layout, Playlist, is_played_at, meets }
import ./museum { ChapterId, KioskId, Route }

// `after` has one more copy of the chapter, at this kiosk, and is otherwise the same.
spec fn is_with_copy(current: Layout, after: [Playlist], kiosk: KioskId, id: ChapterId) -> Bool {
  layout.is_well_formed(current.museum.value, after) and every at, playlist in after {
    every other: ChapterId {
      playlist.has(other) == (current.playlists[at].has(other) or (at == kiosk and other == id))
    }
  }
}

spec fn has_time(current: Layout, kiosk: KioskId, id: ChapterId) -> Bool {
  require kiosk < current.playlists.size, id < current.museum.chapters.size

  chapters = current.museum.chapters
  current.playlists[kiosk].sum(other => chapters[other].seconds) + chapters[id].seconds
    <= current.museum.kiosks[kiosk].seconds
}

// With the chapter at this kiosk, a visitor would find just what the flaw says.
spec fn is_real(current: Layout, kiosk: KioskId, id: ChapterId, flaw: Flaw) -> Bool {
  require kiosk < current.playlists.size, id < current.museum.chapters.size

  museum = current.museum.value
  match flaw {
    :lacks(place, chapter, need) => place == kiosk
      and chapter == id
      and museum.chapters[id].needs.has(need)
      and not museum.kiosks[kiosk].has.has(need)
    :overfull(place) => place == kiosk and not has_time(current, kiosk, id)
    :prerequisite_missing(..) | :out_of_order(..) => any route in museum.routes {
      is_real_on(current, route, kiosk, id, flaw)
    }
  }
}

spec fn is_real_on(
  current: Layout,
  route: Route,
  kiosk: KioskId,
  id: ChapterId,
  flaw: Flaw,
) -> Bool {
  chapters = current.museum.chapters
  playlists = current.playlists
  id < chapters.size and route.stops.find(kiosk) is some(at) and match flaw {
    :prerequisite_missing(name, chapter, prerequisite) => name == route.name
      and chapter == id
      and chapters[id].prerequisites.has(prerequisite)
      and not is_played_at(playlists, route.stops[..at + 1], prerequisite)
    :out_of_order(name, earlier, later) => name == route.name
      and earlier < later < chapters.size
      and route.tells(chapters[earlier])
      and route.tells(chapters[later])
      and if later == id {
        is_played_at(playlists, route.stops, earlier)
          and not is_played_at(playlists, route.stops[..at + 1], earlier)
      } else {
        earlier == id
          and is_played_at(playlists, route.stops[..at], later)
          and not is_played_at(playlists, route.stops[..at], id)
      }
    :lacks(..) | :overfull(_) => false
  }
}

// Each missing piece of equipment, then time, and then at most one rule about a route.
pub fn flaws_if_added(current: Layout, kiosk: KioskId, id: ChapterId) -> List<Flaw> {
  require kiosk < current.playlists.size, id < current.museum.chapters.size
  require not current.playlists[kiosk].has(id)
  claim every flaw in result { is_real(current, kiosk, id, flaw) }

  // No obstacle is hidden behind another.
  claim every need in current.museum.chapters[id].needs {
    current.museum.kiosks[kiosk].has.has(need) or result.has(:lacks(kiosk, id, need))
  }

  claim has_time(current, kiosk, id) or result.has(:overfull(kiosk))
  claim if every flaw in result { flaw is :lacks(..) | :overfull(_) } {
    every after: List<Playlist> {
      if is_with_copy(current, after, kiosk, id) {
        every route in current.museum.routes {
          layout.has_prerequisites_first(current.museum.value, after, route)
            and layout.keeps_order(current.museum.value, after, route)
        }
      }
    }
  }

  museum = current.museum.value
  var flaws = List<Flaw>()
  for need in museum.chapters[id].needs {
    if not museum.kiosks[kiosk].has.has(need) { flaws.push_unique(:lacks(kiosk, id, need)) }
  }

  used = museum.length_of(current.playlists[kiosk])
  if used + museum.chapters[id].seconds > museum.kiosks[kiosk].seconds {
    flaws.push(:overfull(kiosk))
  }

  if route_flaw(current, kiosk, id) is some(flaw) { flaws.push(flaw) }
  flaws
}

// A missing prerequisite comes before broken order, and then the first listed route.
fn route_flaw(current: Layout, kiosk: KioskId, id: ChapterId) -> Flaw? {
  proved require id < current.museum.chapters.size
  claim if result is some(flaw) {
    any route in current.museum.routes { is_real_on(current, route, kiosk, id, flaw) }
  }

  claim if result is none {
    every after: List<Playlist> {
      if is_with_copy(current, after, kiosk, id) {
        every route in current.museum.routes {
          layout.has_prerequisites_first(current.museum.value, after, route)
            and layout.keeps_order(current.museum.value, after, route)
        }
      }
    }
  }

  for route in current.museum.routes {
    if missing_prerequisite(current, route, kiosk, id) is some(flaw) { return flaw }
  }

  for route in current.museum.routes {
    if broken_order(current, route, kiosk, id) is some(flaw) { return flaw }
  }

  prove every after: List<Playlist> {
    every route in current.museum.routes {
      if is_with_copy(current, after, kiosk, id) {
        layout.keeps_order(current.museum.value, after, route)
      }
    }
  } by {
    a_copy_in_turn_keeps_order(current, after, route, kiosk, id)
  }

  none
}

fn missing_prerequisite(current: Layout, route: Route, kiosk: KioskId, id: ChapterId) -> Flaw? {
  proved require id < current.museum.chapters.size, current.museum.routes.has(route)
  claim if result is some(flaw) { is_real_on(current, route, kiosk, id, flaw) }
  claim if result is none {
    every after: List<Playlist> {
      if is_with_copy(current, after, kiosk, id) {
        layout.has_prerequisites_first(current.museum.value, after, route)
      }
    }
  }

  at = try route.stops.find(kiosk)
  for prerequisite in current.museum.chapters[id].prerequisites {
    if not meets(current.playlists, route.stops[..at + 1], prerequisite) {
      return :prerequisite_missing(route.name, id, prerequisite)
    }
  }

  none
}

// The route's other chapters are in order already, so only this one's two neighbors matter.
fn broken_order(current: Layout, route: Route, kiosk: KioskId, id: ChapterId) -> Flaw? {
  proved require id < current.museum.chapters.size, current.museum.routes.has(route)
  claim if result is some(flaw) { is_real_on(current, route, kiosk, id, flaw) }
  claim if result is none { is_in_turn(current, route, kiosk, id) }

  at = try route.stops.find(kiosk)
  passed = route.stops[..at]
  if not route.tells(current.museum.chapters[id]) or meets(current.playlists, passed, id) {
    return none
  }

  proof earlier_are_met_first(current, route, at)
  if neighbor_before(current, route, id) is some(before) {
    is_too_early = not meets(current.playlists, route.stops[..at + 1], before)
    if is_too_early { return :out_of_order(route.name, before, id) }
  }

  after = try neighbor_after(current, route, id)
  if meets(current.playlists, passed, after) { :out_of_order(route.name, id, after) } else { none }
}

fn neighbor_before(current: Layout, route: Route, id: ChapterId) -> ChapterId? {
  proved require id < current.museum.chapters.size
  claim if result is some(before) { before < id and is_kept(current, route, before) }
  claim every other in 0..id {
    if is_kept(current, route, other) { result is some(before) and other <= before }
  }

  for other in reverse 0..id {
    if is_still_told(current, route, other) { return other }
  }

  none
}

fn neighbor_after(current: Layout, route: Route, id: ChapterId) -> ChapterId? {
  claim if result is some(after) { after > id and is_kept(current, route, after) }
  claim every other in id + 1..current.museum.chapters.size {
    if is_kept(current, route, other) { result is some(after) and after <= other }
  }

  for other in id + 1..current.museum.chapters.size {
    if is_still_told(current, route, other) { return other }
  }

  none
}

fn is_still_told(current: Layout, route: Route, id: ChapterId) -> Bool {
  claim result == is_kept(current, route, id)

  route.tells(current.museum.chapters[id]) and meets(current.playlists, route.stops, id)
}

// It's one of the route's own chapters, and the route still meets it.
spec fn is_kept(current: Layout, route: Route, id: ChapterId) -> Bool {
  id < current.museum.chapters.size
    and route.tells(current.museum.chapters[id])
    and is_played_at(current.playlists, route.stops, id)
}

// At this kiosk, the chapter would be in order with every one of the route's own.
spec fn is_in_turn(current: Layout, route: Route, kiosk: KioskId, id: ChapterId) -> Bool {
  require id < current.museum.chapters.size

  at = route.stops.find(kiosk) else return true
  not route.tells(current.museum.chapters[id])
    or is_played_at(current.playlists, route.stops[..at], id)
    or every other in 0..current.museum.chapters.size {
      if is_kept(current, route, other) {
        (other >= id or is_played_at(current.playlists, route.stops[..at + 1], other))
          and (other <= id or not is_played_at(current.playlists, route.stops[..at], other))
      }
    }
}

// A route that has met one of its own chapters has met all the earlier ones that it keeps.
proof fn earlier_are_met_first(current: Layout, route: Route, stop_count: Size) {
  require current.museum.routes.has(route), stop_count <= route.stops.size
  claim every later in 0..current.museum.chapters.size {
    every earlier in 0..later {
      if is_kept(current, route, earlier)
          and is_kept(current, route, later)
          and is_played_at(current.playlists, route.stops[..stop_count], later) {
        is_played_at(current.playlists, route.stops[..stop_count], earlier)
      }
    }
  }
}

proof fn a_copy_in_turn_keeps_order(
  current: Layout,
  after: [Playlist],
  route: Route,
  kiosk: KioskId,
  id: ChapterId,
) {
  require id < current.museum.chapters.size, current.museum.routes.has(route)
  require is_with_copy(current, after, kiosk, id), is_in_turn(current, route, kiosk, id)
  claim layout.keeps_order(current.museum.value, after, route)
}
