// How far chapters have moved from home, and a last pass that brings their copies nearer. It does
// no searching, so its rule holds even where the planner's search ran out of effort.
import ./layout { Layout, Playlist, follows_the_rules, is_played_at }
import ./museum { ChapterId, KioskId, Museum }

// Counts from the nearest home that no longer plays the chapter, or else from the nearest of any.
// A kiosk that shares no route with a home is farther away than any that does.
pub fn stops_from_home(
  museum: Museum,
  playlists: [Playlist],
  id: ChapterId,
  kiosk: KioskId,
) -> Int {
  claim result >= 0

  homes = museum.chapters[id].homes
  if homes.has(kiosk) { return 0 }

  lost = homes.filter(home => not playlists[home].has(id))
  stops_from(museum, lost, kiosk) else stops_from(museum, homes, kiosk) else museum.kiosks.size
}

// The fewest stops between the kiosk and one of `others`, along a route that passes both.
fn stops_from(museum: Museum, others: [KioskId], kiosk: KioskId) -> Int? {
  claim (result else 0) >= 0

  var nearest: Int? = none
  for route in museum.routes {
    here = route.stops.find(kiosk) else continue
    for other in others {
      stops = ((route.stops.find(other) else continue) - here).abs()
      nearest = min(nearest else stops, stops)
    }
  }

  nearest
}

// No copy could play at a nearer working kiosk, with everything else left where it is.
pub spec fn no_copy_is_too_far(current: Layout, down: [KioskId]) -> Bool {
  museum = current.museum.value
  every from, playlist in current.playlists {
    every id in playlist {
      every to in 0..current.playlists.size {
        down.has(to)
          or stops_from_home(museum, current.playlists, id, to)
            >= stops_from_home(museum, current.playlists, id, from)
          or not can_move(current, id, from, to)
      }
    }
  }
}

// The move would break no rule, and cost no route a chapter.
spec fn can_move(current: Layout, id: ChapterId, from: KioskId, to: KioskId) -> Bool {
  after = moved(current.playlists, id, from, to)
  follows_the_rules(current.museum.value, after)
    and no_route_loses_a_chapter(current.museum.value, current.playlists, after)
}

// Each route still meets those of its own chapters that it met before.
spec fn no_route_loses_a_chapter(museum: Museum, before: [Playlist], after: [Playlist]) -> Bool {
  every route in museum.routes {
    every id, chapter in museum.chapters {
      if route.tells(chapter) and is_played_at(before, route.stops, id) {
        is_played_at(after, route.stops, id)
      }
    }
  }
}

// A new copy is on a working kiosk, and is of a chapter that was playing already.
spec fn adds_only_working_copies(before: [Playlist], after: [Playlist], down: [KioskId]) -> Bool {
  after.size == before.size and every kiosk, playlist in after {
    every id in playlist {
      (before[kiosk].has(id) or not down.has(kiosk)) and any other in before { other.has(id) }
    }
  }
}

// Moves one copy at a time to a nearer working kiosk, until none can be moved.
pub fn bring_nearer(start: Layout, down: [KioskId]) -> Layout {
  claim identical(result.museum, start.museum)
  claim no_copy_is_too_far(result, down)
  claim no_route_loses_a_chapter(start.museum.value, start.playlists, result.playlists)
  claim adds_only_working_copies(start.playlists, result.playlists, down)

  var current = copy start
  while with_one_copy_nearer(current, down) is some(nearer) { current = nearer }
  current
}

fn with_one_copy_nearer(current: Layout, down: [KioskId]) -> Layout? {
  claim if result is none { no_copy_is_too_far(current, down) }
  claim if result is some(next) {
    identical(next.museum, current.museum)
      and no_route_loses_a_chapter(current.museum.value, current.playlists, next.playlists)
      and adds_only_working_copies(current.playlists, next.playlists, down)
  }

  museum = current.museum.value
  for from, playlist in current.playlists {
    for id in playlist {
      distance = stops_from_home(museum, current.playlists, id, from)
      if distance == 0 { continue }
      for to in 0..current.playlists.size {
        if down.has(to) { continue }
        if stops_from_home(museum, current.playlists, id, to) >= distance { continue }
        if try_move(current, id, from, to) is some(next) { return next }
      }
    }
  }

  none
}

fn try_move(current: Layout, id: ChapterId, from: KioskId, to: KioskId) -> Layout? {
  claim (result is not none) == can_move(current, id, from, to)
  claim if result is some(next) {
    identical(next.museum, current.museum)
      and next.playlists == moved(current.playlists, id, from, to)
  }

  next = Layout(current.museum, moved(current.playlists, id, from, to)) catch _ { return none }
  if keeps_chapters(current.museum.value, current.playlists, next.playlists) { next } else { none }
}

// If `to` plays the chapter already, the copy at `from` is just dropped.
fn moved(playlists: [Playlist], id: ChapterId, from: KioskId, to: KioskId) -> List<Playlist> {
  claim result.size == playlists.size
  claim every kiosk, playlist in result {
    playlist.has(id) == (kiosk == to or (kiosk != from and playlists[kiosk].has(id)))
      and every other: ChapterId {
        other == id or playlist.has(other) == playlists[kiosk].has(other)
      }
  }

  var after = copy playlists
  after[from].retain(other => other != id)
  if not after[to].has(id) { after[to].insert(after[to].count(other => other < id), id) }
  after
}

fn keeps_chapters(museum: Museum, before: [Playlist], after: [Playlist]) -> Bool {
  claim result == no_route_loses_a_chapter(museum, before, after)

  for route in museum.routes {
    for id, chapter in museum.chapters {
      was_met = route.tells(chapter) and layout.meets(before, route.stops, id)
      if was_met and not layout.meets(after, route.stops, id) { return false }
    }
  }

  true
}
