// Which chapters each kiosk plays. A Layout that breaks one of the curators' rules can't be made.
import ./museum { ChapterId, KioskId, Museum, Route }

pub type Playlist = List<ChapterId>

pub type Layout { pub readonly museum: Frozen<Museum>, pub readonly playlists: List<Playlist> }
  claim is_well_formed(@museum.value, @playlists)
  claim every kiosk in 0..@playlists.size { suits(@museum.value, kiosk, @playlists[kiosk]) }
  claim every route in @museum.routes { has_prerequisites_first(@museum.value, @playlists, route) }
  claim every route in @museum.routes { keeps_order(@museum.value, @playlists, route) }

// What Layout claims, for playlists that may not be one.
pub spec fn follows_the_rules(museum: Museum, playlists: [Playlist]) -> Bool {
  is_well_formed(museum, playlists)
    and (every kiosk, playlist in playlists { suits(museum, kiosk, playlist) })
    and every route in museum.routes {
      has_prerequisites_first(museum, playlists, route) and keeps_order(museum, playlists, route)
    }
}

// There's a playlist for each kiosk, and each is in story order.
pub spec fn is_well_formed(museum: Museum, playlists: [Playlist]) -> Bool {
  playlists.size == museum.kiosks.size and every playlist in playlists {
    (every id in playlist { id < museum.chapters.size }) and is_in_story_order(playlist)
  }
}

// Each chapter comes later in the story than all those before it.
pub spec fn is_in_story_order(playlist: [ChapterId]) -> Bool {
  every position, later in playlist {
    every earlier in 0..position { playlist[earlier] < later }
  }
}

// The kiosk has the time and the equipment for these chapters.
pub spec fn suits(museum: Museum, kiosk: KioskId, playlist: [ChapterId]) -> Bool {
  require kiosk < museum.kiosks.size, every id in playlist { id < museum.chapters.size }

  playlist.sum(id => museum.chapters[id].seconds) <= museum.kiosks[kiosk].seconds
    and every id in playlist {
      every need in museum.chapters[id].needs { museum.kiosks[kiosk].has.has(need) }
    }
}

pub spec fn is_played_at(playlists: [Playlist], stops: [KioskId], id: Int) -> Bool {
  any stop in stops { stop < playlists.size and playlists[stop].has(id) }
}

// Wherever the route reaches a chapter, each prerequisite was at an earlier stop, or earlier in the
// same playlist.
pub spec fn has_prerequisites_first(museum: Museum, playlists: [Playlist], route: Route) -> Bool {
  require is_well_formed(museum, playlists), every stop in route.stops { stop < playlists.size }

  every at, stop in route.stops {
    every position, id in playlists[stop] {
      every prerequisite in museum.chapters[id].prerequisites {
        is_played_at(playlists, route.stops[..at], prerequisite)
          or playlists[stop][..position].has(prerequisite)
      }
    }
  }
}

// Take two chapters that the route had at opening. By the time that it reaches the later one, it
// has met the earlier one, unless that's left out of the route altogether.
pub spec fn keeps_order(museum: Museum, playlists: [Playlist], route: Route) -> Bool {
  require is_well_formed(museum, playlists), every stop in route.stops { stop < playlists.size }

  every at, stop in route.stops {
    every later in playlists[stop] {
      every earlier in 0..later {
        if route.tells(museum.chapters[earlier]) and route.tells(museum.chapters[later]) {
          is_played_at(playlists, route.stops[..at + 1], earlier)
            or not is_played_at(playlists, route.stops, earlier)
        }
      }
    }
  }
}

pub type Flaw =
  | lacks(kiosk: KioskId, chapter: ChapterId, need: Text)
  | overfull(kiosk: KioskId)
  | prerequisite_missing(route: Text, chapter: ChapterId, prerequisite: ChapterId)
  | out_of_order(route: Text, earlier: ChapterId, later: ChapterId)

// Fails with the first Flaw that it finds.
pub fn Layout.new(museum: Frozen<Museum>, take playlists: List<Playlist>) -> Layout {
  require playlists.size == museum.kiosks.size
  require every playlist in playlists {
    (every id in playlist { id < museum.chapters.size })
      and every position in 1..playlist.size { playlist[position - 1] < playlist[position] }
  }

  claim if succeeds {
    result.playlists == old playlists and identical(result.museum, museum)
  }

  // Nothing that follows the rules is refused.
  claim if fails {
    (any kiosk, playlist in old playlists { not suits(museum.value, kiosk, playlist) })
      or any route in museum.routes {
        not has_prerequisites_first(museum.value, old playlists, route)
          or not keeps_order(museum.value, old playlists, route)
      }
  }

  for kiosk, playlist in playlists { check_kiosk(museum.value, kiosk, playlist) }
  for route in museum.routes { check_prerequisites(museum.value, playlists, route) }
  for route in museum.routes { check_order(museum.value, playlists, route) }
  Layout { museum, playlists }
}

// The layout that the curators chose.
pub fn opening(museum: Frozen<Museum>) -> Layout { Layout(museum, museum.opening_playlists()) }

fn check_kiosk(museum: Museum, kiosk: KioskId, playlist: [ChapterId]) {
  proved require kiosk < museum.kiosks.size, every id in playlist { id < museum.chapters.size }
  claim succeeds == suits(museum, kiosk, playlist)

  for id in playlist {
    for need in museum.chapters[id].needs {
      if not museum.kiosks[kiosk].has.has(need) { fail Flaw.lacks(kiosk, id, need) }
    }
  }

  if museum.length_of(playlist) > museum.kiosks[kiosk].seconds { fail Flaw.overfull(kiosk) }
}

pub fn meets(playlists: [Playlist], stops: [KioskId], id: ChapterId) -> Bool {
  claim result == is_played_at(playlists, stops, id)

  stops.any(stop => playlists[stop].has(id))
}

fn check_prerequisites(museum: Museum, playlists: [Playlist], route: Route) {
  proved require is_well_formed(museum, playlists)
  proved require every stop in route.stops { stop < playlists.size }
  claim succeeds == has_prerequisites_first(museum, playlists, route)

  for at, stop in route.stops {
    for position, id in playlists[stop] {
      for prerequisite in museum.chapters[id].prerequisites {
        is_earlier = meets(playlists, route.stops[..at], prerequisite)
          or playlists[stop][..position].has(prerequisite)
        if not is_earlier { fail Flaw.prerequisite_missing(route.name, id, prerequisite) }
      }
    }
  }
}

fn check_order(museum: Museum, playlists: [Playlist], route: Route) {
  proved require is_well_formed(museum, playlists)
  proved require every stop in route.stops { stop < playlists.size }
  claim succeeds == keeps_order(museum, playlists, route)

  for at, stop in route.stops {
    for later in playlists[stop] {
      if not route.tells(museum.chapters[later]) { continue }
      for earlier in 0..later {
        is_late = route.tells(museum.chapters[earlier])
          and not meets(playlists, route.stops[..at + 1], earlier)
          and meets(playlists, route.stops, earlier)
        if is_late { fail Flaw.out_of_order(route.name, earlier, later) }
      }
    }
  }
}
