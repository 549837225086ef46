// Picks what one walker is shown at one kiosk, given what they've already seen.
import ./layout { Playlist }
import ./museum { ChapterId, KioskId, Museum, Route, Seconds }

// A chapter in full, or its recap.
pub data Part { chapter: ChapterId, is_recap: Bool, seconds: Seconds }

pub type Holdup = too_late | needs(ChapterId) | no_time

pub data HeldBack { chapter: ChapterId, reason: Holdup }

// Both lists are in story order.
pub data Showing { parts: List<Part> = [], held_back: List<HeldBack> = [] }

pub fn length_of(parts: [Part]) -> Size { parts.sum(part => part.seconds) }

// Whether the chapter is among these parts, in either form.
pub fn covers(parts: [Part], id: ChapterId) -> Bool { parts.any(part => part.chapter == id) }

fn has_in_full(parts: [Part], id: ChapterId) -> Bool {
  parts.any(part => part.chapter == id and not part.is_recap)
}

// Takes each chapter, from the highest rank down, if any showing has it beside those above it.
pub fn pick(
  museum: Museum,
  route: Route,
  kiosk: KioskId,
  playlist: Playlist,
  seen: [Part],
) -> Showing {
  unwatched = playlist.filter(id => not has_in_full(seen, id))
  offered = unwatched.filter(id => not is_too_late(museum, route, seen, id))

  var parts = List<Part>()
  for id in offered.sorted_by(id => museum.chapters[id].rank()) {
    wanted = parts.filter(part => not part.is_recap).map(part => part.chapter) + [id]
    longer = shortest_with(museum, Set.of(wanted), offered, seen) else continue
    if length_of(longer) <= museum.kiosks[kiosk].seconds { parts = longer }
  }

  known = seen + parts
  held_back = unwatched.filter(id => not has_in_full(parts, id)).map(id => HeldBack {
    chapter: id,
    reason: if offered.has(id) { holdup(museum, id, known) } else { :too_late },
  })

  Showing { parts, held_back }
}

// The chapter is one of the route's own, and the walker has watched a later one of those in full.
fn is_too_late(museum: Museum, route: Route, seen: [Part], id: ChapterId) -> Bool {
  route.tells(museum.chapters[id]) and seen.any(part => {
    part.chapter > id and not part.is_recap and route.tells(museum.chapters[part.chapter])
  })
}

// The shortest showing that has these chapters in full, or none if that takes one that isn't
// offered. A recap is no longer than its chapter and needs nothing, so it's always the shorter way
// to supply a prerequisite, and there's nothing to search for.
fn shortest_with(
  museum: Museum,
  wanted: Set<ChapterId>,
  offered: [ChapterId],
  seen: [Part],
) -> List<Part>? {
  var parts = List<Part>(), needed = Set<ChapterId>()
  for id, chapter in reverse museum.chapters {
    if not wanted.has(id) {
      if not needed.has(id) or covers(seen, id) { continue }
      if chapter.recap is some(seconds) {
        parts.push(Part { chapter: id, is_recap: true, seconds })
        continue
      }

      if not offered.has(id) { return none }
    }

    parts.push(Part { chapter: id, is_recap: false, seconds: chapter.seconds })
    needed.extend(chapter.prerequisites)
  }

  parts.reversed()
}

// Why a chapter that isn't too late was left out, for a walker who has seen or will see `known`.
fn holdup(museum: Museum, id: ChapterId, known: [Part]) -> Holdup {
  missing = museum.chapters[id].prerequisites.first_where(other => {
    not covers(known, other) and museum.chapters[other].recap is none
  })

  if missing is some(prerequisite) { :needs(prerequisite) } else { :no_time }
}
