// Picks what one walker is shown at one kiosk, given what they've already seen.
import ./layout { Playlist }
import ./museum { ChapterId, KioskId, Museum, Route, Seconds }

// A chapter in full, or its recap.
pub data Part { chapter: ChapterId, is_recap: Bool, seconds: Seconds }

pub type Holdup = too_late | needs(ChapterId) | no_time

pub data HeldBack { chapter: ChapterId, reason: Holdup }

// Both lists are in story order.
pub data Showing { parts: List<Part> = [], held_back: List<HeldBack> = [] }

pub spec fn is_among(parts: [Part], id: Int) -> Bool {
  any part in parts { part.chapter == id }
}

// Each prerequisite of a chapter that plays in full was `seen` before, or is earlier in `parts`.
pub spec fn is_prepared_for(museum: Museum, seen: [Part], parts: [Part]) -> Bool {
  every at, part in parts {
    part.chapter < museum.chapters.size
      and (part.is_recap or every id in museum.chapters[part.chapter].prerequisites {
        is_among(seen, id) or is_among(parts[..at], id)
      })
  }
}

// The part lasts as long as the curators said.
spec fn is_genuine(museum: Museum, part: Part) -> Bool {
  part.chapter < museum.chapters.size and {
    chapter = museum.chapters[part.chapter]
    if part.is_recap { chapter.recap == part.seconds } else { chapter.seconds == part.seconds }
  }
}

pub spec fn fits(museum: Museum, kiosk: KioskId, parts: [Part]) -> Bool {
  kiosk < museum.kiosks.size
    and (every part in parts { is_genuine(museum, part) })
    and parts.sum(part => part.seconds) <= museum.kiosks[kiosk].seconds
}

spec fn is_in_story_order(parts: [Part]) -> Bool {
  every at, later in parts {
    every earlier in 0..at { parts[earlier].chapter < later.chapter }
  }
}

pub fn length_of(parts: [Part]) -> Size { parts.sum(part => part.seconds) }

// Whether the chapter is among these parts, in either form.
pub fn covers(parts: [Part], id: ChapterId) -> Bool { parts.any(part => part.chapter == id) }

fn has_in_full(parts: [Part], id: ChapterId) -> Bool {
  parts.any(part => part.chapter == id and not part.is_recap)
}

// Takes each chapter, from the highest rank down, if any showing has it beside those above it.
pub fn pick(
  museum: Museum,
  route: Route,
  kiosk: KioskId,
  playlist: Playlist,
  seen: [Part],
) -> Showing {
  require kiosk < museum.kiosks.size, every part in seen { part.chapter < museum.chapters.size }
  claim is_prepared_for(museum, seen, result.parts) and fits(museum, kiosk, result.parts)
  claim is_in_story_order(result.parts)

  // Only a recap can come from outside the playlist, and nothing is shown twice.
  claim every part in result.parts {
    if part.is_recap {
      not is_among(seen, part.chapter)
    } else {
      playlist.has(part.chapter)
        and every earlier in seen { earlier.is_recap or earlier.chapter != part.chapter }
    }
  }

  // Nor does the walker go back in their route's story, except past an optional chapter to a
  // required one.
  claim every part in result.parts {
    every earlier in seen {
      part.is_recap
        or earlier.is_recap
        or earlier.chapter < part.chapter
        or not route.tells(museum.chapters[part.chapter])
        or not route.tells(museum.chapters[earlier.chapter])
        or (museum.chapters[earlier.chapter].is_optional
          and not museum.chapters[part.chapter].is_optional)
    }
  }

  // Only another required chapter can make them too late for a required one.
  claim every held in result.held_back {
    if held.reason is :too_late and not museum.chapters[held.chapter].is_optional {
      any earlier in seen {
        earlier.chapter > held.chapter
          and not earlier.is_recap
          and not museum.chapters[earlier.chapter].is_optional
          and route.tells(museum.chapters[earlier.chapter])
      }
    }
  }

  unwatched = playlist.filter(id => not has_in_full(seen, id))
  offered = unwatched.filter(id => not is_too_late(museum, route, seen, id))

  var parts = List<Part>()
  for id in offered.sorted_by(id => museum.chapters[id].rank()) {
    wanted = parts.filter(part => not part.is_recap).map(part => part.chapter) + [id]
    longer = shortest_with(museum, Set.of(wanted), offered, seen) else continue
    if length_of(longer) <= museum.kiosks[kiosk].seconds { parts = longer }
  }

  known = seen + parts
  held_back = unwatched.filter(id => not has_in_full(parts, id)).map(id => HeldBack {
    chapter: id,
    reason: if offered.has(id) { holdup(museum, id, known) } else { :too_late },
  })

  Showing { parts, held_back }
}

// The chapter is one of the route's own, and the walker has watched a later one of those in full.
// An optional one doesn't count against a required one.
fn is_too_late(museum: Museum, route: Route, seen: [Part], id: ChapterId) -> Bool {
  chapter = museum.chapters[id]
  route.tells(chapter) and seen.any(part => {
    watched = museum.chapters[part.chapter]
    part.chapter > id
      and not part.is_recap
      and route.tells(watched)
      and (chapter.is_optional or not watched.is_optional)
  })
}

// The shortest showing that has these chapters in full, or none if that takes one that isn't
// offered. A recap is no longer than its chapter and needs nothing, so it's always the shorter way
// to supply a prerequisite, and there's nothing to search for.
fn shortest_with(
  museum: Museum,
  wanted: Set<ChapterId>,
  offered: [ChapterId],
  seen: [Part],
) -> List<Part>? {
  claim if result is some(found) {
    is_prepared_for(museum, seen, found) and is_in_story_order(found)
  }

  claim if result is some(found) {
    every part in found {
      is_genuine(museum, part)
        and if part.is_recap {
          not is_among(seen, part.chapter)
        } else {
          wanted.has(part.chapter) or offered.has(part.chapter)
        }
    }
  }

  var parts = List<Part>(), needed = Set<ChapterId>()
  for id, chapter in reverse museum.chapters {
    invariant every at, part in parts {
      part.chapter >= id and every later in 0..at { parts[later].chapter > part.chapter }
    }

    invariant every part in parts {
      is_genuine(museum, part)
        and if part.is_recap {
          not is_among(seen, part.chapter)
        } else {
          (wanted.has(part.chapter) or offered.has(part.chapter))
            and every other in museum.chapters[part.chapter].prerequisites {
              is_among(seen, other)
                or if other < id { needed.has(other) } else { is_among(parts, other) }
            }
        }
    }

    if not wanted.has(id) {
      if not needed.has(id) or covers(seen, id) { continue }
      if chapter.recap is some(seconds) {
        parts.push(Part { chapter: id, is_recap: true, seconds })
        continue
      }

      if not offered.has(id) { return none }
    }

    parts.push(Part { chapter: id, is_recap: false, seconds: chapter.seconds })
    needed.extend(chapter.prerequisites)
  }

  parts.reversed()
}

// Why a chapter that isn't too late was left out, for a walker who has seen or will see `known`.
fn holdup(museum: Museum, id: ChapterId, known: [Part]) -> Holdup {
  missing = museum.chapters[id].prerequisites.first_where(other => {
    not covers(known, other) and museum.chapters[other].recap is none
  })

  if missing is some(prerequisite) { :needs(prerequisite) } else { :no_time }
}
