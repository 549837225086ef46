// A kiosk's promise to go on playing a chapter, and the terms that claims use for promises.
import ./museum { ChapterId, KioskId, Museum }

// Seconds since the museum opened.
pub type Time = Size

// The chapter stays at least until just before this time.
pub data Promise { chapter: ChapterId, until: Time }

// Each kiosk's promises, either as they stand or as someone last heard them.
pub type Board = List<List<Promise>>

pub spec fn is_promised(promises: [Promise], chapter: ChapterId, until: Time) -> Bool {
  any slot in promises { slot.chapter == chapter and slot.until >= until }
}

pub spec fn is_promised_at(
  board: Board,
  stops: [KioskId],
  chapter: ChapterId,
  until: Time,
) -> Bool {
  any stop in stops {
    stop < board.size and is_promised(board[stop], chapter, until)
  }
}

// Each of the promises that were `made` has run out, or its chapter is still playing and promised
// for at least as long.
pub spec fn are_kept(made: [Promise], playing: [Promise], now: Time) -> Bool {
  every was in made {
    was.until <= now or is_promised(playing, was.chapter, was.until)
  }
}

// On every route through the kiosk, each prerequisite is promised for as long as the chapter is,
// either earlier in this kiosk's playlist or at an earlier stop.
pub spec fn is_backed(
  museum: Museum,
  kiosk: KioskId,
  slot: Promise,
  earlier_here: [Promise],
  board: Board,
) -> Bool {
  slot.chapter < museum.chapters.size and every route in museum.routes {
    if route.stops.find(kiosk) is some(at) {
      every prerequisite in museum.chapters[slot.chapter].prerequisites {
        is_promised(earlier_here, prerequisite, slot.until)
          or is_promised_at(board, route.stops[..at], prerequisite, slot.until)
      }
    }
  }
}

// Each promise that wasn't there `before` is backed by those that the kiosk has heard.
pub spec fn are_new_ones_backed(
  museum: Museum,
  kiosk: KioskId,
  before: [Promise],
  after: [Promise],
  heard: Board,
  now: Time,
) -> Bool {
  every at, slot in after {
    slot.until <= now
      or is_promised(before, slot.chapter, slot.until)
      or is_backed(museum, kiosk, slot, after[..at], heard)
  }
}
