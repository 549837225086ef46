// A kiosk's promise to go on playing a chapter, and the terms that claims use for promises.
import ./layout { Layout, is_in_story_order }
import ./museum { ChapterId, KioskId, Museum }

// Seconds since the museum opened.
pub type Time = Size

// The chapter stays at least until just before this time.
pub data Promise { chapter: ChapterId, until: Time }

// Each kiosk's promises, either as they stand or as someone last heard them.
pub type Board = List<List<Promise>>

pub spec fn is_promised(promises: [Promise], chapter: ChapterId, until: Time) -> Bool {
  any promise in promises { promise.chapter == chapter and promise.until >= until }
}

pub spec fn is_promised_at(
  board: Board,
  stops: [KioskId],
  chapter: ChapterId,
  until: Time,
) -> Bool {
  any stop in stops {
    stop < board.size and is_promised(board[stop], chapter, until)
  }
}

// Each of the promises that were `made` has run out, or its chapter is still playing and promised
// for at least as long.
pub spec fn are_kept(made: [Promise], playing: [Promise], now: Time) -> Bool {
  every was in made {
    was.until <= now or is_promised(playing, was.chapter, was.until)
  }
}

// On every route through the kiosk, each prerequisite is promised for as long as the chapter is,
// either earlier in this kiosk's playlist or at an earlier stop.
pub spec fn is_backed(
  museum: Museum,
  kiosk: KioskId,
  promise: Promise,
  earlier_here: [Promise],
  board: Board,
) -> Bool {
  promise.chapter < museum.chapters.size and every route in museum.routes {
    if route.stops.find(kiosk) is some(at) {
      every prerequisite in museum.chapters[promise.chapter].prerequisites {
        is_promised(earlier_here, prerequisite, promise.until)
          or is_promised_at(board, route.stops[..at], prerequisite, promise.until)
      }
    }
  }
}

// Each promise that wasn't there `before` is backed by those that the kiosk has heard.
pub spec fn are_new_ones_backed(
  museum: Museum,
  kiosk: KioskId,
  before: [Promise],
  after: [Promise],
  heard: Board,
  now: Time,
) -> Bool {
  every at, promise in after {
    promise.until <= now
      or is_promised(before, promise.chapter, promise.until)
      or is_backed(museum, kiosk, promise, after[..at], heard)
  }
}

// Whatever was `heard` to be promised really is, or has run out.
pub spec fn is_truthful(heard: Board, board: Board, now: Time) -> Bool {
  every kiosk, promises in heard { kiosk >= board.size or are_kept(promises, board[kiosk], now) }
}

// Each promise that's still running is backed by those that the other screens have really made.
pub spec fn adds_up(museum: Museum, board: Board, now: Time) -> Bool {
  every kiosk, playing in board {
    every at, promise in playing {
      promise.until <= now or is_backed(museum, kiosk, promise, playing[..at], board)
    }
  }
}

// The promises still add up after one screen changes by the rules.
pub proof fn still_adds_up(
  museum: Museum,
  before: Board,
  after: Board,
  kiosk: KioskId,
  heard: Board,
  now: Time,
) {
  require after.size == before.size, kiosk < before.size
  require every other, promises in before { are_kept(promises, after[other], now) }
  require every other, promises in before { other == kiosk or after[other] == promises }
  require adds_up(museum, before, now), is_truthful(heard, after, now)
  require every route in museum.routes {
    every stop in route.stops { stop < after.size }
  }

  require are_new_ones_backed(museum, kiosk, before[kiosk], after[kiosk], heard, now)
  require is_in_story_order(after[kiosk].map(promise => promise.chapter))
  claim adds_up(museum, after, now)

  // The other screens rest on promises that this one has kept.
  prove every other, playing in after {
    every at, promise in playing {
      if other != kiosk and promise.until > now {
        is_backed(museum, other, promise, playing[..at], after)
      }
    }
  }

  // A new promise rests on what the kiosk has heard, which is true.
  prove every at, promise in after[kiosk] {
    if promise.until > now and is_backed(museum, kiosk, promise, after[kiosk][..at], heard) {
      is_backed(museum, kiosk, promise, after[kiosk][..at], after)
    }
  }

  // One that it carries over rests on the same promises as before.
  prove every at, promise in after[kiosk] {
    if promise.until > now and is_promised(before[kiosk], promise.chapter, promise.until) {
      is_backed(museum, kiosk, promise, after[kiosk][..at], after)
    }
  }
}

// An opening layout has its prerequisites first, so promising all of it until one time adds up.
pub proof fn opening_adds_up(opening: Layout, board: Board, until: Time) {
  require board.size == opening.playlists.size
  require every kiosk, playing in board {
    playing.map(promise => promise.chapter) == opening.playlists[kiosk]
      and every promise in playing { promise.until == until }
  }

  claim adds_up(opening.museum.value, board, 0)
}
