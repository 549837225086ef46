// What one kiosk is playing, and when that may change. All of it is on the kiosk's disk, so it
// outlasts a crash.
//
// Kiosks never switch at the same instant, so they rely on promises: "this chapter stays on my
// screen until then". A screen promises a chapter for no longer than it has been promised the
// chapter's prerequisites, and takes it off only when that promise runs out. A lost message can
// therefore blank a chapter, but can't leave one playing without its prerequisites.
import ./layout { Layout, Playlist, is_in_story_order, suits }
import ./museum { ChapterId, KioskId, Museum, Seconds }
import ./promise {
  Board, Promise, Time, are_kept, are_new_ones_backed, is_backed, is_promised, is_promised_at,
}

// What a kiosk knows at one moment.
pub data Heard {
  promises: Board,
  now: Time,
  horizon: Time,  // The furthest that it may promise.
}

pub data Session { visitor: Text, times_out_at: Time }

pub type Screen {
  pub readonly museum: Frozen<Museum>,
  pub readonly kiosk: KioskId,
  pub readonly stored: Set<ChapterId>,  // The chapters whose content is here.
  pub readonly playing: List<Promise>,
  pub readonly session: Session? = none,
}
  claim @kiosk < @museum.kiosks.size
  claim every promise in @playing {
    promise.chapter < @museum.chapters.size and @stored.has(promise.chapter)
  }
  claim suits(@museum.value, @kiosk, @playlist())
  claim is_in_story_order(@playlist())
  // Nothing is taken from a visitor, or added, while their session lasts.
  claim every method {
    if (old @session) is not none { @playlist() == (old self).playlist() }
  }
  // Only the passing of time and the visitor's leaving end a session.
  claim every method except [time_out, leave] {
    if (old @session) is not none { @session == old @session }
  }
  // Only an update makes or drops a promise.
  claim every method except [update] { @playing == old @playing }
  claim every method { @kiosk == old @kiosk and identical(@museum, old @museum) }

// A screen as it was installed, with every chapter promised until the given time.
pub fn Screen.new(opening: Layout, kiosk: KioskId, until: Time) -> Screen {
  require kiosk < opening.playlists.size
  claim result.kiosk == kiosk and identical(result.museum, opening.museum)
  claim result.playlist() == opening.playlists[kiosk]
  claim every promise in result.playing { promise.until == until }

  playlist = opening.playlists[kiosk]
  playing = playlist.map(chapter => Promise { chapter, until })
  Screen { museum: opening.museum, kiosk, stored: Set.of(playlist), playing }
}

pub fn Screen.playlist(self) -> Playlist {
  claim result.size == @playing.size
    and every at, promise in @playing { result[at] == promise.chapter }

  @playing.map(promise => promise.chapter)
}

pub fn Screen.store(edit self, chapter: ChapterId) { @stored.add(chapter) }

// Begins a session for the whole playlist. Returns false if someone else is using the screen or
// there's nothing on it.
pub fn Screen.visit(edit self, visitor: Str, now: Time, idle_limit: Seconds) -> Bool {
  claim result == ((old @session) is none and not @playing.is_empty())
  claim if result {
    @session is some(session)
      and session.visitor == visitor
      and session.times_out_at
        == now + @playlist().sum(id => @museum.chapters[id].seconds) + idle_limit
  }

  if @session is not none or @playing.is_empty() { return false }
  @begin_session(visitor, now, @museum.length_of(@playlist()), idle_limit)
  true
}

// The session times out once the visitor has had `seconds` to watch, and `idle_limit` more.
pub fn Screen.begin_session(
  edit self,
  visitor: Str,
  now: Time,
  seconds: Size,
  idle_limit: Seconds,
) {
  require @session is none

  @session = Session { visitor, times_out_at: now + seconds + idle_limit }
}

// Returns false if this visitor has no session here.
pub fn Screen.leave(edit self, visitor: Str) -> Bool {
  claim result == ((old @session) is some(session) and session.visitor == visitor)
  claim @session == if result { none } else { old @session }

  if @session?.visitor != visitor { return false }
  @session = none
  true
}

// Ends a session whose time is up, and returns it.
pub fn Screen.time_out(edit self, now: Time) -> Session? {
  claim if (old @session) is some(session) {
    @session == if now < session.times_out_at { session } else { none }
  }

  if now < (try @session).times_out_at { return none }
  @session.take()
}

// Moves as near to `target` as the promises and the visitor allow.
pub fn Screen.update(edit self, target: Playlist, heard: Heard) {
  proved require every id in target { id < @museum.chapters.size }
  proved require suits(@museum.value, @kiosk, target), is_in_story_order(target)

  // No promise is broken.
  claim are_kept(old @playing, @playing, heard.now)

  // No new promise outlasts the chapter's prerequisites.
  claim are_new_ones_backed(
    @museum.value,
    @kiosk,
    old @playing,
    @playing,
    heard.promises,
    heard.now,
  )

  // Nor does it go past the horizon.
  claim every promise in @playing {
    promise.until <= heard.horizon or is_promised(old @playing, promise.chapter, promise.until)
  }

  // With no visitor, nothing plays beyond its promise.
  claim if @session is none {
    every promise in @playing { promise.until > heard.now }
  }

  next = @playable(target, heard)
  if @session is none and keeps_promises(@playing, next, heard.now) {
    @playing = next
  } else if @session is none {
    @playing = @renewed(next, heard).filter(promise => promise.until > heard.now)
  } else {
    @playing = @renewed(next, heard)
  }
}

// The part of `target` that has its content and its prerequisites.
fn Screen.playable(self, target: Playlist, heard: Heard) -> List<Promise> {
  proved require every id in target { id < @museum.chapters.size }
  proved require is_in_story_order(target)
  claim is_in_story_order(result.map(promise => promise.chapter))
  claim every promise in result {
    target.has(promise.chapter)
      and @stored.has(promise.chapter)
      and heard.now < promise.until <= heard.horizon
  }

  claim every at, promise in result {
    is_backed(@museum.value, @kiosk, promise, result[..at], heard.promises)
  }

  claim result.sum(promise => @museum.chapters[promise.chapter].seconds)
    <= target.sum(id => @museum.chapters[id].seconds)

  var next = List<Promise>()
  for chapter in target {
    until = @backed_until(chapter, next, heard, heard.horizon)
    if until > heard.now and @stored.has(chapter) { next.push(Promise { chapter, until }) }
  }

  next
}

// What's playing now, while a switch to `next` has to wait. Only the chapters that the switch will
// keep are promised any further, so that the others run out.
fn Screen.renewed(self, next: [Promise], heard: Heard) -> List<Promise> {
  proved require every promise in next { promise.until <= heard.horizon }
  claim result.map(promise => promise.chapter) == @playlist()
  claim every at, promise in result {
    promise.chapter == @playing[at].chapter and promise.until >= @playing[at].until
  }

  claim every at, promise in result {
    promise.until == @playing[at].until
      or (promise.until <= heard.horizon
        and is_backed(@museum.value, @kiosk, promise, result[..at], heard.promises))
  }

  var renewed = List<Promise>()
  for promise in @playing {
    until = @backed_until(promise.chapter, renewed, heard, promised_until(next, promise.chapter))
    renewed.push(Promise { ..promise, until: max(promise.until, until) })
  }

  renewed
}

// How long every route through this kiosk is promised all of the chapter's prerequisites, either at
// an earlier stop or in `earlier_here`. It's at most `limit`.
fn Screen.backed_until(
  self,
  chapter: ChapterId,
  earlier_here: [Promise],
  heard: Heard,
  limit: Time,
) -> Time {
  proved require chapter < @museum.chapters.size
  claim result <= limit
  claim result == 0
    or is_backed(
      @museum.value,
      @kiosk,
      Promise { chapter, until: result },
      earlier_here,
      heard.promises,
    )

  var until = limit
  for route in @museum.routes {
    here = route.stops.find(@kiosk) else continue
    for prerequisite in @museum.chapters[chapter].prerequisites {
      upstream = heard.longest_promise(route.stops[..here], prerequisite)
      until = min(until, max(upstream, promised_until(earlier_here, prerequisite)))
    }
  }

  until
}

fn Heard.longest_promise(self, stops: [KioskId], chapter: ChapterId) -> Time {
  claim result == 0 or is_promised_at(@promises, stops, chapter, result)

  var longest: Time = 0
  for stop in stops {
    longest = max(longest, promised_until(@promises[stop], chapter))
  }

  longest
}

// A chapter with no promise counts as having run out at opening.
fn promised_until(promises: [Promise], chapter: ChapterId) -> Time {
  claim result == 0 or is_promised(promises, chapter, result)

  promises.first_where(promise => promise.chapter == chapter)?.until else 0
}

fn keeps_promises(before: [Promise], after: [Promise], now: Time) -> Bool {
  before.all(was => was.until <= now or promised_until(after, was.chapter) >= was.until)
}
