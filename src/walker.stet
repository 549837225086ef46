// One visitor who walks a route, and what they've seen on the way.
import ./layout { Playlist }
import ./museum { ChapterId, KioskId, Museum, Route }
import ./promise { Time }
import ./showing { HeldBack, Part, Showing, fits, is_prepared_for, length_of }

// The seconds from leaving one stop to reaching the next.
pub type Stride = Int where 1 <= it <= 4_294_967_295

pub const usual_stride = 20

// How it went at a stop that the walker has left.
pub data Stop {
  kiosk: KioskId,
  was_down: Bool = false,
  watched: List<Part> = [],  // Only what played to its end.
  held_back: List<HeldBack> = [],
  was_cut_short: Bool = false,
}

pub type Walker {
  pub readonly museum: Frozen<Museum>,
  pub readonly route: Route,
  pub readonly name: Text,
  pub readonly number: Size,  // How many set out before this one.
  pub readonly set_out_at: Time,
  pub readonly left_at: Time,  // When they left their latest stop, or else set out.
  pub readonly waited: Time = 0,
  pub readonly stops: List<Stop> = [],
  stride: Stride,
}
  claim every kiosk in @route.stops { kiosk < @museum.kiosks.size }
  // They knew the prerequisites of all that they've watched.
  claim is_prepared_for(@museum.value, [], watched_at(@stops))
  claim every stop in @stops { fits(@museum.value, stop.kiosk, stop.watched) }

spec fn watched_at(stops: [Stop]) -> [Part] { stops.flat_map(stop => stop.watched) }

// A walker at a screen, and the showing that they began.
pub type Viewing {
  pub readonly walker: Walker,
  pub readonly showing: Showing,
  pub readonly began_at: Time,
  pub readonly ends_at: Time,
}
  claim @ends_at == @began_at + @showing.parts.sum(part => part.seconds)
  claim is_prepared_for(@walker.museum.value, watched_at(@walker.stops), @showing.parts)
  claim @walker.next_stop() is some(kiosk) and fits(@walker.museum.value, kiosk, @showing.parts)

pub fn Walker.new(
  museum: Frozen<Museum>,
  route: Size,
  name: Str,
  number: Size,
  stride: Stride,
  now: Time,
) -> Walker {
  Walker {
    museum,
    route: museum.routes[route],
    name,
    number,
    set_out_at: now,
    left_at: now,
    stride,
  }
}

// This is none once they've finished.
pub fn Walker.next_stop(self) -> KioskId? { @route.stops.get(@stops.size) }

// When they reach their next stop, or reached it.
pub fn Walker.arrives_at(self) -> Time {
  if @stops.is_empty() { @set_out_at } else { @left_at + @stride }
}

pub fn Walker.seen(self) -> List<Part> { @stops.flat_map(stop => stop.watched) }

// The route's own chapters that they've seen in neither form.
pub fn Walker.missed(self) -> List<ChapterId> {
  seen = @seen()
  @museum.story_of(@route).filter(id => not showing.covers(seen, id))
}

// Goes past the next stop, which is down.
pub fn Walker.pass(edit self, now: Time) {
  require now >= @arrives_at()
  claim watched_at(@stops) == watched_at(old @stops)

  @waited += now - @arrives_at()
  @stops.push(Stop { kiosk: @route.stops[@stops.size], was_down: true })
  @left_at = now
}

// Begins a showing from the playlist of the next stop. It may be empty.
pub fn Walker.take_turn(take self, playlist: Playlist, now: Time) -> Viewing {
  require now >= @arrives_at()
  claim result.walker.stops == old @stops and result.began_at == now
  claim result.showing == showing.pick(
    old @museum.value,
    old @route,
    (old @route.stops)[old @stops.size],
    playlist,
    (old self).seen(),
  )

  @waited += now - @arrives_at()
  picked = showing.pick(@museum.value, @route, @route.stops[@stops.size], playlist, @seen())
  Viewing { walker: self, showing: picked, began_at: now, ends_at: now + length_of(picked.parts) }
}

// The walker leaves, having seen the parts that have finished by now.
pub fn Viewing.end(take self, now: Time) -> Walker {
  require now >= @began_at

  // Nothing counts as watched unless it was in the showing and has had time to finish.
  claim result.stops.last() is some(stop)
    and result.stops == old @walker.stops + [stop]
    and stop.watched.is_prefix_of(old @showing.parts)
    and old @began_at + stop.watched.sum(part => part.seconds) <= now

  // Someone who stays to the end has watched it all.
  claim if now >= old @ends_at {
    result.stops.last() is some(stop)
      and stop.watched == old @showing.parts
      and not stop.was_cut_short
  }

  parts = @showing.parts
  var count: Size = 0, time = @began_at
  while count < parts.size and time + parts[count].seconds <= now {
    invariant count <= parts.size and time == @began_at + parts[..count].sum(part => part.seconds)

    time += parts[count].seconds
    count += 1
  }

  var walker = take @walker
  walker.stops.push(Stop {
    kiosk: walker.route.stops[walker.stops.size],
    watched: parts[..count],
    held_back: @showing.held_back,
    was_cut_short: count < parts.size,
  })

  walker.left_at = now
  walker
}
