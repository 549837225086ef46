// Where all the walkers are, and whose turn it is at each kiosk.
import ./layout { Playlist }
import ./museum { KioskId, Museum }
import ./promise { Time }
import ./walker { Stride, Viewing, Walker }

pub type Crowd {
  pub readonly museum: Frozen<Museum>,
  stride: Stride,
  // By kiosk, those whose next stop it is, in the order of their turns. The last of them may still
  // be on their way.
  queues: List<Deque<Walker>>,
  pub readonly viewings: List<Viewing?>,  // By kiosk.
  finished: List<Walker> = [],
  count: Size = 0,
}
  claim @queues.size == @museum.kiosks.size and @viewings.size == @museum.kiosks.size
  // So a showing is picked for the kiosk that plays it.
  claim every kiosk, queue in @queues {
    every walker in queue { is_due_at(walker, @museum, kiosk) }
  }
  claim every kiosk, current in @viewings {
    if current is some(viewing) { is_due_at(viewing.walker, @museum, kiosk) }
  }
  claim every method { identical(@museum, old @museum) }
  claim every method except [take_turn, end_viewing] { identical(@viewings, old @viewings) }

spec fn is_due_at(walker: Walker, museum: Frozen<Museum>, kiosk: Int) -> Bool {
  identical(walker.museum, museum) and walker.next_stop() is some(stop) and stop == kiosk
}

pub fn Crowd.new(museum: Frozen<Museum>, stride: Stride) -> Crowd {
  Crowd {
    museum,
    stride,
    queues: List.filled_by(museum.kiosks.size, _ => Deque<Walker>()),
    viewings: List.filled(museum.kiosks.size, none),
  }
}

// Everyone who has set out, in that order.
pub fn Crowd.walkers(self) -> List<Walker> {
  waiting = @queues.flat_map(queue => queue.map(walker => copy walker))
  watching = @viewings.filter_map(viewing => viewing?.walker)
  (@finished + waiting + watching).sorted_by(walker => walker.number)
}

pub fn Crowd.has_finished(self) -> Bool { @finished.size == @count }

pub fn Crowd.set_out(edit self, route: Size, name: Str, now: Time) {
  walker = Walker(@museum, route, name, @count, @stride, now)
  @count += 1
  @send_on(walker)
}

fn Crowd.send_on(edit self, take walker: Walker) {
  proved require identical(walker.museum, @museum)

  kiosk = walker.next_stop() else return @finished.push(walker)
  edit queue = @queues[kiosk]
  var place = queue.size
  while place > 0 and goes_before(walker, queue[place - 1]) { place -= 1 }
  queue.insert(place, walker)
}

fn goes_before(walker: Walker, other: Walker) -> Bool {
  (walker.arrives_at(), walker.number) < (other.arrives_at(), other.number)
}

// Whether someone has reached the kiosk, and no walker there is ahead of them.
pub fn Crowd.is_anyone_next(self, kiosk: KioskId, now: Time) -> Bool {
  @viewings[kiosk] is none and @queues[kiosk].first() is some(walker) and walker.arrives_at() <= now
}

// The first in the queue begins a showing from this playlist.
pub fn Crowd.take_turn(
  edit self,
  kiosk: KioskId,
  playlist: Playlist,
  now: Time,
) -> ignorable Viewing {
  require @is_anyone_next(kiosk, now)
  claim identical(@viewings, (old @viewings).with_item_at(kiosk, result))
  claim (old @viewings)[kiosk] is none and result.began_at == now
  claim every part in result.showing.parts { part.is_recap or playlist.has(part.chapter) }

  viewing = @queues[kiosk].remove(0).take_turn(playlist, now)
  @viewings[kiosk] = viewing
  viewing
}

// Whoever is watching at the kiosk walks on. Returns their name.
pub fn Crowd.end_viewing(edit self, kiosk: KioskId, now: Time) -> Text? {
  claim identical(@viewings, (old @viewings).with_item_at(kiosk, none))
  claim result == (old @viewings)[kiosk]?.walker.name

  walker = (try @viewings[kiosk].take()).end(now)
  name = copy walker.name
  @send_on(walker)
  name
}

// The kiosk is down, so those who reached it before `cutoff` walk on.
pub fn Crowd.send_past(edit self, kiosk: KioskId, cutoff: Time, now: Time) {
  while @queues[kiosk].first() is some(first) and first.arrives_at() < cutoff {
    var walker = @queues[kiosk].remove(0)
    walker.pass(now)
    @send_on(walker)
  }
}
