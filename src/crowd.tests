import random
import ./gallery { Gallery }
import ./happening { Happening }
import ./museum { Chapter, Kiosk, Route, ids_below }
import ./samples { Setup, open_gallery }
import ./script { Event }
import ./showing { length_of }
import ./walker { Stop }

// The route "long" passes the hall and then the mill, "short" only the mill, and "none" nothing.
fn two_kiosks() -> Crowd {
  site = Museum {
    kiosks: [Kiosk { name: "hall", seconds: 0 }, Kiosk { name: "mill", seconds: 0 }],
    routes: [
      Route { name: "long", stops: [0, 1] },
      Route { name: "short", stops: [1] },
      Route { name: "none", stops: [] },
    ],
    chapters: [],
  }

  Crowd(Frozen.of(site), stride: 10)
}

test "turns go by arrival, and then by who set out first" {
  var crowd = two_kiosks()
  crowd.set_out(0, "ann", now: 0)
  crowd.set_out(0, "bo", now: 0)
  crowd.send_past(0, cutoff: 1, now: 0)
  crowd.set_out(1, "cy", now: 9)
  crowd.set_out(1, "dee", now: 10)
  expect not crowd.is_anyone_next(1, now: 8)
  for name in ["cy", "ann", "bo", "dee"] {
    expect not crowd.has_finished()
    crowd.take_turn(1, [], now: 10)
    expect not crowd.is_anyone_next(1, now: 10)
    expect crowd.walkers().map(walker => walker.name) == ["ann", "bo", "cy", "dee"]
    expect crowd.end_viewing(1, now: 10) == name
  }

  expect crowd.has_finished()
}

test "a route with no stops is finished at once" {
  var crowd = two_kiosks()
  crowd.set_out(2, "ann", now: 7)
  expect crowd.has_finished() and crowd.walkers()[0].left_at == 7
}

// A drawn museum with recaps, once up to a dozen walkers have gone round it among these events.
fn after_walks(
  edit rng: random.Rng,
  kiosk_count: Size,
  stride: Stride,
  events: [Event],
) -> Gallery {
  site = samples.random_museum(edit rng, kiosk_count, 2 * kiosk_count)
  chapters = site.chapters.map(chapter => Chapter {
    ..chapter,
    recap: if rng.chance(0.6) { rng.between(0, chapter.seconds) } else { none },
  })

  // Round times make for ties.
  walks = List.filled_by(rng.between(1, 12), number => Event {
    at: 10 * rng.below(15),
    action: :walk(rng.below(site.routes.size), "w{number}"),
  })

  var script = walks + events
  rng.shuffle(edit script)
  setup = Setup { silence: 12, idle_limit: 30 * rng.below(2), seed: rng.below(1 << 32), stride }
  with_recaps = Frozen.of(Museum { ..site.value, chapters })
  var gallery = open_gallery(with_recaps, script.sorted_by(event => event.at), setup)
  gallery.run_until_settled(patience: 0)
  expect gallery.crowd.walkers().size == walks.size
  gallery
}

test "with no fault, each walker watches their route's whole story, once and in order" (seed: u32) {
  var rng = random.new(seed)
  kiosk_count = rng.between(1, 9)
  stride = rng.between(1, 30)
  visits = samples.random_events(edit rng, kiosk_count)
    .filter(event => event.action is :visit(..) | :leave(..) | :reset(_))
  gallery = after_walks(edit rng, kiosk_count, stride, visits)
  for walker in gallery.crowd.walkers() {
    expect walker.seen().map(part => part.chapter) == gallery.museum.story_of(walker.route)
    expect walker.seen().all(part => not part.is_recap)
    expect walker.stops.all(stop => stop.held_back.is_empty() and not stop.was_cut_short)
  }
}

// A walker in the model below, which takes from the real one only what they watched at each stop.
data Figure {
  real: Walker,
  stop: Size = 0,
  arrives_at: Time,
  began_at: Time? = none,
  waited: Int = 0,
  left_at: Time,
}

fn Figure.is_at(self, kiosk: KioskId) -> Bool { @real.route.stops.get(@stop) == kiosk }

// Whether their whole showing ends in this second.
fn Figure.is_done(self, now: Time) -> Bool {
  began_at = @began_at else return false
  stop = @real.stops[@stop]
  not stop.was_cut_short and began_at + length_of(stop.watched) == now
}

fn Figure.walk_on(edit self, now: Time, stride: Stride) {
  stop = @real.stops[@stop]
  expect @is_at(stop.kiosk) and stop.was_down == (@began_at is none)
  if @began_at is some(began_at) { expect began_at + length_of(stop.watched) <= now }
  @waited += (@began_at else now) - @arrives_at
  @stop += 1
  @began_at = none
  @left_at = now
  @arrives_at = now + stride
}

// This follows the rules for walkers and resets in README.md and NOTES.md. It has no queues, and
// looks at every walker in each second.
type Model {
  gallery: Gallery,
  stride: Stride,
  figures: List<Figure> = [],
  down: Set<Size> = Set(),
  users: Map<KioskId, Text> = Map(),
  visiting: Set<KioskId> = Set(),  // Where someone who doesn't walk is still at the screen.
}

// It's working, and in use by someone who has gone.
fn Model.is_stuck(self, kiosk: KioskId) -> Bool {
  not @down.has(kiosk)
    and @users.has(kiosk)
    and not @visiting.has(kiosk)
    and not @figures.any(figure => figure.is_at(kiosk) and figure.began_at is not none)
}

// The visitors who don't walk have names that begin with v.
fn Model.read(edit self, what: Happening, now: Time) {
  match what {
    :set_out(..) => {
      real = @gallery.crowd.walkers()[@figures.size]
      @figures.push(Figure { real, arrives_at: now, left_at: now })
    }
    :crashed(node) => {
      @down.add(node)
      for edit figure in @figures {
        if figure.is_at(node) and figure.arrives_at < now { figure.walk_on(now, @stride) }
      }
    }
    :restarted(node) => _ = @down.swap_remove(node)
    :began_session(kiosk, name) if name.starts_with("v") => {
      @users[kiosk] = name
      @visiting.add(kiosk)
    }
    :left(kiosk, name) if name.starts_with("v") => @free(kiosk)
    :left_unseen(kiosk, _) => _ = @visiting.swap_remove(kiosk)
    :freed(kiosk, name) => {
      expect @is_stuck(kiosk) and @users[kiosk] == name
      @free(kiosk)
    }
    :nothing_to_reset(kiosk) => expect not @is_stuck(kiosk)
    :timed_out(kiosk, _) => {
      @free(kiosk)
      expect @figures.all(figure => {
        not figure.is_at(kiosk) or figure.began_at is none or figure.is_done(now)
      })
    }
    else => {}
  }
}

fn Model.free(edit self, kiosk: KioskId) {
  _ = @users.swap_remove(kiosk)
  _ = @visiting.swap_remove(kiosk)
}

fn Model.leave_if_done(edit self, number: Size, now: Time) {
  edit figure = @figures[number]
  if not figure.is_done(now) { return }
  @users.retain((kiosk, name) => not figure.is_at(kiosk) or name != figure.real.name)
  figure.walk_on(now, @stride)
}

fn Model.move(edit self, now: Time) {
  for number in 0..@figures.size { @leave_if_done(number, now) }
  for number in ids_below(@figures.size).sorted_by(other => @figures[other].arrives_at) {
    edit figure = @figures[number]
    kiosk = figure.real.route.stops.get(figure.stop) else continue
    if figure.arrives_at > now { continue }
    if @down.has(kiosk) {
      figure.walk_on(now, @stride)
    } else if not @users.has(kiosk) {
      @users[kiosk] = figure.real.name
      figure.began_at = now
      @leave_if_done(number, now)
    }
  }
}

fn expect_fair_showings(site: Museum, stops: [Stop]) {
  var known = Set<Size>(), watched = Set<Size>()
  for stop in stops {
    var seconds = 0
    for part in stop.watched {
      chapter = site.chapters[part.chapter]
      if part.is_recap {
        expect not known.has(part.chapter) and part.seconds == chapter.recap
      } else {
        expect chapter.prerequisites.all(id => known.has(id)) and not watched.has(part.chapter)
        expect site.kiosks[stop.kiosk].can_play(chapter) and part.seconds == chapter.seconds
        watched.add(part.chapter)
      }

      known.add(part.chapter)
      seconds += part.seconds
    }

    expect seconds <= site.kiosks[stop.kiosk].seconds
  }
}

test "whatever fails, walkers move as the model does, and know each prerequisite" (seed: u32) {
  var rng = random.new(seed)
  kiosk_count = rng.between(1, 6)
  stride = rng.choice([1, 5, 10, 20]) else panic("there's a choice")
  events = samples.random_events(edit rng, kiosk_count)
    .map(event => Event { ..event, at: event.at / 5 * 10 })
  gallery = after_walks(edit rng, kiosk_count, stride, events)

  var model = Model { gallery, stride }
  for now in 0..=gallery.now {
    for entry in gallery.log {
      if entry.at == now { model.read(entry.what, now) }
    }

    model.move(now)
  }

  for figure in model.figures {
    expect figure.stop == figure.real.route.stops.size and figure.stop == figure.real.stops.size
    expect figure.left_at == figure.real.left_at and figure.waited == figure.real.waited
    expect_fair_showings(gallery.museum.value, figure.real.stops)
  }
}
