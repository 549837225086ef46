// Museums and scripts that several modules' tests share.
import random
import ./gallery { Gallery }
import ./layout
import ./museum { Chapter, Kiosk, Museum, Route, Seconds, ids_below }
import ./network { Delay, Network, Percent }
import ./node { Silence, Timing }
import ./script { Action, Event }
import ./walker { Stride, usual_stride }

// What the command's options would set.
pub data Setup {
  silence: Silence = 8,
  max_delay: Delay = 2,
  idle_limit: Seconds = 0,
  loss: Percent = 0,
  seed: Int = 1,
  stride: Stride = usual_stride,
}

// The museum at second 0, with these events to come.
pub fn open_gallery(site: Frozen<Museum>, events: [Event], setup: Setup) -> Gallery {
  timing = Timing {
    silence: setup.silence,
    max_delay: setup.max_delay,
    idle_limit: setup.idle_limit,
  }

  network = Network(site.kiosks.size + 1, setup.seed, setup.loss, setup.max_delay)
  Gallery(layout.opening(site), timing, network, events, setup.stride)
}

pub const harbor_json: [u8] = embed "../examples/harbor.json"

pub fn harbor() -> Frozen<Museum> { Frozen.of(museum.parse(harbor_json)) }

// The harbor museum once it has run this script, and then settled or run out of patience.
pub fn harbor_after(script_text: Str, loss: Percent = 0, patience: Size = 600) -> Gallery {
  site = harbor()
  events = script.parse(site.value, script_text)
  var result = open_gallery(site, events, Setup { silence: 12, idle_limit: 30, loss })
  result.run_until_settled(patience)
  result
}

// A tight museum with a valid opening layout. Its routes branch, and some run against the others.
pub fn random_museum(
  edit rng: random.Rng,
  kiosk_count: Size,
  chapter_count: Size,
) -> Frozen<Museum> {
  kiosks = List.filled_by(kiosk_count, id => Kiosk {
    name: "k{id}",
    seconds: 10 * rng.between(2, 6),
    has: if rng.chance(0.6) { ["sound"] } else { [] },
  })

  routes = List.filled_by(rng.between(1, 3), id => {
    var stops = ids_below(kiosk_count).filter(_ => rng.chance(0.75))
    if id > 0 and rng.chance(0.1) { rng.shuffle(edit stops) }
    Route { name: "r{id}", stops }
  })

  var chapters = List<Chapter>()
  for attempt in 0..4 * chapter_count {
    if chapters.size == chapter_count { break }
    progress = min(chapters.size + attempt / 4, chapter_count - 1)
    var homes: List<Size> = [progress * kiosk_count / chapter_count]
    if rng.chance(0.2) { homes.push_unique(rng.below(kiosk_count)) }
    chapter = Chapter {
      name: "c{chapters.size}",
      seconds: 10 * rng.between(0, 3),
      importance: rng.below(3),
      is_optional: rng.chance(0.4),
      needs: if rng.chance(0.25) { ["sound"] } else { [] },
      prerequisites: rng.sample(ids_below(chapters.size), rng.below(3)),
      homes,
    }

    _ = layout.opening(Frozen.of(Museum {
      kiosks,
      routes,
      chapters: chapters + [chapter],
    })) catch _ {
      continue
    }

    if routes.any(route => route.tells(chapter)) { chapters.push(chapter) }
  }

  Frozen.of(Museum { kiosks, routes, chapters })
}

// Kiosk 0 is a hall, from which two or three branches lead to an exit. Some museums have a kiosk or
// two before the hall. The story begins in the hall, and goes on at the ends of the branches.
pub fn forked_museum(
  edit rng: random.Rng,
  kiosk_count: Size,
  chapter_count: Size,
) -> Frozen<Museum> {
  exit = kiosk_count - 1
  door_count = max(rng.between(-3, 2), 0)
  var branches = List.filled(rng.between(2, 3), List<Size>())
  for kiosk in door_count + 1..exit { branches[rng.below(branches.size)].push(kiosk) }
  branches.retain(branch => not branch.is_empty())
  routes = List.filled_by(branches.size, id => Route {
    name: "r{id}",
    stops: ids_below(door_count + 1).reversed() + branches[id] + [exit],
  })

  var kiosks = List.filled_by(kiosk_count, id => Kiosk {
    name: "k{id}",
    seconds: if id == 0 { 0 } else { 10 * rng.between(0, 3) },
  })

  in_hall = rng.between(1, chapter_count - 1)
  var chapters = List<Chapter>()
  for id in 0..chapter_count {
    branch = branches[rng.below(branches.size)]
    home = if id < in_hall { 0 } else { branch[branch.size - 1] }
    seconds = 10 * rng.between(1, 2)
    kiosks[home].seconds += seconds
    chapters.push(Chapter {
      name: "c{id}",
      seconds,
      importance: rng.below(3),
      prerequisites: rng.sample(ids_below(min(id, in_hall)), rng.below(2)),
      homes: [home],
    })
  }

  Frozen.of(Museum { kiosks, routes, chapters })
}

// Kiosks 0 and 1 are doors, each with its own corridor to a roomy exit. The story is told in the
// first two rooms, and most chapters are on both routes.
pub fn museum_with_doors(
  edit rng: random.Rng,
  kiosk_count: Size,
  chapter_count: Size,
) -> Frozen<Museum> {
  var routes = List.filled_by(2, door => Route { name: "r{door}", stops: [door] })
  for kiosk in 2..kiosk_count - 1 { routes[Int(rng.chance(0.15))].stops.push(kiosk) }
  for edit route in routes { route.stops.push(kiosk_count - 1) }

  var kiosks = List.filled_by(kiosk_count, id => Kiosk {
    name: "k{id}",
    seconds: if id == kiosk_count - 1 { 60 } else { 10 * rng.between(0, 3) },
  })

  at_doors = rng.between(1, chapter_count)
  var chapters = List<Chapter>()
  for id in 0..chapter_count {
    told_on = rng.sample(routes, if rng.chance(0.7) { 2 } else { 1 })
    rooms = told_on.map(route => route.stops[Int(id >= at_doors and route.stops.size > 2)])
    homes = Set.of(rooms).keys()
    seconds = 10 * rng.between(1, 2)
    chapters.push(Chapter { name: "c{id}", seconds, importance: rng.below(3), homes })
    for home in homes {
      held = chapters.filter(chapter => chapter.homes.has(home)).sum(chapter => chapter.seconds)
      kiosks[home].seconds = max(kiosks[home].seconds, held)
    }
  }

  Frozen.of(Museum { kiosks, routes, chapters })
}

// Crashes, cuts, loss, visitors and resets, all overlapping, in the first 200 seconds.
pub fn random_events(edit rng: random.Rng, kiosk_count: Size) -> List<Event> {
  var events = List<Event>()
  for _ in 0..rng.below(60) {
    node = rng.below(kiosk_count + 1)
    kiosk = rng.below(kiosk_count)
    visitor = "v{rng.below(2)}"
    action: Action = match rng.below(12) {
      0 | 1 => :crash(node)
      2 | 3 | 4 => :restart(node)
      5 => :cut(ids_below(kiosk_count + 1).filter(_ => rng.chance(0.4)))
      6 => :heal
      7 => :loss(10 * rng.below(11))
      8 | 9 => :visit(kiosk, visitor)
      else => :leave(kiosk, visitor)
    }

    events.push(Event { at: rng.below(200), action })
  }

  for _ in 0..rng.below(4) { events.append(random_outage(edit rng, kiosk_count)) }
  events.sorted_by(event => event.at)
}

// Most of the steps that make a screen stuck and free it again, with resets in between. Events that
// are drawn one by one seldom get that far.
fn random_outage(edit rng: random.Rng, kiosk_count: Size) -> List<Event> {
  kiosk = rng.below(kiosk_count)
  visitor = "v{rng.below(2)}"
  steps: List<Action> = [
    :visit(kiosk, visitor),
    :reset(kiosk),
    :crash(kiosk),
    :leave(kiosk, visitor),
    :reset(kiosk),
    :restart(kiosk),
    :reset(kiosk),
    :visit(kiosk, visitor),
    :reset(kiosk),
  ]

  var events = List<Event>(), at = rng.below(150)
  for action in steps {
    at += rng.below(2) * rng.below(6)
    if rng.chance(0.8) { events.push(Event { at, action }) }
  }

  events
}
