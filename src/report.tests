import random
import ./layout { Playlist }
import ./layout_model { all_layouts, walk, was_on_route }
import ./museum { Route }
import ./samples { Setup, open_gallery }
import ./script { Event }

// A drawn museum with a second kind of equipment, once it has settled after up to three crashes.
fn after_crashes(seed: u32) -> Gallery {
  var rng = random.new(seed)
  site = samples.random_museum(edit rng, 7, 14)
  kiosks = site.kiosks.map(kiosk => {
    if rng.chance(0.6) { museum.Kiosk { ..kiosk, has: kiosk.has + ["touch"] } } else { copy kiosk }
  })

  chapters = site.chapters.map(chapter => {
    var needs = copy chapter.needs
    if chapter.homes.all(home => kiosks[home].has.has("touch")) {
      needs.grow_by(rng.below(3), "touch")
      rng.shuffle(edit needs)
    }

    museum.Chapter { ..chapter, needs }
  })

  with_touch = Frozen.of(Museum { kiosks, routes: site.routes, chapters })
  events = List.filled_by(3, _ => Event { at: 0, action: :crash(rng.below(7)) })
  var gallery = open_gallery(with_touch, events, Setup { max_delay: 1, seed })
  gallery.run_until_settled(200)
  expect gallery.is_settled()
  gallery
}

// What the report prints of each working kiosk, for each omitted chapter.
fn kiosk_lines(gallery: Gallery) -> List<(ChapterId, KioskId, Text)> {
  var found = List<(ChapterId, KioskId, Text)>()
  for entry in omission.find_all(gallery) {
    for line in omissions(gallery, [entry]).lines() {
      rest = line.strip_prefix("    - ") else continue
      (names, some(text)) = rest.cut_text(": ") else panic("a line names its kiosks")
      for kiosk, named in gallery.museum.kiosks {
        if gallery.is_up[kiosk] and names.split_text(", ").has(named.name) {
          found.push((entry.chapter, kiosk, text))
        }
      }
    }
  }

  found
}

fn with_copy(take playlists: List<Playlist>, kiosk: KioskId, id: ChapterId) -> List<Playlist> {
  playlists[kiosk].push(id)
  playlists[kiosk].sort()
  playlists
}

test "given the equipment and time that its line names, a kiosk can play the chapter" (seed: u32) {
  gallery = after_crashes(seed)
  for (id, kiosk, text) in kiosk_lines(gallery) {
    if text.contains("if it were here") { continue }
    var kiosks = copy gallery.museum.kiosks
    for part in text.split_text("; ") {
      if part.strip_prefix("no ") is some(need) {
        kiosks[kiosk].has.push(need)
      } else {
        expect part == "too full" or part == "too long for it"
        kiosks[kiosk].seconds += gallery.museum.chapters[id].seconds
      }
    }

    mended = Frozen.of(Museum { ..gallery.museum.value, kiosks })
    expect layout.Layout(mended, with_copy(gallery.playlists(), kiosk, id)) succeeds
  }
}

// The model below follows "The omissions" in README.md, and judges a kiosk by walking each route.
fn missing_prerequisite(site: Museum, route: Route, met: [ChapterId], id: ChapterId) -> Text? {
  before = met[..try met.find(id)]
  missing = try site.chapters[id].prerequisites.first_where(other => not before.has(other))
  "route {route.name} reaches {site.chapters[id].name} without {site.chapters[missing].name} before it"
}

fn broken_order(site: Museum, route: Route, met: [ChapterId], id: ChapterId) -> Text? {
  own = met.filter(other => was_on_route(site, route, other))
  story = own.sorted()
  if own == story { return none }

  due = story.find(id) else panic("only the new copy can be out of order")
  is_early = own[..due].has(id)
  pair = if is_early { [id, story[due - 1]] } else { [story[due + 1], id] }
  "route {route.name} reaches {site.chapters[pair[0]].name} before {site.chapters[pair[1]].name}"
}

fn modeled_line(site: Museum, playlists: [Playlist], kiosk: KioskId, id: ChapterId) -> Text {
  chapter = site.chapters[id]
  var parts = List<Text>()
  for need in chapter.needs {
    if not site.kiosks[kiosk].has.has(need) { parts.push_unique("no {need}") }
  }

  if chapter.seconds > site.kiosks[kiosk].seconds {
    parts.push("too long for it")
  } else if playlists[kiosk].sum(held => site.chapters[held].seconds) > site.kiosks[kiosk].seconds {
    parts.push("too full")
  }

  broken = site.routes.filter_map(
    route => missing_prerequisite(site, route, walk(playlists, route.stops), id)
  ) + site.routes.filter_map(route => broken_order(site, route, walk(playlists, route.stops), id))
  if broken.first() is some(first) { parts.push("if it were here, {first}") }
  parts.join("; ")
}

test "a kiosk's line names just what a walk along each route finds" (seed: u32) {
  gallery = after_crashes(seed)
  for (id, kiosk, text) in kiosk_lines(gallery) {
    playlists = with_copy(gallery.playlists(), kiosk, id)
    expect text == modeled_line(gallery.museum.value, playlists, kiosk, id)
  }
}

const door_count = 2
const room_count = 3

// The chapters begin at the doors, which have died. One route from the first door passes most of
// the small rooms, and the routes from the other door pass one or two, so they compete for them.
fn after_doors_die(edit rng: random.Rng) -> Gallery {
  kiosks = List.filled_by(door_count + room_count, id => museum.Kiosk {
    name: "k{id}",
    seconds: if id < door_count { 90 } else { 10 * rng.between(3, 4) },
  })

  rooms = museum.ids_below(kiosks.size)[door_count..]
  routes = List.filled_by(rng.between(3, 5), id => Route {
    name: "r{id}",
    stops: [Size(min(id, 1))] + rng.sample(rooms, rng.between(1, 2) + Int(id == 0)).sorted(),
  })

  chapters = List.filled_by(3, id => museum.Chapter {
    name: "c{id}",
    seconds: 10 * rng.between(2, 3),
    importance: rng.below(3),
    is_optional: rng.chance(0.3),
    homes: [rng.below(door_count)],
  })

  site = Frozen.of(Museum { kiosks, routes, chapters })
  events = List.filled_by(door_count, door => Event { at: 0, action: :crash(door) })
  var gallery = open_gallery(site, events, Setup { max_delay: 1 })
  gallery.run_until_settled(200)
  gallery
}

fn has_own(site: Museum, playlists: [Playlist], route: Size, id: ChapterId) -> Bool {
  was_on_route(site, site.routes[route], id) and walk(playlists, site.routes[route].stops).has(id)
}

test "when the report says that no layout has a place, that's true as it's worded" (seed: u32) {
  var rng = random.new(seed)
  gallery = after_doors_die(edit rng)
  site = gallery.museum.value
  tour = gallery.playlists()
  layouts = all_layouts(site, Situation { down: museum.ids_below(door_count) })
  routes = museum.ids_below(site.routes.size)
  ranked = museum.ids_below(site.chapters.size).sorted_by(id => {
    (site.chapters[id].is_optional, -site.chapters[id].importance)
  })

  for entry in omission.find_all(gallery) {
    sentence = omissions(gallery, [entry]).lines()[2].trim()
    if not sentence.starts_with("No layout") { continue }
    higher = ranked[..ranked.find(entry.chapter) else panic("every chapter has a rank")]
    for route in entry.routes {
      rivals = routes[..route].filter(other => has_own(site, tour, other, entry.chapter))
      is_qualified = sentence.ends_with(", while routes listed earlier keep it.")
      expect not layouts.any(other => {
        has_own(site, other, route, entry.chapter)
          and higher.all(id => {
            routes.all(at => has_own(site, other, at, id) or not has_own(site, tour, at, id))
          })
          and (not is_qualified or rivals.all(at => has_own(site, other, at, entry.chapter)))
      })

      expect is_qualified == not rivals.is_empty()
    }
  }
}
