import random
import ./harbor_ids { boathouse, exit, herring, lighthouse, lobby, market, quay }
import ./layout_model { all_layouts, follows_the_spec, walk, was_on_route }
import ./museum { Chapter, Kiosk, ids_below }
import ./samples

fn harbor_without(down: [KioskId], unavailable: [ChapterId] = []) -> List<Text> {
  harbor = samples.harbor()
  playlists = plan(harbor, Situation { down, unavailable }).layout.playlists
  playlists.map(playlist => harbor.chapter_names(playlist))
}

test "a dead kiosk's chapters go onto both branches, and optional ones make room" {
  expect harbor_without([quay]) == [
    "welcome, founding",
    "nothing",
    "herring, fleet",
    "herring, auction",
    "recipes, storm",
    "rebuilding, credits",
  ]
}

test "other chapters shift along to make room" {
  expect harbor_without([boathouse]) == [
    "welcome, founding",
    "herring, fleet",
    "nothing",
    "auction, recipes",
    "shanties, storm",
    "rebuilding, credits",
  ]
}

test "a chapter with no content takes those that depend on it" {
  expect harbor_without([quay], unavailable: [herring])
    == ["welcome, old-maps", "nothing", "founding", "founding, recipes", "nothing", "credits"]
}

test "with every kiosk down, nothing is played" {
  expect harbor_without([lobby, quay, boathouse, market, lighthouse, exit])
    .all(names => names == "nothing")
}

test "with nothing down, the opening layout stands" (seed: u32) {
  var rng = random.new(seed)
  museum = samples.random_museum(edit rng, 6, 10)
  expect plan(museum, Situation {}).layout.playlists == museum.opening_playlists()
}

// Whether each chapter is on each of its routes, from the chapter that matters most.
fn score(museum: Museum, playlists: [Playlist]) -> List<Bool> {
  var kept = List<Bool>()
  for is_optional in [false, true] {
    for importance in reverse 0..3 {
      for id, chapter in museum.chapters {
        if chapter.is_optional != is_optional or chapter.importance != importance { continue }
        for route in museum.routes {
          if was_on_route(museum, route, id) { kept.push(walk(playlists, route.stops).has(id)) }
        }
      }
    }
  }

  kept
}

test "no layout keeps more important chapters than the plan does" (seed: u32) {
  var rng = random.new(seed)
  museum = samples.random_museum(edit rng, 4, 4)
  situation = Situation {
    down: [rng.below(4)],
    unavailable: if rng.chance(0.2) { [rng.below(4)] } else { [] },
  }

  chosen = plan(museum, situation)
  expect chosen.undecided.is_empty()
  for kiosk, playlist in chosen.layout.playlists {
    expect playlist.all(id => not situation.down.has(kiosk) and not situation.unavailable.has(id))
  }

  best = all_layouts(museum.value, situation).map(other => score(museum.value, other)).max()
  expect follows_the_spec(museum.value, chosen.layout.playlists)
  expect score(museum.value, chosen.layout.playlists) == best
}

test "a planner that gives up still follows the rules" (seed: u32) {
  var rng = random.new(seed)
  museum = samples.random_museum(edit rng, 7, 12)
  chosen = plan(museum, Situation { down: [rng.below(7)] }, max_dead_ends: 0)
  expect follows_the_spec(museum.value, chosen.layout.playlists)
}

// Kiosks along one route, with a minute each. Those that are named have sound.
fn corridor(kiosk_count: Size, with_sound: [KioskId], chapters: List<Chapter>) -> Frozen<Museum> {
  kiosks = List.filled_by(kiosk_count, id => Kiosk {
    name: "k{id}",
    seconds: 60,
    has: if with_sound.has(id) { ["sound"] } else { [] },
  })

  routes = [Route { name: "line", stops: ids_below(kiosk_count) }]
  Frozen.of(Museum { kiosks, routes: copy routes[..], chapters })
}

test "the runs that are too long for a stop are the shortest, and have an added chapter" {
  seconds = [30, 30, 0, 10, 70, 20]
  museum = corridor(1, with_sound: [], seconds.map(length => chapter_at(0, length))).value
  whole = Story(museum, kept: [], added: ids_below(seconds.size))
  expect whole.runs_over(60).map(run => (run.first, run.last))
    == [(0, 3), (1, 4), (2, 4), (3, 4), (4, 4)]
  expect Story(museum, kept: [0, 2, 3, 4, 5], added: [1]).runs_over(60)
    == [Run { first: 0, last: 3 }, Run { first: 1, last: 4 }]
  expect Story(museum, kept: [1, 0], added: [5]).runs_over(60) == [Run { first: 0, last: 5 }]
}

test "a tie between two places doesn't send another chapter farther away" {
  museum = corridor(5, with_sound: [0, 2, 4], [
    Chapter { name: "song", seconds: 30, needs: ["sound"], homes: [2] },
    Chapter { name: "lyrics", seconds: 30, homes: [2] },
  ])

  playlists = plan(museum, Situation { down: [2] }).layout.playlists
  expect playlists[0] == [0] and playlists[1] + playlists[3] == [1]
}

test "a chapter goes farther away before it pushes another out of its home" {
  museum = corridor(4, with_sound: [], [
    Chapter { name: "short", seconds: 20, homes: [0] },
    Chapter { name: "long", seconds: 60, homes: [1] },
  ])

  expect plan(museum, Situation { down: [1] }).layout.playlists == [[0], [], [1], []]
}

// Where each chapter plays in a museum with these seconds and routes. Kiosk 0 is the dead hall.
fn places_in(
  seconds: [Int],
  stops: [List<KioskId>],
  chapters: List<Chapter>,
  down: List<KioskId> = [0],
) -> List<List<KioskId>> {
  kiosks = List.filled_by(seconds.size, id => Kiosk { name: "k{id}", seconds: seconds[id] })
  routes = List.filled_by(stops.size, id => Route { name: "r{id}", stops: stops[id] })
  chosen = plan(Frozen.of(Museum { kiosks, routes, chapters }), Situation { down })
  ids_below(chapters.size).map(id => copies(chosen.layout.playlists, id))
}

fn chapter_at(home: KioskId, seconds: Int = 30) -> Chapter {
  Chapter { name: "c", seconds, homes: [home] }
}

test "one far copy gives way to a near one on each of two branches" {
  expect places_in(
    [30, 0, 60, 30, 30, 30],
    [[0, 1, 2, 5], [0, 3, 5], [0, 4, 5]],
    [chapter_at(0), chapter_at(2)],
  ) == [[2, 3, 4], [2]]
}

test "a tie between two places doesn't send another chapter's second copy farther away" {
  // Kiosks 3 and 5 are both next to the hall, on the short route. The second chapter fits only one.
  expect places_in(
    [50, 0, 80, 20, 50, 30],
    [[0, 1, 2, 4], [3, 0, 5, 4]],
    [chapter_at(0, seconds: 20), chapter_at(0), chapter_at(2)],
  ) == [[2, 3], [2, 5], [2]]
}

test "a second copy's long move is avoided before another chapter's shorter one" {
  // Both chapters want kiosk 4. The small one fits the next kiosk too, and the large one doesn't.
  expect places_in(
    [30, 0, 0, 60, 30, 20, 30, 20],
    [[0, 1, 2, 3, 6], [0, 4, 5, 6], [7, 4, 5, 6]],
    [chapter_at(0), chapter_at(3), chapter_at(7, seconds: 20)],
    down: [0, 7],
  ) == [[3, 4], [3], [5]]
}

test "one copy on a shared kiosk ties with one on each branch, and the later listed are used" {
  seconds = [30, 0, 0, 0, 30, 30, 30]
  expect places_in(seconds, [[4, 1, 0, 2, 5], [4, 1, 0, 3, 6]], [chapter_at(0)]) == [[5, 6]]
  expect places_in(seconds, [[6, 1, 0, 2, 4], [6, 1, 0, 3, 5]], [chapter_at(0)]) == [[6]]
}

test "one far copy that serves every route isn't split into a far one and a near one" {
  expect places_in([30, 0, 30, 30, 30], [[0, 1, 2, 4], [0, 3, 4]], [chapter_at(0)]) == [[4]]
}

test "a chapter gives way to less important ones only if its search gave up" (seed: u32) {
  var rng = random.new(seed)
  museum = samples.random_museum(edit rng, 5, 5)
  situation = Situation { down: [rng.below(5)] }
  chosen = plan(museum, situation, max_dead_ends: rng.below(2))
  ours = score(museum.value, chosen.layout.playlists)
  others = all_layouts(museum.value, situation).map(other => score(museum.value, other))
  for rank, wish in ranked_wishes(museum.value) {
    if ours[rank] or chosen.undecided.has(wish) { continue }
    expect not others.any(theirs => {
      theirs[rank] and every higher in 0..rank { theirs[higher] or not ours[higher] }
    })
  }
}

// Whether each chapter is at each of its homes, in story order.
fn stays(museum: Museum, playlists: [Playlist]) -> List<Bool> {
  ids_below(museum.chapters.size).flat_map(id => {
    museum.chapters[id].homes.sorted().map(home => playlists[home].has(id))
  })
}

// How many stops the kiosk is from the nearest home that has lost the chapter, along a route that
// passes both. Failing that it's from any home, and failing that it's the farthest of all.
fn stops_from_home(museum: Museum, playlists: [Playlist], id: ChapterId, kiosk: KioskId) -> Int {
  homes = museum.chapters[id].homes
  if homes.has(kiosk) { return 0 }
  walks = museum.routes.flat_map(route => {
    homes.filter_map(home => {
      stops = ((try route.stops.find(home)) - (try route.stops.find(kiosk))).abs()
      (playlists[home].has(id), stops)
    })
  })

  walks.min()?.1 else 1000
}

fn copies(playlists: [Playlist], id: ChapterId) -> List<KioskId> {
  ids_below(playlists.size).filter(kiosk => playlists[kiosk].has(id))
}

// How far each moved copy of the chapter is, with the farthest first.
fn distances(museum: Museum, playlists: [Playlist], id: ChapterId) -> List<Int> {
  found = copies(playlists, id).map(kiosk => stops_from_home(museum, playlists, id, kiosk))
  found.filter(distance => distance > 0).sorted().reversed()
}

fn without_repeats(take sorted: List<Int>) -> List<Int> {
  sorted.dedup()
  sorted
}

// No copy could play at a nearer working kiosk with everything else left where it is, unless that
// broke a rule or cost a route a chapter.
fn expect_no_copy_too_far(museum: Museum, situation: Situation, playlists: [Playlist]) {
  kept = score(museum, playlists)
  for kiosk, playlist in playlists {
    for id in playlist {
      distance = stops_from_home(museum, playlists, id, kiosk)
      for nearer in ids_below(playlists.size).filter(other => not situation.down.has(other)) {
        if stops_from_home(museum, playlists, id, nearer) >= distance { continue }
        var moved = copy playlists
        moved[kiosk].retain(other => other != id)
        moved[nearer].push_unique(id)
        moved[nearer].sort()
        still_kept = score(museum, moved)
        expect not follows_the_spec(museum, moved)
          or any at, was_kept in kept { was_kept and not still_kept[at] }
      }
    }
  }
}

// How many copies of the chapter are this far from home, and how many times a route passes one.
fn moves_of(museum: Museum, playlists: [Playlist], id: ChapterId, distance: Int) -> (Int, Int) {
  kiosks =
    copies(playlists, id).filter(kiosk => stops_from_home(museum, playlists, id, kiosk) == distance)
  (kiosks.size, museum.routes.sum(route => route.stops.count(stop => kiosks.has(stop))))
}

// Whether `theirs` does without a move that `ours` makes, and adds none that's as long. Moves of
// one stop can't be made any shorter. One copy on a shared kiosk only ties with one on each branch.
fn avoids_a_longer_move(museum: Museum, theirs: [Playlist], ours: [Playlist]) -> Bool {
  ids = ids_below(museum.chapters.size)
  used = ids.flat_map(id => distances(museum, theirs, id) + distances(museum, ours, id))
  for distance in reverse without_repeats(used.filter(distance => distance > 1).sorted()) {
    pairs = ids.map(id => {
      (moves_of(museum, theirs, id, distance), moves_of(museum, ours, id, distance))
    })

    if pairs.any(((their, our)) => their.0 > our.0 or their.1 > our.1) { return false }
    if pairs.any(((their, our)) => their.0 < our.0 and their.1 < our.1) { return true }
  }

  false
}

// Sets the plan beside every layout that keeps the same chapters on the same routes.
fn expect_least_disruption(museum: Frozen<Museum>, situation: Situation) {
  site = museum.value
  chosen = plan(museum, situation).layout.playlists
  kept = score(site, chosen)
  layouts = all_layouts(site, situation)
  expect layouts.has(chosen) and layouts.all(other => score(site, other) <= kept)
  expect_no_copy_too_far(site, situation, chosen)

  ids = ids_below(site.chapters.size)
  ours = ids.map(id => without_repeats(distances(site, chosen, id)))
  for other in layouts.filter(other => score(site, other) == kept) {
    expect stays(site, other) <= stays(site, chosen)
    if stays(site, other) != stays(site, chosen) { continue }

    // The longest move can't be cut, and nor can any other, except by adding one that's as long.
    theirs = ids.map(id => distances(site, other, id))
    expect (theirs.max()?.first() else 0) >= (ours.max()?.first() else 0)
    expect not avoids_a_longer_move(site, other, chosen)

    // No chapter could be nearer unless another went farther, or a move was made twice.
    if theirs.all(moves => moves == without_repeats(moves)) {
      expect theirs == ours or ids.any(id => theirs[id] > ours[id])
    }

    // No copy is needless.
    expect other == chosen
      or any kiosk, playlist in other { playlist.any(id => not chosen[kiosk].has(id)) }
  }
}

test "chapters stay at home if they can, and otherwise move as little as they can" (seed: u32) {
  var rng = random.new(seed)
  museum = samples.random_museum(edit rng, 5, 4)
  expect_least_disruption(museum, Situation {
    down: rng.sample(ids_below(5), rng.between(1, 2)).sorted(),
    unavailable: if rng.chance(0.2) { [rng.below(4)] } else { [] },
  })
}

// Drawn museums seldom have two places that are equally good and more than a stop away.
test "chapters move as little as they can in every corridor whose middle kiosk dies with two" {
  with_sound = ids_below(5).filter(kiosk => kiosk == 2 or each(false, true))
  chapters = List.filled_by(2, id => Chapter {
    name: "c{id}",
    seconds: 30,
    needs: if each(false, true) { ["sound"] } else { [] },
    homes: [2],
  })

  expect_least_disruption(corridor(5, with_sound, chapters), Situation { down: [2] })
}

test "chapters move as little as they can along branches of different lengths" (seed: u32) {
  var rng = random.new(seed)
  expect_least_disruption(samples.forked_museum(edit rng, 7, 3), Situation { down: [0] })
}

test "chapters move as little as they can from homes behind several doors" (seed: u32) {
  var rng = random.new(seed)
  museum = samples.museum_with_doors(edit rng, 7, 3)
  expect_least_disruption(museum, Situation {
    down: rng.sample(ids_below(2), rng.between(1, 2)).sorted(),
  })
}

fn larger_museums(edit rng: random.Rng) -> List<Frozen<Museum>> {
  [
    samples.forked_museum(edit rng, 12, 6),
    samples.random_museum(edit rng, 10, 12),
    samples.museum_with_doors(edit rng, 12, 6),
  ]
}

test "in larger museums, no copy could simply be moved nearer" (seed: u32) {
  var rng = random.new(seed)
  for museum in larger_museums(edit rng) {
    situation = Situation { down: if rng.chance(0.5) { [0] } else { [0, rng.between(1, 9)] } }
    expect_no_copy_too_far(museum.value, situation, plan(museum, situation).layout.playlists)
  }
}

test "no copy could simply be moved nearer, even after a search that gives up" (seed: u32) {
  var rng = random.new(seed)
  for museum in larger_museums(edit rng) {
    situation = Situation { down: if rng.chance(0.5) { [0] } else { [0, rng.between(1, 9)] } }
    chosen = plan(museum, situation, max_dead_ends: rng.below(3))
    expect follows_the_spec(museum.value, chosen.layout.playlists)
    expect_no_copy_too_far(museum.value, situation, chosen.layout.playlists)
  }
}
