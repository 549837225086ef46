// Decides where the chapters go when kiosks are down. The answer depends only on the museum and the
// situation, so kiosks that agree on the situation agree on the layout without electing a leader.
import ./effort { Effort }
import ./layout { Layout, Playlist }
import ./moves
import ./museum { ChapterId, KioskId, Museum, Route, Seconds }
import ./solver { Literal, Solver, Verdict, Weighted, negate }

// Both lists are in increasing order.
pub data Situation {
  down: List<KioskId> = [],
  unavailable: List<ChapterId> = [],  // No node in reach has these chapters' content.
}

// A chapter that a route had at opening, and so should keep.
pub data Wish { route: Size, chapter: ChapterId }

pub type Plan {
  pub readonly situation: Situation,
  pub readonly layout: Layout,
  // The search gave up on these before it knew whether they could be kept.
  pub readonly undecided: List<Wish>,
}
  // A kiosk that's down gets nothing, and nothing is planned that has no content.
  claim every kiosk, playlist in @layout.playlists {
    every id in playlist { is_usable(@situation, kiosk, id) }
  }
  // So a visitor who walks past the dead screens can still watch each prerequisite first.
  claim every route in @layout.museum.routes {
    every at, stop in route.stops {
      every position, id in @layout.playlists[stop] {
        every prerequisite in @layout.museum.chapters[id].prerequisites {
          (is_usable(@situation, stop, prerequisite)
              and @layout.playlists[stop][..position].has(prerequisite))
            or any earlier in route.stops[..at] {
              is_usable(@situation, earlier, prerequisite)
                and @layout.playlists[earlier].has(prerequisite)
            }
        }
      }
    }
  }

// The kiosk is working, and the chapter's content is in reach.
spec fn is_usable(situation: Situation, kiosk: Int, id: Int) -> Bool {
  (every down in situation.down { down != kiosk })
    and every unavailable in situation.unavailable { unavailable != id }
}

// What `plan` gives when nothing is wrong, without the search.
pub fn opening_plan(opening: Layout) -> Plan {
  claim result.situation == Situation {} and identical(result.layout, opening)

  Plan { situation: Situation {}, layout: opening, undecided: [] }
}

// Packing chapters is NP-hard, so each search gets a fixed effort. It's counted in dead ends and
// not in time, so that every kiosk stops at the same point.
const usual_max_dead_ends = 2000

// Keeps each wish, from the highest rank down, if any layout can keep it beside those above it.
// Then leaves chapters at their homes where it can, and otherwise near them.
pub fn plan(
  museum: Frozen<Museum>,
  situation: Situation,
  max_dead_ends: Int = usual_max_dead_ends,
) -> Plan {
  claim result.situation == situation and identical(result.layout.museum, museum)
  claim moves.no_copy_is_too_far(result.layout, situation.down)

  var puzzle = Puzzle(museum.value, situation)
  undecided = puzzle.grant_wishes(museum.value, max_dead_ends)
  puzzle.prefer_homes(museum.value, max_dead_ends)
  prefer_short_moves(edit puzzle.solver, puzzle.rings(museum.value), max_dead_ends)

  found = Layout(museum, puzzle.playlists(museum.kiosks.size)) catch _ {
    panic("the planner proposed a layout that breaks a rule")
  }

  layout = moves.bring_nearer(found, situation.down)

  // The plan's claim about prerequisites follows from this and the layout's own.
  prove every kiosk, playlist in layout.playlists {
    every id in playlist { is_usable(situation, kiosk, id) }
  }

  Plan { situation, layout, undecided }
}

// Required chapters come first, then the more important, then the earlier in the story.
fn ranked_wishes(museum: Museum) -> List<Wish> {
  var wishes = List<Wish>()
  for id, chapter in museum.chapters {
    for at, route in museum.routes {
      if route.tells(chapter) { wishes.push(Wish { route: at, chapter: id }) }
    }
  }

  wishes.sort_by(wish => museum.chapters[wish.chapter].rank())
  wishes
}

// The layout rules, as the solver's clauses. A literal is none where it can't be true.
type Puzzle {
  situation: Situation,
  solver: Solver = Solver(),
  // plays[chapter][kiosk]
  plays: List<List<Literal?>> = [],
  // met_within[chapter][route][n]: the chapter is at one of the route's first n stops.
  met_within: List<List<List<Literal?>>> = [],
  // By route, the chapters that it has been granted so far.
  kept: List<List<ChapterId>>,
}
  claim every id, placements in @plays {
    every kiosk, placement in placements { placement is none or is_usable(@situation, kiosk, id) }
  }
  claim every method { @situation == old @situation }

fn Puzzle.new(museum: Museum, situation: Situation) -> Puzzle {
  claim result.situation == situation

  var puzzle = Puzzle { situation, kept: List.filled(museum.routes.size, []) }
  for _ in museum.chapters { puzzle.add_next_chapter(museum) }
  for kiosk in 0..museum.kiosks.size { puzzle.limit_seconds(museum, kiosk) }
  for route in 0..museum.routes.size { puzzle.keep_order(museum, route) }
  puzzle
}

fn Puzzle.is_met(self, route: Size, id: ChapterId) -> Literal? {
  within = @met_within[id][route]
  within[within.size - 1]
}

fn Puzzle.add_next_chapter(edit self, museum: Museum) {
  id = @plays.size
  var plays = List<Literal?>()
  for kiosk in 0..museum.kiosks.size {
    is_in_reach = not @situation.down.has(kiosk) and not @situation.unavailable.has(id)
    plays.push(if is_in_reach { @add_placement(museum, id, kiosk) } else { none })
  }

  @met_within.push(museum.routes.map(route => running_any(edit @solver, route, plays)))
  @plays.push(plays)
}

fn Puzzle.add_placement(edit self, museum: Museum, id: ChapterId, kiosk: KioskId) -> Literal? {
  chapter = museum.chapters[id]
  if not museum.kiosks[kiosk].can_play(chapter) { return none }

  // A prerequisite at this same kiosk comes earlier, since a playlist is in story order.
  var conditions = List<Literal>()
  for at, route in museum.routes {
    stop = route.stops.find(kiosk) else continue
    for prerequisite in chapter.prerequisites {
      conditions.push(try @met_within[prerequisite][at][stop + 1])
    }
  }

  plays = @solver.add_variable(is_likely: chapter.homes.has(kiosk))
  for condition in conditions { @solver.add_clause([negate(plays), condition]) }
  plays
}

// For each n, whether any of the route's first n stops plays the chapter.
fn running_any(edit solver: Solver, route: Route, plays: [Literal?]) -> List<Literal?> {
  var within: List<Literal?> = [none]
  for at, stop in route.stops { within.push(either(edit solver, within[at], plays[stop])) }
  within
}

fn either(edit solver: Solver, first: Literal?, second: Literal?) -> Literal? {
  a = first else return second
  b = second else return first
  solver.any_of([a, b])
}

fn Puzzle.limit_seconds(edit self, museum: Museum, kiosk: KioskId) {
  var items = List<Weighted>()
  for id, chapter in museum.chapters {
    literal = @plays[id][kiosk] else continue
    items.push(Weighted { literal, weight: chapter.seconds })
  }

  @solver.add_limit(items, museum.kiosks[kiosk].seconds)
}

// If the route meets a chapter at all, it does so no later than any chapter that used to follow it.
fn Puzzle.keep_order(edit self, museum: Museum, at: Size) {
  route = museum.routes[at]
  told = museum.story_of(route)
  for stop_count in 1..route.stops.size {
    var is_later_met: Literal? = none
    for id in reverse told {
      is_met = @is_met(at, id) else continue
      is_met_so_far = @met_within[id][at][stop_count]
      if is_later_met is some(later) and is_met_so_far != is_met {
        var clause: List<Literal> = [negate(later), negate(is_met)]
        if is_met_so_far is some(so_far) { clause.push(so_far) }
        @solver.add_clause(clause)
      }

      is_later_met = either(edit @solver, is_later_met, is_met_so_far)
    }
  }
}

// Grants each wish that it can, from the highest rank down, and returns those that it gave up on.
// One search can grant many, so it asks for twice as many after a success, and half as many after a
// failure. A wish is refused or given up on only when it's asked for alone.
fn Puzzle.grant_wishes(edit self, museum: Museum, max_dead_ends: Int) -> List<Wish> {
  wishes = ranked_wishes(museum).filter(wish => @is_met(wish.route, wish.chapter) is not none)
  var effort = Effort(max_dead_ends), undecided = List<Wish>(), done = 0, count = 1
  while done < wishes.size {
    batch = wishes[done..].first_items(count)
    verdict = @grant_together(museum, batch, edit effort)
    if verdict is :granted {
      done += batch.size
      count = 2 * batch.size
    } else if batch.size > 1 {
      count = batch.size / 2
    } else {
      if verdict is :gave_up { undecided.push(batch[0]) }
      done += 1
    }
  }

  undecided
}

// Grants all of these wishes, or none of them.
fn Puzzle.grant_together(
  edit self,
  museum: Museum,
  wishes: [Wish],
  edit effort: Effort,
) -> Verdict {
  are_met = @solver.all_of(wishes.filter_map(wish => @is_met(wish.route, wish.chapter)))
  for route, group in wishes.group_by(wish => wish.route) {
    @spread_out(museum, route, group.map(wish => wish.chapter), are_met)
  }

  verdict = effort.ask(edit @solver, are_met, is_last_chance: wishes.size == 1)
  if verdict is :granted {
    for wish in wishes { @kept[wish.route].push(wish.chapter) }
  }

  verdict
}

// Take a run of the route's chapters that's too long for one stop. If the route has met the last of
// them by that stop, it met the first before it. That follows from the other rules, but the solver
// would need a dead end to learn it of each run and stop. This tells it of the runs that have any
// of the `added` chapters, for the layouts in which those `are_met`.
fn Puzzle.spread_out(edit self, museum: Museum, route: Size, added: [ChapterId], are_met: Literal) {
  story = Story(museum, @kept[route], added)
  var runs_by_limit = Map<Seconds, List<Run>>()
  for at, stop in museum.routes[route].stops {
    limit = museum.kiosks[stop].seconds
    for run in runs_by_limit.get_or_insert_by(limit, () => story.runs_over(limit)) {
      has_met_last = @met_within[run.last][route][at + 1] else continue
      var clause: List<Literal> = [negate(are_met), negate(has_met_last)]
      if @met_within[run.first][route][at] is some(had_met_first) { clause.push(had_met_first) }
      @solver.add_clause(clause)
    }
  }
}

// The chapters that a route is to meet, as if they played without a break.
type Story {
  chapters: List<ChapterId>,
  is_added: List<Bool>,
  elapsed: List<Int>,  // How long the first n chapters take, from n = 0.
}

fn Story.new(museum: Museum, kept: [ChapterId], added: [ChapterId]) -> Story {
  chapters = (kept + added).sorted()
  var elapsed: List<Int> = [0]
  for at, id in chapters { elapsed.push(elapsed[at] + museum.chapters[id].seconds) }
  Story { chapters, is_added: chapters.map(id => added.has(id)), elapsed }
}

// Some chapters that follow one another in a Story.
data Run { first: ChapterId, last: ChapterId }

// From each chapter, the shortest run that's longer than the limit, if it has an added chapter.
fn Story.runs_over(self, limit: Seconds) -> List<Run> {
  var runs = List<Run>(), end = 0
  for start, first in @chapters {
    // This run can't end sooner than the one before did.
    end += @elapsed[end..].find_where(seconds => seconds - @elapsed[start] > limit) else break
    if @is_added[start..end].has(true) { runs.push(Run { first, last: @chapters[end - 1] }) }
  }

  runs
}

fn Puzzle.prefer_homes(edit self, museum: Museum, max_dead_ends: Int) {
  for id, chapter in museum.chapters {
    for home in chapter.homes.sorted() {
      if @plays[id][home] is some(plays) { _ = @solver.prefer([plays], max_dead_ends) }
    }
  }
}

// The places that one chapter could move to, at one distance from its homes. Each weighs as much as
// the number of routes that pass it.
data Ring { distance: Int, places: List<Weighted> }

// The farthest come first, and of those that are equally far, the earlier in the story. Distances
// depend on which homes keep their chapters, so that has to be decided first.
fn Puzzle.rings(self, museum: Museum) -> List<Ring> {
  playlists = @playlists(museum.kiosks.size)
  var rings = List<Ring>()
  for id, chapter in museum.chapters {
    var places_by_distance = Map<Int, List<Weighted>>()
    for kiosk, placement in @plays[id] {
      literal = placement else continue
      if chapter.homes.has(kiosk) { continue }
      weight = museum.routes.count(route => route.stops.has(kiosk))
      distance = moves.stops_from_home(museum, playlists, id, kiosk)
      places_by_distance.get_or_insert(distance, []).push(Weighted { literal, weight })
    }

    for distance, places in places_by_distance { rings.push(Ring { distance, places }) }
  }

  rings.sort_by_int(ring => -ring.distance)
  rings
}

// The farthest places are ruled out first, so a chapter that has to move ends up close to the room
// that it explains. A ring that can't be left empty is thinned before any nearer one is ruled out,
// or its spare copies would stand in for nearer ones. Which of its places to use is settled only at
// the end, since the choice could otherwise send another chapter farther away.
fn prefer_short_moves(edit solver: Solver, rings: [Ring], max_dead_ends: Int) {
  for equally_far in rings.chunks_by(ring => ring.distance) {
    var needed = List<Ring>()
    for ring in equally_far {
      outcome = solver.prefer(ring.places.map(place => negate(place.literal)), max_dead_ends)
      if outcome.verdict is not :granted { needed.push(ring) }
    }

    // A lone place leaves no choice, and a copy that's one stop away can't be any nearer.
    for ring in needed {
      if ring.places.size > 1 and ring.distance > 1 { thin(edit solver, ring, max_dead_ends) }
    }
  }

  for ring in rings.filter(ring => ring.places.size > 1) {
    for place in ring.places { _ = solver.prefer([negate(place.literal)], max_dead_ends) }
  }
}

// Leaves the ring as few copies as it can have, or else as few routes passing them. Either will do,
// since one copy on a shared kiosk only ties with one on each branch.
fn thin(edit solver: Solver, ring: Ring, max_dead_ends: Int) {
  copies = ring.places.map(place => Weighted { ..place, weight: 1 })
  fewest_copies = solver.lightest(copies, max_dead_ends)
  fewest_routes = solver.lightest(ring.places, max_dead_ends)
  _ = solver.prefer([solver.any_of([fewest_copies, fewest_routes])], max_dead_ends)
}

fn Puzzle.playlists(self, kiosk_count: Size) -> List<Playlist> {
  claim every kiosk, playlist in result {
    every id in playlist { is_usable(@situation, kiosk, id) }
  }

  var playlists = List.filled(kiosk_count, Playlist())
  for id, placements in @plays {
    for kiosk, placement in placements {
      if placement is some(plays) and @solver.holds(plays) { playlists[kiosk].push(id) }
    }
  }

  playlists
}
