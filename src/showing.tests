import random
import ./harbor_ids {
  credits, fleet, founding, herring, lighthouse, old_maps, rebuilding, recipes, sea, shanties,
  storm, welcome,
}
import ./museum { Chapter, Kiosk, ids_below }
import ./samples

fn in_full(site: Museum, id: ChapterId) -> Part {
  Part { chapter: id, is_recap: false, seconds: site.chapters[id].seconds }
}

// The showing at the harbor's lighthouse, which allows 120s, for a walker on the sea route.
fn at_lighthouse(playlist: Playlist, watched: [ChapterId]) -> Text {
  site = samples.harbor().value
  found = pick(site, site.routes[sea], lighthouse, playlist, watched.map(id => in_full(site, id)))
  played = found.parts.map(part => "{site.chapters[part.chapter].name} {part.seconds}")
  held = found.held_back.map(
    held => "{site.chapters[held.chapter].name} " + match held.reason {
      :needs(id) => "needs {site.chapters[id].name}"
      :too_late => "too late"
      :no_time => "no time"
    }
  )

  (played + held).join(", ")
}

test at_lighthouse {
  [], []                          => ""
  [welcome, old_maps], [welcome]  => "old-maps 50"
  [herring, fleet], [welcome]     => "founding 10, herring 50, fleet 60"
  [storm], []                     => "herring 10, storm 70"
  [storm, rebuilding], [herring]  => "storm 70, rebuilding 50"
  [storm, rebuilding], []         => "herring 10, storm 70, rebuilding no time"
  [old_maps, herring], [founding] => "herring 50, old-maps too late"
  [founding, herring], [old_maps] => "welcome 10, founding 60, herring 50"
  [fleet], [recipes]              => "herring 10, fleet 60"
  [recipes], [storm]              => "recipes 40"
  [fleet, shanties], [storm]      => "fleet too late, shanties too late"
  [fleet, shanties], [credits]    => "herring 10, fleet 60, shanties too late"
}

// The model below follows "The walkers" in README.md. It tries every set of chapters to play in
// full.
data Case { site: Museum, playlist: Playlist, seen: List<Part> }

fn Case.knows(self, id: ChapterId) -> Bool { @seen.map(part => part.chapter).has(id) }

fn Case.watched(self) -> List<ChapterId> {
  @seen.filter(part => not part.is_recap).map(part => part.chapter)
}

fn Case.is_late(self, id: ChapterId) -> Bool {
  own = @site.story_of(@site.routes[0])
  later = @watched().filter(other => other > id and own.has(other))
  required = later.filter(other => not @site.chapters[other].is_optional)
  own.has(id) and not (if @site.chapters[id].is_optional { later } else { required }).is_empty()
}

// The showing that has just these chapters in full, if the rules allow it.
fn Case.showing_of(self, full: [ChapterId]) -> List<Part>? {
  if full.any(id => @watched().has(id) or @is_late(id)) { return none }
  var parts = List<Part>()
  for id, chapter in @site.chapters {
    if full.has(id) {
      parts.push(in_full(@site, id))
    } else if not @knows(id) and full.any(later => @site.chapters[later].prerequisites.has(id)) {
      parts.push(Part { chapter: id, is_recap: true, seconds: try chapter.recap })
    }
  }

  if parts.sum(part => part.seconds) <= @site.kiosks[0].seconds { parts } else { none }
}

fn Case.best(self) -> Showing {
  ranked = @playlist.sorted_by(id => {
    (@site.chapters[id].is_optional, -@site.chapters[id].importance, id)
  })

  // Each set is better than all those after it.
  var sets: List<List<ChapterId>> = [[]]
  for _, id in reverse ranked { sets = sets.map(set => set + [id]) + sets }
  full = sets.first_where(set => @showing_of(set) is not none) else panic("nothing always fits")
  parts = @showing_of(full) else panic("it was just allowed")

  var held_back = List<HeldBack>()
  for id in @playlist {
    if full.has(id) or @watched().has(id) { continue }
    var reason = Holdup.no_time
    for _, other in reverse @site.chapters[id].prerequisites {
      if not @knows(other) and not full.has(other) and @site.chapters[other].recap is none {
        reason = :needs(other)
      }
    }

    held_back.push(HeldBack { chapter: id, reason: if @is_late(id) { :too_late } else { reason } })
  }

  Showing { parts, held_back }
}

// The route passes only kiosk 0, so the chapters of kiosk 1 aren't its own.
fn random_case(edit rng: random.Rng) -> Case {
  chapters = List.filled_by(rng.between(1, 9), id => {
    seconds = rng.below(5)
    Chapter {
      name: "c{id}",
      seconds,
      importance: rng.below(3),
      is_optional: rng.chance(0.3),
      prerequisites: rng.sample(ids_below(id), rng.below(4)),
      homes: [if rng.chance(0.7) { 0 } else { 1 }],
      recap: if rng.chance(0.6) { rng.between(0, seconds) } else { none },
    }
  })

  ids = ids_below(chapters.size)
  playlist = ids.filter(_ => rng.chance(0.7))
  seconds = playlist.sum(id => chapters[id].seconds) + rng.below(2)
  kiosks = List.filled_by(2, id => Kiosk { name: "k{id}", seconds })
  seen = rng.sample(ids, rng.below(4))
    .map(chapter => Part { chapter, is_recap: rng.chance(0.5), seconds: 0 })
  Case {
    site: Museum { kiosks, routes: [Route { name: "r", stops: [0] }], chapters },
    playlist,
    seen,
  }
}

test "the showing is the best of all that the rules allow" (seed: u32) {
  var rng = random.new(seed)
  for _ in 0..20 {
    case = random_case(edit rng)
    expect pick(case.site, case.site.routes[0], 0, case.playlist, case.seen) == case.best()
  }
}
