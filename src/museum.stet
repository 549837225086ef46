// What the curators supply: kiosks, one-way routes and the chapters of one story.
import json { Json }

// Each of these is a position in one of a Museum's lists.
pub type KioskId = Size
pub type ChapterId = Size

pub type Seconds = Int where 0 <= it <= 4_294_967_295

// Scripts and reports separate names with spaces.
pub type Name = Text where is_one_word(it), "must be one word"

pub fn is_one_word(name: Str) -> Bool {
  not name.is_empty() and name.char_list().all(c => not c.is_space() and not c.is_unsafe_to_print())
}

// The node that holds every chapter's content. No kiosk may take its name.
pub const archive_name = "archive"

pub data Kiosk is Json {
  name: Name,
  seconds: Seconds,      // The viewing time that its chapters may add up to.
  has: List<Name> = [],  // Equipment, such as sound or touch.
}

pub data Route { name: Text, stops: List<KioskId> }

pub data Chapter {
  name: Text,
  seconds: Seconds,
  importance: Int = 0,
  is_optional: Bool = false,
  needs: List<Name> = [],
  prerequisites: List<ChapterId> = [],
  homes: List<KioskId>,    // The kiosks that play it at opening.
  recap: Seconds? = none,  // The length of a summary, which any kiosk can play.
} where (recap else 0) <= seconds

// The chapters are in story order, so a chapter's prerequisites have smaller ids than it does.
pub data Museum { kiosks: List<Kiosk>, routes: List<Route>, chapters: List<Chapter> }
  where every route in routes {
    every stop in route.stops { stop < kiosks.size }
  },
    every id, chapter in chapters {
      every earlier in chapter.prerequisites { earlier < id }
    }

// The file's own shape, which refers to things by name.
data MuseumFile is Json {
  kiosks: List<Kiosk>,
  routes: List<RouteEntry>,
  chapters: List<ChapterEntry>,
}

data RouteEntry is Json { name: Name, stops: List<Name> }

data ChapterEntry is Json {
  name: Name,
  seconds: Seconds,
  importance: Int = 0,
  optional: Bool = false,
  needs: List<Name> = [],
  after: List<Name> = [],
  at: List<Name>,
  recap: Seconds? = none,
}

pub data Mistake { message: Text }

pub fn parse(source: [u8]) -> Museum {
  file = json.decode_strict<MuseumFile>(source) catch e { fail Mistake { message: "{e}" } }
  kiosk_ids = number("kiosk", file.kiosks.map(kiosk => kiosk.name))
  chapter_ids = number("chapter", file.chapters.map(chapter => chapter.name))
  _ = number("route", file.routes.map(route => route.name))
  if kiosk_ids.has(archive_name) {
    fail Mistake { message: "no kiosk may be named {archive_name}, which is the content store" }
  }

  routes = file.routes.map(entry => Route {
    name: entry.name,
    stops: look_up("route {entry.name}", "kiosk", entry.stops, kiosk_ids),
  })

  var chapters = List<Chapter>()
  for id, entry in file.chapters {
    owner = "chapter {entry.name}"
    prerequisites = look_up(owner, "chapter", entry.after, chapter_ids)
    if prerequisites.first_where(other => other >= id) is some(late) {
      fail Mistake { message: "{owner} must be listed after {file.chapters[late].name}" }
    }

    homes = look_up(owner, "kiosk", entry.at, kiosk_ids)
    if not routes.any(route => route.stops.any(stop => homes.has(stop))) {
      fail Mistake { message: "{owner} isn't at a kiosk on any route" }
    }

    if entry.recap is some(recap) and recap > entry.seconds {
      fail Mistake { message: "{owner} has a recap that's longer than its {entry.seconds}s" }
    }

    chapters.push(Chapter {
      name: entry.name,
      seconds: entry.seconds,
      importance: entry.importance,
      is_optional: entry.optional,
      needs: entry.needs,
      prerequisites,
      homes,
      recap: entry.recap,
    })
  }

  Museum { kiosks: file.kiosks, routes, chapters }
}

fn number(kind: Str, names: [Text]) -> Map<Text, Size> {
  var ids = Map<Text, Size>()
  for id, name in names {
    if ids.has(name) {
      fail Mistake { message: "there's more than one {kind} named {name}" }
    }

    ids[name] = id
  }

  ids
}

fn look_up(owner: Str, kind: Str, names: [Name], ids: Map<Text, Size>) -> List<Size> {
  var found = List<Size>()
  for name in names {
    id = ids.get(name) else fail Mistake { message: "{owner} names an unknown {kind}, {name}" }
    if found.has(id) {
      fail Mistake { message: "{owner} names the {kind} {name} twice" }
    }

    found.push(id)
  }

  found
}

// Whether the kiosk would suit the chapter if it had nothing else to play.
pub fn Kiosk.can_play(self, chapter: Chapter) -> Bool {
  chapter.seconds <= @seconds and chapter.needs.all(need => @has.has(need))
}

// A stable sort by this puts required chapters first, and then the more important.
pub fn Chapter.rank(self) -> (Bool, i128) { (@is_optional, -i128(@importance)) }

// Whether visitors on this route meet the chapter at opening.
pub fn Route.tells(self, chapter: Chapter) -> Bool {
  claim result == any home in chapter.homes { @stops.has(home) }

  @stops.any(stop => chapter.homes.has(stop))
}

// The chapters that visitors on this route meet at opening.
pub fn Museum.story_of(self, route: Route) -> List<ChapterId> {
  ids_below(@chapters.size).filter(id => route.tells(@chapters[id]))
}

// How long these chapters take to play in full.
pub fn Museum.length_of(self, ids: [ChapterId]) -> Size { ids.sum(id => @chapters[id].seconds) }

pub fn ids_below(count: Size) -> List<Size> { List.filled_by(count, id => Size(id)) }

// What each kiosk plays at opening.
pub fn Museum.opening_playlists(self) -> List<List<ChapterId>> {
  var playlists = List.filled(@kiosks.size, List<ChapterId>())
  for id, chapter in @chapters {
    for home in chapter.homes { playlists[home].push(id) }
  }

  playlists
}

pub fn Museum.chapter_names(self, ids: [ChapterId]) -> Text {
  if ids.is_empty() { "nothing" } else { ids.map(id => @chapters[id].name).join(", ") }
}
