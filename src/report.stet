// Puts a run into words: what happened, the tour that resulted, and what it omits.
import unicode
import ./gallery { Gallery }
import ./happening { Happening }
import ./layout { Flaw }
import ./museum { ChapterId, KioskId, Museum, archive_name }
import ./omission { Obstacle, Omission, Reason }
import ./planner { Situation }
import ./protocol { NodeId }
import ./showing { Holdup, Part }
import ./walker { Stop, Walker }

// One line for each thing that happened. Kiosks that did the same thing in a second share a line.
pub fn timeline(gallery: Gallery) -> Text {
  museum = gallery.museum.value
  var rows = List<List<Text>>()
  for second in gallery.log.chunks_by(entry => entry.at) {
    remarks = second.filter_map(entry => describe_happening(museum, entry.what))
    for line in group(museum, remarks) { rows.push(["  {second[0].at}s", line]) }
  }

  if rows.is_empty() { "" } else { "Timeline\n{unicode.format_table(rows, [:right])}\n" }
}

// Something said of a kiosk, or of no kiosk in particular.
data Remark { kiosk: KioskId?, text: Text }

// Joins the kiosks that have the same remark, as in "lobby, exit: down". A remark never moves ahead
// of one about the same kiosk, or of one about no kiosk.
fn group(museum: Museum, remarks: [Remark]) -> List<Text> {
  var groups = List<(List<KioskId>, Text)>()
  for remark in remarks {
    kiosk = remark.kiosk else {
      groups.push(([], remark.text))
      continue
    }

    last = groups.find_last_where(((kiosks, text)) => {
      kiosks.is_empty() or kiosks.has(kiosk) or text == remark.text
    })

    if last is some(at) and groups[at].1 == remark.text and not groups[at].0.has(kiosk) {
      groups[at].0.push(kiosk)
    } else {
      groups.push(([kiosk], remark.text))
    }
  }

  groups.map(((kiosks, text)) => {
    if kiosks.is_empty() { copy text } else { "{names(museum, kiosks.sorted())}: {text}" }
  })
}

fn names(museum: Museum, nodes: [NodeId]) -> Text {
  nodes.map(node => museum.kiosks.get(node)?.name else archive_name).join(", ")
}

// An action's outcome begins with a star, and has a line to itself.
fn describe_happening(museum: Museum, what: Happening) -> Remark? {
  (kiosk, text): (KioskId?, Text) = match what {
    :crashed(node) => (none, "* {names(museum, [node])} crashed")
    :restarted(node) => (none, "* {names(museum, [node])} restarted")
    :cut_off(nodes) => (none, "* the network cut off {names(museum, nodes)}")
    :healed => (none, "* the network healed")
    :loss_set(percent) => (none, "* the network now loses {percent}% of messages")
    :set_out(..) => return none  // The timeline has only a walker's sessions.
    :began_session(kiosk, visitor) =>
      (none, "* {visitor} began a session at {names(museum, [kiosk])}")
    :left(kiosk, visitor) => (none, "* {visitor} left {names(museum, [kiosk])}")
    :left_unseen(kiosk, visitor) =>
      (none, "* {visitor} left {names(museum, [kiosk])}, but it's down, so the session goes on")
    :freed(kiosk, visitor) =>
      (none, "* {names(museum, [kiosk])} was reset, ending {visitor}'s session")
    :already_down(node) => (none, "* {names(museum, [node])} was already down")
    :already_running(node) => (none, "* {names(museum, [node])} was already running")
    :turned_away(kiosk, visitor) =>
      (none, "* {visitor} found {names(museum, [kiosk])} dark or in use")
    :had_no_session(kiosk, visitor) =>
      (none, "* {visitor} had no session to end at {names(museum, [kiosk])}")
    :nothing_to_reset(kiosk) => (none, "* resetting {names(museum, [kiosk])} did nothing")
    :timed_out(kiosk, visitor) => (kiosk, "{visitor}'s session timed out")
    :noticed(kiosk, situation) =>
      (kiosk, "planned a layout {describe_situation(museum, situation)}")
    :fetched(kiosk, id) => (kiosk, "fetched {museum.chapters[id].name}")
    :adopted(kiosk, situation) =>
      (kiosk, "adopted the layout {describe_situation(museum, situation)}")
    :switched(kiosk, playlist) => (kiosk, "now playing {museum.chapter_names(playlist)}")
  }

  Remark { kiosk, text }
}

fn describe_situation(museum: Museum, situation: Situation) -> Text {
  var text = "with every kiosk"
  if not situation.down.is_empty() { text = "without {names(museum, situation.down)}" }
  if not situation.unavailable.is_empty() {
    text.add(" (no content for {situation.unavailable.size.with_noun("chapter", "chapters")})")
  }

  text
}

// Lists what a visitor finds at each stop of each route.
pub fn tour(gallery: Gallery) -> Text {
  playlists = gallery.playlists()
  var text = "Tour at {gallery.now}s"
  if not gallery.is_settled() { text.add(" (the kiosks haven't settled)") }
  text.add("\n")
  for route in gallery.museum.routes {
    rows = route.stops.map(stop => tour_row(gallery, stop, playlists[stop]))
    text.add("  Route {route.name}\n{unicode.format_table(rows, [:left, :right])}")
  }

  text
}

fn tour_row(gallery: Gallery, stop: KioskId, playlist: [ChapterId]) -> List<Text> {
  museum = gallery.museum.value
  kiosk = museum.kiosks[stop]
  if not gallery.is_up[stop] { return ["    {kiosk.name}", "down"] }

  titles = playlist.map(id => {
    chapter = museum.chapters[id]
    if chapter.homes.has(stop) {
      copy chapter.name
    } else {
      "{chapter.name} (from {names(museum, chapter.homes)})"
    }
  })

  var listing = if titles.is_empty() { "nothing" } else { titles.join(", ") }
  if gallery.nodes[stop].screen.session is some(session) {
    listing.add(" [in use by {session.visitor}]")
  }

  ["    {kiosk.name}", "{museum.length_of(playlist)}/{kiosk.seconds}s", listing]
}

pub fn omissions(gallery: Gallery, found: [Omission]) -> Text {
  if found.is_empty() { return "Nothing is omitted.\n" }

  museum = gallery.museum.value
  var text = "Omitted\n"
  for entry in found {
    chapter = museum.chapters[entry.chapter]
    kind = if chapter.is_optional { "optional" } else { "REQUIRED" }
    routes = entry.routes.map(route => museum.routes[route].name).join(", ")
    text.add("  {chapter.name} ({kind}, importance {chapter.importance}, {chapter.seconds}s) ")
    text.add("from {routes}\n    {describe_reason(museum, entry.reason)}\n")
    if entry.reason is :prerequisite_omitted(_) | :no_content { continue }

    remarks = omission.obstacles(gallery, entry).map(((kiosk, obstacle)) => Remark {
      kiosk,
      text: describe_obstacle(museum, entry.chapter, obstacle),
    })

    for line in group(museum, remarks) { text.add("    - {line}\n") }
  }

  text
}

fn describe_reason(museum: Museum, reason: Reason) -> Text {
  match reason {
    :prerequisite_omitted(id) => "It comes after {museum.chapters[id].name}, which is omitted."
    :no_suitable_kiosk => "No working kiosk on the way can play it."
    :no_content => "The archive is out of reach, and no kiosk in reach has its content."
    :unsettled => "The kiosks are still rearranging."
    :search_gave_up => "The search for a place gave up, so there may be one."
    :out_of_touch(is_kept) =>
      "The network is split, and no group of kiosks can fit it in by itself{ending(is_kept)}"
    :outranked(is_kept) =>
      "No layout has a place for it beside the chapters that rank higher{ending(is_kept)}"
  }
}

fn ending(earlier_route_keeps_it: Bool) -> Str {
  if earlier_route_keeps_it { ", while routes listed earlier keep it." } else { "." }
}

fn describe_obstacle(museum: Museum, id: ChapterId, obstacle: Obstacle) -> Text {
  match obstacle {
    :down => "down"
    :rejoining => "restarted, and still listening for the others"
    :comparing_news => "waiting for the other kiosks to agree on what's down"
    :in_use(visitor) => "will play it once {visitor}'s session ends"
    :waiting_for_promises => "will play it once its prerequisites are in place and there's room"
    :fetching => "fetching content"
    :waiting_for_others => "ready, and waiting for the other kiosks"
    :left_to(host) => "expecting {names(museum, [host])} to play it"
    :no_content => "can't get its content"
    :not_chosen => "could play it, but the search didn't find that"
    :would_break(flaws) => flaws.map(flaw => describe_misfit(museum, id, flaw)).join("; ")
  }
}

// A rule that the chapter would break at a kiosk.
fn describe_misfit(museum: Museum, id: ChapterId, flaw: Flaw) -> Text {
  match flaw {
    :lacks(_, _, need) => "no {need}"
    :overfull(kiosk) if museum.chapters[id].seconds > museum.kiosks[kiosk].seconds =>
      "too long for it"
    :overfull(_) => "too full"
    :prerequisite_missing(..) | :out_of_order(..) =>
      "if it were here, {describe_flaw(museum, flaw)}"
  }
}

pub fn describe_flaw(museum: Museum, flaw: Flaw) -> Text {
  chapters = museum.chapters
  match flaw {
    :lacks(kiosk, id, need) =>
      "{chapters[id].name} needs {need}, which {museum.kiosks[kiosk].name} lacks"
    :overfull(kiosk) =>
      "{museum.kiosks[kiosk].name} holds more than its {museum.kiosks[kiosk].seconds}s"
    :prerequisite_missing(route, id, prerequisite) =>
      "route {route} reaches {chapters[id].name} without {chapters[prerequisite].name} before it"
    :out_of_order(route, earlier, later) =>
      "route {route} reaches {chapters[later].name} before {chapters[earlier].name}"
  }
}

// What each walker saw, after a blank line. It's empty if nobody has set out.
pub fn walkers(gallery: Gallery) -> Text {
  everyone = gallery.crowd.walkers()
  if everyone.is_empty() { return "" }

  finished = everyone.filter(walker => walker.next_stop() is none)
  let_down = finished.count(walker => {
    walker.missed().any(id => not gallery.museum.chapters[id].is_optional)
  })

  "\nWalkers\n{everyone.map(walker => describe_walker(walker)).join("")}"
    + "  Of {finished.size} who finished, {let_down} missed a required chapter.\n"
}

fn describe_walker(walker: Walker) -> Text {
  museum = walker.museum.value
  has_finished = walker.next_stop() is none
  var text = "  {walker.name} on {walker.route.name}, {walker.set_out_at}s"
  text.add(
    if has_finished {
      " to {walker.left_at}s, waited {walker.waited}s\n"
    } else {
      ", still walking\n"
    }
  )

  for stop in walker.stops {
    text.add("    {museum.kiosks[stop.kiosk].name}: {describe_stop(museum, stop)}\n")
  }

  missed = walker.missed()
  if has_finished and not missed.is_empty() {
    text.add("    Missed {museum.chapter_names(missed)}\n")
  }

  text
}

fn describe_stop(museum: Museum, stop: Stop) -> Text {
  if stop.was_down { return "down" }

  titles = stop.watched.map(part => describe_part(museum, part))
  var text = if titles.is_empty() { "nothing" } else { titles.join(", ") }
  for held in stop.held_back {
    text.add(
      "; held back {museum.chapters[held.chapter].name} ({describe_holdup(museum, held.reason)})"
    )
  }

  if stop.was_cut_short { text.add("; cut short") }
  text
}

fn describe_part(museum: Museum, part: Part) -> Text {
  name = museum.chapters[part.chapter].name
  if part.is_recap { "recap of {name}" } else { name }
}

fn describe_holdup(museum: Museum, holdup: Holdup) -> Text {
  match holdup {
    :too_late => "too late"
    :needs(id) => "needs {museum.chapters[id].name}"
    :no_time => "no time"
  }
}
