// Works out which chapters each route has lost, and why.
import ./gallery { Gallery }
import ./layout { Flaw, Layout, Playlist }
import ./museum { ChapterId, KioskId, Route }
import ./planner { Wish }

pub data Omission { chapter: ChapterId, routes: List<Size>, reason: Reason }

pub type Reason =
  | prerequisite_omitted(ChapterId)
  | no_suitable_kiosk
  | no_content
  | unsettled
  | search_gave_up
  | out_of_touch  // Groups of kiosks planned separately, and none could fit it in.
  | outranked     // No layout has it as well as the chapters that rank above it.

// Why one kiosk isn't playing a chapter.
pub type Obstacle =
  | down
  | rejoining
  | in_use(visitor: Text)
  | waiting_for_promises
  | fetching
  | waiting_for_others
  | left_to(KioskId)
  | no_content
  | would_break(Flaw)
  | not_chosen

// In story order. Routes that lost a chapter for the same reason share an entry.
pub fn find_all(gallery: Gallery) -> List<Omission> {
  playlists = gallery.playlists()
  var omissions = List<Omission>()
  for id, chapter in gallery.museum.chapters {
    var routes_by_reason = Map<Reason, List<Size>>()
    for at, route in gallery.museum.routes {
      if not route.tells(chapter) or is_on_route(playlists, route, id) { continue }
      routes_by_reason.get_or_insert(reason_for(gallery, Wish { route: at, chapter: id }), [])
        .push(at)
    }

    for reason, routes in routes_by_reason {
      omissions.push(Omission { chapter: id, routes, reason })
    }
  }

  omissions
}

fn is_on_route(playlists: [Playlist], route: Route, id: ChapterId) -> Bool {
  route.stops.any(stop => playlists[stop].has(id))
}

fn reason_for(gallery: Gallery, wish: Wish) -> Reason {
  route = gallery.museum.routes[wish.route]
  chapter = gallery.museum.chapters[wish.chapter]
  working = route.stops.filter(stop => gallery.is_up[stop])
  if not working.any(stop => gallery.museum.kiosks[stop].can_play(chapter)) {
    return :no_suitable_kiosk
  }

  playlists = gallery.playlists()
  if chapter.prerequisites.first_where(id => not is_on_route(playlists, route, id)) is some(id) {
    return :prerequisite_omitted(id)
  }

  if not gallery.is_settled() { return :unsettled }
  plans = working.filter_map(stop => gallery.nodes[stop].adopted)
  if plans.all(plan => plan.situation.unavailable.has(wish.chapter)) { return :no_content }
  if plans.any(plan => plan.undecided.has(wish)) { return :search_gave_up }
  if plans.any(plan => plan.situation.down.any(kiosk => gallery.is_up[kiosk])) {
    return :out_of_touch
  }

  :outranked
}

// What's in the way at each kiosk on the routes that lost the chapter.
pub fn obstacles(gallery: Gallery, omission: Omission) -> List<(KioskId, Obstacle)> {
  stops =
    Set.of(omission.routes.flat_map(route => gallery.museum.routes[route].stops)).keys().sorted()
  stops.map(kiosk => (kiosk, obstacle_at(gallery, kiosk, omission.chapter, stops)))
}

fn obstacle_at(gallery: Gallery, kiosk: KioskId, id: ChapterId, stops: [KioskId]) -> Obstacle {
  if not gallery.is_up[kiosk] { return :down }
  node = gallery.nodes[kiosk]
  if node.adopted is some(plan) and plan.layout.playlists[kiosk].has(id) {
    return if node.screen.session is some(session) {
      :in_use(session.visitor)
    } else {
      :waiting_for_promises
    }
  }

  plan = node.proposed else return :rejoining
  if plan.layout.playlists[kiosk].has(id) {
    return if node.missing_content().is_empty() { :waiting_for_others } else { :fetching }
  }

  if stops.first_where(stop => plan.layout.playlists[stop].has(id)) is some(host) {
    return :left_to(host)
  }

  if plan.situation.unavailable.has(id) { return :no_content }

  var playlists = copy plan.layout.playlists
  playlists[kiosk].push(id)
  playlists[kiosk].sort()
  _ = Layout(gallery.museum, playlists) catch flaw { return :would_break(flaw) }
  :not_chosen
}
