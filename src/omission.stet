// Works out which chapters each route has lost, and why.
import ./fit
import ./gallery { Gallery }
import ./layout { Flaw, Playlist, meets }
import ./museum { ChapterId, KioskId }
import ./planner { Wish }

pub data Omission { chapter: ChapterId, routes: List<Size>, reason: Reason }

pub type Reason =
  | prerequisite_omitted(ChapterId)
  | no_suitable_kiosk
  | no_content
  | unsettled
  | search_gave_up
  // Groups of kiosks planned separately, and none could fit it in.
  | out_of_touch(earlier_route_keeps_it: Bool)
  // No layout has it as well as the chapters that rank above it, and its place on earlier routes.
  | outranked(earlier_route_keeps_it: Bool)

// Why one kiosk isn't playing a chapter.
pub type Obstacle =
  | down
  | rejoining
  | comparing_news
  | in_use(visitor: Text)
  | waiting_for_promises
  | fetching
  | waiting_for_others
  | left_to(KioskId)
  | no_content
  | would_break(List<Flaw>)
  | not_chosen

// In story order. Routes that lost a chapter for the same reason share an entry.
pub fn find_all(gallery: Gallery) -> List<Omission> {
  // A chapter is listed for a route just when the route had it at opening and has lost it.
  claim every id in 0..gallery.museum.chapters.size {
    every at in 0..gallery.museum.routes.size {
      if is_lost(gallery, at, id) { is_listed(result, at, id) }
    }
  }

  claim every omission in result {
    every at in omission.routes { is_lost(gallery, at, omission.chapter) }
  }

  // Only a search that gave up can lose a chapter to less important ones, so no other reason may
  // hide that.
  claim every omission in result { admits_giving_up(gallery, omission) }

  playlists = gallery.playlists()
  var omissions = List<Omission>()
  for id in 0..gallery.museum.chapters.size {
    omissions.append(omissions_of(gallery, playlists, id))
  }

  omissions
}

fn omissions_of(gallery: Gallery, playlists: [Playlist], id: ChapterId) -> List<Omission> {
  proved require id < gallery.museum.chapters.size, playlists == gallery.playlists()
  claim every at in 0..gallery.museum.routes.size {
    if is_lost(gallery, at, id) { is_listed(result, at, id) }
  }

  claim every omission in result {
    omission.chapter == id and every at in omission.routes { is_lost(gallery, at, id) }
  }

  claim every omission in result { admits_giving_up(gallery, omission) }

  var omissions = List<Omission>()
  for at, route in gallery.museum.routes {
    if not route.tells(gallery.museum.chapters[id]) or meets(playlists, route.stops, id) {
      continue
    }

    reason = reason_for(gallery, Wish { route: at, chapter: id })
    if omissions.find_where(omission => omission.reason == reason) is some(same) {
      omissions[same].routes.push(at)
    } else {
      omissions.push(Omission { chapter: id, routes: [at], reason })
    }
  }

  omissions
}

spec fn is_listed(omissions: [Omission], route: Int, id: Int) -> Bool {
  any omission in omissions {
    omission.chapter == id and any at in omission.routes { at == route }
  }
}

// The route had the chapter at opening, and none of its working screens is playing it now.
spec fn is_lost(gallery: Gallery, route: Int, id: Int) -> Bool {
  0 <= route < gallery.museum.routes.size and 0 <= id < gallery.museum.chapters.size and {
    stops = gallery.museum.routes[route].stops
    (any home in gallery.museum.chapters[id].homes { stops.has(home) }) and every stop in stops {
      not gallery.is_up[stop]
        or every promise in gallery.nodes[stop].screen.playing { promise.chapter != id }
    }
  }
}

spec fn admits_giving_up(gallery: Gallery, omission: Omission) -> Bool {
  every route in omission.routes {
    (omission.reason is :search_gave_up)
      == was_given_up(gallery, Wish { route, chapter: omission.chapter })
  }
}

// The kiosks have settled, and one on the route has a plan whose search gave up on the chapter.
spec fn was_given_up(gallery: Gallery, wish: Wish) -> Bool {
  wish.route < gallery.museum.routes.size
    and gallery.is_settled()
    and any stop in gallery.museum.routes[wish.route].stops {
      gallery.is_up[stop] and gallery.nodes[stop].adopted is some(plan) and plan.undecided.has(wish)
    }
}

fn reason_for(gallery: Gallery, wish: Wish) -> Reason {
  claim (result is :search_gave_up) == was_given_up(gallery, wish)

  route = gallery.museum.routes[wish.route]
  chapter = gallery.museum.chapters[wish.chapter]
  working = route.stops.filter(stop => gallery.is_up[stop])
  plans = working.filter_map(stop => gallery.nodes[stop].adopted)
  if plans.any(plan => plan.undecided.has(wish)) and gallery.is_settled() { return :search_gave_up }
  if not working.any(stop => gallery.museum.kiosks[stop].can_play(chapter)) {
    return :no_suitable_kiosk
  }

  playlists = gallery.playlists()
  if chapter.prerequisites.first_where(id => not meets(playlists, route.stops, id)) is some(id) {
    return :prerequisite_omitted(id)
  }

  if not gallery.is_settled() { return :unsettled }
  if plans.all(plan => plan.situation.unavailable.has(wish.chapter)) { return :no_content }

  earlier_route_keeps_it = gallery.museum.routes[..wish.route].any(earlier => {
    earlier.tells(chapter) and meets(playlists, earlier.stops, wish.chapter)
  })

  if plans.any(plan => plan.situation.down.any(kiosk => gallery.is_up[kiosk])) {
    return :out_of_touch(earlier_route_keeps_it)
  }

  :outranked(earlier_route_keeps_it)
}

// What's in the way at each kiosk on the routes that lost the chapter.
pub fn obstacles(gallery: Gallery, omission: Omission) -> List<(KioskId, Obstacle)> {
  stops =
    Set.of(omission.routes.flat_map(route => gallery.museum.routes[route].stops)).keys().sorted()
  stops.map(kiosk => (kiosk, obstacle_at(gallery, kiosk, omission.chapter, stops)))
}

fn obstacle_at(gallery: Gallery, kiosk: KioskId, id: ChapterId, stops: [KioskId]) -> Obstacle {
  if not gallery.is_up[kiosk] { return :down }
  node = gallery.nodes[kiosk]
  if node.adopted is some(plan) and plan.layout.playlists[kiosk].has(id) {
    return if node.screen.session is some(session) {
      :in_use(session.visitor)
    } else {
      :waiting_for_promises
    }
  }

  plan = node.proposed else return if node.adopted is none { :rejoining } else { :comparing_news }
  if plan.layout.playlists[kiosk].has(id) {
    return if node.missing_content().is_empty() { :waiting_for_others } else { :fetching }
  }

  if stops.first_where(stop => plan.layout.playlists[stop].has(id)) is some(host) {
    return :left_to(host)
  }

  if plan.situation.unavailable.has(id) { return :no_content }

  flaws = fit.flaws_if_added(plan.layout, kiosk, id)
  if flaws.is_empty() { :not_chosen } else { :would_break(flaws) }
}
