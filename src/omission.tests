import random
import ./harbor_ids {
  boathouse, credits, exit, fleet, herring, lighthouse, lobby, old_maps, quay, rebuilding, sea,
  shanties, storm, town,
}
import ./samples { Setup, harbor_after, open_gallery }
import ./script { Action, Event }

fn reasons_after(script_text: Str, patience: Size = 600) -> List<(ChapterId, Reason)> {
  find_all(harbor_after(script_text, patience: patience))
    .map(found => (found.chapter, found.reason))
}

test "a healthy gallery omits nothing" { expect reasons_after("") == [] }

test "a chapter that's crowded out says what's in the way at each kiosk" {
  gallery = harbor_after("0 crash quay")
  omissions = find_all(gallery)
  expect omissions == [
    Omission { chapter: old_maps, routes: [sea, town], reason: :outranked(false) },
    Omission { chapter: shanties, routes: [sea], reason: :outranked(false) },
  ]

  on_sea = Flaw.prerequisite_missing("sea", shanties, fleet)
  on_town = Flaw.prerequisite_missing("town", shanties, fleet)
  expect obstacles(gallery, omissions[1]) == [
    (lobby, :would_break([:lacks(lobby, shanties, "sound"), :overfull(lobby), on_sea])),
    (quay, :down),
    (boathouse, :would_break([:overfull(boathouse)])),
    (lighthouse, :would_break([:overfull(lighthouse), on_town])),
    (exit, :would_break([:lacks(exit, shanties, "sound"), :overfull(exit), on_town])),
  ]
}

test "missing equipment is named as the cause, and its dependents point to it" {
  reasons = reasons_after("0 crash quay\n0 crash boathouse\n0 crash market\n0 crash lighthouse")
  expect reasons.has((herring, :no_suitable_kiosk))
    and reasons.has((fleet, :prerequisite_omitted(herring)))
}

test "missing content is named as the cause" {
  expect reasons_after("0 crash archive\n0 crash exit")
    == [(rebuilding, :no_content), (credits, :no_content)]
}

test "a split network is named as the cause" {
  expect reasons_after("0 cut lighthouse exit archive").has((storm, :out_of_touch(false)))
}

test "a run that stops early says that the kiosks haven't settled" {
  expect reasons_after("0 crash exit", patience: 5)
    == [(rebuilding, :unsettled), (credits, :unsettled)]
}

// The lighthouse is to take over `rebuilding` from the exit.
fn lighthouse_obstacle(script_text: Str, patience: Size) -> Obstacle {
  gallery = harbor_after("0 crash exit\n{script_text}", patience: patience)
  omission =
    find_all(gallery).first_where(found => found.chapter == rebuilding) else panic("it's playing")
  obstacles(gallery, omission)[lighthouse].1
}

test lighthouse_obstacle {
  "", 5                        => :left_to(exit)
  "", 13                       => :comparing_news
  "", 15                       => :fetching
  "14 crash lobby", 10         => :waiting_for_others
  "1 visit lighthouse ada", 50 => :in_use("ada")
  "1 crash lighthouse\n20 restart lighthouse", 5 => :rejoining
}

test "every lost chapter is explained, and no kiosk could simply have added it" (seed: u32) {
  var rng = random.new(seed)
  site = samples.random_museum(edit rng, 6, 12)
  events = List.filled_by(2, _ => Event { at: 0, action: :crash(rng.below(7)) })
  var gallery = open_gallery(site, events, Setup { max_delay: 1, seed })
  gallery.run_until_settled(200)
  omissions = find_all(gallery)
  for at, route in site.routes {
    met = route.stops.flat_map(stop => gallery.playlists()[stop])
    for id, chapter in site.chapters {
      is_lost = chapter.homes.any(home => route.stops.has(home)) and not met.has(id)
      entries = omissions.count(omission => omission.chapter == id and omission.routes.has(at))
      expect entries == if is_lost { 1 } else { 0 }
    }
  }

  for omission in omissions {
    expect obstacles(gallery, omission)
      .all(((_, obstacle)) => { obstacle is :down | :no_content | :would_break(_) })
  }
}

test "whenever the kiosks have settled, none is waiting for anything" (seed: u32) {
  var rng = random.new(seed), events = List<Event>()
  site = samples.random_museum(edit rng, 4, 8)

  // Each fault lasts long enough to be planned for, and is then mended for just a few seconds.
  for round in 0..4 {
    node = rng.below(5)
    (fault, cure): (Action, Action) = match rng.below(3) {
      0 => (:crash(node), :restart(node))
      1 => (:cut([node]), :heal)
      else => (:loss(100), :loss(0))
    }

    events.push(Event { at: 60 * round, action: fault })
    events.push(Event { at: 60 * round + 30, action: cure })
    events.push(Event { at: 60 * round + rng.between(31, 36), action: fault })
  }

  var gallery = open_gallery(site, events, Setup { seed })
  while gallery.now < 240 {
    gallery.step()
    if not gallery.is_settled() { continue }
    for omission in find_all(gallery) {
      for (_, obstacle) in obstacles(gallery, omission) {
        expect obstacle is :down | :no_content | :would_break(_)
      }
    }
  }
}
