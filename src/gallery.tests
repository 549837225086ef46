import random
import ./harbor_ids {
  auction, credits, fleet, founding, herring, lighthouse, lobby, rebuilding, recipes, storm,
  welcome,
}
import ./museum { Chapter, Kiosk, Route }
import ./network { Delay, Percent }
import ./samples { Setup, harbor_after, open_gallery, random_events }

const without_quay: List<Playlist> = [
  [welcome, founding],
  [],
  [herring, fleet],
  [herring, auction],
  [recipes, storm],
  [rebuilding, credits],
]

test "a healthy gallery never changes, even when messages are lost" {
  gallery = harbor_after("500 heal", loss: each(0, 30))
  expect gallery.log == [Entry { at: 500, what: :healed }]
}

// Kiosks along one route, each with a chapter that comes after the one before.
fn chain(count: Size) -> Frozen<Museum> {
  Frozen.of(Museum {
    kiosks: List.filled_by(count, id => Kiosk { name: "k{id}", seconds: 30 }),
    routes: [Route { name: "line", stops: ids_below(count) }],
    chapters: List.filled_by(count, id => Chapter {
      name: "c{id}",
      seconds: 30,
      prerequisites: ids_below(id).last_items(1),
      homes: [id],
    }),
  })
}

test "with no fault or loss, nothing changes at any silence limit that outlasts a message" (
  seed: u32,
) {
  var rng = random.new(seed)
  count = rng.between(1, 14)
  museum = if rng.chance(0.5) { chain(count) } else { samples.random_museum(edit rng, count, 20) }
  max_delay = rng.between(1, 5)
  silence = rng.between(max_delay, 6 * max_delay)
  var gallery = open_gallery(museum, [], Setup { silence, max_delay, seed })
  for _ in 0..120 { gallery.step() }
  expect gallery.log == []
}

test "the survivors take over a dead kiosk's chapters" {
  gallery = harbor_after("5 crash quay", loss: each(0, 30, 70))
  expect gallery.is_settled() and gallery.playlists() == without_quay
}

test "a kiosk that comes back gets its chapters back" {
  gallery = harbor_after("5 crash quay\n{each(6, 18, 22, 45, 200)} restart quay")
  expect gallery.is_settled() and gallery.playlists() == gallery.museum.opening_playlists()
}

test "a lone survivor tells as much of the story as it can" {
  others = ["lobby", "quay", "market", "lighthouse", "exit"]
  gallery = harbor_after(others.map(name => "0 crash {name}\n").join(""))
  expect gallery.playlists() == [[], [], [welcome, founding, herring], [], [], []]
}

test "with the archive down, content comes from other kiosks" {
  gallery = harbor_after("0 crash quay\n90 crash archive\n90 crash boathouse")
  expect gallery.log.any(entry => entry.at > 90 and entry.what == :fetched(lighthouse, herring))
  expect gallery.playlists()
    == [[welcome, founding], [], [], [herring, auction], [herring, storm], [rebuilding, credits]]
}

test "content that nobody has is planned around, until the archive is back" {
  outage = "0 crash archive\n0 crash exit"
  expect harbor_after(outage).playlists()[lighthouse] == [storm]
  expect harbor_after("{outage}\n90 restart archive").playlists()[lighthouse] == [storm, rebuilding]
}

test "a visitor holds a switch off until they leave or time out" {
  switch = Happening.switched(lobby, [welcome, founding])
  left = harbor_after("0 crash quay\n10 visit lobby ada\n100 leave lobby ada")
  expect left.log.first_where(entry => entry.what == switch)?.at == 100
  wandered = harbor_after("0 crash quay\n10 visit lobby ada")
  expect wandered.log.first_where(entry => entry.what == switch)?.at == 10 + 90 + 30
}

test "a queue of visitors doesn't hold a switch off" {
  var text = "0 crash quay\n"
  for turn in 0..20 {
    text.add("{10 * turn} leave lobby v{turn - 1}\n{10 * turn} visit lobby v{turn}\n")
  }

  gallery = harbor_after(text)
  expect gallery.now == 190 and gallery.playlists() == without_quay
}

data Visit { visitor: Text, playlist: Playlist, since: Time, until: Time, has_gone: Bool = false }

// Watches the screens from outside, with no knowledge of promises or plans.
type Auditor {
  setup: Setup,
  visits: Map<KioskId, Visit> = Map(),
  // When each kiosk last crashed, and what it was playing.
  crashes: Map<KioskId, (Time, Playlist)> = Map(),
  fetched: Set<(KioskId, ChapterId)> = Set(),
  entries_read: Size = 0,
}

fn Auditor.watch(edit self, gallery: Gallery) {
  museum = gallery.museum
  playlists = gallery.playlists()
  for entry in gallery.log[@entries_read..] { @read(gallery, entry.what) }
  @entries_read = gallery.log.size
  @visits.retain((_, visit) => gallery.now < visit.until)

  for kiosk, playlist in playlists {
    chapters = playlist.map(id => museum.chapters[id])
    expect chapters.sum(chapter => chapter.seconds) <= museum.kiosks[kiosk].seconds
    expect chapters.all(chapter => chapter.needs.all(need => museum.kiosks[kiosk].has.has(need)))
    expect playlist.is_sorted() and Set.of(playlist).size == playlist.size
    expect playlist.all(id => museum.chapters[id].homes.has(kiosk) or @fetched.has((kiosk, id)))
    if @visits.get(kiosk) is some(visit) {
      expect playlist == visit.playlist or not gallery.is_up[kiosk]

      // This visitor was offered the playlist earlier, and nobody else can be now.
      if visit.since < gallery.now { continue }
    }

    for route in museum.routes {
      here = route.stops.find(kiosk) else continue
      var met = route.stops[..here].flat_map(stop => @credited(gallery, stop))
      for id in playlist {
        expect museum.chapters[id].prerequisites.all(prerequisite => met.has(prerequisite))
        met.push(id)
      }
    }
  }
}

// No kiosk can know of a crash at once, so a dead screen's chapters count for a short while.
fn Auditor.credited(self, gallery: Gallery, kiosk: KioskId) -> Playlist {
  if gallery.is_up[kiosk] { return gallery.playlists()[kiosk] }
  (crashed_at, playlist) = @crashes.get(kiosk) else panic("a kiosk is down without a crash")
  grace = 8 + max(2, @setup.max_delay) * gallery.nodes.size
  if gallery.now - crashed_at < grace { playlist } else { [] }
}

fn Auditor.read(edit self, gallery: Gallery, what: Happening) {
  match what {
    :crashed(node) => if node < gallery.nodes.size {
      @crashes[node] = (gallery.now, gallery.nodes[node].screen.playlist())
    }
    :began_session(kiosk, visitor) => {
      playlist = gallery.nodes[kiosk].screen.playlist()
      seconds = playlist.sum(id => gallery.museum.chapters[id].seconds)
      until = gallery.now + seconds + @setup.idle_limit
      @visits[kiosk] = Visit { visitor, playlist, since: gallery.now, until }
    }
    :left(kiosk, visitor) => if @visits.get(kiosk)?.visitor == visitor {
      _ = @visits.swap_remove(kiosk)
    }
    :left_unseen(kiosk, _) => if edit @visits.get(kiosk) is some(visit) { visit.has_gone = true }
    :freed(kiosk, visitor) => {
      visit = @visits.swap_remove(kiosk) else panic("a reset ends a session that had begun")
      expect visit.visitor == visitor and visit.has_gone
    }
    :fetched(kiosk, id) => _ = @fetched.add((kiosk, id))
    else => {}
  }
}

// Runs random faults for 200 seconds and then `calm`, and audits each second until the kiosks
// settle.
fn audited_run(
  edit rng: random.Rng,
  kiosk_count: Size,
  max_delay: Delay,
  calm: [Action],
) -> Gallery {
  museum = samples.random_museum(edit rng, kiosk_count, 2 * kiosk_count)
  events = random_events(edit rng, kiosk_count) + calm.map(action => Event { at: 200, action })
  setup = Setup { silence: 8, max_delay, idle_limit: 5, seed: rng.below(1 << 32) }
  var gallery = open_gallery(museum, events, setup), auditor = Auditor { setup }
  while gallery.now < 200 or not gallery.is_settled() {
    expect gallery.now < 400
    auditor.watch(gallery)
    gallery.step()
  }

  auditor.watch(gallery)
  gallery
}

// The working kiosks in `island` play the plan for a museum in which only they are left.
fn expect_island_plan(gallery: Gallery, island: [NodeId]) {
  kiosks = ids_below(gallery.nodes.size)
  working = kiosks.filter(kiosk => island.has(kiosk) and gallery.is_up[kiosk])
  has_archive = island.has(kiosks.size) and gallery.is_up[kiosks.size]
  plan = planner.plan(gallery.museum, Situation {
    down: kiosks.filter(kiosk => not working.has(kiosk)),
    unavailable: ids_below(gallery.museum.chapters.size).filter(id => {
      not has_archive and working.all(kiosk => not gallery.nodes[kiosk].screen.stored.has(id))
    }),
  })

  for kiosk in working {
    expect gallery.playlists()[kiosk] == plan.layout.playlists[kiosk]
  }
}

test "whatever fails, the screens follow the rules each second, and settle afterward" (seed: u32) {
  var rng = random.new(seed)
  kiosk_count = rng.between(1, 6)
  max_delay = rng.between(1, 3)
  gallery = audited_run(edit rng, kiosk_count, max_delay, [:heal, :loss(10)])
  expect_island_plan(gallery, ids_below(kiosk_count + 1))
  plan = gallery.nodes.first_where(node => gallery.is_up[node.screen.kiosk])?.adopted else return
  expect gallery.playlists() == plan.layout.playlists
}

test "whatever fails in a larger museum, the screens follow the rules, and settle" (seed: u32) {
  var rng = random.new(seed)
  kiosk_count = rng.between(7, 14)
  gallery = audited_run(edit rng, kiosk_count, max_delay: 2, [:heal, :loss(10)])
  expect_island_plan(gallery, ids_below(kiosk_count + 1))
}

test "each side of a lasting split settles on its own plan" (seed: u32) {
  var rng = random.new(seed)
  nodes = ids_below(6)
  island = nodes.filter(_ => rng.chance(0.5))
  gallery = audited_run(edit rng, 5, max_delay: 2, [:heal, :loss(0), :cut(island)])
  expect_island_plan(gallery, island)
  expect_island_plan(gallery, nodes.filter(node => not island.has(node)))
}

test "once every node is back, so is the opening layout, and it stays" (seed: u32) {
  var rng = random.new(seed)
  restarts = ids_below(6).map(node => Action.restart(node))
  var gallery = audited_run(edit rng, 5, max_delay: 2, restarts + [:heal, :loss(0)])

  // The last faults may still blank a chapter, until fresh promises have gone round.
  for _ in 0..60 { gallery.step() }
  for _ in 0..30 {
    expect gallery.playlists() == gallery.museum.opening_playlists()
    gallery.step()
  }
}

test "a reset does just what its visitor's leaving would, or else nothing" (seed: u32) {
  var rng = random.new(seed)
  count = rng.between(1, 5)
  museum = samples.random_museum(edit rng, count, 2 * count)
  walks = List.filled_by(rng.below(8), number => Event {
    at: rng.below(150),
    action: :walk(rng.below(museum.routes.size), "w{number}"),
  })

  events = (random_events(edit rng, count) + walks).sorted_by(event => event.at)
  setup = Setup { idle_limit: 30, seed }
  var with_resets = open_gallery(museum, events, setup)
  for _ in 0..300 { with_resets.step() }

  var outcomes = with_resets.log.filter(entry => entry.what is :freed(..) | :nothing_to_reset(_))
  var replaced = List<Event>()
  for event in events {
    if event.action is not :reset(_) {
      replaced.push(event)
    } else if outcomes.remove(0).what is :freed(kiosk, visitor) {
      replaced.push(Event { ..event, action: :leave(kiosk, visitor) })
    }
  }

  var with_leaves = open_gallery(museum, replaced, setup)
  for _ in 0..300 { with_leaves.step() }
  expect with_leaves.crowd.walkers() == with_resets.crowd.walkers()
  expect with_leaves.log == with_resets.log.filter_map(entry => match entry.what {
    :freed(kiosk, visitor) => Entry { ..entry, what: :left(kiosk, visitor) }
    :nothing_to_reset(_) => none
    else => copy entry
  })
}

test "a dead screen's chapters count as prerequisites for 24 seconds at most" {
  // The visitor keeps founding from moving to the lobby, and every other prerequisite rests on it.
  var gallery = harbor_after("1 visit lobby ada\n5 crash quay", loss: each(0, 30, 100), patience: 0)
  expect gallery.nodes.all(node => node.promise_length == 24)
  while gallery.now < 5 + 23 { gallery.step() }
  playing = gallery.playlists().flat_map(playlist => playlist)
  expect playing.all(id => gallery.museum.chapters[id].prerequisites.is_empty())
}

test "a run ends only once any loss has had time to tell, and the kiosks have settled" (seed: u32) {
  var rng = random.new(seed)
  count = rng.between(1, 4)
  museum = samples.random_museum(edit rng, count, 2 * count)
  shares: List<Percent> = [0, 1, 30, 90, 99, 100]
  opening_loss = shares[rng.below(shares.size)]
  var loss = opening_loss, set_at = 0
  var events = List<Event>(), at = 0
  for number in 0..rng.below(5) {
    at += rng.below(2) * rng.below(100)
    action: Action = match rng.below(4) {
      0 => :crash(rng.below(count + 1))
      1 => :walk(0, "w{number}")
      else => :loss(shares[rng.below(shares.size)])
    }

    if action is :loss(share) { (loss, set_at) = (share, at) }
    events.push(Event { at, action })
  }

  silence = rng.between(1, 20)
  patience = 150
  var gallery = open_gallery(museum, events, Setup { silence, loss: opening_loss, seed })
  var stepped = copy gallery
  gallery.run_until_settled(patience)

  while stepped.now < at or not stepped.crowd.has_finished() { stepped.step() }
  if 1 <= loss <= 99 {
    while stepped.now - set_at < 10 * silence and stepped.now - set_at < patience { stepped.step() }
  }

  for _ in 0..patience {
    if not stepped.is_settled() { stepped.step() }
  }

  expect gallery.now == stepped.now
}
