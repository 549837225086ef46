import random
import ./samples { harbor_after }

const without_quay: List<Playlist> = [[0, 2], [], [3, 4], [3, 6], [7, 8], [9, 10]]

test "a healthy gallery never changes, even when messages are lost" {
  gallery = harbor_after("500 heal", loss: each(0, 30))
  expect gallery.log == [Entry { at: 500, what: :scripted(:heal) }]
}

test "the survivors take over a dead kiosk's chapters" {
  gallery = harbor_after("5 crash quay", loss: each(0, 30, 70))
  expect gallery.is_settled() and gallery.playlists() == without_quay
}

test "a kiosk that comes back gets its chapters back" {
  gallery = harbor_after("5 crash quay\n{each(6, 18, 22, 45, 200)} restart quay")
  expect gallery.is_settled() and gallery.playlists() == gallery.museum.opening_playlists()
}

test "one survivor is enough" {
  others = ["lobby", "quay", "market", "lighthouse", "exit"]
  gallery = harbor_after(others.map(name => "0 crash {name}\n").join(""))
  expect gallery.playlists() == [[], [], [0, 2, 3], [], [], []]
}

test "with the archive down, content comes from other kiosks" {
  gallery = harbor_after("0 crash quay\n90 crash archive\n90 crash boathouse")
  expect gallery.log.any(entry => entry.at > 90 and entry.what == :fetched(4, 3))
  expect gallery.playlists() == [[0, 2], [], [], [3, 6], [3, 8], [9, 10]]
}

test "content that nobody has is planned around, until the archive is back" {
  outage = "0 crash archive\n0 crash exit"
  expect harbor_after(outage).playlists()[4] == [8]
  expect harbor_after("{outage}\n90 restart archive").playlists()[4] == [8, 9]
}

test "a visitor holds a switch off until they leave or time out" {
  switch = Happening.switched(0, [0, 2])
  left = harbor_after("0 crash quay\n10 visit lobby ada\n100 leave lobby ada")
  expect left.log.first_where(entry => entry.what == switch)?.at == 100
  wandered = harbor_after("0 crash quay\n10 visit lobby ada")
  expect wandered.log.first_where(entry => entry.what == switch)?.at == 10 + 90 + 30
}

test "a queue of visitors doesn't hold a switch off" {
  var text = "0 crash quay\n"
  for turn in 0..20 {
    text.add("{10 * turn} leave lobby v{turn - 1}\n{10 * turn} visit lobby v{turn}\n")
  }

  gallery = harbor_after(text)
  expect gallery.now == 190 and gallery.playlists() == without_quay
}

// Crashes, cuts, loss and visitors, all overlapping, in the first 200 seconds.
fn random_events(edit rng: random.Rng, kiosk_count: Size) -> List<Event> {
  var events = List<Event>()
  for _ in 0..rng.below(60) {
    node = rng.below(kiosk_count + 1)
    kiosk = rng.below(kiosk_count)
    visitor = "v{rng.below(2)}"
    action: Action = match rng.below(12) {
      0 | 1 => :crash(node)
      2 | 3 | 4 => :restart(node)
      5 => :cut(ids_below(kiosk_count + 1).filter(_ => rng.chance(0.4)))
      6 => :heal
      7 => :loss(10 * rng.below(11))
      8 | 9 => :visit(kiosk, visitor)
      else => :leave(kiosk, visitor)
    }

    events.push(Event { at: rng.below(200), action })
  }

  events.sorted_by(event => event.at)
}

const audit_timing = Timing { silence: 8, idle_limit: 5 }

data Viewing { visitor: Text, playlist: Playlist, since: Time, until: Time }

// Watches the screens from outside, with no knowledge of promises or plans.
type Auditor {
  viewings: Map<KioskId, Viewing> = Map(),
  // When each kiosk last crashed, and what it was playing.
  crashes: Map<KioskId, (Time, Playlist)> = Map(),
  entries_read: Size = 0,
}

fn Auditor.watch(edit self, gallery: Gallery) {
  museum = gallery.museum
  playlists = gallery.playlists()
  for entry in gallery.log[@entries_read..] { @read(gallery, entry.what) }
  @entries_read = gallery.log.size
  @viewings.retain((_, viewing) => gallery.now < viewing.until)

  for kiosk, playlist in playlists {
    chapters = playlist.map(id => museum.chapters[id])
    expect chapters.sum(chapter => chapter.seconds) <= museum.kiosks[kiosk].seconds
    expect chapters.all(chapter => chapter.needs.all(need => museum.kiosks[kiosk].has.has(need)))
    if @viewings.get(kiosk) is some(viewing) {
      expect playlist == viewing.playlist or not gallery.is_up[kiosk]

      // This visitor was offered the playlist earlier, and nobody else can be now.
      if viewing.since < gallery.now { continue }
    }

    for route in museum.routes {
      here = route.stops.find(kiosk) else continue
      var met = route.stops[..here].flat_map(stop => @credited(gallery, stop))
      for id in playlist {
        expect museum.chapters[id].prerequisites.all(prerequisite => met.has(prerequisite))
        met.push(id)
      }
    }
  }
}

// No kiosk can know of a crash at once, so a dead screen's chapters count for a short while.
fn Auditor.credited(self, gallery: Gallery, kiosk: KioskId) -> Playlist {
  if gallery.is_up[kiosk] { return gallery.playlists()[kiosk] }
  (crashed_at, playlist) = @crashes.get(kiosk) else panic("a kiosk is down without a crash")
  if gallery.now - crashed_at < 8 + 2 * gallery.nodes.size { playlist } else { [] }
}

fn Auditor.read(edit self, gallery: Gallery, what: Happening) {
  match what {
    :scripted(:crash(node)) => if node < gallery.nodes.size {
      @crashes[node] = (gallery.now, gallery.nodes[node].screen.playlist())
    }
    :scripted(:visit(kiosk, visitor)) => {
      playlist = gallery.nodes[kiosk].screen.playlist()
      seconds = playlist.sum(id => gallery.museum.chapters[id].seconds)
      until = gallery.now + seconds + audit_timing.idle_limit
      @viewings[kiosk] = Viewing { visitor, playlist, since: gallery.now, until }
    }
    :scripted(:leave(kiosk, visitor)) => if @viewings.get(kiosk)?.visitor == visitor {
      _ = @viewings.swap_remove(kiosk)
    }
    else => {}
  }
}

test "whatever fails, the screens follow the rules each second, and settle afterward" (seed: u32) {
  var rng = random.new(seed)
  kiosk_count = rng.between(1, 6)
  museum = samples.random_museum(edit rng, kiosk_count, 2 * kiosk_count)
  calm: List<Event> = [Event { at: 200, action: :heal }, Event { at: 200, action: :loss(10) }]
  events = random_events(edit rng, kiosk_count) + calm
  network = Network(kiosk_count + 1, seed, loss: 0, max_delay: rng.between(1, 3))
  var gallery = Gallery(layout.opening(museum), audit_timing, network, events), auditor = Auditor {}
  while gallery.now < 200 or not gallery.is_settled() {
    expect gallery.now < 400
    auditor.watch(gallery)
    gallery.step()
  }

  plan = gallery.nodes.first_where(node => gallery.is_up[node.screen.kiosk])?.adopted else return
  expect gallery.playlists() == plan.layout.playlists
}
