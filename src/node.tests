import random
import ./harbor_ids {
  archive_node, auction, boathouse, credits, exit, fleet, founding, herring, lighthouse, lobby,
  market, old_maps, quay, rebuilding, recipes, shanties, storm, welcome,
}
import ./promise { Promise }
import ./protocol { Message }
import ./samples { Setup, open_gallery }

fn installed_lobby() -> Node {
  install(layout.opening(samples.harbor()), Timing {
    silence: 12,
    max_delay: 2,
    idle_limit: 30,
  })[lobby]
}

fn Node.run(edit self, now: Time) -> List<Envelope> {
  outlook = @decide(now, situation => Frozen.of(planner.plan(samples.harbor(), situation)))
  @update_screen(now)
  @announce(outlook, now)
}

const without_quay = Situation { down: [quay] }

// Gives the node a status from everyone but the quay.
fn Node.hear_survivors(edit self, now: Time, sees: Situation, is_ready: Bool = false) {
  status = Frozen.of(Status { made_at: now, stored: Set(), sees, is_ready })
  news: News = [
    none,
    none,
    status,
    status,
    status,
    status,
    archive.status(@screen.museum.value, now),
  ]
  _ = @receive(Envelope { from: boathouse, to: lobby, message: :gossip(Frozen.of(news)) })
}

test "a silent kiosk counts as down once the limit has passed" {
  var node = installed_lobby()
  node.hear_survivors(12, without_quay)
  _ = node.run(12)
  expect node.proposed?.situation == Situation {}
  _ = node.run(13)
  expect node.proposed?.situation == without_quay
}

test "a kiosk plans only once the other survivors see what it does" {
  var node = installed_lobby()
  node.hear_survivors(13, Situation {})
  _ = node.run(13)
  expect node.proposed is none and node.screen.playlist() == [welcome, old_maps]
  node.hear_survivors(14, without_quay)
  _ = node.run(14)
  expect node.proposed?.situation == without_quay
}

test "a plan is adopted only when the content is here and the others are ready" {
  var node = installed_lobby()
  node.hear_survivors(13, without_quay, is_ready: true)
  request = node.run(13).last() else panic("nothing was sent")
  expect request == Envelope { from: lobby, to: archive_node, message: :fetch(founding) }
  expect node.adopted?.situation == Situation {}

  _ = node.receive(archive.receive(request) else panic("the archive didn't answer"))
  node.hear_survivors(14, without_quay)
  _ = node.run(14)
  expect node.adopted?.situation == Situation {}

  node.hear_survivors(15, Situation {}, is_ready: true)
  _ = node.run(15)
  expect node.adopted?.situation == Situation {}

  node.hear_survivors(16, without_quay, is_ready: true)
  _ = node.run(16)
  expect node.adopted?.situation == without_quay
}

test "an overtaken status is ignored" {
  var node = installed_lobby()
  node.hear_survivors(20, without_quay)
  node.hear_survivors(3, Situation {})
  _ = node.run(21)
  expect node.proposed?.situation == without_quay
}

test "a restarted kiosk listens before it decides that it's alone" {
  var node = installed_lobby()
  node.restart(100)
  _ = node.run(112)
  expect node.proposed is none
  _ = node.run(113)
  expect node.adopted?.situation == Situation {
    down: [quay, boathouse, market, lighthouse, exit],
    unavailable: [founding, herring, fleet, shanties, auction, recipes, storm, rebuilding, credits],
  }
}

test "a kiosk serves only the content that it has" {
  var node = installed_lobby()
  expect node.receive(Envelope { from: quay, to: lobby, message: :fetch(welcome) })
    == Envelope { from: lobby, to: quay, message: :content(welcome) }
  expect node.receive(Envelope { from: quay, to: lobby, message: :fetch(founding) }) is none
}

// The promises in the status that the lobby sends of itself.
fn Node.promises_sent(edit self, now: Time) -> List<Promise> {
  :gossip(news) = @run(now)[0].message else panic("gossip goes first")
  news.value[lobby]?.promises else panic("a kiosk sends its own status")
}

test "a restarted kiosk plays what it promised until the promise runs out" {
  var node = installed_lobby()
  promised = node.promises_sent(5)
  expect promised.map(promise => (promise.chapter, promise.until))
    == [(welcome, 29), (old_maps, 29)]
  node.restart(28)
  expect node.promises_sent(28) == promised and node.screen.playlist() == [welcome, old_maps]
  expect node.promises_sent(29) == [] and node.screen.playlist() == []
}

// A search is costly, and is wasted on a view that's one kiosk's own, since it can't be adopted.
test "a layout is planned only for a situation that all its kiosks have been in" (seed: u32) {
  var rng = random.new(seed)
  count = rng.between(2, 7)
  max_delay = rng.between(1, 3)
  site = samples.random_museum(edit rng, count, count)
  events = samples.random_events(edit rng, count)
  var gallery = open_gallery(site, events, Setup { max_delay, idle_limit: 5, seed })

  var views = Set.of(ids_below(count).map(kiosk => (kiosk, Situation {})))
  while gallery.now < 220 {
    for kiosk, node in gallery.nodes {
      if gallery.is_up[kiosk] and node.situation(gallery.now) is some(seen) {
        views.add((kiosk, seen))
      }
    }

    for plan in gallery.nodes.filter_map(node => node.proposed) {
      expect ids_below(count).all(kiosk => {
        plan.situation.down.has(kiosk) or views.has((kiosk, plan.situation))
      })
    }

    gallery.step()
  }
}
