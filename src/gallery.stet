// Runs the nodes on the simulated network a second at a time, and records what they do. Only this
// module knows which nodes are really down. `run_second` calls on each of its parts in turn.
part gallery/claims, gallery/nodes, gallery/events, gallery/sessions, gallery/walkers

import ./archive
import ./crowd { Crowd }
import ./happening { Entry, Happening }
import ./layout { Layout, Playlist }
import ./museum { ChapterId, KioskId, Museum, ids_below }
import ./network { Network }
import ./node { Node, Silence, Timing }
import ./planner { Plan, Situation }
import ./promise { Board, Time, adds_up, is_backed, is_truthful, opening_adds_up, still_adds_up }
import ./protocol { Envelope, NodeId, archive_id }
import ./script { Action, Event }
import ./walker { Stride, usual_stride }

pub type Gallery {
  pub readonly museum: Frozen<Museum>,
  pub readonly nodes: List<Node>,
  pub readonly is_up: List<Bool>,  // By node, including the archive.
  pub readonly now: Time = 0,      // The latest second that has run.
  pub readonly log: List<Entry> = [],
  pub readonly crowd: Crowd,
  // By kiosk, whether its session is that of a visitor who left while it was down. The kiosk itself
  // can't tell, but an attendant can.
  is_stuck: List<Bool>,
  network: Network,
  silence: Silence,
  // The events that are still to come, with the next one last.
  upcoming: List<Event>,
  // Every kiosk would work out the same plan for a situation, so the simulator does that once.
  plans: Map<Situation, Frozen<Plan>>,
}
  claim every situation, plan in @plans { plan.situation == situation }
  claim @nodes.size == @museum.kiosks.size and @is_up.size == @nodes.size + 1
  claim every kiosk, node in @nodes {
    node.screen.kiosk == kiosk and identical(node.screen.museum, @museum)
  }
  // Every promise that a kiosk has heard, or that's on its way to one, is being kept.
  claim every node in @nodes { is_truthful(node.heard(), board_of(@nodes), @now) }
  claim every envelope: Envelope {
    if @network.carries(envelope) { is_truthful(envelope.promises(), board_of(@nodes), @now) }
  }
  claim adds_up(@museum.value, board_of(@nodes), @now)
  // A promise runs out within `promise_length`, and a kiosk that's down makes no new ones.
  claim every kiosk, node in @nodes {
    every promise in node.screen.playing {
      promise.until <= @now + node.promise_length
        and (@is_up[kiosk] or crashed_since(@log, kiosk, promise.until - node.promise_length))
    }
  }
  claim every method except [step, run_until_settled] { @now == old @now }
  claim identical(@crowd.museum, @museum)
  // Being stuck ends with the session, so the next visitor doesn't inherit it.
  claim @is_stuck.size == @nodes.size and every kiosk, node in @nodes {
    if @is_stuck[kiosk] { node.screen.session is not none }
  }
  // Only the script, or the end of a walker's showing, takes a visitor away before their time is
  // up.
  claim every method except [
    apply,
    apply_due_events,
    leave,
    reset,
    clear_walkers_from,
    move_walkers,
    leave_if_over,
    end_viewing,
    run_second,
    step,
    run_until_settled,
  ] {
    @keeps_sessions(old self, [], [])
      and @upcoming == old @upcoming
      and every kiosk, is_stuck in @is_stuck { not is_stuck or (old @is_stuck)[kiosk] }
  }
  // Only a crash takes a walker away before their showing ends.
  claim every method except [
    apply_due_events,
    clear_walkers_from,
    end_viewing,
    run_second,
    step,
    run_until_settled,
  ] { @keeps_viewings(old self, []) }

// Opens the museum, and runs second 0.
pub fn Gallery.new(
  opening: Layout,
  timing: Timing,
  take network: Network,
  events: [Event],
  stride: Stride = usual_stride,
) -> Gallery {
  proved require every envelope: Envelope { not network.carries(envelope) }
  claim result.is_fit_to_visit()

  nodes = node.install(opening, timing)
  proof if nodes.size > 0 {
    opening_adds_up(opening, board_of(nodes), nodes[0].promise_length)
  }

  var gallery = Gallery {
    museum: opening.museum,
    nodes,
    is_up: List.filled(opening.museum.kiosks.size + 1, true),
    crowd: Crowd(opening.museum, stride),
    is_stuck: List.filled(opening.museum.kiosks.size, false),
    network,
    silence: timing.silence,
    upcoming: events.reversed(),
    plans: Map.of_pairs([(Situation {}, Frozen.of(planner.opening_plan(opening)))]),
  }

  gallery.run_second()
  gallery
}

pub fn Gallery.step(edit self) {
  claim @now == old @now + 1 and @is_fit_to_visit()
  claim @keeps_sessions(old self, actions_at(old @upcoming, @now), old @crowd.viewings)
  claim @keeps_viewings(old self, actions_at(old @upcoming, @now))

  @now += 1
  @run_second()
}

fn Gallery.run_second(edit self) {
  claim @is_fit_to_visit()
  claim @keeps_sessions(old self, actions_at(old @upcoming, @now), old @crowd.viewings)
  claim @keeps_viewings(old self, actions_at(old @upcoming, @now))

  @deliver_arrivals()
  @time_out_sessions()
  @apply_due_events()
  @move_walkers()
  @tick_working_kiosks()
  if @is_up[archive_id(@museum.value)] { @send(archive.tick(@museum.value, @now)) }
  proof promises_put_prerequisites_first(self)
}

fn Gallery.record(edit self, take what: Happening) { @log.push(Entry { at: @now, what }) }

// Kiosks that have settled can still be upset by a lossy network, so it gets this many silence
// limits to show its effect.
const silences_to_try_loss = 10

// Runs until the script and the walkers have finished, any loss has been tried, and then until the
// kiosks settle. Neither of the last two is given more than `patience` seconds.
pub fn Gallery.run_until_settled(edit self, patience: Time) {
  while not @upcoming.is_empty() or not @crowd.has_finished() { @step() }
  if @network.is_lossy() {
    set_at = @log.last_where(entry => entry.what is :loss_set(_))?.at else 0
    tried_at = set_at + min(silences_to_try_loss * @silence, patience)
    while @now < tried_at { @step() }
  }

  deadline = @now + patience
  while @now < deadline and not @is_settled() { @step() }
}

// Whether each working kiosk knows the situation that it's really in, and is playing its part of
// the plan for it.
pub fn Gallery.is_settled(self) -> Bool {
  // No kiosk is on its way to another layout, so the report can take each one's plan as final.
  claim if result {
    every kiosk, node in @nodes {
      if @is_up[kiosk] {
        node.adopted is some(plan)
          and node.proposed?.situation == plan.situation
          and node.screen.playlist() == plan.layout.playlists[kiosk]
      }
    }
  }

  @working_kiosks().all(kiosk => {
    plan = @nodes[kiosk].adopted else return false
    @nodes[kiosk].screen.playlist() == plan.layout.playlists[kiosk]
      and @nodes[kiosk].proposed?.situation == plan.situation
      and plan.situation == @real_situation(kiosk)
  })
}

fn Gallery.real_situation(self, kiosk: KioskId) -> Situation {
  kiosks = ids_below(@nodes.size)
  sources = kiosks.filter(other => @is_in_reach(kiosk, other))
  has_archive = @is_in_reach(kiosk, archive_id(@museum.value))
  Situation {
    down: kiosks.filter(other => not sources.has(other)),
    unavailable: ids_below(@museum.chapters.size).filter(id => {
      not has_archive and not sources.any(source => @nodes[source].screen.stored.has(id))
    }),
  }
}

fn Gallery.is_in_reach(self, from: NodeId, to: NodeId) -> Bool {
  @is_up[to] and @network.connects(from, to)
}

fn Gallery.working_kiosks(self) -> List<KioskId> {
  ids_below(@nodes.size).filter(kiosk => @is_up[kiosk])
}

// What a visitor would find at each kiosk.
pub fn Gallery.playlists(self) -> List<Playlist> {
  claim result.size == @nodes.size
  claim every kiosk, node in @nodes {
    result[kiosk] == if @is_up[kiosk] { node.screen.playlist() } else { [] }
  }

  ids_below(@nodes.size)
    .map(kiosk => if @is_up[kiosk] { @nodes[kiosk].screen.playlist() } else { [] })
}
