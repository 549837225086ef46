// Runs the nodes on the simulated network a second at a time, and records what they do. Only this
// module knows which nodes are really down.
import ./archive
import ./crowd { Crowd }
import ./happening { Entry, Happening }
import ./layout { Layout, Playlist }
import ./museum { ChapterId, KioskId, Museum, ids_below }
import ./network { Network }
import ./node { Node, Silence, Timing }
import ./planner { Plan, Situation }
import ./promise { Board, Time, adds_up, is_backed, is_truthful, opening_adds_up, still_adds_up }
import ./protocol { Envelope, NodeId, archive_id }
import ./script { Action, Event }
import ./walker { Stride, usual_stride }

pub type Gallery {
  pub readonly museum: Frozen<Museum>,
  pub readonly nodes: List<Node>,
  pub readonly is_up: List<Bool>,  // By node, including the archive.
  pub readonly now: Time = 0,      // The latest second that has run.
  pub readonly log: List<Entry> = [],
  pub readonly crowd: Crowd,
  // By kiosk, whether its session is that of a visitor who left while it was down. The kiosk itself
  // can't tell, but an attendant can.
  is_stuck: List<Bool>,
  network: Network,
  silence: Silence,
  // The events that are still to come, with the next one last.
  upcoming: List<Event>,
  // Every kiosk would work out the same plan for a situation, so the simulator does that once.
  plans: Map<Situation, Frozen<Plan>>,
}
  claim every situation, plan in @plans { plan.situation == situation }
  claim @nodes.size == @museum.kiosks.size and @is_up.size == @nodes.size + 1
  claim every kiosk, node in @nodes {
    node.screen.kiosk == kiosk and identical(node.screen.museum, @museum)
  }
  // Every promise that a kiosk has heard, or that's on its way to one, is being kept.
  claim every node in @nodes { is_truthful(node.heard(), board_of(@nodes), @now) }
  claim every envelope: Envelope {
    if @network.carries(envelope) { is_truthful(envelope.promises(), board_of(@nodes), @now) }
  }
  claim adds_up(@museum.value, board_of(@nodes), @now)
  // A promise runs out within `promise_length`, and a kiosk that's down makes no new ones.
  claim every kiosk, node in @nodes {
    every slot in node.screen.playing {
      slot.until <= @now + node.promise_length
        and (@is_up[kiosk] or crashed_since(@log, kiosk, slot.until - node.promise_length))
    }
  }
  claim every method except [step, run_until_settled] { @now == old @now }
  claim identical(@crowd.museum, @museum)
  // Being stuck ends with the session, so the next visitor doesn't inherit it.
  claim @is_stuck.size == @nodes.size and every kiosk, node in @nodes {
    if @is_stuck[kiosk] { node.screen.session is not none }
  }
  // Only the script, or the end of a walker's showing, takes a visitor away before their time is
  // up.
  claim every method except [
    apply,
    apply_due_events,
    leave,
    reset,
    clear_walkers_from,
    move_walkers,
    leave_if_over,
    end_viewing,
    run_second,
    step,
    run_until_settled,
  ] {
    @keeps_sessions(old self, [], [])
      and @upcoming == old @upcoming
      and every kiosk, is_stuck in @is_stuck { not is_stuck or (old @is_stuck)[kiosk] }
  }
  // Only a crash takes a walker away before their showing ends.
  claim every method except [
    apply_due_events,
    clear_walkers_from,
    end_viewing,
    run_second,
    step,
    run_until_settled,
  ] { @keeps_viewings(old self, []) }

spec fn crashed_since(log: [Entry], kiosk: KioskId, time: Int) -> Bool {
  any entry in log {
    entry.what is :crashed(node) and node == kiosk and entry.at >= time
  }
}

// What a visitor needs, said without promises. On every route to this kiosk, each of its chapters'
// prerequisites is earlier on the same screen, or is showing at an earlier stop.
spec fn Gallery.has_prerequisites_first(self, kiosk: KioskId) -> Bool {
  require kiosk < @nodes.size

  playlist = @nodes[kiosk].screen.playlist()
  every route in @museum.routes {
    every at, stop in route.stops {
      stop != kiosk or every slot, id in playlist {
        every prerequisite in @museum.chapters[id].prerequisites {
          playlist[..slot].has(prerequisite)
            or any earlier in route.stops[..at] { @is_showing(earlier, prerequisite) }
        }
      }
    }
  }
}

// No kiosk can know of a crash at once, so a dead screen's chapters count for a short while.
spec fn Gallery.is_showing(self, kiosk: KioskId, id: ChapterId) -> Bool {
  require kiosk < @nodes.size

  node = @nodes[kiosk]
  node.screen.playlist().has(id)
    and (@is_up[kiosk] or crashed_since(@log, kiosk, @now + 1 - node.promise_length))
}

// That holds of every screen that a new visitor could walk up to.
spec fn Gallery.is_fit_to_visit(self) -> Bool {
  every kiosk, node in @nodes {
    if @is_up[kiosk] and node.screen.session is none { @has_prerequisites_first(kiosk) }
  }
}

// Each visitor still has the session and the chapters that they had `before`, unless their time is
// up, one of these actions is their leaving, or one of these viewings is theirs and has ended. A
// reset ends a session, and a screen is stuck, only if the visitor has gone.
spec fn Gallery.keeps_sessions(
  self,
  before: Gallery,
  actions: [Action],
  viewings: [walker.Viewing?],
) -> Bool {
  @nodes.size == before.nodes.size and every kiosk, was in before.nodes {
    if was.screen.session is some(session) and @now < session.times_out_at {
      screen = @nodes[kiosk].screen
      has_gone = before.is_stuck[kiosk]
        or (before.crowd.viewings[kiosk]?.walker.name == session.visitor
          and any action in actions { action is :crash(node) and node == kiosk })
      (screen.session == session
          and screen.playlist() == was.screen.playlist()
          and (if @is_stuck[kiosk] { has_gone } else { not before.is_stuck[kiosk] }))
        or (has_gone and any action in actions { action is :reset(place) and place == kiosk })
        or (viewings.get(kiosk) is some(some(viewing))
          and viewing.walker.name == session.visitor
          and viewing.ends_at <= @now)
        or any action in actions {
          action is :leave(place, visitor) and place == kiosk and visitor == session.visitor
        }
    }
  }
}

// Each walker is still watching what they were `before`, unless it has ended or one of these
// actions is their kiosk's crash.
spec fn Gallery.keeps_viewings(self, before: Gallery, actions: [Action]) -> Bool {
  @crowd.viewings.size == before.crowd.viewings.size and every kiosk, was in before.crowd.viewings {
    if was is some(viewing) and @now < viewing.ends_at {
      identical(@crowd.viewings[kiosk], was)
        or any action in actions { action is :crash(node) and node == kiosk }
    }
  }
}

// This visitor's session is over, or else the screen is stuck, so that a reset will end it.
spec fn Gallery.has_let_go(self, kiosk: KioskId, visitor: Text) -> Bool {
  kiosk < @nodes.size and (@nodes[kiosk].screen.session?.visitor != visitor or @is_stuck[kiosk])
}

spec fn Gallery.begins_no_viewing(self, before: Gallery) -> Bool {
  @crowd.viewings.size == before.crowd.viewings.size and every kiosk, slot in @crowd.viewings {
    slot is none or identical(slot, before.crowd.viewings[kiosk])
  }
}

// If the timeline says that an action had no effect, the reason that it gives is true.
spec fn Gallery.bears_out(self, what: Happening) -> Bool {
  match what {
    :already_down(node) => @is_up.get(node) == false
    :already_running(node) => @is_up.get(node) == true
    :turned_away(kiosk, _) => kiosk >= @nodes.size
      or not @is_up[kiosk]
      or @nodes[kiosk].screen.playing.is_empty()
      or @nodes[kiosk].screen.session is not none
    :had_no_session(kiosk, visitor) => @nodes.get(kiosk)?.screen.session?.visitor != visitor
    :nothing_to_reset(kiosk) => kiosk >= @nodes.size or not @is_up[kiosk] or not @is_stuck[kiosk]
    else => true
  }
}

spec fn actions_at(events: [Event], time: Time) -> [Action] {
  events.filter(event => event.at == time).map(event => event.action)
}

// A chapter that's promised beyond now has prerequisites that are too, so they're still showing.
proof fn promises_put_prerequisites_first(gallery: Gallery) {
  claim every kiosk, node in gallery.nodes {
    if node.is_current(gallery.now) { gallery.has_prerequisites_first(kiosk) }
  }

  spec board = board_of(gallery.nodes)
  prove every kiosk, playing in board {
    every slot in playing {
      if slot.until > gallery.now { gallery.is_showing(kiosk, slot.chapter) }
    }
  }

  prove every kiosk, node in gallery.nodes {
    if node.is_current(gallery.now) { gallery.has_prerequisites_first(kiosk) }
  } by {
    prove every at, slot in board[kiosk] {
      is_backed(gallery.museum.value, kiosk, slot, board[kiosk][..at], board)
    }
  }
}

spec fn board_of(nodes: [Node]) -> Board { nodes.map(node => node.screen.playing) }

// Opens the museum, and runs second 0.
pub fn Gallery.new(
  opening: Layout,
  timing: Timing,
  take network: Network,
  events: [Event],
  stride: Stride = usual_stride,
) -> Gallery {
  proved require every envelope: Envelope { not network.carries(envelope) }
  claim result.is_fit_to_visit()

  nodes = node.install(opening, timing)
  proof if nodes.size > 0 {
    opening_adds_up(opening, board_of(nodes), nodes[0].promise_length)
  }

  var gallery = Gallery {
    museum: opening.museum,
    nodes,
    is_up: List.filled(opening.museum.kiosks.size + 1, true),
    crowd: Crowd(opening.museum, stride),
    is_stuck: List.filled(opening.museum.kiosks.size, false),
    network,
    silence: timing.silence,
    upcoming: events.reversed(),
    plans: Map.of_pairs([(Situation {}, Frozen.of(planner.opening_plan(opening)))]),
  }

  gallery.run_second()
  gallery
}

pub fn Gallery.step(edit self) {
  claim @now == old @now + 1 and @is_fit_to_visit()
  claim @keeps_sessions(old self, actions_at(old @upcoming, @now), old @crowd.viewings)
  claim @keeps_viewings(old self, actions_at(old @upcoming, @now))

  @now += 1
  @run_second()
}

// Kiosks that have settled can still be upset by a lossy network, so it gets this many silence
// limits to show its effect.
const silences_to_try_loss = 10

// Runs until the script and the walkers have finished, any loss has been tried, and then until the
// kiosks settle. Neither of the last two is given more than `patience` seconds.
pub fn Gallery.run_until_settled(edit self, patience: Time) {
  while not @upcoming.is_empty() or not @crowd.has_finished() { @step() }
  if @network.is_lossy() {
    set_at = @log.last_where(entry => entry.what is :loss_set(_))?.at else 0
    tried_at = set_at + min(silences_to_try_loss * @silence, patience)
    while @now < tried_at { @step() }
  }

  deadline = @now + patience
  while @now < deadline and not @is_settled() { @step() }
}

// Whether each working kiosk knows the situation that it's really in, and is playing its part of
// the plan for it.
pub fn Gallery.is_settled(self) -> Bool {
  // No kiosk is on its way to another layout, so the report can take each one's plan as final.
  claim if result {
    every kiosk, node in @nodes {
      if @is_up[kiosk] {
        node.adopted is some(plan)
          and node.proposed?.situation == plan.situation
          and node.screen.playlist() == plan.layout.playlists[kiosk]
      }
    }
  }

  @working_kiosks().all(kiosk => {
    plan = @nodes[kiosk].adopted else return false
    @nodes[kiosk].screen.playlist() == plan.layout.playlists[kiosk]
      and @nodes[kiosk].proposed?.situation == plan.situation
      and plan.situation == @real_situation(kiosk)
  })
}

fn Gallery.real_situation(self, kiosk: KioskId) -> Situation {
  kiosks = ids_below(@nodes.size)
  sources = kiosks.filter(other => @is_in_reach(kiosk, other))
  has_archive = @is_in_reach(kiosk, archive_id(@museum.value))
  Situation {
    down: kiosks.filter(other => not sources.has(other)),
    unavailable: ids_below(@museum.chapters.size).filter(id => {
      not has_archive and not sources.any(source => @nodes[source].screen.stored.has(id))
    }),
  }
}

fn Gallery.is_in_reach(self, from: NodeId, to: NodeId) -> Bool {
  @is_up[to] and @network.connects(from, to)
}

fn Gallery.working_kiosks(self) -> List<KioskId> {
  ids_below(@nodes.size).filter(kiosk => @is_up[kiosk])
}

// What a visitor would find at each kiosk.
pub fn Gallery.playlists(self) -> List<Playlist> {
  claim result.size == @nodes.size
  claim every kiosk, node in @nodes {
    result[kiosk] == if @is_up[kiosk] { node.screen.playlist() } else { [] }
  }

  ids_below(@nodes.size)
    .map(kiosk => if @is_up[kiosk] { @nodes[kiosk].screen.playlist() } else { [] })
}

fn Gallery.run_second(edit self) {
  claim @is_fit_to_visit()
  claim @keeps_sessions(old self, actions_at(old @upcoming, @now), old @crowd.viewings)
  claim @keeps_viewings(old self, actions_at(old @upcoming, @now))

  @deliver_arrivals()
  @time_out_sessions()
  @apply_due_events()
  @move_walkers()
  @tick_working_kiosks()
  if @is_up[archive_id(@museum.value)] { @send(archive.tick(@museum.value, @now)) }
  proof promises_put_prerequisites_first(self)
}

fn Gallery.deliver_arrivals(edit self) {
  for envelope in @network.deliver(@now) { @deliver(envelope) }
}

fn Gallery.time_out_sessions(edit self) {
  for kiosk in @working_kiosks() { @time_out(kiosk) }
}

fn Gallery.apply_due_events(edit self) {
  claim @keeps_sessions(old self, actions_at(old @upcoming, @now), [])
  claim @keeps_viewings(old self, actions_at(old @upcoming, @now))
  claim @begins_no_viewing(old self)

  while @upcoming.last() is some(event) and event.at == @now {
    invariant @now == old @now and @upcoming.is_prefix_of(old @upcoming)
    invariant @keeps_sessions(old self, actions_at(old @upcoming, @now), [])
    invariant @begins_no_viewing(old self)

    action = copy event.action
    prove actions_at(old @upcoming, @now).has(action)
    _ = @upcoming.pop()
    @apply(action)
    prove @keeps_sessions(old self, actions_at(old @upcoming, @now), [])
    if action is :crash(node) and node < @nodes.size { @clear_walkers_from(node) }
  }
}

// This can't wait for `move_walkers`, since the kiosk may have restarted by then. Those who arrive
// in this second aren't in its queue yet.
fn Gallery.clear_walkers_from(edit self, kiosk: KioskId) {
  require kiosk < @nodes.size, not @is_up[kiosk]
  claim identical(@crowd.viewings, (old @crowd.viewings).with_item_at(kiosk, none))
  claim @keeps_sessions(old self, [:crash(kiosk)], []) and @upcoming == old @upcoming

  @end_viewing(kiosk)
  @crowd.send_past(kiosk, cutoff: @now, @now)
}

fn Gallery.move_walkers(edit self) {
  claim @keeps_sessions(old self, [], old @crowd.viewings) and @upcoming == old @upcoming

  for kiosk in 0..@nodes.size { @leave_if_over(kiosk) }
  for kiosk in 0..@nodes.size { @serve_queue(kiosk) }
}

fn Gallery.leave_if_over(edit self, kiosk: KioskId) {
  claim @keeps_sessions(old self, [], old @crowd.viewings) and @upcoming == old @upcoming
  claim @begins_no_viewing(old self) and @is_up == old @is_up
  claim every other, node in @nodes { other == kiosk or identical(node, (old @nodes)[other]) }

  if @crowd.viewings[kiosk] is some(viewing) and viewing.ends_at <= @now { @end_viewing(kiosk) }
}

// There's no session to leave if the showing was empty, or it timed out as the showing ended.
fn Gallery.end_viewing(edit self, kiosk: KioskId) {
  require kiosk < @nodes.size
  claim identical(@crowd.viewings, (old @crowd.viewings).with_item_at(kiosk, none))
  claim @upcoming == old @upcoming and @is_up == old @is_up
  claim every other, node in @nodes { other == kiosk or identical(node, (old @nodes)[other]) }
  claim every other, is_stuck in @is_stuck { other == kiosk or is_stuck == (old @is_stuck)[other] }
  claim @keeps_sessions(old self, if @is_up[kiosk] { [] } else { [:crash(kiosk)] }, [])
    or (@is_up[kiosk]
      and (old @crowd.viewings)[kiosk]?.walker.name == (old @nodes)[kiosk].screen.session?.visitor)
  claim if (old @crowd.viewings)[kiosk] is some(viewing) { @has_let_go(kiosk, viewing.walker.name) }

  visitor = @crowd.end_viewing(kiosk, @now) else return
  if @nodes[kiosk].screen.session?.visitor == visitor { @apply(:leave(kiosk, visitor)) }
}

fn Gallery.serve_queue(edit self, kiosk: KioskId) {
  if not @is_up[kiosk] { return @crowd.send_past(kiosk, cutoff: @now + 1, @now) }

  while @nodes[kiosk].screen.session is none and @crowd.is_anyone_next(kiosk, @now) {
    @take_turn(kiosk)
    @leave_if_over(kiosk)  // A showing may take no time at all.
  }
}

fn Gallery.take_turn(edit self, kiosk: KioskId) {
  proved require kiosk < @nodes.size, @is_up[kiosk], @nodes[kiosk].screen.session is none
  claim @has_prerequisites_first(kiosk) and @is_up == old @is_up
  claim every other, node in @nodes { other == kiosk or identical(node, (old @nodes)[other]) }

  // The showing is from what's on the screen, and the walker's session lasts to its end.
  claim @crowd.viewings[kiosk] is some(viewing) and every part in viewing.showing.parts {
    (part.is_recap or @nodes[kiosk].screen.playlist().has(part.chapter))
      and @nodes[kiosk].screen.session is some(session)
      and session.visitor == viewing.walker.name
      and session.times_out_at >= viewing.ends_at
  }

  @update_screen(kiosk)
  viewing = @crowd.take_turn(kiosk, @nodes[kiosk].screen.playlist(), @now)
  if viewing.showing.parts.is_empty() { return }
  @nodes[kiosk].begin_showing(viewing.walker.name, @now, viewing.ends_at - @now)
  @record(:began_session(kiosk, viewing.walker.name))
}

fn Gallery.tick_working_kiosks(edit self) {
  claim every kiosk, node in @nodes {
    if @is_up[kiosk] and node.screen.session is none { node.is_current(@now) }
  }

  for kiosk in 0..@nodes.size {
    invariant @is_up == old @is_up and @now == old @now

    if @is_up[kiosk] { @tick(kiosk) }
  }
}

fn Gallery.record(edit self, take what: Happening) { @log.push(Entry { at: @now, what }) }

fn Gallery.send(edit self, envelopes: [Envelope]) {
  proved require every envelope in envelopes {
    is_truthful(envelope.promises(), board_of(@nodes), @now)
  }

  claim identical(self, Gallery { ..old self, network: @network })

  for envelope in envelopes { @network.send(envelope, @now) }
}

fn Gallery.deliver(edit self, envelope: Envelope) {
  proved require is_truthful(envelope.promises(), board_of(@nodes), @now)
  claim board_of(@nodes) == board_of(old @nodes)

  to = envelope.to
  if not @is_up[to] { return }
  is_kiosk = to < @nodes.size
  if is_kiosk and envelope.message is :content(id) and not @nodes[to].screen.stored.has(id) {
    @record(:fetched(to, id))
  }

  reply = if is_kiosk { @nodes[to].receive(envelope) } else { archive.receive(envelope) }
  if reply is some(answer) { @network.send(answer, @now) }
}

fn Gallery.time_out(edit self, kiosk: KioskId) {
  session = @nodes[kiosk].time_out(@now) else return
  @is_stuck[kiosk] = false
  @record(:timed_out(kiosk, session.visitor))
}

fn Gallery.tick(edit self, kiosk: KioskId) {
  proved require kiosk < @nodes.size, @is_up[kiosk]
  claim @nodes[kiosk].screen.session is not none or @nodes[kiosk].is_current(@now)
  claim @is_up == old @is_up
  claim every other, node in @nodes { other == kiosk or identical(node, (old @nodes)[other]) }

  was_proposed = @nodes[kiosk].proposed
  was_adopted = @nodes[kiosk].adopted
  outlook = @nodes[kiosk].decide(@now, situation => {
    @plans.get_or_insert_by(situation, () => Frozen.of(planner.plan(@museum, situation)))
  })

  if @nodes[kiosk].proposed is some(plan) and was_proposed?.situation != plan.situation {
    @record(:noticed(kiosk, plan.situation))
  }

  if @nodes[kiosk].adopted is some(plan) and was_adopted?.situation != plan.situation {
    @record(:adopted(kiosk, plan.situation))
  }

  @update_screen(kiosk)
  envelopes = @nodes[kiosk].announce(outlook, @now)
  @send(envelopes)
}

// This is the only way that a screen's chapters or promises change.
fn Gallery.update_screen(edit self, kiosk: KioskId) {
  proved require kiosk < @nodes.size, @is_up[kiosk]
  claim @nodes[kiosk].screen.session is not none
    or (@nodes[kiosk].is_current(@now) and @has_prerequisites_first(kiosk))
  claim @nodes[kiosk].screen.session == (old @nodes)[kiosk].screen.session
  claim @is_up == old @is_up and identical(@crowd, old @crowd)
  claim every other, node in @nodes { other == kiosk or identical(node, (old @nodes)[other]) }

  was_playing = @nodes[kiosk].screen.playlist()
  @nodes[kiosk].update_screen(@now)
  proof still_adds_up(
    @museum.value,
    board_of(old @nodes),
    board_of(@nodes),
    kiosk,
    @nodes[kiosk].heard(),
    @now,
  )
  playing = @nodes[kiosk].screen.playlist()
  if playing != was_playing { @record(:switched(kiosk, playing)) }
  proof promises_put_prerequisites_first(self)
}

fn Gallery.apply(edit self, action: Action) {
  claim @keeps_sessions(old self, [action], []) and @upcoming == old @upcoming
  claim identical(@crowd.viewings, old @crowd.viewings)
  claim if action is :leave(kiosk, _) {
    @is_up == old @is_up and every other, node in @nodes {
      (other == kiosk and @is_up[kiosk]) or identical(node, (old @nodes)[other])
    }
  }

  // A screen gets stuck just when its visitor leaves while it's down.
  claim if action is :leave(kiosk, visitor) { @has_let_go(kiosk, visitor) }
  claim every kiosk, is_stuck in @is_stuck {
    if is_stuck and not (old @is_stuck)[kiosk] {
      action is :leave(place, visitor)
        and place == kiosk
        and not @is_up[kiosk]
        and @nodes[kiosk].screen.session?.visitor == visitor
    }
  }

  claim if action is :reset(kiosk) {
    // A working kiosk isn't held for someone who has gone, and its stuck screen is free.
    (if @is_up[kiosk] and (old @is_stuck)[kiosk] { @nodes[kiosk].screen.session is none })
      // No walker or queue is touched, and no kiosk goes down.
      and identical(@crowd, old @crowd)
      and @is_up == old @is_up
  }

  claim if @log.last() is some(entry) { @bears_out(entry.what) }

  outcome: Happening = match action {
    :crash(node) => if replace(edit @is_up[node], false) {
      :crashed(node)
    } else {
      :already_down(node)
    }
    :restart(node) => @restart(node)
    :visit(kiosk, visitor) => @visit(kiosk, visitor)
    :leave(kiosk, visitor) => @leave(kiosk, visitor)
    :reset(kiosk) => @reset(kiosk)
    :cut(nodes) => {
      @network.cut_off(nodes)
      :cut_off(nodes)
    }
    :heal => {
      @network.heal()
      :healed
    }
    :loss(percent) => {
      @network.set_loss(percent)
      :loss_set(percent)
    }
    :walk(route, visitor) => {
      @crowd.set_out(route, visitor, @now)
      :set_out(route, visitor)
    }
  }

  // This can't call `record`, since a crash breaks a claim until it's in the log.
  @log.push(Entry { at: @now, what: outcome })
}

fn Gallery.leave(edit self, kiosk: KioskId, visitor: Str) -> Happening {
  claim @keeps_sessions(old self, [:leave(kiosk, visitor)], []) and @upcoming == old @upcoming

  if @nodes[kiosk].screen.session?.visitor != visitor { return :had_no_session(kiosk, visitor) }
  @is_stuck[kiosk] = not @is_up[kiosk]
  if @is_stuck[kiosk] { return :left_unseen(kiosk, visitor) }

  _ = @nodes[kiosk].leave(visitor)
  :left(kiosk, visitor)
}

// Someone who's still at the screen keeps their session.
fn Gallery.reset(edit self, kiosk: KioskId) -> Happening {
  claim @keeps_sessions(old self, [:reset(kiosk)], []) and @upcoming == old @upcoming

  if not @is_up[kiosk] or not @is_stuck[kiosk] { return :nothing_to_reset(kiosk) }

  visitor = @nodes[kiosk].screen.session?.visitor else panic("a stuck screen has a session")
  _ = @leave(kiosk, visitor)
  :freed(kiosk, visitor)
}

fn Gallery.restart(edit self, node: NodeId) -> Happening {
  claim @bears_out(result)

  if @is_up[node] { return :already_running(node) }
  @is_up[node] = true
  if node < @nodes.size {
    @nodes[node].restart(@now)
    @time_out(node)
  }

  :restarted(node)
}

fn Gallery.visit(edit self, kiosk: KioskId, visitor: Str) -> Happening {
  require kiosk < @nodes.size
  claim result is :turned_away(..) or @has_prerequisites_first(kiosk)
  claim @bears_out(result)

  if not @is_up[kiosk] { return :turned_away(kiosk, visitor) }

  @update_screen(kiosk)
  has_started = @nodes[kiosk].visit(visitor, @now)
  if has_started { :began_session(kiosk, visitor) } else { :turned_away(kiosk, visitor) }
}
