// The rules that every kiosk follows. There's no leader, and any number of survivors can act.
//
// Each second a kiosk works out who has gone silent. Once all the survivors say that they see the
// same, it plans for that situation and fetches the content for its own part. It adopts the plan
// once they all say that they're ready. Its screen then moves to the new playlist as promises and
// visitors allow, and it tells the others. The steps are `decide`, `update_screen` and `announce`.
import ./archive
import ./layout { Layout, Playlist }
import ./museum { ChapterId, KioskId, Museum, Seconds, ids_below }
import ./network { Delay }
import ./planner { Plan, Situation }
import ./promise { Board, Time, are_kept, are_new_ones_backed, is_promised }
import ./protocol { Envelope, News, NodeId, Status, gossip_to_kiosks, promises_in }
import ./screen { Heard, Screen, Session }

pub type Silence = Int where 1 <= it <= 4_294_967_295

pub data Timing {
  silence: Silence,     // A node that hasn't been heard of for longer than this counts as down.
  max_delay: Delay,     // The longest that a message takes.
  idle_limit: Seconds,  // How long a session may outlast its chapters.
}

pub type Node {
  // The screen is on disk. A crash loses the news and the plans.
  pub readonly screen: Screen,
  pub readonly proposed: Frozen<Plan>?,
  pub readonly adopted: Frozen<Plan>?,
  news: News,
  awake_since: Time = 0,
  timing: Timing,
  pub readonly promise_length: Time,
}
  claim @news.size == @screen.museum.kiosks.size + 1
  // This is also how long a dead screen's chapters can go on counting as prerequisites.
  claim @promise_length
    <= @timing.silence
      + @screen.museum.kiosks.size * max(@timing.silence.ceil_div(4), @timing.max_delay)
  // A kiosk adopts only a layout of its own museum, and only with the content for its part.
  claim if @adopted is some(plan) {
    identical(plan.layout.museum, @screen.museum)
      and every id in plan.layout.playlists[@screen.kiosk] { @screen.stored.has(id) }
  }
  // No message, switch or restart disturbs a visitor.
  claim every method except [leave, time_out] {
    if (old @screen.session) is not none {
      @screen.session == old @screen.session and @screen.playlist() == (old @screen).playlist()
    }
  }
  // No message, visit or restart touches a promise.
  claim every method except [update_screen] { @screen.playing == old @screen.playing }
  // A kiosk learns of promises only from gossip.
  claim every method except [receive, restart, decide, announce] { @heard() == (old self).heard() }
  claim every method {
    @screen.kiosk == old @screen.kiosk
      and identical(@screen.museum, old @screen.museum)
      and @promise_length == old @promise_length
  }

// The promises that this kiosk believes each node has made.
pub spec fn Node.heard(self) -> Board { promises_in(@news) }

// Since it was `before`, the kiosk has broken no promise. Each new one is backed by those that it
// has heard, and lasts no longer than `promise_length`.
pub spec fn Node.has_promised_safely(self, before: Node, now: Time) -> Bool {
  was = before.screen.playing
  are_kept(was, @screen.playing, now)
    and are_new_ones_backed(
      @screen.museum.value,
      @screen.kiosk,
      was,
      @screen.playing,
      @heard(),
      now,
    )
    and every promise in @screen.playing {
      promise.until <= now + @promise_length or is_promised(was, promise.chapter, promise.until)
    }
}

// No chapter has outstayed its promise.
pub spec fn Node.is_current(self, now: Time) -> Bool {
  every promise in @screen.playing { promise.until > now }
}

// The kiosks as they're installed, each knowing what the others play.
pub fn install(opening: Layout, timing: Timing) -> List<Node> {
  claim result.size == opening.playlists.size
  claim every kiosk, node in result {
    node.screen.kiosk == kiosk
      and identical(node.screen.museum, opening.museum)
      and node.screen.playlist() == opening.playlists[kiosk]
      and every promise in node.screen.playing { promise.until == node.promise_length }
  }

  claim every node in result {
    every kiosk, other in result {
      node.heard()[kiosk] == other.screen.playing and node.promise_length == other.promise_length
    }
  }

  museum = opening.museum
  promise_length = promise_length_for(museum.value, timing)
  screens = opening_screens(opening, promise_length)
  news = opening_news(museum.value, screens)
  plan = Frozen.of(planner.opening_plan(opening))

  var nodes = List<Node>()
  for screen in screens {
    nodes.push(Node { screen, proposed: plan, adopted: plan, news, timing, promise_length })
  }

  nodes
}

fn opening_screens(opening: Layout, until: Time) -> List<Screen> {
  claim result.size == opening.playlists.size
  claim every kiosk, screen in result {
    screen.kiosk == kiosk
      and identical(screen.museum, opening.museum)
      and screen.playlist() == opening.playlists[kiosk]
      and every promise in screen.playing { promise.until == until }
  }

  var screens = List<Screen>()
  for kiosk in 0..opening.playlists.size { screens.push(Screen(opening, kiosk, until)) }
  screens
}

fn opening_news(museum: Museum, screens: [Screen]) -> News {
  claim result.size == screens.size + 1
  claim every kiosk, screen in screens { promises_in(result)[kiosk] == screen.playing }

  var news = News()
  for screen in screens {
    news.push(status_of(screen, 0, Situation {}, is_ready: true))
  }

  news.push(archive.status(museum, 0))
  news
}

// A promise is a little older at each kiosk that builds on it, so it has to be long enough to reach
// the end of the longest chain of prerequisites. Each hop is allowed at least a message's delay.
fn promise_length_for(museum: Museum, timing: Timing) -> Time {
  var depths = List<Size>()
  for chapter in museum.chapters {
    depths.push(chapter.prerequisites.map(id => depths[id] + 1).max() else 0)
  }

  hops = min(depths.max() else 0, museum.kiosks.size)
  timing.silence + hops * max(timing.silence.ceil_div(4), timing.max_delay)
}

fn status_of(screen: Screen, now: Time, sees: Situation?, is_ready: Bool) -> Frozen<Status> {
  Frozen.of(Status {
    made_at: now,
    stored: screen.stored,
    promises: screen.playing,
    sees,
    is_ready,
  })
}

pub fn Node.restart(edit self, now: Time) {
  claim every promises in @heard() { promises.is_empty() }
  claim @awake_since == now

  @news = List.filled(@news.size, none)
  @proposed = none
  @adopted = none
  @awake_since = now
}

pub fn Node.receive(edit self, envelope: Envelope) -> Envelope? {
  // What it has now heard of each node is what it had heard before, or what this gossip says.
  claim every node, promises in @heard() {
    promises == (old self).heard()[node] or envelope.promises().get(node) == promises
  }

  claim if result is some(reply) { reply.promises().is_empty() }

  match envelope.message {
    :gossip(news) => merge(edit @news, news.value)
    :content(chapter) => @screen.store(chapter)
    :fetch(chapter) => if @screen.stored.has(chapter) {
      return Envelope { from: envelope.to, to: envelope.from, message: :content(chapter) }
    }
  }

  none
}

fn merge(edit known: News, received: News) {
  claim known.size == old known.size
  claim every node, entry in known {
    identical(entry, (old known)[node])
      or (node < received.size and identical(entry, received[node]))
  }

  for node, entry in received {
    status = entry else continue
    if known[node] is some(mine) and mine.made_at >= status.made_at { continue }
    known[node] = status
  }
}

// How things stand for a kiosk in one second.
pub type Outlook { sees: Situation?, missing: List<ChapterId>, is_ready: Bool }

// Plans for what it sees, and adopts the plan, as far as the others agree. `plan_for` has to answer
// as `planner.plan` does.
pub fn Node.decide(edit self, now: Time, plan_for: fn(Situation) -> Frozen<Plan>) -> Outlook {
  claim @heard() == (old self).heard().with_item_at(@screen.kiosk, @screen.playing)
  claim @screen.session == old @screen.session

  @news[@screen.kiosk] = status_of(@screen, now, sees: none, is_ready: false)
  sees = @situation(now)
  if @proposed?.situation != sees { @proposed = none }

  // Planning is slow, and a view that the others don't share could never be adopted.
  if @proposed is none and sees is some(situation) and @do_others_see(situation) {
    @proposed = plan_for(situation)
  }

  missing = @missing_content()
  is_ready = @proposed is not none and missing.is_empty()
  if is_ready and sees is some(situation) and @are_others_ready_for(situation) { @adopt() }
  Outlook { sees, missing, is_ready }
}

// Returns what to send, which is gossip and then a request for each missing chapter.
pub fn Node.announce(edit self, outlook: Outlook, now: Time) -> List<Envelope> {
  // It sends the promises that its screen has really made, and passes on the others unchanged.
  claim @heard() == (old self).heard().with_item_at(@screen.kiosk, @screen.playing)
  claim every envelope in result {
    envelope.promises().is_empty() or envelope.promises() == @heard()
  }

  me = @screen.kiosk
  @news[me] = status_of(@screen, now, outlook.sees, outlook.is_ready)
  gossip_to_kiosks(@screen.museum.value, me, @news) + outlook.missing.map(id => @request(id, now))
}

fn Node.recent_status(self, node: NodeId, now: Time) -> Frozen<Status>? {
  status = try @news[node]
  if now - status.made_at <= @timing.silence { status } else { none }
}

// Returns none just after a restart, when silence doesn't mean anything yet.
fn Node.situation(self, now: Time) -> Situation? {
  // A kiosk counts as down just when it has been silent for longer than the limit.
  claim if result is some(situation) {
    every kiosk in 0..@screen.museum.kiosks.size {
      situation.down.has(kiosk)
        == not (@news.get(kiosk) is some(some(status)) and now - status.made_at <= @timing.silence)
    }
  }

  // Having no news of a kiosk is silence only once this one has listened for that long.
  claim if result is some(situation) {
    situation.down.is_empty() or now - @awake_since > @timing.silence
  }

  claim now - @awake_since <= @timing.silence or result is not none

  museum = @screen.museum
  heard = ids_below(@news.size).filter_map(node => @recent_status(node, now))
  if heard.size < @news.size and now - @awake_since <= @timing.silence { return none }
  Situation {
    down: ids_below(museum.kiosks.size).filter(kiosk => @recent_status(kiosk, now) is none),
    unavailable: ids_below(museum.chapters.size).filter(id => {
      heard.find_last_where(status => status.stored.has(id)) is none
    }),
  }
}

// The chapters in this kiosk's part of the proposed plan that it still has to fetch.
pub fn Node.missing_content(self) -> List<ChapterId> {
  plan = @proposed else return []
  plan.layout.playlists[@screen.kiosk].filter(id => not @screen.stored.has(id))
}

// Takes turns among the nodes that have the chapter, in case one of them has just died.
fn Node.request(self, chapter: ChapterId, now: Time) -> Envelope {
  holders = ids_below(@news.size).filter(node => {
    @recent_status(node, now) is some(status) and status.stored.has(chapter)
  })

  if holders.is_empty() {
    panic("a plan uses only chapters that some node in reach has")
  }

  Envelope { from: @screen.kiosk, to: holders[now % holders.size], message: :fetch(chapter) }
}

fn Node.other_survivors(self, situation: Situation) -> List<KioskId> {
  ids_below(@screen.museum.kiosks.size)
    .filter(kiosk => { kiosk != @screen.kiosk and not situation.down.has(kiosk) })
}

fn Node.do_others_see(self, situation: Situation) -> Bool {
  @other_survivors(situation).all(kiosk => @news[kiosk]?.sees == situation)
}

fn Node.are_others_ready_for(self, situation: Situation) -> Bool {
  @other_survivors(situation).all(kiosk => {
    @news[kiosk] is some(status) and status.is_ready and status.sees == situation
  })
}

fn Node.adopt(edit self) {
  proved require @missing_content().is_empty()

  plan = @proposed else return
  if @adopted?.situation == plan.situation { return }
  if plan.layout.museum != @screen.museum { panic("a plan is for this kiosk's museum") }
  @adopted = plan
}

pub fn Node.update_screen(edit self, now: Time) {
  claim @has_promised_safely(old self, now)
  claim @screen.session is not none or @is_current(now)
  claim @screen.session == old @screen.session

  promises = @news.map(status => copy (status?.promises else []))
  heard = Heard { promises, now, horizon: now + @promise_length }
  if @adopted is some(plan) {
    @screen.update(plan.layout.playlists[@screen.kiosk], heard)
  } else {
    @screen.update([], heard)
  }
}

// Update the screen first. A visitor then starts on the playlist that's due now, so a queue of them
// can't hold a switch off.
pub fn Node.visit(edit self, visitor: Str, now: Time) -> Bool {
  proved require @screen.session is not none or @is_current(now)
  claim if result { @is_current(now) }

  // Anyone may use a free screen that has something on it, for long enough to watch it all.
  claim result == ((old @screen.session) is none and not @screen.playing.is_empty())
  claim if result {
    seconds = @screen.playlist().sum(id => @screen.museum.chapters[id].seconds)
    @screen.session is some(session)
      and session.visitor == visitor
      and session.times_out_at == now + seconds + @timing.idle_limit
  }

  @screen.visit(visitor, now, @timing.idle_limit)
}

// A walker's session goes by the length of their showing, which may be more than the playlist's.
pub fn Node.begin_showing(edit self, visitor: Str, now: Time, seconds: Size) {
  require @screen.session is none
  claim @screen.session is some(session)
    and session.visitor == visitor
    and session.times_out_at == now + seconds + @timing.idle_limit

  @screen.begin_session(visitor, now, seconds, @timing.idle_limit)
}

pub fn Node.leave(edit self, visitor: Str) -> Bool {
  claim if (old @screen.session) is some(session) and session.visitor != visitor {
    @screen.session == session and @screen.playlist() == (old @screen).playlist()
  }

  claim result == ((old @screen.session)?.visitor == visitor)
  claim if result { @screen.session is none }

  @screen.leave(visitor)
}

pub fn Node.time_out(edit self, now: Time) -> Session? {
  claim if (old @screen.session) is some(session) and now < session.times_out_at {
    @screen.session == session and @screen.playlist() == (old @screen).playlist()
  }

  claim if @screen.session is some(session) { now < session.times_out_at }

  @screen.time_out(now)
}
