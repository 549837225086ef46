// The terms that a Gallery's claims use, and the lemma that gets from promises to prerequisites.
part of gallery

spec fn crashed_since(log: [Entry], kiosk: KioskId, time: Int) -> Bool {
  any entry in log {
    entry.what is :crashed(node) and node == kiosk and entry.at >= time
  }
}

// What a visitor needs, said without promises. On every route to this kiosk, each of its chapters'
// prerequisites is earlier on the same screen, or is playing at an earlier stop.
spec fn Gallery.can_offer_playlist(self, kiosk: KioskId) -> Bool {
  require kiosk < @nodes.size

  playlist = @nodes[kiosk].screen.playlist()
  every route in @museum.routes {
    every at, stop in route.stops {
      stop != kiosk or every position, id in playlist {
        every prerequisite in @museum.chapters[id].prerequisites {
          playlist[..position].has(prerequisite)
            or any earlier in route.stops[..at] { @counts_as_playing(earlier, prerequisite) }
        }
      }
    }
  }
}

// No kiosk can know of a crash at once, so a dead screen's chapters count for a short while.
spec fn Gallery.counts_as_playing(self, kiosk: KioskId, id: ChapterId) -> Bool {
  require kiosk < @nodes.size

  node = @nodes[kiosk]
  node.screen.playlist().has(id)
    and (@is_up[kiosk] or crashed_since(@log, kiosk, @now + 1 - node.promise_length))
}

// That holds of every screen that a new visitor could walk up to.
spec fn Gallery.is_fit_to_visit(self) -> Bool {
  every kiosk, node in @nodes {
    if @is_up[kiosk] and node.screen.session is none { @can_offer_playlist(kiosk) }
  }
}

// Each visitor still has the session and the chapters that they had `before`, unless their time is
// up, one of these actions is their leaving, or one of these viewings is theirs and has ended. A
// reset ends a session, and a screen is stuck, only if the visitor has gone.
spec fn Gallery.keeps_sessions(
  self,
  before: Gallery,
  actions: [Action],
  viewings: [walker.Viewing?],
) -> Bool {
  @nodes.size == before.nodes.size and every kiosk, was in before.nodes {
    if was.screen.session is some(session) and @now < session.times_out_at {
      screen = @nodes[kiosk].screen
      has_gone = before.is_stuck[kiosk]
        or (before.crowd.viewings[kiosk]?.walker.name == session.visitor
          and any action in actions { action is :crash(node) and node == kiosk })
      (screen.session == session
          and screen.playlist() == was.screen.playlist()
          and (if @is_stuck[kiosk] { has_gone } else { not before.is_stuck[kiosk] }))
        or (has_gone and any action in actions { action is :reset(place) and place == kiosk })
        or (viewings.get(kiosk) is some(some(viewing))
          and viewing.walker.name == session.visitor
          and viewing.ends_at <= @now)
        or any action in actions {
          action is :leave(place, visitor) and place == kiosk and visitor == session.visitor
        }
    }
  }
}

// Each walker is still watching what they were `before`, unless it has ended or one of these
// actions is their kiosk's crash.
spec fn Gallery.keeps_viewings(self, before: Gallery, actions: [Action]) -> Bool {
  @crowd.viewings.size == before.crowd.viewings.size and every kiosk, was in before.crowd.viewings {
    if was is some(viewing) and @now < viewing.ends_at {
      identical(@crowd.viewings[kiosk], was)
        or any action in actions { action is :crash(node) and node == kiosk }
    }
  }
}

// This visitor's session is over, or else the screen is stuck, so that a reset will end it.
spec fn Gallery.has_let_go(self, kiosk: KioskId, visitor: Text) -> Bool {
  kiosk < @nodes.size and (@nodes[kiosk].screen.session?.visitor != visitor or @is_stuck[kiosk])
}

spec fn Gallery.begins_no_viewing(self, before: Gallery) -> Bool {
  @crowd.viewings.size == before.crowd.viewings.size and every kiosk, viewing in @crowd.viewings {
    viewing is none or identical(viewing, before.crowd.viewings[kiosk])
  }
}

// If the timeline says that an action had no effect, the reason that it gives is true.
spec fn Gallery.bears_out(self, what: Happening) -> Bool {
  match what {
    :already_down(node) => @is_up.get(node) == false
    :already_running(node) => @is_up.get(node) == true
    :turned_away(kiosk, _) => kiosk >= @nodes.size
      or not @is_up[kiosk]
      or @nodes[kiosk].screen.playing.is_empty()
      or @nodes[kiosk].screen.session is not none
    :had_no_session(kiosk, visitor) => @nodes.get(kiosk)?.screen.session?.visitor != visitor
    :nothing_to_reset(kiosk) => kiosk >= @nodes.size or not @is_up[kiosk] or not @is_stuck[kiosk]
    else => true
  }
}

spec fn actions_at(events: [Event], time: Time) -> [Action] {
  events.filter(event => event.at == time).map(event => event.action)
}

spec fn board_of(nodes: [Node]) -> Board { nodes.map(node => node.screen.playing) }

// A chapter that's promised beyond now has prerequisites that are too, so they're still playing.
proof fn promises_put_prerequisites_first(gallery: Gallery) {
  claim every kiosk, node in gallery.nodes {
    if node.is_current(gallery.now) { gallery.can_offer_playlist(kiosk) }
  }

  spec board = board_of(gallery.nodes)
  prove every kiosk, playing in board {
    every promise in playing {
      if promise.until > gallery.now { gallery.counts_as_playing(kiosk, promise.chapter) }
    }
  }

  prove every kiosk, node in gallery.nodes {
    if node.is_current(gallery.now) { gallery.can_offer_playlist(kiosk) }
  } by {
    prove every at, promise in board[kiosk] {
      is_backed(gallery.museum.value, kiosk, promise, board[kiosk][..at], board)
    }
  }
}
