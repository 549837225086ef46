// Gives the walkers their turns at the screens, and sends them on.
part of gallery

fn Gallery.move_walkers(edit self) {
  claim @keeps_sessions(old self, [], old @crowd.viewings) and @upcoming == old @upcoming

  for kiosk in 0..@nodes.size { @leave_if_over(kiosk) }
  for kiosk in 0..@nodes.size { @serve_queue(kiosk) }
}

fn Gallery.serve_queue(edit self, kiosk: KioskId) {
  if not @is_up[kiosk] { return @crowd.send_past(kiosk, cutoff: @now + 1, @now) }

  while @nodes[kiosk].screen.session is none and @crowd.is_anyone_next(kiosk, @now) {
    @take_turn(kiosk)
    @leave_if_over(kiosk)  // A showing may take no time at all.
  }
}

fn Gallery.take_turn(edit self, kiosk: KioskId) {
  proved require kiosk < @nodes.size, @is_up[kiosk], @nodes[kiosk].screen.session is none
  claim @can_offer_playlist(kiosk) and @is_up == old @is_up
  claim every other, node in @nodes { other == kiosk or identical(node, (old @nodes)[other]) }

  // The showing is from what's on the screen, and the walker's session lasts to its end.
  claim @crowd.viewings[kiosk] is some(viewing) and every part in viewing.showing.parts {
    (part.is_recap or @nodes[kiosk].screen.playlist().has(part.chapter))
      and @nodes[kiosk].screen.session is some(session)
      and session.visitor == viewing.walker.name
      and session.times_out_at >= viewing.ends_at
  }

  @update_screen(kiosk)
  viewing = @crowd.take_turn(kiosk, @nodes[kiosk].screen.playlist(), @now)
  if viewing.showing.parts.is_empty() { return }
  @nodes[kiosk].begin_showing(viewing.walker.name, @now, viewing.ends_at - @now)
  @record(:began_session(kiosk, viewing.walker.name))
}

fn Gallery.leave_if_over(edit self, kiosk: KioskId) {
  claim @keeps_sessions(old self, [], old @crowd.viewings) and @upcoming == old @upcoming
  claim @begins_no_viewing(old self) and @is_up == old @is_up
  claim every other, node in @nodes { other == kiosk or identical(node, (old @nodes)[other]) }

  if @crowd.viewings[kiosk] is some(viewing) and viewing.ends_at <= @now { @end_viewing(kiosk) }
}

// This can't wait for `move_walkers`, since the kiosk may have restarted by then. Those who arrive
// in this second aren't in its queue yet.
fn Gallery.clear_walkers_from(edit self, kiosk: KioskId) {
  require kiosk < @nodes.size, not @is_up[kiosk]
  claim identical(@crowd.viewings, (old @crowd.viewings).with_item_at(kiosk, none))
  claim @keeps_sessions(old self, [:crash(kiosk)], []) and @upcoming == old @upcoming

  @end_viewing(kiosk)
  @crowd.send_past(kiosk, cutoff: @now, @now)
}

// There's no session to leave if the showing was empty, or it timed out as the showing ended.
fn Gallery.end_viewing(edit self, kiosk: KioskId) {
  require kiosk < @nodes.size
  claim identical(@crowd.viewings, (old @crowd.viewings).with_item_at(kiosk, none))
  claim @upcoming == old @upcoming and @is_up == old @is_up
  claim every other, node in @nodes { other == kiosk or identical(node, (old @nodes)[other]) }
  claim every other, is_stuck in @is_stuck { other == kiosk or is_stuck == (old @is_stuck)[other] }
  claim @keeps_sessions(old self, if @is_up[kiosk] { [] } else { [:crash(kiosk)] }, [])
    or (@is_up[kiosk]
      and (old @crowd.viewings)[kiosk]?.walker.name == (old @nodes)[kiosk].screen.session?.visitor)
  claim if (old @crowd.viewings)[kiosk] is some(viewing) { @has_let_go(kiosk, viewing.walker.name) }

  visitor = @crowd.end_viewing(kiosk, @now) else return
  if @nodes[kiosk].screen.session?.visitor == visitor { @apply(:leave(kiosk, visitor)) }
}
