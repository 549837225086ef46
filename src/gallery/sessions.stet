// How a session begins and ends, including one that's left behind on a stuck screen.
part of gallery

fn Gallery.visit(edit self, kiosk: KioskId, visitor: Str) -> Happening {
  require kiosk < @nodes.size
  claim result is :turned_away(..) or @can_offer_playlist(kiosk)
  claim @bears_out(result)

  if not @is_up[kiosk] { return :turned_away(kiosk, visitor) }

  @update_screen(kiosk)
  has_started = @nodes[kiosk].visit(visitor, @now)
  if has_started { :began_session(kiosk, visitor) } else { :turned_away(kiosk, visitor) }
}

fn Gallery.leave(edit self, kiosk: KioskId, visitor: Str) -> Happening {
  claim @keeps_sessions(old self, [:leave(kiosk, visitor)], []) and @upcoming == old @upcoming

  if @nodes[kiosk].screen.session?.visitor != visitor { return :had_no_session(kiosk, visitor) }
  @is_stuck[kiosk] = not @is_up[kiosk]
  if @is_stuck[kiosk] { return :left_unseen(kiosk, visitor) }

  _ = @nodes[kiosk].leave(visitor)
  :left(kiosk, visitor)
}

// Someone who's still at the screen keeps their session.
fn Gallery.reset(edit self, kiosk: KioskId) -> Happening {
  claim @keeps_sessions(old self, [:reset(kiosk)], []) and @upcoming == old @upcoming

  if not @is_up[kiosk] or not @is_stuck[kiosk] { return :nothing_to_reset(kiosk) }

  visitor = @nodes[kiosk].screen.session?.visitor else panic("a stuck screen has a session")
  _ = @leave(kiosk, visitor)
  :freed(kiosk, visitor)
}

fn Gallery.time_out_sessions(edit self) {
  for kiosk in @working_kiosks() { @time_out(kiosk) }
}

fn Gallery.time_out(edit self, kiosk: KioskId) {
  session = @nodes[kiosk].time_out(@now) else return
  @is_stuck[kiosk] = false
  @record(:timed_out(kiosk, session.visitor))
}
