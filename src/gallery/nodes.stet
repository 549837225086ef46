// Passes the nodes their messages, gives each kiosk its second, and records what they do.
part of gallery

fn Gallery.deliver_arrivals(edit self) {
  for envelope in @network.deliver(@now) { @deliver(envelope) }
}

fn Gallery.deliver(edit self, envelope: Envelope) {
  proved require is_truthful(envelope.promises(), board_of(@nodes), @now)
  claim board_of(@nodes) == board_of(old @nodes)

  to = envelope.to
  if not @is_up[to] { return }
  is_kiosk = to < @nodes.size
  if is_kiosk and envelope.message is :content(id) and not @nodes[to].screen.stored.has(id) {
    @record(:fetched(to, id))
  }

  reply = if is_kiosk { @nodes[to].receive(envelope) } else { archive.receive(envelope) }
  if reply is some(answer) { @network.send(answer, @now) }
}

fn Gallery.send(edit self, envelopes: [Envelope]) {
  proved require every envelope in envelopes {
    is_truthful(envelope.promises(), board_of(@nodes), @now)
  }

  claim identical(self, Gallery { ..old self, network: @network })

  for envelope in envelopes { @network.send(envelope, @now) }
}

fn Gallery.tick_working_kiosks(edit self) {
  claim every kiosk, node in @nodes {
    if @is_up[kiosk] and node.screen.session is none { node.is_current(@now) }
  }

  for kiosk in 0..@nodes.size {
    invariant @is_up == old @is_up and @now == old @now

    if @is_up[kiosk] { @tick(kiosk) }
  }
}

fn Gallery.tick(edit self, kiosk: KioskId) {
  proved require kiosk < @nodes.size, @is_up[kiosk]
  claim @nodes[kiosk].screen.session is not none or @nodes[kiosk].is_current(@now)
  claim @is_up == old @is_up
  claim every other, node in @nodes { other == kiosk or identical(node, (old @nodes)[other]) }

  was_proposed = @nodes[kiosk].proposed
  was_adopted = @nodes[kiosk].adopted
  outlook = @nodes[kiosk].decide(@now, situation => {
    @plans.get_or_insert_by(situation, () => Frozen.of(planner.plan(@museum, situation)))
  })

  if @nodes[kiosk].proposed is some(plan) and was_proposed?.situation != plan.situation {
    @record(:noticed(kiosk, plan.situation))
  }

  if @nodes[kiosk].adopted is some(plan) and was_adopted?.situation != plan.situation {
    @record(:adopted(kiosk, plan.situation))
  }

  @update_screen(kiosk)
  envelopes = @nodes[kiosk].announce(outlook, @now)
  @send(envelopes)
}

// This is the only way that a screen's chapters or promises change.
fn Gallery.update_screen(edit self, kiosk: KioskId) {
  proved require kiosk < @nodes.size, @is_up[kiosk]
  claim @nodes[kiosk].screen.session is not none
    or (@nodes[kiosk].is_current(@now) and @can_offer_playlist(kiosk))
  claim @nodes[kiosk].screen.session == (old @nodes)[kiosk].screen.session
  claim @is_up == old @is_up and identical(@crowd, old @crowd)
  claim every other, node in @nodes { other == kiosk or identical(node, (old @nodes)[other]) }

  was_playing = @nodes[kiosk].screen.playlist()
  @nodes[kiosk].update_screen(@now)
  proof still_adds_up(
    @museum.value,
    board_of(old @nodes),
    board_of(@nodes),
    kiosk,
    @nodes[kiosk].heard(),
    @now,
  )
  playing = @nodes[kiosk].screen.playlist()
  if playing != was_playing { @record(:switched(kiosk, playing)) }
  proof promises_put_prerequisites_first(self)
}
