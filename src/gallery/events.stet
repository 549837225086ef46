// Carries out the script's events, and records the outcome of each.
part of gallery

fn Gallery.apply_due_events(edit self) {
  claim @keeps_sessions(old self, actions_at(old @upcoming, @now), [])
  claim @keeps_viewings(old self, actions_at(old @upcoming, @now))
  claim @begins_no_viewing(old self)

  while @upcoming.last() is some(event) and event.at == @now {
    invariant @now == old @now and @upcoming.is_prefix_of(old @upcoming)
    invariant @keeps_sessions(old self, actions_at(old @upcoming, @now), [])
    invariant @begins_no_viewing(old self)

    action = copy event.action
    prove actions_at(old @upcoming, @now).has(action)
    _ = @upcoming.pop()
    @apply(action)
    prove @keeps_sessions(old self, actions_at(old @upcoming, @now), [])
    if action is :crash(node) and node < @nodes.size { @clear_walkers_from(node) }
  }
}

fn Gallery.apply(edit self, action: Action) {
  claim @keeps_sessions(old self, [action], []) and @upcoming == old @upcoming
  claim identical(@crowd.viewings, old @crowd.viewings)
  claim if action is :leave(kiosk, _) {
    @is_up == old @is_up and every other, node in @nodes {
      (other == kiosk and @is_up[kiosk]) or identical(node, (old @nodes)[other])
    }
  }

  // A screen gets stuck just when its visitor leaves while it's down.
  claim if action is :leave(kiosk, visitor) { @has_let_go(kiosk, visitor) }
  claim every kiosk, is_stuck in @is_stuck {
    if is_stuck and not (old @is_stuck)[kiosk] {
      action is :leave(place, visitor)
        and place == kiosk
        and not @is_up[kiosk]
        and @nodes[kiosk].screen.session?.visitor == visitor
    }
  }

  claim if action is :reset(kiosk) {
    // A working kiosk isn't held for someone who has gone, and its stuck screen is free.
    (if @is_up[kiosk] and (old @is_stuck)[kiosk] { @nodes[kiosk].screen.session is none })
      // No walker or queue is touched, and no kiosk goes down.
      and identical(@crowd, old @crowd)
      and @is_up == old @is_up
  }

  claim if @log.last() is some(entry) { @bears_out(entry.what) }

  outcome: Happening = match action {
    :crash(node) => if replace(edit @is_up[node], false) {
      :crashed(node)
    } else {
      :already_down(node)
    }
    :restart(node) => @restart(node)
    :visit(kiosk, visitor) => @visit(kiosk, visitor)
    :leave(kiosk, visitor) => @leave(kiosk, visitor)
    :reset(kiosk) => @reset(kiosk)
    :cut(nodes) => {
      @network.cut_off(nodes)
      :cut_off(nodes)
    }
    :heal => {
      @network.heal()
      :healed
    }
    :loss(percent) => {
      @network.set_loss(percent)
      :loss_set(percent)
    }
    :walk(route, visitor) => {
      @crowd.set_out(route, visitor, @now)
      :set_out(route, visitor)
    }
  }

  // This can't call `record`, since a crash breaks a claim until it's in the log.
  @log.push(Entry { at: @now, what: outcome })
}

fn Gallery.restart(edit self, node: NodeId) -> Happening {
  claim @bears_out(result)

  if @is_up[node] { return :already_running(node) }
  @is_up[node] = true
  if node < @nodes.size {
    @nodes[node].restart(@now)
    @time_out(node)
  }

  :restarted(node)
}
