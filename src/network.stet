// A simulated network that loses, delays, repeats and reorders messages, and can be split.
import random
import ./promise { Time }
import ./protocol { Envelope, NodeId }

pub type Percent = Int where 0 <= it <= 100
pub type Delay = Int where 1 <= it <= 86_400

const repeat_percent = 5

pub type Network {
  rng: random.Rng,
  max_delay: Delay,
  loss: Percent,
  // Nodes can talk only to others on the same island.
  islands: List<Int>,
  island_count: Int = 1,
  in_flight: Map<Time, List<Envelope>> = Map(),
}
  // Nothing gets into the network without being sent.
  claim every method except [send] {
    every envelope: Envelope {
      if @carries(envelope) { (old self).carries(envelope) }
    }
  }

pub spec fn Network.carries(self, envelope: Envelope) -> Bool {
  any _, batch in @in_flight {
    any sent in batch { identical(sent, envelope) }
  }
}

pub fn Network.new(node_count: Size, seed: Int, loss: Percent, max_delay: Delay) -> Network {
  claim every envelope: Envelope { not result.carries(envelope) }

  Network { rng: random.new(seed), max_delay, loss, islands: List.filled(node_count, 0) }
}

pub fn Network.send(edit self, envelope: Envelope, now: Time) {
  claim every other: Envelope {
    if @carries(other) { identical(other, envelope) or (old self).carries(other) }
  }

  copies = if @rng.below(100) < repeat_percent { 2 } else { 1 }
  for _ in 0..copies {
    if @rng.below(100) < @loss { continue }
    arrival = now + @rng.between(1, @max_delay)
    @in_flight.get_or_insert(arrival, []).push(envelope)
  }
}

// Removes and returns the messages that arrive in this second.
pub fn Network.deliver(edit self, now: Time) -> List<Envelope> {
  // A message may be lost, but is never made up or changed.
  claim every envelope in result { (old self).carries(envelope) }

  var arrivals = @in_flight.swap_remove(now) else []
  arrivals.retain(envelope => @connects(envelope.from, envelope.to))
  @rng.shuffle(edit arrivals)
  arrivals
}

// Whether any message can get from one node to the other.
pub fn Network.connects(self, from: NodeId, to: NodeId) -> Bool {
  from == to or (@islands[from] == @islands[to] and @loss < 100)
}

// Whether some messages are lost, but not all.
pub fn Network.is_lossy(self) -> Bool { 0 < @loss < 100 }

pub fn Network.set_loss(edit self, loss: Percent) { @loss = loss }

// Leaves these nodes able to talk only to each other.
pub fn Network.cut_off(edit self, nodes: [NodeId]) {
  for node in nodes { @islands[node] = @island_count }
  @island_count += 1
}

pub fn Network.heal(edit self) {
  for edit island in @islands { island = 0 }
}
