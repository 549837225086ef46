// A simulated network that loses, delays, repeats and reorders messages, and can be split.
import random
import ./promise { Time }
import ./protocol { Envelope, NodeId }

pub type Percent = Int where 0 <= it <= 100
pub type Delay = Int where 1 <= it <= 86_400

const repeat_percent = 5

pub type Network {
  rng: random.Rng,
  max_delay: Delay,
  pub loss: Percent,
  // Nodes can talk only to others on the same island.
  islands: List<Int>,
  island_count: Int = 1,
  in_flight: Map<Time, List<Envelope>> = Map(),
}

pub fn Network.new(node_count: Size, seed: Int, loss: Percent, max_delay: Delay) -> Network {
  Network { rng: random.new(seed), max_delay, loss, islands: List.filled(node_count, 0) }
}

pub fn Network.send(edit self, envelope: Envelope, now: Time) {
  copies = if @rng.below(100) < repeat_percent { 2 } else { 1 }
  for _ in 0..copies {
    if @rng.below(100) < @loss { continue }
    arrival = now + @rng.between(1, @max_delay)
    @in_flight.get_or_insert(arrival, []).push(envelope)
  }
}

// Removes and returns the messages that arrive in this second.
pub fn Network.deliver(edit self, now: Time) -> List<Envelope> {
  var arrivals = @in_flight.swap_remove(now) else []
  arrivals.retain(envelope => @connects(envelope.from, envelope.to))
  @rng.shuffle(edit arrivals)
  arrivals
}

// Whether any message can get from one node to the other.
pub fn Network.connects(self, from: NodeId, to: NodeId) -> Bool {
  from == to or (@islands[from] == @islands[to] and @loss < 100)
}

// Leaves these nodes able to talk only to each other.
pub fn Network.cut_off(edit self, nodes: [NodeId]) {
  for node in nodes { @islands[node] = @island_count }
  @island_count += 1
}

pub fn Network.heal(edit self) {
  for edit island in @islands { island = 0 }
}
