// Sends numbered messages from node 0 at time 0, and returns the numbers in order of arrival.
fn Network.carry(edit self, to: NodeId, count: Size) -> List<Int> {
  for number in 0..count { @send(Envelope { from: 0, to, message: :fetch(number) }, 0) }
  var numbers = List<Int>()
  for now in 1..=@max_delay {
    for envelope in @deliver(now) {
      if envelope.message is :fetch(number) { numbers.push(number) }
    }
  }

  numbers
}

test "with no loss, everything arrives in time, though some is repeated or out of order" {
  var network = Network(2, seed: 1, loss: 0, max_delay: 3)
  numbers = network.carry(1, 1000)
  expect Set.of(numbers).size == 1000
  expect numbers.size > 1000 and not numbers.is_sorted()
}

test "about the given share is lost" {
  var network = Network(2, seed: 1, loss: 30, max_delay: 3)
  expect 650 < Set.of(network.carry(1, 1000)).size < 770
}

test "nothing crosses a cut until it heals" {
  var network = Network(3, seed: 1, loss: 0, max_delay: 1)
  network.cut_off([0, 1])
  expect network.carry(2, 1).is_empty() and network.carry(1, 1).has(0)
  network.heal()
  expect network.carry(2, 1).has(0)
}
