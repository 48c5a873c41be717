// Makes up the packets for a simulation.
import random
import ./fabric { Fabric }
import ./simulation { Packet }

// Each host sends `count` packets, to hosts picked at random from the others that it can reach.
pub fn uniform(fabric: Fabric, count: u32, seed: Int) -> List<Packet> {
  var rng = random.new(seed), packets = List<Packet>()
  for group in fabric.host_groups() {
    if group.size == 1 { continue }
    for place, sender in group {
      for _ in 0..count {
        receiver = group[(place + rng.between(1, group.size - 1)) % group.size]
        packets.push(Packet { sender: u32(sender), receiver: u32(receiver) })
      }
    }
  }

  packets
}
