// Makes up the packets for a simulation.
import random
import ./fabric { Fabric }

// Each host sends `count` packets, to hosts picked at random from the others that it can reach.
// Returns the receivers of each host's packets.
pub fn uniform(fabric: Fabric, count: u32, seed: Int) -> List<List<u32>> {
  var rng = random.new(seed), receivers = List.filled(fabric.hosts.size, List<u32>())
  for group in fabric.host_groups() {
    if group.size == 1 { continue }
    for place, sender in group {
      receivers[sender] = List.filled_by(count, _ => {
        ahead = place + rng.between(1, group.size - 1)
        u32(group[if ahead < group.size { ahead } else { ahead - group.size }])
      })
    }
  }

  receivers
}
