// Takes the cables that `--drain` names out of the fabric, so nothing that follows can use one.
part proofs/draining

import ./descent { Descent }
import ./fabric { Cable, End, Fabric, SwitchId }
import ./format {
  avoids_drained_ports, avoids_failed_ports, describes_cable, has_all_but_drained, is_in_use,
  lines_of, names_end, undrained,
}
import ./wiring { Wiring }

pub type Problem = bad_end | unknown_switch | no_cable | parts_hosts(Text, Text)
pub data BadDrain { value: Text, problem: Problem }

pub fn BadDrain.message(self) -> Text {
  reason: Text = match @problem {
    :bad_end => wiring.Problem.bad_end.message
    :unknown_switch => "there's no such switch"
    :no_cable => "that port is empty, or holds a host's cable"
    :parts_hosts(one, other) => "the drains would leave no route between {one} and {other}"
  }

  "--drain \"{@value}\": {reason}"
}

pub spec fn is_rest(cluster: Wiring, values: [Text], rest: Fabric) -> Bool {
  rest.switches == cluster.fabric.switches
    and rest.hosts == cluster.fabric.hosts
    and rest.is_joined_by(undrained(values, rest.switches, cluster.cables))
}

// Returns the fabric without the cables that have one of these values, a SWITCH:PORT, at an end.
// They still work, so hosts that they join have to stay connected.
pub fn drain(cluster: Wiring, values: [Text]) -> Fabric {
  claim if succeeds { is_rest(cluster, values, result) }

  ends = find_ends(cluster, values)
  named = Set.of(ends)
  kept = cluster.cables.filter(cable => not named.has(cable.a) and not named.has(cable.b))
  rest = Fabric(cluster.fabric.switches, cluster.fabric.hosts, kept)
  gap = find_gap(cluster.fabric, rest) else return rest

  cable = cluster.cables.first_where(cable => gap.start == cable.a or gap.start == cable.b)
    else panic("a channel has a cable")
  at = ends.find(cable.a) else ends.find(cable.b) else panic("only a drain leaves a gap")
  fail BadDrain { value: values[at], problem: :parts_hosts(gap.sender, gap.receiver) }
}

// Each value has to name an end of a cable between switches, which may have failed.
fn find_ends(cluster: Wiring, values: [Text]) -> List<End> {
  claim if succeeds {
    result.size == values.size
      and every i, value in values { names_end(value.bytes, cluster.fabric.switches, result[i]) }
  }

  var switch_ids = Map<Text, SwitchId>(), cabled = Set<End>()
  for id, name in cluster.fabric.switches { switch_ids[name] = SwitchId(id) }
  for cable in cluster.cables + cluster.failed_cables { cabled.extend([cable.a, cable.b]) }

  values.map(value => {
    (name, port) = wiring.split_end(value) else fail BadDrain { value, problem: :bad_end }
    switch = switch_ids.get(name) else fail BadDrain { value, problem: :unknown_switch }
    end = End { switch, port }
    if not cabled.has(end) { fail BadDrain { value, problem: :no_cable } }
    end
  })
}

// Two hosts that have been parted, and the start of a missing channel on a path between them.
type Gap { sender: Text, receiver: Text, start: End }

fn find_gap(whole: Fabric, rest: Fabric) -> Gap? {
  island = rest.islands()
  for group in whole.host_groups() {
    sender = whole.hosts[group[0]]
    near = island[sender.switch]
    id = group.first_where(id => island[whole.hosts[id].switch] != near) else continue
    receiver = whole.hosts[id]

    // Other ways off the sender's island may be dead ends, which are harmless to drain.
    distances = Descent(whole, receiver.switch).distances()
    ways_off = whole.channels.filter(way => island[way.from] == near and island[way.to] != near)
    best = ways_off.min_by(way => distances[way.to]) else panic("the hosts were joined")
    start = End { switch: best.from, port: best.port }
    return Gap { sender: sender.name, receiver: receiver.name, start }
  }

  none
}
