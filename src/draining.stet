// Takes the cables that `--drain` names out of use.
part proofs/draining

import ./descent { Descent }
import ./fabric { Cable, End, Fabric, Fabrics, SwitchId }
import ./format {
  avoids_drained_ports, avoids_failed_ports, describes_cable, has_all_but_drained, is_in_use,
  lines_of, names_end, undrained,
}
import ./wiring { Wiring }

pub type Problem = bad_end | unknown_switch | no_cable | parts_hosts(Text, Text)
pub data BadDrain { value: Text, problem: Problem }

pub fn BadDrain.message(self) -> Text {
  reason: Text = match @problem {
    :bad_end => wiring.Problem.bad_end.message
    :unknown_switch => "there's no such switch"
    :no_cable => "that port is empty, or holds a host's cable"
    :parts_hosts(one, other) => "the drains would leave no route between {one} and {other}"
  }

  "--drain \"{@value}\": {reason}"
}

pub spec fn has_undrained_cables(cluster: Wiring, values: [Text], in_use: Fabric) -> Bool {
  in_use.switches == cluster.working.switches
    and in_use.hosts == cluster.working.hosts
    and in_use.is_joined_by(undrained(values, in_use.switches, cluster.cables))
}

// Drains the cables that have one of these values, a SWITCH:PORT, at an end. They still work, so
// hosts that they join have to stay connected.
pub fn drain(cluster: Wiring, values: [Text]) -> Fabrics {
  claim if succeeds {
    result.working == cluster.working and has_undrained_cables(cluster, values, result.in_use.value)
  }

  working = cluster.working
  if values.is_empty() { return Fabrics.undrained(working) }

  ends = find_ends(cluster, values)
  named = Set.of(ends)
  kept = cluster.cables.filter(cable => not named.has(cable.a) and not named.has(cable.b))
  fabrics = Fabrics {
    working,
    in_use: Frozen.of(Fabric(working.switches, working.hosts, kept)),
    drained_cables: cluster.cables.size - kept.size,
  }

  gap = find_gap(fabrics) else return fabrics
  cable = cluster.cables.first_where(cable => gap.start == cable.a or gap.start == cable.b)
    else panic("a channel has a cable")
  at = ends.find(cable.a) else ends.find(cable.b) else panic("only a drain leaves a gap")
  fail BadDrain { value: values[at], problem: :parts_hosts(gap.sender, gap.receiver) }
}

// Each value has to name an end of a cable between switches, which may have failed.
fn find_ends(cluster: Wiring, values: [Text]) -> List<End> {
  claim if succeeds {
    result.size == values.size
      and every i, value in values { names_end(value.bytes, cluster.working.switches, result[i]) }
  }

  var switch_ids = Map<Text, SwitchId>(), cabled = Set<End>()
  for id, name in cluster.working.switches { switch_ids[name] = SwitchId(id) }
  for cable in cluster.cables + cluster.failed_cables { cabled.extend([cable.a, cable.b]) }

  values.map(value => {
    (name, port) = wiring.split_end(value) else fail BadDrain { value, problem: :bad_end }
    switch = switch_ids.get(name) else fail BadDrain { value, problem: :unknown_switch }
    end = End { switch, port }
    if not cabled.has(end) { fail BadDrain { value, problem: :no_cable } }
    end
  })
}

// Two hosts that have been parted, and the start of a missing channel on a path between them.
type Gap { sender: Text, receiver: Text, start: End }

fn find_gap(fabrics: Fabrics) -> Gap? {
  working = fabrics.working.value
  island = fabrics.in_use.islands()
  for group in working.host_groups() {
    sender = working.hosts[group[0]]
    near = island[sender.switch]
    id = group.first_where(id => island[working.hosts[id].switch] != near) else continue
    receiver = working.hosts[id]

    // Other ways off the sender's island may be dead ends, which are harmless to drain.
    distances = Descent(working, receiver.switch).distances()
    ways_off = working.channels.filter(way => island[way.from] == near and island[way.to] != near)
    best = ways_off.min_by(way => distances[way.to]) else panic("the hosts were joined")
    start = End { switch: best.from, port: best.port }
    return Gap { sender: sender.name, receiver: receiver.name, start }
  }

  none
}
