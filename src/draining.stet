// Takes the cables that `--drain` names out of the fabric, so nothing that follows can use one.
import ./fabric { End, Fabric, SwitchId }
import ./wiring { Wiring }

pub type Problem = bad_end | unknown_switch | no_cable
pub data BadDrain { value: Text, problem: Problem }

pub fn BadDrain.message(self) -> Text {
  reason: Text = match @problem {
    :bad_end => wiring.Problem.bad_end.message
    :unknown_switch => "there's no such switch"
    :no_cable => "that port is empty, or holds a host's cable"
  }

  "--drain \"{@value}\": {reason}"
}

// Returns the fabric without the cables that have one of these values, a SWITCH:PORT, at an end.
pub fn drain(cluster: Wiring, values: [Text]) -> Fabric {
  named = Set.of(find_ends(cluster, values))
  kept = cluster.cables.filter(cable => not named.has(cable.a) and not named.has(cable.b))
  Fabric(cluster.fabric.switches, cluster.fabric.hosts, kept)
}

// Each value has to name an end of a cable between switches, which may have failed.
fn find_ends(cluster: Wiring, values: [Text]) -> List<End> {
  var switch_ids = Map<Text, SwitchId>(), cabled = Set<End>()
  for id, name in cluster.fabric.switches { switch_ids[name] = SwitchId(id) }
  for cable in cluster.cables + cluster.failed_cables { cabled.extend([cable.a, cable.b]) }

  values.map(value => {
    (name, port) = wiring.split_end(value) else fail BadDrain { value, problem: :bad_end }
    switch = switch_ids.get(name) else fail BadDrain { value, problem: :unknown_switch }
    end = End { switch, port }
    if not cabled.has(end) { fail BadDrain { value, problem: :no_cable } }
    end
  })
}
