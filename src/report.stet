// Puts the results into words for the operator.
import ./detours { Detour, Detours }
import ./fabric { Fabric }
import ./simulation { Outcome }
import ./wiring { Wiring }

pub fn describe_wiring(wiring: Wiring) -> Text {
  fabric = wiring.fabric
  hosts = fabric.hosts.size + wiring.unplugged_hosts.size
  failed = wiring.failed_cables.size + wiring.unplugged_hosts.size
  cables = wiring.cables.size + fabric.hosts.size + failed
  var text = "wiring: {fabric.switches.size.with_noun("switch", "switches")}, "
  text.add("{hosts.with_noun("host")}, {cables.with_noun("cable")} ")
  text.add("({failed.with_commas()} failed)")

  if not wiring.unplugged_hosts.is_empty() {
    text.add("\nwarning: no working cable to {wiring.unplugged_hosts.join(", ")}")
  }

  var groups = fabric.host_groups()
  groups.sort_by_int(group => -group.size)
  for rank, group in groups {
    if rank == 0 { continue }
    names = group.map(id => fabric.hosts[id].name)
    text.add("\nwarning: cut off from the largest group of hosts: {names.join(", ")}")
  }

  text
}

pub fn describe_drained(wiring: Wiring, rest: Fabric) -> Text {
  drained = wiring.cables.size - rest.channels.size / 2
  "drained: {drained.with_noun("cable")}"
}

// `whole` has the drained cables too, and `load` doesn't.
pub fn describe_load(whole: Fabric, load: [Int]) -> Text {
  if whole.channels.is_empty() { return "routes: no working cable joins two switches" }
  most = load.max() else return "routes: every working cable between switches is drained"
  mean = (F64(load.sum()) / F64(load.size)).to_fixed(1)
  "routes: the busiest channel carries {most.with_commas()}, and the average is {mean}"
}

pub fn describe_detours(fabric: Fabric, detours: Detours) -> Text {
  if detours.longer == 0 { return "detours: none" }
  Detour { extra, sender, receiver } = detours.worst
  share = "{detours.longer.with_commas()} of {detours.routes.with_noun("route")}"
  pair = "from {fabric.hosts[sender].name} to {fabric.hosts[receiver].name}"
  "detours: {share} are longer than the shortest, by at most {extra.with_noun("cable")} ({pair})"
}

pub fn describe_outcome(fabric: Fabric, sent: Size, outcome: Outcome) -> Text {
  if sent == 0 { return "no packets to send" }
  delivered = "{outcome.delivered.with_commas()} of {sent.with_noun("packet")} arrived"
  ticks = outcome.ticks.with_noun("tick")
  if outcome.frozen_on.is_empty() {
    latency = (F64(outcome.total_latency) / F64(sent)).to_fixed(1)
    return "{delivered} in {ticks}, taking {latency} on average"
  }

  circle = outcome.frozen_on.map(channel => fabric.channel_name(channel))
  "FROZE after {ticks}, when {delivered}\n  waiting in a circle: {circle.join(", ")}"
}
