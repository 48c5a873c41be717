// Puts the results into words for the operator.
import ./detours { Detour, Detours }
import ./fabric { Fabric }
import ./lanes { LaneCount }
import ./simulation { Outcome }
import ./trial { Trial }
import ./wiring { Wiring }

pub fn describe_wiring(wiring: Wiring) -> Text {
  working = wiring.working
  hosts = working.hosts.size + wiring.unplugged_hosts.size
  failed = wiring.failed_cables.size + wiring.unplugged_hosts.size
  cables = wiring.cables.size + working.hosts.size + failed
  var text = "wiring: {working.switches.size.with_noun("switch", "switches")}, "
  text.add("{hosts.with_noun("host")}, {cables.with_noun("cable")} ")
  text.add("({failed.with_commas()} failed)")

  if not wiring.unplugged_hosts.is_empty() {
    text.add("\nwarning: no working cable to {wiring.unplugged_hosts.join(", ")}")
  }

  var groups = working.host_groups()
  groups.sort_by_int(group => -group.size)
  for rank, group in groups {
    if rank == 0 { continue }
    names = group.map(id => working.hosts[id].name)
    text.add("\nwarning: cut off from the largest group of hosts: {names.join(", ")}")
  }

  text
}

pub fn describe_drained(cables: Size) -> Text { "drained: {cables.with_noun("cable")}" }

// `load` has a number for each channel that's in use.
pub fn describe_load(load: [Int], drained_cables: Size) -> Text {
  most = load.max() else {
    if drained_cables == 0 { return "routes: no working cable joins two switches" }
    return "routes: every working cable between switches is drained"
  }

  mean = (F64(load.sum()) / F64(load.size)).to_fixed(1)
  "routes: the busiest channel carries {most.with_commas()}, and the average is {mean}"
}

pub fn describe_detours(fabric: Fabric, detours: Detours) -> Text {
  if detours.longer == 0 { return "detours: none" }
  Detour { extra, sender, receiver } = detours.worst
  share = "{detours.longer.with_commas()} of {detours.routes.with_noun("route")}"
  pair = "from {fabric.hosts[sender].name} to {fabric.hosts[receiver].name}"
  "detours: {share} are longer than the shortest, by at most {extra.with_noun("cable")} ({pair})"
}

pub fn describe_lanes(used: Size, available: LaneCount) -> Text {
  "lanes: {used} of {available} used, with no cycle in any"
}

pub fn describe_trial(fabric: Fabric, trial: Trial) -> Text {
  text = "simulation: {describe_outcome(fabric, trial.sent, trial.with_lanes)}"
  without_lanes = trial.without_lanes else return text
  "{text}\nwithout lanes: {describe_outcome(fabric, trial.sent, without_lanes)}"
}

fn describe_outcome(fabric: Fabric, sent: Size, outcome: Outcome) -> Text {
  if sent == 0 { return "no packets to send" }
  delivered = "{outcome.delivered.with_commas()} of {sent.with_noun("packet")} arrived"
  ticks = outcome.ticks.with_noun("tick")
  if outcome.frozen_on.is_empty() {
    latency = (F64(outcome.total_latency) / F64(sent)).to_fixed(1)
    return "{delivered} in {ticks}, taking {latency} on average"
  }

  circle = outcome.frozen_on.map(channel => fabric.channel_name(channel))
  "FROZE after {ticks}, when {delivered}\n  waiting in a circle: {circle.join(", ")}"
}
