import ../fabric { SwitchId }
import ../planning
import ../samples

// Reads the explanation as an operator would, and follows each route that it names.
fn confirm(fabric: Fabric, columns: [Column], refused: Route, available: LaneCount) {
  cycles = find_cycles(fabric, columns, refused, available)
  confirmed =
    shortage.confirm(fabric, columns, refused, available, cycles) else panic("it's a real shortage")
  sections = explain(confirmed).split_text("\nin lane ").list()
  expect sections.size == 1 + available
  for lane, section in sections[1..] {
    var helds = List<Text>(), wanteds = List<Text>(), names_refused = false
    for line in section.lines()[1..] {
      [held, "waits", "for", wanted, "on", "the", "route", "from", from, "to", to] =
        line.words().list() else panic("unexpected line: {line}")

      source = from[1..].to_int() else panic("a switch is called s and its number")
      destination = to[1..].to_int() else panic("a host is called h and its number")
      if (Route { source: SwitchId(source), destination }) == refused {
        names_refused = true
      } else {
        expect (destination, source) < (Int(refused.destination), Int(refused.source))
        expect columns[destination].lane(source) == lane
      }

      route = samples.follow(fabric, columns[destination], source)
      names = route.map(channel => fabric.channel_name(ChannelId(channel)))
      expect " {names.join(" ")} ".contains(" {held} {wanted} ")
      helds.push(held)
      wanteds.push(wanted)
    }

    expect names_refused and wanteds == helds[1..] + helds[..1]
  }
}

// Returns false if the lanes suffice.
fn is_explained(fabric: Fabric, available: LaneCount) -> Bool {
  plan = planning.plan(fabric, available)
  :fall_short(refused) = plan.lanes else return false
  confirm(fabric, plan.columns, refused, available)
  true
}

test "each wait is on a route in that lane, and the waits form a circle" (seed: Int) {
  _ = is_explained(samples.damaged(seed), 1)
}

test "there's a cycle for every lane" { expect is_explained(samples.torus(8), each(1, 2, 3)) }
