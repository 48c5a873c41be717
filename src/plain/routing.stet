// The plain way to choose the routes, which the real one has to agree with. Every route is a
// shortest one, and among those, each destination takes the ones that carry the fewest routes so
// far.
import ../fabric { ChannelId, Fabric, SwitchId }
import ../tables { Column, no_channel }

// `load` counts, for each channel, the ordered pairs of hosts whose route crosses it.
pub data Routes { columns: List<Column>, load: List<Int> }

// A channel that leads one hop closer to the destination. Its end is copied here so that the inner
// loop reads memory in order.
type Step { channel: ChannelId, to: SwitchId }

// A switch, and the part of `Descent.steps` that it can choose from.
type Fork { switch: SwitchId, first: u32, end: u32 }

// All the shortest paths to one switch. The nearest forks come first.
type Descent { forks: List<Fork>, steps: List<Step> }

fn Descent.new(fabric: Fabric, home: SwitchId) -> Descent {
  var descent = Descent { forks: [], steps: [] }
  var distance = List<u32?>.filled(fabric.switches.size, none)
  var queue: List<SwitchId> = [home], done = 0
  distance[home] = 0
  while queue.get(done) is some(switch) {
    done += 1
    here = distance[switch] else panic("a switch has its distance before it's queued")
    first = u32(descent.steps.size)
    for channel in fabric.first_channel[switch]..fabric.first_channel[switch + 1] {
      to = fabric.channels[channel].to
      if distance[to] is some(there) {
        if there < here { descent.steps.push(Step { channel: ChannelId(channel), to }) }
      } else {
        distance[to] = here + 1
        queue.push(to)
      }
    }

    if switch != home {
      descent.forks.push(Fork { switch, first, end: u32(descent.steps.size) })
    }
  }

  descent
}

// Returns the channel by which each switch starts its least loaded path.
fn Descent.lightest_paths(self, switch_count: Size, load: [Int]) -> List<ChannelId> {
  var next = List.filled(switch_count, no_channel), cost = List.filled(switch_count, 0)
  for fork in @forks {
    var best = no_channel, least = Int.max_value()
    for step in @steps[fork.first..fork.end] {
      total = load[step.channel] + cost[step.to]
      if total < least { (best, least) = (step.channel, total) }
    }

    next[fork.switch] = best
    cost[fork.switch] = least
  }

  next
}

// Adds to `load` the routes from every host to one destination.
fn Descent.add_load(self, fabric: Fabric, next: [ChannelId], senders: [Int], edit load: [Int]) {
  var passing = copy senders
  for fork in reverse @forks {
    channel = next[fork.switch]
    load[channel] += passing[fork.switch]
    passing[fabric.channels[channel].to] += passing[fork.switch]
  }
}

// Every route starts out in lane 0.
pub fn balance(fabric: Fabric) -> Routes {
  var residents = List.filled(fabric.switches.size, List<Int>())
  for id, host in fabric.hosts { residents[host.switch].push(id) }
  senders: List<Int> = residents.map(hosts => hosts.size)

  var columns = List.filled(fabric.hosts.size, Column {})
  var load = List.filled(fabric.channels.size, 0)
  for home, hosts in residents {
    if hosts.is_empty() { continue }
    descent = Descent(fabric, SwitchId(home))
    for id in hosts {
      next = descent.lightest_paths(fabric.switches.size, load)
      descent.add_load(fabric, next, senders, edit load)
      columns[id] = Column(fabric)
      for fork in descent.forks {
        columns[id].set_exit(fork.switch, next[fork.switch] - fabric.first_channel[fork.switch] + 1)
      }
    }
  }

  Routes { columns, load }
}
