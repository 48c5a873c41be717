import random
import ./fabric { Cable, End, Host }
import ./samples
import ./tables { no_channel }

fn plain_text(fabric: Fabric, columns: [Column]) -> Text {
  var text = ""
  for switch, name in fabric.switches {
    text.add("switch {name}\n")
    for id, host in fabric.hosts {
      next = columns[id].channel(fabric, switch)
      if host.switch != switch and next == no_channel { continue }
      port = if host.switch == switch { host.port } else { fabric.channels[next].port }
      text.add("  {host.name} port {port}")
      if fabric.hosts.any(other => other.switch == switch) {
        text.add(" lane {columns[id].lane(switch)}")
      }

      text.push('\n')
    }
  }

  text
}

fn compare_with_plain(fabric: Fabric, columns: [Column]) {
  var text = List<u8>()
  write(fabric, columns, bytes => text.extend(bytes))
  expect text.utf8() == plain_text(fabric, columns)
}

test "the text is the plain version's" (seed: Int) {
  sample = samples.routed(samples.damaged(seed))
  compare_with_plain(sample.fabric, sample.columns)
}

test "so it is with names, ports and lanes of every length" (seed: Int) {
  var rng = random.new(seed)
  hosts = List.filled_by(40, id => Host {
    name: "é" + "h".repeat(id),
    switch: u32(id % 2),
    port: u32.max_value() - u32(id),
  })

  cables = List.filled_by(10, i => {
    port = u32(Int(10).pow(i))
    Cable { a: End { switch: 0, port }, b: End { switch: 1, port } }
  })

  pair = Fabric(["a", "b".repeat(100)], hosts, cables)
  columns = hosts.map(host => {
    var column = Column(pair)
    column.set_exit(1 - host.switch, 1 + rng.below(10))
    column.set_lane(rng.below(2), u8(rng.below(256)))
    column
  })

  compare_with_plain(pair, columns)
}

test "and with more channels on a switch than a byte can count" {
  sample = samples.routed(samples.bundle(each(255, 256, 300)))
  compare_with_plain(sample.fabric, sample.columns)
}

test "and when only some of a switch's exits take more than a byte" {
  var sample = samples.routed(samples.bundle(300))
  for id, edit column in sample.columns[1..] { column.set_exit(0, 1 + id % 255) }
  sample.columns[7].set_exit(0, each(255, 256, 257))
  compare_with_plain(sample.fabric, sample.columns)
}

test "and with long names at switches that have no hosts, or can't reach them" {
  short = samples.build(4, [0, 2, 3], [(0, 1), (1, 2)])
  hosts = short.hosts.map(host => Host { ..host, name: host.name.repeat(20) })
  cables = [(0, 1), (1, 2)].map(((a, b)) => Cable {
    a: End { switch: u32(a), port: 8 },
    b: End { switch: u32(b), port: 9 },
  })

  sample = samples.routed(Fabric(short.switches, hosts, cables))
  compare_with_plain(sample.fabric, sample.columns)
}
