// What the text of a wiring says, and what the text of the tables is, in words that only proofs
// use. README.md gives both formats.
import ./fabric { Cable, End, Fabric, Host }
import ./promises { port_for }
import ./tables { Column }

// A byte-order mark isn't part of the first line.
pub spec fn lines_of(input: [u8]) -> [[u8]] {
  (input.strip_prefix("\u{feff}".bytes) else input).parts('\n')
}

pub spec fn has_whole_lines(input: [u8]) -> Bool { input.is_empty() or input.last() == '\n' }

pub spec fn words_on(line: [u8]) -> [[u8]] { line.cut('#').0.word_list() }

// The word is SWITCH:PORT for this end.
pub spec fn names_end(word: [u8], switches: [Text], end: End) -> Bool {
  (name, rest) = word.cut(':')
  end.switch < switches.size
    and name == switches[end.switch].bytes
    and rest is some(digits)
    and digits.parse_digits(10) == Int(end.port)
}

// The line has a `host` or a `cable`, and no `failed` after it.
pub spec fn is_working(line: [u8], kind: Str) -> Bool {
  words_on(line) is [first, _, _] and first == kind.bytes
}

pub spec fn describes_host(line: [u8], switches: [Text], host: Host) -> Bool {
  is_working(line, "host")
    and words_on(line)[1] == host.name.bytes
    and names_end(words_on(line)[2], switches, host.end())
}

pub spec fn describes_cable(line: [u8], switches: [Text], cable: Cable) -> Bool {
  is_working(line, "cable")
    and names_end(words_on(line)[1], switches, cable.a)
    and names_end(words_on(line)[2], switches, cable.b)
}

// The words that name the ports of the line's cable, if it has failed.
pub spec fn failed_ports(line: [u8]) -> [[u8]] {
  [kind, first, second, last] = words_on(line) else return []
  if last != "failed".bytes {
    []
  } else if kind == "host".bytes {
    [second]
  } else {
    [first, second]
  }
}

pub spec fn has_working_hosts(lines: [[u8]], switches: [Text], hosts: [Host]) -> Bool {
  (every host in hosts {
    any line in lines { describes_host(line, switches, host) }
  })
    and every line in lines {
      if is_working(line, "host") {
        any host in hosts { describes_host(line, switches, host) }
      }
    }
}

pub spec fn has_working_cables(lines: [[u8]], switches: [Text], cables: [Cable]) -> Bool {
  (every cable in cables {
    any line in lines { describes_cable(line, switches, cable) }
  })
    and every line in lines {
      if is_working(line, "cable") {
        any cable in cables { describes_cable(line, switches, cable) }
      }
    }
}

// The fabric has just the hosts and cables of the lines that don't say `failed`.
pub spec fn has_all_that_works(input: [u8], fabric: Fabric) -> Bool {
  has_working_hosts(lines_of(input), fabric.switches, fabric.hosts) and any cables: List<Cable> {
    has_working_cables(lines_of(input), fabric.switches, cables) and fabric.is_joined_by(cables)
  }
}

// One of the values of `--drain` names an end of this cable.
pub spec fn is_drained(drains: [Text], switches: [Text], cable: Cable) -> Bool {
  any drain in drains {
    names_end(drain.bytes, switches, cable.a) or names_end(drain.bytes, switches, cable.b)
  }
}

pub spec fn undrained(drains: [Text], switches: [Text], cables: [Cable]) -> [Cable] {
  cables.filter(cable => not is_drained(drains, switches, cable))
}

// The fabric has just the hosts and cables that work, less the drained cables.
pub spec fn has_all_but_drained(input: [u8], drains: [Text], fabric: Fabric) -> Bool {
  has_working_hosts(lines_of(input), fabric.switches, fabric.hosts) and any cables: List<Cable> {
    has_working_cables(lines_of(input), fabric.switches, cables)
      and fabric.is_joined_by(undrained(drains, fabric.switches, cables))
  }
}

// None of the fabric's hosts or channels is at either port of a drained cable.
pub spec fn avoids_drained_ports(input: [u8], drains: [Text], fabric: Fabric) -> Bool {
  every line in lines_of(input) {
    every cable: Cable {
      if describes_cable(line, fabric.switches, cable)
          and is_drained(drains, fabric.switches, cable) {
        (every host in fabric.hosts { not cable.fills(host.end()) })
          and every channel in fabric.channels { not cable.fills(channel.start()) }
      }
    }
  }
}

// None of the fabric's hosts or channels is at a port of a failed cable.
pub spec fn avoids_failed_ports(input: [u8], fabric: Fabric) -> Bool {
  every line in lines_of(input) {
    every word in failed_ports(line) {
      (every host in fabric.hosts { not names_end(word, fabric.switches, host.end()) })
        and every channel in fabric.channels {
          not names_end(word, fabric.switches, channel.start())
        }
    }
  }
}

// A name in the tables can only mean one switch, or one host.
pub spec fn has_unique_names(switches: [Text], hosts: [Host]) -> Bool {
  (every j, name in switches {
    every i in 0..j { switches[i] != name }
  })
    and every j, host in hosts {
      every i in 0..j { hosts[i].name != host.name }
    }
}

// The fabric has all that works and isn't drained, and nothing else.
pub spec fn is_in_use(input: [u8], drains: [Text], fabric: Fabric) -> Bool {
  has_all_but_drained(input, drains, fabric)
    and avoids_failed_ports(input, fabric)
    and avoids_drained_ports(input, drains, fabric)
    and has_unique_names(fabric.switches, fabric.hosts)
}

// A switch's line for one host, or nothing if it has no port for that host.
pub spec fn line_for(fabric: Fabric, column: Column, host: Host, switch: Size) -> [u8] {
  port = port_for(fabric, column, host, switch) else return []
  if fabric.hosts.any(sender => sender.switch == switch) {
    "  {host.name} port {port} lane {column.lane_at(switch)}\n".bytes
  } else {
    "  {host.name} port {port}\n".bytes
  }
}

// A switch's title, and its lines for the first `count` hosts.
pub spec fn table_up_to(fabric: Fabric, columns: [Column], switch: Size, count: Int) -> [u8] {
  require switch < fabric.switches.size, count <= fabric.hosts.size, count <= columns.size

  if count <= 0 { return "switch {fabric.switches[switch]}\n".bytes }
  table_up_to(fabric, columns, switch, count - 1)
    + line_for(fabric, columns[count - 1], fabric.hosts[count - 1], switch)
}

pub spec fn is_table(text: [u8], fabric: Fabric, columns: [Column], switch: Int) -> Bool {
  0 <= switch < fabric.switches.size
    and columns.size == fabric.hosts.size
    and text == table_up_to(fabric, columns, switch, columns.size)
}
