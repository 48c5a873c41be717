// Why the reader has just what the lines so far describe.
part of wiring

spec fn Reader.is_used(self, end: End) -> Bool {
  if end.port >= 64 { return @high_ports.has(end) }
  end.switch < @low_ports.size and (@low_ports[end.switch] >> end.port) & 1 == 1
}

// The port is in use, but by no cable that works.
spec fn Reader.is_dead(self, end: End) -> Bool {
  @is_used(end)
    and (every host in @hosts { host.end() != end })
    and every cable in @cables { not cable.fills(end) }
}

spec fn Reader.has_read(self, lines: [[u8]]) -> Bool {
  has_working_hosts(lines, @switches, @hosts)
    and has_working_cables(lines, @switches, @cables)
    and every line in lines {
      every word in failed_ports(line) {
        any end: End { names_end(word, @switches, end) and @is_dead(end) }
      }
    }
}

// What one more line does to the reader.
spec fn is_step(before: Reader, after: Reader, line: [u8]) -> Bool {
  before.switches.is_prefix_of(after.switches)
    and (if is_working(line, "host") {
      after.hosts.last() is some(host)
        and after.hosts == before.hosts + [host]
        and describes_host(line, after.switches, host)
        and not before.is_used(host.end())
    } else {
      after.hosts == before.hosts
    })
    and (if is_working(line, "cable") {
      after.cables.last() is some(cable)
        and after.cables == before.cables + [cable]
        and describes_cable(line, after.switches, cable)
        and not before.is_used(cable.a)
        and not before.is_used(cable.b)
    } else {
      after.cables == before.cables
    })
    and (every end: End {
      if before.is_used(end) { after.is_used(end) }
    })
    and every word in failed_ports(line) {
      any end: End { names_end(word, after.switches, end) and after.is_dead(end) }
    }
}

proof fn reads_on(before: Reader, after: Reader, lines: [[u8]], line: [u8]) {
  require before.has_read(lines), is_step(before, after, line)
  claim after.has_read(lines + [line])

  prove every end: End {
    if before.is_dead(end) { after.is_dead(end) }
  }
}
