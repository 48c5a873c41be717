// Reads the description of a cluster's wiring. README.md gives the format.
part proofs/wiring

import ./fabric { Cable, End, Fabric, Host, Port, SwitchId, share_no_port }
import ./format {
  avoids_failed_ports, describes_cable, describes_host, failed_ports, has_all_that_works,
  has_unique_names, has_whole_lines, has_working_cables, has_working_hosts, is_working, lines_of,
  names_end, words_on,
}

// What works, and what doesn't.
pub type Wiring {
  pub readonly working: Frozen<Fabric>,
  pub readonly cables: List<Cable>,          // those between switches that work
  pub readonly failed_cables: List<Cable>,   // those between switches that don't
  pub readonly unplugged_hosts: List<Text>,  // the hosts whose own cable has failed
}
  claim has_unique_names(@working.switches, @working.hosts)
  claim share_no_port(@working.hosts, @cables) and @working.is_joined_by(@cables)

pub spec fn Wiring.is_read_from(self, input: [u8]) -> Bool {
  has_whole_lines(input)
    and has_all_that_works(input, @working.value)
    and has_working_cables(lines_of(input), @working.switches, @cables)
    and avoids_failed_ports(input, @working.value)
}

pub fn Wiring.has_hosts(self) -> Bool {
  not @working.hosts.is_empty() or not @unplugged_hosts.is_empty()
}

pub table Problem | message: Str {
  cut_short       | "the wiring is cut short, since it doesn't end with a line feed"
  not_utf8        | "the line isn't UTF-8"
  unknown_line    | "expected 'switch NAME', 'host NAME SWITCH:PORT' or 'cable SWITCH:PORT SWITCH:PORT'"
  bad_name        | "a name can't have a space, a colon or a control character in it"
  repeated_name   | "that name is already taken"
  bad_end         | "expected SWITCH:PORT, with a port from 0 to 4294967295"
  unknown_switch  | "no earlier line declares that switch"
  port_in_use     | "that port already has a cable in it"
}

pub data BadLine { number: Int, problem: Problem }

type Reader {
  switches: List<Text> = [],
  switch_ids: Map<Text, SwitchId> = Map(),
  names: Set<Text> = Set(),
  // The ports that are in use. Nearly all are below 64, and those have a bit in their switch's
  // word.
  low_ports: List<u64> = [],
  high_ports: Set<End> = Set(),
  hosts: List<Host> = [],
  cables: List<Cable> = [],
  failed_cables: List<Cable> = [],
  unplugged_hosts: List<Text> = [],
}
  claim every name, id in @switch_ids { @switches.get(id) == name }
  claim has_unique_names(@switches, @hosts)
  claim every name in @switches { @names.has(name) }
  claim every host in @hosts { @names.has(host.name) }
  claim @low_ports.size == @switches.size
  claim share_no_port(@hosts, @cables)
  claim every host in @hosts { @is_used(host.end()) }
  claim every cable in @cables { @is_used(cable.a) and @is_used(cable.b) }

const byte_order_mark = "\u{feff}"

pub fn parse(input: [u8]) -> Wiring {
  claim if succeeds { result.is_read_from(input) }

  // What's left of a line may still be valid, as it is without its `failed`.
  if not input.is_empty() and not input.ends_with("\n") {
    fail BadLine { number: input.split('\n').count(), problem: :cut_short }
  }

  text = input.strip_prefix(byte_order_mark) else input
  var reader = Reader {}, number = 0
  spec lines = text.parts('\n')
  for line in text.split('\n') {
    invariant 0 <= number <= lines.size and _rest.remaining() == lines[number..]

    // The reader has just what the lines so far describe.
    invariant reader.has_read(lines[..number])

    number += 1
    spec before = reader
    reader.read_line(line) catch problem { fail BadLine { number, problem } }
    proof reads_on(before, reader, lines[..number - 1], line)
  }

  Wiring {
    working: Frozen.of(Fabric(reader.switches, reader.hosts, reader.cables)),
    cables: reader.cables,
    failed_cables: reader.failed_cables,
    unplugged_hosts: reader.unplugged_hosts,
  }
}

// Whether the text is a wiring that has hosts, with or without its last line feed.
pub fn is_valid(text: [u8]) -> Bool {
  parse(concat([text, "\n"])).has_hosts() catch _ { false }
}

// Returns false only if no valid wiring begins with these bytes.
pub fn may_begin_with(start: [u8]) -> Bool {
  last_line = (start.find_last('\n') else -1) + 1
  _ = parse(start[..last_line]) catch _ { return false }

  // This rules out most files that have no line feeds.
  keyword = start[last_line..].cut('#').0.words().first() else return true
  keyword.size <= byte_order_mark.size + "switch".size
}

fn Reader.read_line(edit self, line: [u8]) {
  claim if succeeds { is_step(old self, self, line) }

  (content, _) = line.cut('#')
  text = content.utf8() else fail Problem.not_utf8
  match text.words().list() {
    [] => {}
    ["switch", name] => {
      @claim_name(name)
      @switch_ids[name] = SwitchId(@switches.size)
      @switches.push(name)
      @low_ports.push(0)
    }
    ["host", name, place] => {
      @claim_name(name)
      end = @claim_port(place)
      @hosts.push(Host { name, switch: end.switch, port: end.port })
    }
    ["host", name, place, "failed"] => {
      @claim_name(name)
      _ = @claim_port(place)
      @unplugged_hosts.push(name)
    }
    ["cable", a, b] => {
      cable = Cable { a: @claim_port(a), b: @claim_port(b) }
      @cables.push(cable)
    }
    ["cable", a, b, "failed"] => {
      cable = Cable { a: @claim_port(a), b: @claim_port(b) }
      @failed_cables.push(cable)
    }
    else => fail Problem.unknown_line
  }
}

fn Reader.claim_name(edit self, name: Str) {
  claim if succeeds { not (old @names).has(name) and @names.has(name) }

  for letter in name.chars {
    if letter == ':' or letter.is_space() or letter.is_unsafe_to_print() { fail Problem.bad_name }
  }

  if not @names.add(name) { fail Problem.repeated_name }
}

// Reads SWITCH:PORT.
pub fn split_end(place: Str) -> (Str, Port)? {
  (name, some(digits)) = place.cut(':') else return none
  (name, try Port.of(try digits.parse_digits(10)))
}

// A failed cable still fills its ports.
fn Reader.claim_port(edit self, place: Str) -> End {
  claim if succeeds { names_end(place.bytes, @switches, result) }
  claim if succeeds {
    not (old self).is_used(result)
      and every end: End { @is_used(end) == (end == result or (old self).is_used(end)) }
  }

  (name, port) = split_end(place) else fail Problem.bad_end
  switch = @switch_ids.get(name) else fail Problem.unknown_switch
  end = End { switch, port }
  if port < 64 {
    bit = u64(1) << port
    if @low_ports[switch] & bit != 0 { fail Problem.port_in_use }
    @low_ports[switch] |= bit
  } else if not @high_ports.add(end) {
    fail Problem.port_in_use
  }

  end
}
