import random
import ./fabric { Channel }

const sample = """
  # Three switches, of which c has been cut off.
  switch a
  switch b
  switch c
  host ann a:1
  host bob b:1  # a comment
  host cy c:1
  host di b:2 failed

  cable b:7 a:9
  cable a:3 b:8
  cable b:3 c:3 failed

  """

test "only the working cables become channels, in order of switch and port" {
  wiring = parse(sample)
  expect wiring.working.switches == ["a", "b", "c"]
  expect wiring.working.hosts.map(host => host.name) == ["ann", "bob", "cy"]
  expect wiring.working.channels == [
    Channel { from: 0, port: 3, to: 1 },
    Channel { from: 0, port: 9, to: 1 },
    Channel { from: 1, port: 7, to: 0 },
    Channel { from: 1, port: 8, to: 0 },
  ]

  expect wiring.working.first_channel == [0, 2, 4, 4]
  expect wiring.cables.map(cable => (cable.a.port, cable.b.port)) == [(7, 9), (3, 8)]
  expect wiring.failed_cables
    == [Cable { a: End { switch: 1, port: 3 }, b: End { switch: 2, port: 3 } }]
  expect wiring.unplugged_hosts == ["di"]
  expect wiring.working.host_groups() == [[0, 1], [2]]
}

test "lines may end with CR LF" {
  expect parse(sample.replace("\n", "\r\n")).working.channels == parse(sample).working.channels
}

test "the text may begin with a byte-order mark" {
  expect parse("\u{feff}" + sample) == parse(sample)
}

test "a wiring means the same however an editor lays it out and saves it" (seed: Int) {
  var rng = random.new(seed), lines = List<Text>()
  blanks: List<Text> = [" ", "\t", " \t  "]
  for line in sample.lines() {
    if rng.chance(0.2) { lines.push("") }
    words = line.cut('#').0.words().list()
    if words.is_empty() and rng.chance(0.5) { continue }

    blank = blanks[rng.below(blanks.size)]
    margin = blank.repeat(rng.below(2))
    comment = if rng.chance(0.3) { "# café failed" } else { "" }
    lines.push("{margin}{words.join(blank)}{margin}{comment}")
  }

  (mark, line_end) = (each("", "\u{feff}"), each("\n", "\r\n"))
  expect parse("{mark}{lines.join(line_end)}{line_end.repeat(1 + rng.below(3))}") == parse(sample)
}

fn problem_with(line: [u8]) -> Problem? {
  _ = parse(concat(["switch a\nhost ann a:1 failed\n", line, "\n"])) catch bad {
    expect bad.number == 3
    return bad.problem
  }

  none
}

test "each mistake is reported with its line" {
  expect problem_with([0xff]) == :not_utf8
  expect problem_with("router r") == :unknown_line
  expect problem_with("cable a:2 a:3 broken") == :unknown_line
  expect problem_with("switch a:b") == :bad_name
  expect problem_with("switch a\u{1b}") == :bad_name
  expect problem_with("switch ann") == :repeated_name
  expect problem_with("host a a:2") == :repeated_name
  expect problem_with(each("host bob a", "host bob a:", "host bob a:-1", "host bob a:4294967296"))
    == :bad_end

  expect problem_with("cable a:2 ann:1") == :unknown_switch
  expect problem_with("host bob a:1") == :port_in_use
  expect problem_with("cable a:2 a:2") == :port_in_use
  expect problem_with(each("cable a:63 a:63", "cable a:64 a:64")) == :port_in_use
  expect problem_with("cable a:2 a:65") is none
  expect problem_with("cable a:0 a:4294967295") is none
}

test "a name can't have a space of any kind" {
  space = each("\u{a0}", "\u{1680}", "\u{2003}", "\u{202f}", "\u{205f}", "\u{3000}")
  expect problem_with(each("switch b{space}failed", "host ann{space} a:2")) == :bad_name
  expect problem_with("host zoë-計算 a:2") is none
}

test "damaged input is read or refused, and never panics" (position: u16, new_byte: u8?) {
  var input = copy sample.bytes
  index = Int(position) % input.size
  if new_byte is some(byte) { input[index] = byte } else { input.truncate(index) }
  input.extend(each("", "\n"))
  _ = parse(input) catch bad {
    expect 1 <= bad.number <= 13
    return
  }
}

// The claims would hold of a reader that refused everything.
test "a wiring is refused just when it uses a port twice" (seed: Int) {
  var rng = random.new(seed), text = "switch s0\n\tswitch  s1 # failed\r\n"
  var ends = List<End>(), hosts = List<Host>(), channels = List<Channel>()
  for i in 0..rng.below(8) {
    a = End { switch: u32(rng.below(2)), port: u32(rng.between(58, 70)) }
    b = End { switch: u32(rng.below(2)), port: u32(rng.below(3) * 32 + rng.below(3)) }
    (is_host, has_failed) = (rng.chance(0.4), rng.chance(0.3))
    ends.push(a)
    if is_host {
      text.add("host h{i} s{a.switch}:{a.port}")
      if not has_failed {
        hosts.push(Host { name: "h{i}", switch: a.switch, port: a.port })
      }
    } else {
      text.add("cable s{a.switch}:{a.port} s{b.switch}:{b.port.zero_pad(3)}")
      ends.push(b)
      if not has_failed {
        channels.push(Channel { from: a.switch, port: a.port, to: b.switch })
        channels.push(Channel { from: b.switch, port: b.port, to: a.switch })
      }
    }

    text.add(if has_failed { " failed\n" } else { "#failed\n" })
  }

  is_valid = Set.of(ends).size == ends.size
  wiring = parse(text) catch bad {
    expect not is_valid and bad.problem == :port_in_use
    return
  }

  expect is_valid and wiring.working.hosts == hosts
  expect wiring.working.channels == channels.sorted_by(channel => (channel.from, channel.port))
}

test "every start of a valid wiring may begin one" {
  text = each("", "\u{feff}") + each("", " \t", "#é") + "\r\nswitch é#é\r\n" + sample
  expect is_valid(text)
  for size in 0..=text.size { expect may_begin_with(text.bytes[..size]) }
}
