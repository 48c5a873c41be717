import ./fabric { Channel }

const sample = """
  # Three switches, of which c has been cut off.
  switch a
  switch b
  switch c
  host ann a:1
  host bob b:1  # a comment
  host cy c:1
  host di b:2 failed

  cable b:7 a:9
  cable a:3 b:8
  cable b:3 c:3 failed
  """

test "only the working cables become channels, in order of switch and port" {
  wiring = parse(sample)
  expect wiring.fabric.switches == ["a", "b", "c"]
  expect wiring.fabric.hosts.map(host => host.name) == ["ann", "bob", "cy"]
  expect wiring.fabric.channels == [
    Channel { from: 0, port: 3, to: 1 },
    Channel { from: 0, port: 9, to: 1 },
    Channel { from: 1, port: 7, to: 0 },
    Channel { from: 1, port: 8, to: 0 },
  ]

  expect wiring.fabric.first_channel == [0, 2, 4, 4]
  expect wiring.failed_cables == 2 and wiring.unplugged_hosts == ["di"]
  expect wiring.fabric.host_groups() == [[0, 1], [2]]
}

test "lines may end with CR LF" {
  expect parse(sample.replace("\n", "\r\n")).fabric.channels == parse(sample).fabric.channels
}

fn problem_with(line: [u8]) -> Problem? {
  _ = parse(concat(["switch a\nhost ann a:1 failed\n", line])) catch bad {
    expect bad.number == 3
    return bad.problem
  }

  none
}

test "each mistake is reported with its line" {
  expect problem_with([0xff]) == :not_utf8
  expect problem_with("router r") == :unknown_line
  expect problem_with("cable a:2 a:3 broken") == :unknown_line
  expect problem_with("switch a:b") == :bad_name
  expect problem_with("switch a\u{1b}") == :bad_name
  expect problem_with("switch ann") == :repeated_name
  expect problem_with("host a a:2") == :repeated_name
  expect problem_with(each("host bob a", "host bob a:", "host bob a:-1", "host bob a:4294967296"))
    == :bad_end

  expect problem_with("cable a:2 ann:1") == :unknown_switch
  expect problem_with("host bob a:1") == :port_in_use
  expect problem_with("cable a:2 a:2") == :port_in_use
  expect problem_with(each("cable a:63 a:63", "cable a:64 a:64")) == :port_in_use
  expect problem_with("cable a:2 a:65") is none
  expect problem_with("cable a:0 a:4294967295") is none
}

test "damaged input is read or refused, and never panics" (position: u16, new_byte: u8?) {
  var input = copy sample.bytes
  index = Int(position) % input.size
  if new_byte is some(byte) { input[index] = byte } else { input.truncate(index) }
  _ = parse(input) catch bad {
    expect 1 <= bad.number <= 13
    return
  }
}
