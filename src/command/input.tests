// Which wirings and options the command takes, and how it refuses the rest.
import server/scenarios { CommandResult, read_file, run_command, write_file }
import ../main { bad_input, with_tool }
import ./wirings { pair, ring }

fn cut_short(line: Int) -> CommandResult {
  bad_input("line {line}: the wiring is cut short, since it doesn't end with a line feed")
}

test "a wiring may have a byte-order mark, CR LF, any spacing and any port" with scenarios {
  with_tool(() => {
    switches = "\u{feff}switch a\r\nswitch b # the far one\r\n\r\n"
    write_file("w", "{switches}\thost zoë  a:01\r\nhost bob b:0\r\ncable a:4294967295 b:002\r\n")
    stdout = """
      switch a
        zoë port 1 lane 0
        bob port 4294967295 lane 0
      switch b
        zoë port 2 lane 0
        bob port 0 lane 0

      """

    result = run_command("w --packets 0")
    expect result.exit_code == 0 and result.stdout == stdout
    expect result.stderr.ends_with("simulation: no packets to send\n")
  })
}

test "bad input exits with 2" with scenarios {
  with_tool(() => {
    expect run_command("x") == bad_input("\"x\": no such file or folder")
    expect run_command("split {each("--lanes", "--flits", "--buffer")} 0").exit_code == 2
    expect run_command("split -o split") == bad_input("--out would overwrite the wiring")
    expect run_command("", input: "") == bad_input("the wiring has no hosts")
    expect run_command("", input: "switch a\nhost h b:1\n")
      == bad_input("line 2: no earlier line declares that switch")
    expect run_command("", input: "switch a\nswitch b\ncable a:1 b:1\n")
      == bad_input("the wiring has no hosts")
    expect run_command("", input: pair + "host cy right:4\n")
      == bad_input("line 7: that port already has a cable in it")
  })
}

test "a size that's out of range is told the true range" with scenarios {
  with_tool(() => {
    option = each("--buffer", "--flits")
    expect run_command("ring {option} {each(4294967296, -1)}")
      == bad_input("{option}: must be from 1 to 4294967295 (see --help)")
    expect run_command("ring {option} 0") == bad_input("{option}: must be at least 1 (see --help)")
  })
}

test "any limit that a refused number is told of is itself accepted" with scenarios {
  with_tool(() => {
    option = each("--lanes", "--max-extra", "--packets", "--flits", "--buffer", "--seed")
    refusal = run_command("--detour {option} {each(-1, 0, 257, 4294967296, Int.max_value())}")
    for limit in refusal.stderr.words().filter_map(word => word.to_int()) {
      expect run_command("--detour {option} {limit}") == bad_input("the wiring has no hosts")
    }
  })
}

test "a wiring that has lost its last `failed` is refused" with scenarios {
  with_tool(() => {
    expect run_command("", input: ring[..ring.size - 8]) == cut_short(19)

    write_file("w", ring.replace("\n", "\r\n").trim_suffix("ed\r\n"))
    expect run_command("w --detour") == cut_short(19)
  })
}

test "a wiring that's cut inside any line gets no tables, and no other complaint" with scenarios {
  with_tool(() => {
    whole = each(
      "switch a\nhost ann a:1\nhost bob a:22 failed\n",
      "\u{feff}switch a\r\nhost zoë a:1\r\n \r\n# end\r\n",
      "router r\nswitch a\n",
    )

    for size in 1..whole.size {
      input = whole.bytes[..size]
      if input.ends_with("\n") { continue }
      expect run_command("--out old", input: input) == cut_short(input.split('\n').count())
      expect read_file("old") == "old tables"
    }
  })
}
