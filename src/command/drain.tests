// The command with `--drain`.
import server/scenarios { CommandResult, read_file, run_command }
import ../main { bad_input, with_tool }
import ./wirings { bundle, pair, pair_tables, ring, ring_tables, split_tables }

const all_drained = "routes: every working cable between switches is drained"

test "a drained cable counts once, and the one beside it takes its routes" with scenarios {
  with_tool(() => {
    stdout = """
      switch left
        ann port 1 lane 0
        bob port 5 lane 0
        cy port 5 lane 0
      switch right
        ann port 5 lane 0
        bob port 1 lane 0
        cy port 2 lane 0

      """

    result = run_command("--drain left:3 --drain right:3 --drain right:4", input: bundle)
    expect result.exit_code == 0 and result.stdout == stdout
    expect result.stderr.lines()[..3] == [
      "wiring: 2 switches, 3 hosts, 6 cables (0 failed)",
      "drained: 2 cables",
      "routes: the busiest channel carries 2, and the average is 2.0",
    ]
  })
}

test "a cable from a switch to itself can be drained, and counts" with scenarios {
  with_tool(() => {
    input = pair.replace("left:4 right:4 failed", "left:7 left:8")
    result = run_command("--drain left:08", input: input)
    expect result.exit_code == 0 and result.stdout == pair_tables
    expect result.stderr.contains("\ndrained: 1 cable\n")
  })
}

test "a ring with a drained cable fits in one lane" with scenarios {
  with_tool(() => {
    stdout = """
      switch a
        ann port 1 lane 0
        bob port 3 lane 0
        cy port 3 lane 0
        di port 3 lane 0
        ed port 3 lane 0
      switch b
        ann port 2 lane 0
        bob port 1 lane 0
        cy port 2 lane 0
        di port 2 lane 0
        ed port 2 lane 0
      switch c
        ann port 2 lane 0
        bob port 3 lane 0
        cy port 1 lane 0
        di port 2 lane 0
        ed port 2 lane 0
      switch d
        ann port 2 lane 0
        bob port 3 lane 0
        cy port 3 lane 0
        di port 1 lane 0
        ed port 2 lane 0
      switch e
        ann port 2 lane 0
        bob port 3 lane 0
        cy port 3 lane 0
        di port 3 lane 0
        ed port 1 lane 0

      """

    result = run_command("--lanes 1 --drain {each("b:3", "a:2")} ring")
    expect result.exit_code == 0 and result.stdout == stdout
    expect result.stderr.lines()[..3] == [
      "wiring: 5 switches, 5 hosts, 11 cables (1 failed)",
      "drained: 1 cable",
      "routes: the busiest channel carries 6, and the average is 5.0",
    ]
  })
}

test "going around a drained cable isn't a detour" with scenarios {
  with_tool(() => {
    stdout = """
      switch a
        ann port 1 lane 0
        bob port 2 lane 0
        cy port 2 lane 0
        di port 2 lane 0
        ed port 3 lane 0
      switch b
        ann port 3 lane 0
        bob port 1 lane 0
        cy port 2 lane 0
        di port 2 lane 0
        ed port 3 lane 0
      switch c
        ann port 3 lane 0
        bob port 3 lane 0
        cy port 1 lane 0
        di port 2 lane 0
        ed port 3 lane 0
      switch d
        ann port 3 lane 0
        bob port 3 lane 0
        cy port 3 lane 0
        di port 1 lane 0
        ed port 3 lane 0
      switch e
        ann port 2 lane 0
        bob port 2 lane 0
        cy port 2 lane 0
        di port 2 lane 0
        ed port 1 lane 0

      """

    result = run_command("ring --lanes 1 --detour --max-extra 0 --drain d:2")
    expect result.exit_code == 0 and result.stdout == stdout
    expect result.stderr.contains("\ndetours: none\n")
  })
}

test "draining a failed cable only adds its line to the report" with scenarios {
  with_tool(() => {
    stderr = run_command("ring").stderr.replace("\nroutes: ", "\ndrained: 0 cables\nroutes: ")
    expect run_command("ring --drain c:4")
      == CommandResult { exit_code: 0, stdout: ring_tables, stderr }

    result = run_command("split --drain c:3")
    expect result.exit_code == 0 and result.stdout == split_tables
    expect result.stderr.contains("group of hosts: cy\ndrained: 0 cables\nroutes: ")
  })
}

test "a drain can make the lanes run out, and detours keep off it too" with scenarios {
  with_tool(() => {
    (options, exit_code, line) = each(
      ("", 1, "these routes don't fit in 1 lane"),
      ("--detour --max-extra 0", 1, "the detours need --max-extra 1"),
      ("--detour", 0, "of 20 routes are longer than the shortest, by at most 1 cable (from"),
    )

    pulled = run_command("ring --lanes 1 {options}")
    stderr = pulled.stderr.replace("(1 failed)\n", "(0 failed)\ndrained: 1 cable\n")
    expect stderr.contains("\ndrained: 1 cable\nroutes: ") and stderr.contains(line)

    (command, input) = ("--lanes 1 --drain a:4 {options}", ring.replace("c:4 failed", "c:4"))
    expect run_command(command, input: input)
      == CommandResult { exit_code, stdout: pulled.stdout, stderr }
    expect run_command("{command} --out old", input: input) == CommandResult { exit_code, stderr }
    expect read_file("old") == if exit_code == 0 { pulled.stdout } else { "old tables" }
  })
}

test "a bad drain exits with 2, is quoted, and leaves the old tables" with scenarios {
  with_tool(() => {
    (value, reason) = each(
      ("left", "expected SWITCH:PORT, with a port from 0 to 4294967295"),
      ("ann:1", "there's no such switch"),
      ("-left:3", "there's no such switch"),
      ("left:1", "that port is empty, or holds a host's cable"),
      ("left:2", "that port is empty, or holds a host's cable"),
      ("right:9", "that port is empty, or holds a host's cable"),
    )

    command = "{each("", "--drain left:3")} --drain {value} {each("", "--out old")}"
    expect run_command(command, input: bundle + "host di left:2 failed\n")
      == bad_input("--drain \"{value}\": {reason}")
    expect read_file("old") == "old tables"
  })
}

test "drains that would part two hosts exit with 2, and leave the old tables" with scenarios {
  with_tool(() => {
    expect run_command("ring --drain a:2 --drain c:3 {each("", "--detour", "--out old")}")
      == bad_input("--drain \"a:2\": the drains would leave no route between ann and bob")
    expect read_file("old") == "old tables"
  })
}

test "a failed cable is no way around a drained one" with scenarios {
  with_tool(() => {
    expect run_command("--detour --drain right:3", input: pair)
      == bad_input("--drain \"right:3\": the drains would leave no route between ann and bob")
  })
}

test "the report says so if every cable between switches is drained" with scenarios {
  with_tool(() => {
    input = "switch a\nswitch b\nhost ann a:1\nhost bob a:2\ncable a:3 b:3\ncable a:4 b:4 failed\n"
    result = run_command("--drain b:3", input: input)
    expect result.exit_code == 0 and result.stderr.lines()[2] == all_drained
    expect result.stdout == "switch a\n  ann port 1 lane 0\n  bob port 2 lane 0\nswitch b\n"
  })
}

test "the line on routes is true whichever cables have failed or are drained" with scenarios {
  with_tool(() => {
    var input = "switch a\nswitch b\nhost ann a:1\n", options = Text(each("", "--detour"))
    var working = 0, left = 0
    for port in 2..2 + each(0..=2) {
      (works, is_drained) = (each(false, true), each(false, true))
      input.add("cable a:{port} b:{port} {if works { "" } else { "failed" }}\n")
      if is_drained { options.add(" --drain b:{port}") }
      working += Int(works)
      left += Int(works and not is_drained)
    }

    expected = if left > 0 {
      "routes: the busiest channel carries 0, and the average is 0.0"
    } else if working > 0 {
      all_drained
    } else {
      "routes: no working cable joins two switches"
    }

    expect run_command(options, input: input).stderr.contains("\n{expected}\n")
  })
}
