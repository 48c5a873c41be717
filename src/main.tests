// These tests run the real main on a simulated machine.
import random
import sim
import server/scenarios {
  CommandResult, check_all_or_nothing, main_host, read_file, run_command, start_command, write_file,
}

const ring: Str = embed "../examples/ring.txt"

const split = """
  switch a
  switch b
  switch c
  host cy c:1
  host ann a:1
  host bob b:1
  host di b:2 failed
  cable a:3 b:4
  cable b:3 c:3 failed

  """

const split_tables = """
  switch a
    ann port 1 lane 0
    bob port 3 lane 0
  switch b
    ann port 4 lane 0
    bob port 1 lane 0
  switch c
    cy port 1 lane 0

  """

const ring_tables = """
  switch a
    ann port 1 lane 0
    bob port 2 lane 0
    cy port 2 lane 0
    di port 3 lane 0
    ed port 3 lane 0
  switch b
    ann port 3 lane 0
    bob port 1 lane 0
    cy port 2 lane 0
    di port 2 lane 0
    ed port 3 lane 1
  switch c
    ann port 3 lane 0
    bob port 3 lane 0
    cy port 1 lane 0
    di port 2 lane 0
    ed port 2 lane 1
  switch d
    ann port 2 lane 0
    bob port 3 lane 0
    cy port 3 lane 0
    di port 1 lane 0
    ed port 2 lane 0
  switch e
    ann port 2 lane 0
    bob port 2 lane 0
    cy port 3 lane 0
    di port 3 lane 0
    ed port 1 lane 0

  """

fn with_tool(scene: fn()) {
  scenarios.run(
    main,
    autostart: false,
    files: [("ring", ring), ("split", split), ("old", "old tables")],
    scene,
  )
}

test "hosts that the damage has cut off are named" with scenarios {
  with_tool(() => {
    result = run_command("split")
    expect result.exit_code == 0
    expect result.stderr.lines()[..3] == [
      "wiring: 3 switches, 4 hosts, 6 cables (2 failed)",
      "warning: no working cable to di",
      "warning: cut off from the largest group of hosts: cy",
    ]
  })
}

test "the tables are printed, or saved" with scenarios {
  with_tool(() => {
    expect run_command("", input: split).stdout == split_tables
    expect run_command("split --out old").stdout == ""
    expect read_file("old") == split_tables
    expect run_command("split --out missing/tables").exit_code == 3
  })
}

test "whatever fails, the saved tables are the old ones or the new ones" with scenarios {
  with_tool(() => check_all_or_nothing("split --out old"))
}

test "too few lanes exit with 1, show a cycle, and leave the old tables" with scenarios {
  with_tool(() => {
    stderr = """
      wiring: 5 switches, 5 hosts, 11 cables (1 failed)
      routes: the busiest channel carries 3, and the average is 3.0
      not enough lanes: the route from b to ed closes a cycle in every lane
      in lane 0:
        a:3->e waits for e:3->d on the route from a to di
        e:3->d waits for d:3->c on the route from e to cy
        d:3->c waits for c:3->b on the route from d to bob
        c:3->b waits for b:3->a on the route from c to ann
        b:3->a waits for a:3->e on the route from b to ed
      try --detour, which moves or lengthens routes until they fit
      cluster-routes: these routes don't fit in 1 lane

      """

    expect run_command("ring --lanes 1") == CommandResult { exit_code: 1, stderr }
    expect run_command("ring --lanes 1 --out old").exit_code == 1
    expect read_file("old") == "old tables"
    expect run_command("ring --lanes 2").exit_code == 0
  })
}

test "the ring's packets all arrive, where without lanes they'd freeze" with scenarios {
  with_tool(() => {
    result = run_command("ring --compare")
    expect result.exit_code == 0
    expect result.stderr.lines()[2..] == [
      "lanes: 2 of 8 used, with no cycle in any",
      "simulation: 160 of 160 packets arrived in 1,067 ticks, taking 30.4 on average",
      "without lanes: FROZE after 39 ticks, when 4 of 160 packets arrived",
      "  waiting in a circle: a:3->e, e:3->d, d:3->c, c:3->b, b:3->a",
    ]
  })
}

// The first flit crosses 2 cables, and the rest follow one a tick, or half as fast with room for
// one.
test "the simulation has the packets, buffers and seed that were asked for" with scenarios {
  with_tool(() => {
    (flits, (buffer, ticks_per_flit)) = (each(1, 7), each((1, 2), (3, 1)))
    latency = 2 + (flits - 1) * ticks_per_flit
    options = "--packets 1 --flits {flits} --buffer {buffer}"
    result = run_command(options, input: "switch a\nhost ann a:1\nhost bob a:2\n")
    expect result.stderr.lines().last()
      == "simulation: 2 of 2 packets arrived in {latency + 1} ticks, taking {latency}.0 on average"

    (usual, seeded) = (run_command("ring"), run_command("ring --seed 2"))
    expect seeded.stdout == usual.stdout and seeded.stderr != usual.stderr
  })
}

test "a cluster may have nothing to send" with scenarios {
  with_tool(() => {
    for result in [
      run_command("ring --packets 0"),
      run_command("", input: "switch a\nhost ann a:1\n"),
      run_command("", input: "switch a\nhost ann a:1 failed\n"),
    ] {
      expect result.exit_code == 0 and result.stderr.ends_with("simulation: no packets to send\n")
    }
  })
}

fn bad_input(message: Str) -> CommandResult {
  CommandResult { exit_code: 2, stderr: "cluster-routes: {message}\n" }
}

test "bad input exits with 2" with scenarios {
  with_tool(() => {
    expect run_command("x") == bad_input("\"x\": no such file or folder")
    expect run_command("split {each("--lanes", "--flits", "--buffer")} 0").exit_code == 2
    expect run_command("split -o split") == bad_input("--out would overwrite the wiring")
    expect run_command("", input: "") == bad_input("the wiring has no hosts")
    expect run_command("", input: "switch a\nhost h b:1\n")
      == bad_input("line 2: no earlier line declares that switch")
  })
}

test "a size that's out of range is told the true range" with scenarios {
  with_tool(() => {
    option = each("--buffer", "--flits")
    expect run_command("ring {option} {each(4294967296, -1)}")
      == bad_input("{option}: must be from 1 to 4294967295 (see --help)")
    expect run_command("ring {option} 0") == bad_input("{option}: must be at least 1 (see --help)")
  })
}

test "any limit that a refused number is told of is itself accepted" with scenarios {
  with_tool(() => {
    option = each("--lanes", "--max-extra", "--packets", "--flits", "--buffer", "--seed")
    refusal = run_command("--detour {option} {each(-1, 0, 257, 4294967296, Int.max_value())}")
    for limit in refusal.stderr.words().filter_map(word => word.to_int()) {
      expect run_command("--detour {option} {limit}") == bad_input("the wiring has no hosts")
    }
  })
}

fn cut_short(line: Int) -> CommandResult {
  bad_input("line {line}: the wiring is cut short, since it doesn't end with a line feed")
}

test "a wiring that has lost its last `failed` is refused" with scenarios {
  with_tool(() => {
    expect run_command("", input: ring[..ring.size - 8]) == cut_short(19)

    write_file("w", ring.replace("\n", "\r\n").trim_suffix("ed\r\n"))
    expect run_command("w --detour") == cut_short(19)
  })
}

test "a wiring that's cut inside any line gets no tables, and no other complaint" with scenarios {
  with_tool(() => {
    whole = each(
      "switch a\nhost ann a:1\nhost bob a:22 failed\n",
      "\u{feff}switch a\r\nhost zoë a:1\r\n \r\n# end\r\n",
      "router r\nswitch a\n",
    )

    for size in 1..whole.size {
      input = whole.bytes[..size]
      if input.ends_with("\n") { continue }
      expect run_command("--out old", input: input) == cut_short(input.split('\n').count())
      expect read_file("old") == "old tables"
    }
  })
}

test "the report is the same wherever the tables go" with scenarios {
  with_tool(() => {
    printed = run_command("ring --compare")
    expect run_command("ring --compare --out old") == CommandResult { ..printed, stdout: "" }
    expect read_file("old") == printed.stdout
    expect run_command("ring --compare --out missing/tables").stderr.starts_with(printed.stderr)
  })
}

// Each switch has a host, and each name begins with `prefix`.
fn plain_ring(prefix: Str, size: Size) -> Text {
  var text = ""
  for i in 0..size { text.add("switch {prefix}{i}\n") }
  for i in 0..size { text.add("host {prefix}h{i} {prefix}{i}:1\n") }
  for i in 0..size { text.add("cable {prefix}{i}:2 {prefix}{(i + 1) % size}:3\n") }
  text
}

test "if the routes fit, --detour only adds its line to the report" with scenarios {
  with_tool(() => {
    (options, stdout) =
      each(("ring --lanes 2 --compare", ring_tables), ("split --lanes 1", split_tables))
    usual = run_command(options)
    stderr = usual.stderr.replace("\nlanes: ", "\ndetours: none\nlanes: ")
    expect run_command("{options} --detour {each("", "--max-extra 0")}")
      == CommandResult { exit_code: 0, stdout, stderr }
  })
}

test "with detours the ring fits in one lane, and the report is about those routes" with scenarios {
  with_tool(() => {
    result = run_command("ring --lanes 1 --detour --compare")
    expect result.exit_code == 0
    expect result.stderr.lines()[1..] == [
      "routes: the busiest channel carries 4, and the average is 3.2",
      "detours: 2 of 20 routes are longer than the shortest, by at most 1 cable (from cy to ed)",
      "lanes: 1 of 1 used, with no cycle in any",
      "simulation: 160 of 160 packets arrived in 1,124 ticks, taking 30.1 on average",
      "without lanes: 160 of 160 packets arrived in 1,124 ticks, taking 30.1 on average",
    ]

    expect run_command("ring --lanes 1 --detour --seed 2 --out old").exit_code == 0
    expect read_file("old") == result.stdout
  })
}

test "a cluster with no routes has no detours" with scenarios {
  with_tool(() => {
    input = "switch a\nhost ann a:1 {each("", "failed")}\n"
    result = run_command("--detour --max-extra 0", input: input)
    expect result.exit_code == 0 and result.stderr.contains("\ndetours: none\n")
  })
}

test "each part of a split cluster gets its detours" with scenarios {
  with_tool(() => {
    oddities = """
      switch spare
      cable spare:1 a0:4
      cable a1:5 a1:6
      cable b0:4 b1:4
      host twin a2:4
      host dead b3:4 failed
      cable a3:4 b4:4 failed

      """

    input = plain_ring("a", 5) + plain_ring("b", 7) + oddities
    result = run_command("--lanes 1 --detour", input: input)
    expect result.exit_code == 0 and result.stderr.contains("warning: cut off")
    expect result.stderr.contains("of 72 routes are longer than the shortest, by at most 3 cables")
  })
}

test "detours past --max-extra exit with 1, and show the shortest routes' cycles" with scenarios {
  with_tool(() => {
    (input, needed) = each((Text(ring), 1), (plain_ring("s", 7), 3))
    shortage = run_command("--lanes 1", input: input).stderr.cut_text("try --detour").0
    expect shortage.contains("waits for")

    stderr = "{shortage}cluster-routes: the detours need --max-extra {needed}\n"
    for most in 0..needed {
      options = "--lanes 1 --detour --max-extra {most}"
      expect run_command(options, input: input) == CommandResult { exit_code: 1, stderr }
      expect run_command("{options} --out old", input: input).exit_code == 1
      expect read_file("old") == "old tables"
    }
  })
}

test "a --max-extra that's enough changes nothing" with scenarios {
  with_tool(() => {
    input = plain_ring("s", 7)
    usual = run_command("--lanes 1 --detour", input: input)
    expect usual.exit_code == 0
    expect usual.stderr.contains("of 42 routes are longer than the shortest, by at most 3 cables")
    most = each(3, 4, Int.max_value())
    expect run_command("--lanes 1 --detour --max-extra {most}", input: input) == usual
  })
}

test "--max-extra needs --detour, and a whole number from 0" with scenarios {
  with_tool(() => {
    result = run_command("ring --max-extra {each(0, 2)}")
    expect result.exit_code == 2 and result.stdout == ""
    expect result.stderr.contains("--max-extra needs --detour")
    expect run_command("ring --detour --max-extra {each("-1", "1.5", "x", "")}").exit_code == 2
  })
}

const bundle = """
  switch left
  switch right
  host ann left:1
  host bob right:1
  host cy right:2
  cable left:3 right:3
  cable left:4 right:4
  cable left:5 right:5

  """

test "a drained cable counts once, and the one beside it takes its routes" with scenarios {
  with_tool(() => {
    stdout = """
      switch left
        ann port 1 lane 0
        bob port 5 lane 0
        cy port 5 lane 0
      switch right
        ann port 5 lane 0
        bob port 1 lane 0
        cy port 2 lane 0

      """

    result = run_command("--drain left:3 --drain right:3 --drain right:4", input: bundle)
    expect result.exit_code == 0 and result.stdout == stdout
    expect result.stderr.lines()[..3] == [
      "wiring: 2 switches, 3 hosts, 6 cables (0 failed)",
      "drained: 2 cables",
      "routes: the busiest channel carries 2, and the average is 2.0",
    ]
  })
}

test "a ring with a drained cable fits in one lane" with scenarios {
  with_tool(() => {
    stdout = """
      switch a
        ann port 1 lane 0
        bob port 3 lane 0
        cy port 3 lane 0
        di port 3 lane 0
        ed port 3 lane 0
      switch b
        ann port 2 lane 0
        bob port 1 lane 0
        cy port 2 lane 0
        di port 2 lane 0
        ed port 2 lane 0
      switch c
        ann port 2 lane 0
        bob port 3 lane 0
        cy port 1 lane 0
        di port 2 lane 0
        ed port 2 lane 0
      switch d
        ann port 2 lane 0
        bob port 3 lane 0
        cy port 3 lane 0
        di port 1 lane 0
        ed port 2 lane 0
      switch e
        ann port 2 lane 0
        bob port 3 lane 0
        cy port 3 lane 0
        di port 3 lane 0
        ed port 1 lane 0

      """

    result = run_command("--lanes 1 --drain {each("b:3", "a:2")} ring")
    expect result.exit_code == 0 and result.stdout == stdout
    expect result.stderr.lines()[..3] == [
      "wiring: 5 switches, 5 hosts, 11 cables (1 failed)",
      "drained: 1 cable",
      "routes: the busiest channel carries 6, and the average is 5.0",
    ]
  })
}

test "going around a drained cable isn't a detour" with scenarios {
  with_tool(() => {
    stdout = """
      switch a
        ann port 1 lane 0
        bob port 2 lane 0
        cy port 2 lane 0
        di port 2 lane 0
        ed port 3 lane 0
      switch b
        ann port 3 lane 0
        bob port 1 lane 0
        cy port 2 lane 0
        di port 2 lane 0
        ed port 3 lane 0
      switch c
        ann port 3 lane 0
        bob port 3 lane 0
        cy port 1 lane 0
        di port 2 lane 0
        ed port 3 lane 0
      switch d
        ann port 3 lane 0
        bob port 3 lane 0
        cy port 3 lane 0
        di port 1 lane 0
        ed port 3 lane 0
      switch e
        ann port 2 lane 0
        bob port 2 lane 0
        cy port 2 lane 0
        di port 2 lane 0
        ed port 1 lane 0

      """

    result = run_command("ring --lanes 1 --detour --max-extra 0 --drain d:2")
    expect result.exit_code == 0 and result.stdout == stdout
    expect result.stderr.contains("\ndetours: none\n")
  })
}

test "draining a failed cable only adds its line to the report" with scenarios {
  with_tool(() => {
    stderr = run_command("ring").stderr.replace("\nroutes: ", "\ndrained: 0 cables\nroutes: ")
    expect run_command("ring --drain c:4")
      == CommandResult { exit_code: 0, stdout: ring_tables, stderr }

    result = run_command("split --drain c:3")
    expect result.exit_code == 0 and result.stdout == split_tables
    expect result.stderr.contains("group of hosts: cy\ndrained: 0 cables\nroutes: ")
  })
}

test "a drain can make the lanes run out, and detours keep off it too" with scenarios {
  with_tool(() => {
    (options, exit_code, line) = each(
      ("", 1, "these routes don't fit in 1 lane"),
      ("--detour --max-extra 0", 1, "the detours need --max-extra 1"),
      ("--detour", 0, "of 20 routes are longer than the shortest, by at most 1 cable (from"),
    )

    pulled = run_command("ring --lanes 1 {options}")
    stderr = pulled.stderr.replace("(1 failed)\n", "(0 failed)\ndrained: 1 cable\n")
    expect stderr.contains("\ndrained: 1 cable\nroutes: ") and stderr.contains(line)

    (command, input) = ("--lanes 1 --drain a:4 {options}", ring.replace("c:4 failed", "c:4"))
    expect run_command(command, input: input)
      == CommandResult { exit_code, stdout: pulled.stdout, stderr }
    expect run_command("{command} --out old", input: input) == CommandResult { exit_code, stderr }
    expect read_file("old") == if exit_code == 0 { pulled.stdout } else { "old tables" }
  })
}

test "a bad drain exits with 2, is quoted, and leaves the old tables" with scenarios {
  with_tool(() => {
    (value, reason) = each(
      ("left", "expected SWITCH:PORT, with a port from 0 to 4294967295"),
      ("ann:1", "there's no such switch"),
      ("-left:3", "there's no such switch"),
      ("left:1", "that port is empty, or holds a host's cable"),
      ("left:2", "that port is empty, or holds a host's cable"),
      ("right:9", "that port is empty, or holds a host's cable"),
    )

    command = "{each("", "--drain left:3")} --drain {value} {each("", "--out old")}"
    expect run_command(command, input: bundle + "host di left:2 failed\n")
      == bad_input("--drain \"{value}\": {reason}")
    expect read_file("old") == "old tables"
  })
}

test "drains that would part two hosts exit with 2, and leave the old tables" with scenarios {
  with_tool(() => {
    expect run_command("ring --drain a:2 --drain c:3 {each("", "--detour", "--out old")}")
      == bad_input("--drain \"a:2\": the drains would leave no route between ann and bob")
    expect read_file("old") == "old tables"
  })
}

const all_drained = "routes: every working cable between switches is drained"

test "the report says so if every cable between switches is drained" with scenarios {
  with_tool(() => {
    input = "switch a\nswitch b\nhost ann a:1\nhost bob a:2\ncable a:3 b:3\ncable a:4 b:4 failed\n"
    result = run_command("--drain b:3", input: input)
    expect result.exit_code == 0 and result.stderr.lines()[2] == all_drained
    expect result.stdout == "switch a\n  ann port 1 lane 0\n  bob port 2 lane 0\nswitch b\n"
  })
}

test "the line on routes is true whichever cables have failed or are drained" with scenarios {
  with_tool(() => {
    var input = "switch a\nswitch b\nhost ann a:1\n", options = Text(each("", "--detour"))
    var working = 0, left = 0
    for port in 2..2 + each(0..=2) {
      (works, is_drained) = (each(false, true), each(false, true))
      input.add("cable a:{port} b:{port} {if works { "" } else { "failed" }}\n")
      if is_drained { options.add(" --drain b:{port}") }
      working += Int(works)
      left += Int(works and not is_drained)
    }

    expected = if left > 0 {
      "routes: the busiest channel carries 0, and the average is 0.0"
    } else if working > 0 {
      all_drained
    } else {
      "routes: no working cable joins two switches"
    }

    expect run_command(options, input: input).stderr.contains("\n{expected}\n")
  })
}

fn write_failed(message: Str) -> CommandResult {
  CommandResult { exit_code: 3, stderr: "cluster-routes: couldn't write the tables: {message}\n" }
}

fn gave_way() -> CommandResult {
  write_failed("another run is using that file, so try again later")
}

// Runs the ring, and calls `meanwhile` while the run waits for it. Returns the exit code.
fn run_slowly(options: Str, meanwhile: fn()) -> Int? {
  slow = start_command(options)
  expect slow.wait_for_exit(1s) is none
  meanwhile()
  slow.type_text(ring)
  slow.close_input()
  slow.wait_for_exit(1m)
}

test "an older run can't undo a drain, which has to be tried again" with scenarios {
  with_tool(() => {
    drain = "ring --drain b:3 --out old"
    exit_code = run_slowly("--out old", () => {
      expect run_command(drain) == gave_way()
      expect read_file("old") == "old tables"
    })

    expect exit_code == 0 and read_file("old") == ring_tables
    expect run_command(drain).exit_code == 0
    expect read_file("old") == run_command("ring --drain b:3").stdout
  })
}

test "wherever a run is held up, it never replaces the tables of a newer wiring" with scenarios {
  with_tool(() => {
    (out, operation) = (each("old", "new"), each(1..=80))
    command = "ring --packets 1 --out {out}"
    (older, newer) = sim.pause_at_file_operation(
      operation,
      1m,
      () => run_command(command),
      _ => {
        write_file("ring", ring.replace("bob", "ben"))
        run_command(command)
      },
    )

    if operation == 80 { expect newer is none }  // So no operation was left out.
    expect older.exit_code == 0
    if newer is some(result) and result != gave_way() {
      expect result.exit_code == 0 and read_file(out) == ring_tables.replace("bob", "ben")
    }
  })
}

fn would_overwrite() -> CommandResult { bad_input("--out would overwrite the wiring") }

test "--out doesn't replace a wiring whose comments were stripped in a pipe" with scenarios {
  with_tool(() => {
    input = "switch left\nswitch right\nhost ann left:1\nhost bob right:1\ncable left:3 right:3\n"
    write_file("w", "# Our cluster.\n{input}")
    expect run_command("--out w", input: input) == would_overwrite()
    expect read_file("w") == "# Our cluster.\n{input}"
    expect run_command("w") == run_command("", input: input)
  })
}

// Mostly lines of a wiring, so that it's often valid. The comments can put any of them far down.
fn random_file(seed: Int) -> Text {
  var rng = random.new(seed), lines = List<Text>()
  strays: List<Text> = ["  host port 1 lane 0", "switch a", "x".repeat(9000), " ".repeat(9000)]
  for line in ["switch a", " switch é", "cable a:2 é:2", "host ann a:1 failed", "host zoë é:1"] {
    if rng.chance(0.2) { lines.push("#".repeat(rng.between(4000, 4100))) }
    if rng.chance(0.85) { lines.push(line) }
    if rng.chance(0.1) { lines.push(strays[rng.below(strays.size)]) }
  }

  "\u{feff}".repeat(rng.below(2)) + lines.join(if rng.chance(0.5) { "\n" } else { "\r\n" })
}

test "--out is refused just when the command would take it as a wiring" (seed: Int) with scenarios {
  with_tool(() => {
    text = random_file(seed)
    is_valid = run_command("", input: "{text}\n").exit_code == 0
    for contents in ["{text}", "{text}\n"] {
      write_file("w", contents)
      result = run_command("split --packets 0 --out w")
      if is_valid {
        expect result == would_overwrite() and read_file("w") == contents
      } else {
        expect result.exit_code == 0 and read_file("w") == split_tables
      }
    }
  })
}

test "a wiring that's put at --out before the tables are drafted is kept too" with scenarios {
  with_tool(() => {
    operation = each(1..=80)
    (result, was_put) = sim.pause_at_file_operation(
      operation,
      1m,
      () => run_command("split --out old"),
      _ => {
        is_drafted =
          main_host().edit_disk(disk => disk.files.any((_, text) => text == split_tables.bytes))
        if not is_drafted { write_file("old", ring) }
        not is_drafted
      },
    )

    if operation == 1 { expect was_put == true }
    if operation == 80 { expect was_put is none }  // So no operation was left out.
    if was_put != true { return }
    expect result.exit_code == 2 and result.stderr.ends_with(would_overwrite().stderr)
    expect read_file("old") == ring
  })
}

test "old tables are replaced, even if their names are a wiring's words" with scenarios {
  with_tool(() => {
    input = each(
      "switch a\nswitch mid\nswitch b\nhost host a:1\nhost cable b:1\ncable a:2 mid:1\ncable mid:2 b:2\n",
      "switch host\nhost switch host:1\n",
      "switch a\nhost ann a:1 failed\n",
    )

    expect run_command("--out new", input: input).exit_code == 0
    expect run_command("split --out new").exit_code == 0 and read_file("new") == split_tables
  })
}
