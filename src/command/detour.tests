// The command with `--detour` and `--max-extra`.
import server/scenarios { CommandResult, read_file, run_command }
import ../main { with_tool }
import ./wirings { plain_ring, ring, ring_tables, split_tables }

test "if the routes fit, --detour only adds its line to the report" with scenarios {
  with_tool(() => {
    (options, stdout) =
      each(("ring --lanes 2 --compare", ring_tables), ("split --lanes 1", split_tables))
    usual = run_command(options)
    stderr = usual.stderr.replace("\nlanes: ", "\ndetours: none\nlanes: ")
    expect run_command("{options} --detour {each("", "--max-extra 0")}")
      == CommandResult { exit_code: 0, stdout, stderr }
  })
}

test "with detours the ring fits in one lane, and the report is about those routes" with scenarios {
  with_tool(() => {
    result = run_command("ring --lanes 1 --detour --compare")
    expect result.exit_code == 0
    expect result.stderr.lines()[1..] == [
      "routes: the busiest channel carries 4, and the average is 3.2",
      "detours: 2 of 20 routes are longer than the shortest, by at most 1 cable (from cy to ed)",
      "lanes: 1 of 1 used, with no cycle in any",
      "simulation: 160 of 160 packets arrived in 1,124 ticks, taking 30.1 on average",
      "without lanes: 160 of 160 packets arrived in 1,124 ticks, taking 30.1 on average",
    ]

    expect run_command("ring --lanes 1 --detour --seed 2 --out old").exit_code == 0
    expect read_file("old") == result.stdout
  })
}

test "a cluster with no routes has no detours" with scenarios {
  with_tool(() => {
    input = "switch a\nhost ann a:1 {each("", "failed")}\n"
    result = run_command("--detour --max-extra 0", input: input)
    expect result.exit_code == 0 and result.stderr.contains("\ndetours: none\n")
  })
}

test "each part of a split cluster gets its detours" with scenarios {
  with_tool(() => {
    oddities = """
      switch spare
      cable spare:1 a0:4
      cable a1:5 a1:6
      cable b0:4 b1:4
      host twin a2:4
      host dead b3:4 failed
      cable a3:4 b4:4 failed

      """

    input = plain_ring("a", 5) + plain_ring("b", 7) + oddities
    result = run_command("--lanes 1 --detour", input: input)
    expect result.exit_code == 0 and result.stderr.contains("warning: cut off")
    expect result.stderr.contains("of 72 routes are longer than the shortest, by at most 3 cables")
  })
}

test "detours past --max-extra exit with 1, and show the shortest routes' cycles" with scenarios {
  with_tool(() => {
    (input, needed) = each((Text(ring), 1), (plain_ring("s", 7), 3))
    shortage = run_command("--lanes 1", input: input).stderr.cut_text("try --detour").0
    expect shortage.contains("waits for")

    stderr = "{shortage}cluster-routes: the detours need --max-extra {needed}\n"
    for most in 0..needed {
      options = "--lanes 1 --detour --max-extra {most}"
      expect run_command(options, input: input) == CommandResult { exit_code: 1, stderr }
      expect run_command("{options} --out old", input: input).exit_code == 1
      expect read_file("old") == "old tables"
    }
  })
}

test "a --max-extra that's enough changes nothing" with scenarios {
  with_tool(() => {
    input = plain_ring("s", 7)
    usual = run_command("--lanes 1 --detour", input: input)
    expect usual.exit_code == 0
    expect usual.stderr.contains("of 42 routes are longer than the shortest, by at most 3 cables")
    most = each(3, 4, Int.max_value())
    expect run_command("--lanes 1 --detour --max-extra {most}", input: input) == usual
  })
}

test "--max-extra needs --detour, and a whole number from 0" with scenarios {
  with_tool(() => {
    result = run_command("ring --max-extra {each(0, 2)}")
    expect result.exit_code == 2 and result.stdout == ""
    expect result.stderr.contains("--max-extra needs --detour")
    expect run_command("ring --detour --max-extra {each("-1", "1.5", "x", "")}").exit_code == 2
  })
}
