// The command with `--out`: it saves all or nothing, runs take turns, and a wiring is kept.
import random
import sim
import server/scenarios {
  CommandResult, check_all_or_nothing, main_host, read_file, run_command, start_command, write_file,
}
import ../main { bad_input, with_tool }
import ./wirings { pair, ring, ring_tables, split, split_tables }

fn write_failed(message: Str) -> CommandResult {
  CommandResult { exit_code: 3, stderr: "cluster-routes: couldn't write the tables: {message}\n" }
}

fn gave_way() -> CommandResult {
  write_failed("another run is using that file, so try again later")
}

fn would_overwrite() -> CommandResult { bad_input("--out would overwrite the wiring") }

// Runs the ring, and calls `meanwhile` while the run waits for it. Returns the exit code.
fn run_slowly(options: Str, meanwhile: fn()) -> Int? {
  slow = start_command(options)
  expect slow.wait_for_exit(1s) is none
  meanwhile()
  slow.type_text(ring)
  slow.close_input()
  slow.wait_for_exit(1m)
}

// Mostly lines of a wiring, so that it's often valid. The comments can put any of them far down.
fn random_file(seed: Int) -> Text {
  var rng = random.new(seed), lines = List<Text>()
  strays: List<Text> = ["  host port 1 lane 0", "switch a", "x".repeat(9000), " ".repeat(9000)]
  for line in ["switch a", " switch é", "cable a:2 é:2", "host ann a:1 failed", "host zoë é:1"] {
    if rng.chance(0.2) { lines.push("#".repeat(rng.between(4000, 4100))) }
    if rng.chance(0.85) { lines.push(line) }
    if rng.chance(0.1) { lines.push(strays[rng.below(strays.size)]) }
  }

  "\u{feff}".repeat(rng.below(2)) + lines.join(if rng.chance(0.5) { "\n" } else { "\r\n" })
}

test "the tables are printed, or saved" with scenarios {
  with_tool(() => {
    expect run_command("", input: split).stdout == split_tables
    expect run_command("split --out old").stdout == ""
    expect read_file("old") == split_tables
    expect run_command("split --out missing/tables").exit_code == 3
  })
}

test "tables that can't be written exit with 3, and aren't printed instead" with scenarios {
  with_tool(() => {
    result = run_command("--out missing/tables", input: pair)
    expect result.exit_code == 3 and result.stdout == ""
    expect result.stderr.contains("couldn't write the tables")
  })
}

test "whatever fails, the saved tables are the old ones or the new ones" with scenarios {
  with_tool(() => check_all_or_nothing("split --out old"))
}

test "the report is the same wherever the tables go" with scenarios {
  with_tool(() => {
    printed = run_command("ring --compare")
    expect run_command("ring --compare --out old") == CommandResult { ..printed, stdout: "" }
    expect read_file("old") == printed.stdout
    expect run_command("ring --compare --out missing/tables").stderr.starts_with(printed.stderr)
  })
}

test "an older run can't undo a drain, which has to be tried again" with scenarios {
  with_tool(() => {
    drain = "ring --drain b:3 --out old"
    exit_code = run_slowly("--out old", () => {
      expect run_command(drain) == gave_way()
      expect read_file("old") == "old tables"
    })

    expect exit_code == 0 and read_file("old") == ring_tables
    expect run_command(drain).exit_code == 0
    expect read_file("old") == run_command("ring --drain b:3").stdout
  })
}

test "wherever a run is held up, it never replaces the tables of a newer wiring" with scenarios {
  with_tool(() => {
    (out, operation) = (each("old", "new"), each(1..=80))
    command = "ring --packets 1 --out {out}"
    (older, newer) = sim.pause_at_file_operation(
      operation,
      1m,
      () => run_command(command),
      _ => {
        write_file("ring", ring.replace("bob", "ben"))
        run_command(command)
      },
    )

    if operation == 80 { expect newer is none }  // So no operation was left out.
    expect older.exit_code == 0
    if newer is some(result) and result != gave_way() {
      expect result.exit_code == 0 and read_file(out) == ring_tables.replace("bob", "ben")
    }
  })
}

test "--out doesn't replace a wiring whose comments were stripped in a pipe" with scenarios {
  with_tool(() => {
    input = "switch left\nswitch right\nhost ann left:1\nhost bob right:1\ncable left:3 right:3\n"
    write_file("w", "# Our cluster.\n{input}")
    expect run_command("--out w", input: input) == would_overwrite()
    expect read_file("w") == "# Our cluster.\n{input}"
    expect run_command("w") == run_command("", input: input)
  })
}

test "--out is refused just when the command would take it as a wiring" (seed: Int) with scenarios {
  with_tool(() => {
    text = random_file(seed)
    is_valid = run_command("", input: "{text}\n").exit_code == 0
    for contents in ["{text}", "{text}\n"] {
      write_file("w", contents)
      result = run_command("split --packets 0 --out w")
      if is_valid {
        expect result == would_overwrite() and read_file("w") == contents
      } else {
        expect result.exit_code == 0 and read_file("w") == split_tables
      }
    }
  })
}

test "a wiring that's put at --out before the tables are drafted is kept too" with scenarios {
  with_tool(() => {
    operation = each(1..=80)
    (result, was_put) = sim.pause_at_file_operation(
      operation,
      1m,
      () => run_command("split --out old"),
      _ => {
        is_drafted =
          main_host().edit_disk(disk => disk.files.any((_, text) => text == split_tables.bytes))
        if not is_drafted { write_file("old", ring) }
        not is_drafted
      },
    )

    if operation == 1 { expect was_put == true }
    if operation == 80 { expect was_put is none }  // So no operation was left out.
    if was_put != true { return }
    expect result.exit_code == 2 and result.stderr.ends_with(would_overwrite().stderr)
    expect read_file("old") == ring
  })
}

test "old tables are replaced, even if their names are a wiring's words" with scenarios {
  with_tool(() => {
    input = each(
      "switch a\nswitch mid\nswitch b\nhost host a:1\nhost cable b:1\ncable a:2 mid:1\ncable mid:2 b:2\n",
      "switch host\nhost switch host:1\n",
      "switch a\nhost ann a:1 failed\n",
    )

    expect run_command("--out new", input: input).exit_code == 0
    expect run_command("split --out new").exit_code == 0 and read_file("new") == split_tables
  })
}
