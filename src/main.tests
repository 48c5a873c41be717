// Runs the real main on a simulated machine. The tests of its main job are here, and those of bad
// input, `--detour`, `--drain` and `--out` each have a file in command/.
import server/scenarios { CommandResult, read_file, run_command }
import ./command/wirings { ring, ring_tables, split }

pub fn with_tool(scene: fn()) {
  scenarios.run(
    main,
    autostart: false,
    files: [("ring", ring), ("split", split), ("old", "old tables")],
    scene,
  )
}

pub fn bad_input(message: Str) -> CommandResult {
  CommandResult { exit_code: 2, stderr: "cluster-routes: {message}\n" }
}

test "hosts that the damage has cut off are named" with scenarios {
  with_tool(() => {
    result = run_command("split")
    expect result.exit_code == 0
    expect result.stderr.lines()[..3] == [
      "wiring: 3 switches, 4 hosts, 6 cables (2 failed)",
      "warning: no working cable to di",
      "warning: cut off from the largest group of hosts: cy",
    ]
  })
}

test "a split cluster gets tables, with lanes only where there are hosts" with scenarios {
  with_tool(() => {
    input = """
      switch a
      switch b
      switch c
      switch spare
      host ann a:1
      host bob b:1
      host cy c:1
      host di b:2 failed
      cable a:3 b:4
      cable b:3 c:3 failed
      cable c:2 spare:7

      """

    stdout = """
      switch a
        ann port 1 lane 0
        bob port 3 lane 0
      switch b
        ann port 4 lane 0
        bob port 1 lane 0
      switch c
        cy port 1 lane 0
      switch spare
        cy port 7

      """

    result = run_command("", input: input)
    expect result.exit_code == 0 and result.stdout == stdout
    expect result.stderr.contains("warning: cut off from the largest group of hosts: cy")
  })
}

test "too few lanes exit with 1, show a cycle, and leave the old tables" with scenarios {
  with_tool(() => {
    stderr = """
      wiring: 5 switches, 5 hosts, 11 cables (1 failed)
      routes: the busiest channel carries 3, and the average is 3.0
      not enough lanes: the route from b to ed closes a cycle in every lane
      in lane 0:
        a:3->e waits for e:3->d on the route from a to di
        e:3->d waits for d:3->c on the route from e to cy
        d:3->c waits for c:3->b on the route from d to bob
        c:3->b waits for b:3->a on the route from c to ann
        b:3->a waits for a:3->e on the route from b to ed
      try --detour, which moves or lengthens routes until they fit
      cluster-routes: these routes don't fit in 1 lane

      """

    expect run_command("ring --lanes 1") == CommandResult { exit_code: 1, stderr }
    expect run_command("ring --lanes 1 --out old").exit_code == 1
    expect read_file("old") == "old tables"
    expect run_command("ring --lanes 2").exit_code == 0
  })
}

test "the ring's packets all arrive, where without lanes they'd freeze" with scenarios {
  with_tool(() => {
    result = run_command("ring --compare")
    expect result.exit_code == 0 and result.stdout == ring_tables
    expect result.stderr.lines()[2..] == [
      "lanes: 2 of 8 used, with no cycle in any",
      "simulation: 160 of 160 packets arrived in 1,067 ticks, taking 30.4 on average",
      "without lanes: FROZE after 39 ticks, when 4 of 160 packets arrived",
      "  waiting in a circle: a:3->e, e:3->d, d:3->c, c:3->b, b:3->a",
    ]
  })
}

// The first flit crosses 2 cables, and the rest follow one a tick, or half as fast with room for
// one.
test "the simulation has the packets, buffers and seed that were asked for" with scenarios {
  with_tool(() => {
    (flits, (buffer, ticks_per_flit)) = (each(1, 7), each((1, 2), (3, 1)))
    latency = 2 + (flits - 1) * ticks_per_flit
    options = "--packets 1 --flits {flits} --buffer {buffer}"
    result = run_command(options, input: "switch a\nhost ann a:1\nhost bob a:2\n")
    expect result.stderr.lines().last()
      == "simulation: 2 of 2 packets arrived in {latency + 1} ticks, taking {latency}.0 on average"

    (usual, seeded) = (run_command("ring"), run_command("ring --seed 2"))
    expect seeded.stdout == usual.stdout and seeded.stderr != usual.stderr
  })
}

test "a cluster may have nothing to send" with scenarios {
  with_tool(() => {
    for result in [
      run_command("ring --packets 0"),
      run_command("", input: "switch a\nhost ann a:1\n"),
      run_command("", input: "switch a\nhost ann a:1 failed\n"),
    ] {
      expect result.exit_code == 0 and result.stderr.ends_with("simulation: no packets to send\n")
    }
  })
}
