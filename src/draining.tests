const sample = """
  switch a
  switch b
  switch c
  switch spare
  host ann a:1
  host bob b:1
  host cy c:1
  host di spare:1 failed
  cable a:2 b:3
  cable b:4 a:4
  cable b:2 c:3
  cable c:2 a:3
  cable a:5 c:5 failed
  cable c:6 c:4294967295
  cable a:0 spare:0

  """

fn drained(values: List<Text>) -> Fabric { drain(wiring.parse(sample), values).in_use.value }

// The sample as it would be if these cables had failed.
fn without(cables: List<Text>) -> Fabric {
  var text = Text(sample)
  for cable in cables { text = text.replace("cable {cable}", "cable {cable} failed") }
  wiring.parse(text).working.value
}

test "either end drains both directions of a cable, and not the one beside it" {
  expect drained([each("a:2", "b:3", "a:002")]) == without(["a:2 b:3"])
  expect drained(["a:2", "b:3", "a:2"]) == without(["a:2 b:3"])
  expect drained(["a:2", "a:4"]) == without(["a:2 b:3", "b:4 a:4"])
  expect drained([each("c:6", "c:4294967295")]) == without(["c:6 c:4294967295"])
}

test "draining a failed cable changes nothing" {
  expect drained([each("a:5", "c:5")]) == without([])
}

fn problem_with(value: Str) -> Problem? {
  _ = drained(["a:2", value, "a:5"]) catch BadDrain(bad) {
    expect bad.value == value
    return bad.problem
  }

  none
}

test "a value that names no cable between switches is refused" {
  expect problem_with(each("", "a", "a:", "a:x", "a:+2", "a:2 ", "a:2:3", "a:4294967298"))
    == :bad_end

  expect problem_with(each(":2", "z:2", "A:2", "ann:1")) == :unknown_switch
  expect problem_with(each("a:9", "b:5", "a:1", "spare:1")) == :no_cable
}

test "drains that would part two hosts are refused, with one that's between them" {
  expect drained(["a:0", "a:2", "c:6", "c:3", "c:2"]) fails BadDrain {
    value: "c:2",
    problem: :parts_hosts("ann", "cy"),
  }

  expect drained(["spare:0", "b:2", "a:2", "a:4"]) fails BadDrain {
    value: "a:2",
    problem: :parts_hosts("ann", "bob"),
  }
}

test "a switch with no working host may be cut off" {
  expect drained(["spare:0"]) == without(["a:0 spare:0"])
}

test "a cluster that's already split may be drained, but not split further" {
  apart = "switch x\nswitch y\nhost xi x:1\nhost yo y:1\ncable x:2 y:2\ncable x:3 y:3\n"
  cluster = wiring.parse(sample + apart)
  expect drain(cluster, ["a:2", "x:2"]).in_use.host_groups() == [[0, 1, 2], [3, 4]]
  expect drain(cluster, ["a:2", "x:2", "x:3"]) fails BadDrain {
    value: "x:2",
    problem: :parts_hosts("xi", "yo"),
  }
}
