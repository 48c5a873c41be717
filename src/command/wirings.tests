// Wirings for the tests of the whole command, and the tables that they get.

pub const ring: Str = embed "../../examples/ring.txt"

pub const ring_tables = """
  switch a
    ann port 1 lane 0
    bob port 2 lane 0
    cy port 2 lane 0
    di port 3 lane 0
    ed port 3 lane 0
  switch b
    ann port 3 lane 0
    bob port 1 lane 0
    cy port 2 lane 0
    di port 2 lane 0
    ed port 3 lane 1
  switch c
    ann port 3 lane 0
    bob port 3 lane 0
    cy port 1 lane 0
    di port 2 lane 0
    ed port 2 lane 1
  switch d
    ann port 2 lane 0
    bob port 3 lane 0
    cy port 3 lane 0
    di port 1 lane 0
    ed port 2 lane 0
  switch e
    ann port 2 lane 0
    bob port 2 lane 0
    cy port 3 lane 0
    di port 3 lane 0
    ed port 1 lane 0

  """

pub const split = """
  switch a
  switch b
  switch c
  host cy c:1
  host ann a:1
  host bob b:1
  host di b:2 failed
  cable a:3 b:4
  cable b:3 c:3 failed

  """

pub const split_tables = """
  switch a
    ann port 1 lane 0
    bob port 3 lane 0
  switch b
    ann port 4 lane 0
    bob port 1 lane 0
  switch c
    cy port 1 lane 0

  """

pub const pair = """
  switch left
  switch right
  host ann left:1
  host bob right:1
  cable left:3 right:3
  cable left:4 right:4 failed

  """

pub const pair_tables = """
  switch left
    ann port 1 lane 0
    bob port 3 lane 0
  switch right
    ann port 3 lane 0
    bob port 1 lane 0

  """

pub const bundle = """
  switch left
  switch right
  host ann left:1
  host bob right:1
  host cy right:2
  cable left:3 right:3
  cable left:4 right:4
  cable left:5 right:5

  """

// Each switch has a host, and each name begins with `prefix`.
pub fn plain_ring(prefix: Str, size: Size) -> Text {
  var text = ""
  for i in 0..size { text.add("switch {prefix}{i}\n") }
  for i in 0..size { text.add("host {prefix}h{i} {prefix}{i}:1\n") }
  for i in 0..size { text.add("cable {prefix}{i}:2 {prefix}{(i + 1) % size}:3\n") }
  text
}
