import ./samples

test "a column gives back the exits and lanes that were set" (changes: List<(Bool, u16, Lane)>) {
  fabric = samples.ring(2)
  var column = Column(fabric), exits = [0, 0], lanes = [Lane(0), 0]
  for (is_second, exit, lane) in changes {
    switch = Int(is_second)
    column.set_exit(switch, exit)
    column.set_lane(switch, lane)
    (exits[switch], lanes[switch]) = (exit, lane)
  }

  for switch in 0..2 {
    channel = if exits[switch] == 0 { Int(no_channel) } else { 2 * switch + exits[switch] - 1 }
    expect column.channel(fabric, switch) == channel and column.next(fabric)[switch] == channel
    expect column.lane(switch) == lanes[switch]
  }
}
