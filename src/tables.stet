// Forwarding tables, which are stored by destination since that's how they're built and checked.
import ./fabric { ChannelId, Fabric, SwitchId }

// Stands for no channel: at the destination's own switch, and at those that can't reach it.
pub const no_channel: ChannelId = ChannelId.max_value()

pub type Lane = u8

// What every switch does with the packets for one host. The tables have a Column for each host.
//
// Each switch has the exit of the channel that it sends them along (see Fabric.exit_of), or 0 for
// none. The tables are most of the program's memory, so lists of zeros are left empty.
pub data Column {
  exits: List<u8> = [],        // the low byte of each switch's exit
  high_exits: List<u32> = [],  // the rest, which only a switch with over 255 channels needs
  lanes: List<Lane> = [],      // the lane that those from each switch's own hosts keep to
}

// Returns a column in which no switch forwards anything.
pub fn Column.new(fabric: Fabric) -> Column {
  Column { exits: List.filled(fabric.switches.size, u8(0)) }
}

// These are `exit`, `lane`, `channel` and `next` for proofs, which need a value for any switch.
pub spec fn Column.exit_at(self, switch: Int) -> Int {
  (@exits.get(switch) else 0) + 256 * (@high_exits.get(switch) else 0)
}

pub spec fn Column.lane_at(self, switch: Int) -> Lane { @lanes.get(switch) else 0 }

pub spec fn Column.channel_at(self, fabric: Fabric, switch: Int) -> ChannelId {
  if @exit_at(switch) == 0 { return no_channel }
  first = fabric.first_channel.get(switch) else return no_channel
  ChannelId.of(first + @exit_at(switch) - 1) else no_channel
}

pub spec fn Column.channels(self, fabric: Fabric) -> [ChannelId] {
  claim result.size == @exits.size
  claim every switch, channel in result { channel == @channel_at(fabric, switch) }

  range_list(0, @exits.size).map(switch => @channel_at(fabric, switch))
}

pub inline fn Column.exit(self, switch: Int) -> Int {
  claim result == @exit_at(switch)

  if @high_exits.is_empty() {
    @exits[switch]
  } else {
    @exits[switch] + 256 * Int(@high_exits[switch])
  }
}

pub inline fn Column.set_exit(edit self, switch: Int, exit: Size) {
  @exits[switch] = u8(exit % 256)
  if exit >= 256 or not @high_exits.is_empty() {
    @high_exits.grow_to(@exits.size, 0)
    @high_exits[switch] = u32(exit / 256)
  }
}

pub inline fn Column.lane(self, switch: Int) -> Lane {
  claim result == @lane_at(switch)

  if @lanes.is_empty() { 0 } else { @lanes[switch] }
}

pub fn Column.set_lane(edit self, switch: Int, lane: Lane) {
  if lane == @lane(switch) { return }
  @lanes.grow_to(@exits.size, 0)
  @lanes[switch] = lane
}

pub inline fn Column.channel(self, fabric: Fabric, switch: Int) -> ChannelId {
  claim result == @channel_at(fabric, switch)

  exit = @exit(switch)
  if exit == 0 { no_channel } else { fabric.channel_of(switch, u32(exit)) }
}

// Returns the channel that each switch sends the packets along.
pub simd fn Column.next(self, fabric: Fabric) -> List<ChannelId> {
  require @exits.size <= fabric.first_channel.size  // This saves a test for each switch.
  claim result == @channels(fabric)

  if not @high_exits.is_empty() {
    return List.filled_by(@exits.size, switch => @channel(fabric, switch))
  }

  List.filled_by(@exits.size, switch => {
    if @exits[switch] == 0 { no_channel } else { fabric.channel_of(switch, @exits[switch]) }
  })
}
