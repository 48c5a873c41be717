// The command line. The comments on Options and its fields are what `--help` prints.
import cli
import ./lanes { LaneCount }

type Cables = Int where it >= 0, "must be at least 0"

// As a u32, a value that's out of range would be told that it may be 0.
type Pieces = Int
  where it != 0, "must be at least 1", 1 <= it <= 4294967295, "must be from 1 to 4294967295"

type Drain = cli.AnyText  // A switch's name may begin with a dash.

// Builds deadlock-free forwarding tables for a cluster's interconnect.
pub data Options {
  wiring: cli.File?,     // the switches, hosts and cables (standard input if it's left out)
  out: cli.File?,        // where to write the tables, in place of standard output
  lanes: LaneCount = 8,  // how many virtual lanes each cable has
  drain: List<Drain>,    // keep routes off the cable from this port to another switch
  detour: Bool,          // if the lanes run out, move or lengthen routes until they fit
  max_extra: Cables?,    // with --detour, the most extra cables to accept on any route
  packets: u32 = 32,     // how many packets each host sends in the simulation
  flits: Pieces = 16,    // how many pieces each packet has
  buffer: Pieces = 2,    // how many pieces each lane's buffer holds
  seed: Int = 1,         // chooses where the packets go
  compare: Bool,         // also simulate the same routes in a single lane, to see if they freeze
} where detour or max_extra is none, "--max-extra needs --detour"

pub Options is cli.Cli {
  wiring as "WIRING", out as "-o --out FILE", drain as "--drain SWITCH:PORT"
}

pub fn Options.drains(self) -> List<Text> { @drain.map(value => value.text()) }

pub fn Options.allows_extra(self, cables: Size) -> Bool {
  most = @max_extra else return true
  cables <= most
}
