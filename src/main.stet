// The command itself. It alone reads and writes, and the other modules only compute.
import cli
import io
import system
import ./acceptance { Accepted }
import ./fabric { Fabric }
import ./lanes { LaneCount }
import ./planning { Plan }
import ./printing
import ./promises
import ./report
import ./shortage
import ./simulation { Positive, Settings }
import ./traffic
import ./wiring { Wiring }

// No tables are ever written that leave a reachable pair unconnected, or that have a cycle.
claim before printing.write(fabric, columns, _) {
  promises.connects_reachable_pairs(fabric, columns) and promises.has_no_cycle(fabric, columns)
}

const program = "cluster-routes"

// Builds deadlock-free forwarding tables for a cluster's interconnect.
data Options {
  wiring: cli.File?,     // the switches, hosts and cables (standard input if it's left out)
  out: cli.File?,        // where to write the tables, in place of standard output
  lanes: LaneCount = 8,  // how many virtual lanes each cable has
  packets: u32 = 32,     // how many packets each host sends in the simulation
  flits: Positive = 16,  // how many pieces each packet has
  buffer: Positive = 2,  // how many pieces each lane's buffer holds
  seed: Int = 1,         // chooses where the packets go
  compare: Bool,         // also simulate the same routes in a single lane, to see if they freeze
}

Options is cli.Cli { wiring as "WIRING", out as "-o --out FILE" }

// The ways that a run can fail. Each one holds the message for the user.
type Failure = bad_input(Text) | too_few_lanes(Text) | write_failed(Text)

fn read_wiring(path: Path?) -> Wiring {
  input = io.reader_or_stdin(path).read_all() catch e { fail Failure.bad_input("{e}") }
  cluster = wiring.parse(input) catch e {
    fail Failure.bad_input("line {e.number}: {e.problem.message}")
  }

  // This is most likely an empty pipe, and its tables shouldn't replace good ones.
  if cluster.fabric.hosts.is_empty() and cluster.unplugged_hosts.is_empty() {
    fail Failure.bad_input("the wiring has no hosts")
  }

  cluster
}

fn refuse_to_overwrite(source: Path?, out: Path?) {
  (some(read_from), some(write_to)) = (source, out) else return
  is_same = io.is_same_file(read_from, write_to) catch e { fail Failure.bad_input("{e}") }
  if is_same { fail Failure.bad_input("--out would overwrite the wiring") }
}

fn build_tables(fabric: Fabric, available: LaneCount) -> Accepted {
  claim if succeeds { result.fabric == fabric and result.lane_count <= available }

  Plan { columns, load, lanes } = planning.plan(fabric, available)
  io.print_error(report.describe_load(load))

  ranks = match take lanes {
    :suffice(ranks) => ranks
    :fall_short(refused) => {
      io.print_error(shortage.explain(fabric, columns, refused, available))
      fail Failure.too_few_lanes("these routes don't fit in {available.with_noun("lane")}")
    }
  }

  accepted =
    acceptance.accept(fabric, columns, ranks) else panic("the tables failed their final check")

  io.print_error("lanes: {accepted.lane_count} of {available} used, with no cycle in any")
  accepted
}

fn simulate_traffic(accepted: Accepted, options: Options) {
  fabric = accepted.fabric
  packets = traffic.uniform(fabric, options.packets, options.seed)
  sent = packets.sum(receivers => receivers.size)
  settings = Settings {
    flits: options.flits,
    depth: options.buffer,
    lane_count: accepted.lane_count,
  }

  outcome = simulation.run(fabric, accepted.columns, packets, settings)
  io.print_error("simulation: {report.describe_outcome(fabric, sent, outcome)}")
  if outcome.delivered != sent { panic("accepted tables can't freeze") }

  if options.compare {
    unsafe =
      simulation.run(fabric, accepted.columns, packets, Settings { ..settings, lane_count: none })
    io.print_error("without lanes: {report.describe_outcome(fabric, sent, unsafe)}")
  }
}

fn write_tables(accepted: Accepted, out: Path?) {
  io.save_or_print(out, add => printing.write(accepted.fabric, accepted.columns, add)) catch e {
    fail Failure.write_failed("couldn't write the tables: {e}")
  }
}

fn run(options: Options) {
  source = options.wiring?.path()
  out = options.out?.path()
  cluster = read_wiring(source)
  refuse_to_overwrite(source, out)
  io.print_error(report.describe_wiring(cluster))

  accepted = build_tables(cluster.fabric, options.lanes)
  simulate_traffic(accepted, options)
  write_tables(accepted, out)
}

fn report_error(exit_code: u8, message: Str) -> u8 {
  io.report(exit_code, "{system.unquoted_line("{program}: {message}")}")
}

fn main() -> u8 {
  options = cli.read<Options>(program) catch e { return cli.report(e) }
  run(options) catch failure {
    return match failure {
      :too_few_lanes(message) => report_error(1, message)
      :bad_input(message) => report_error(2, message)
      :write_failed(message) => report_error(3, message)
    }
  }

  0
}
