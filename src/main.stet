// The command itself. It alone reads and writes, and the other modules only compute.
import cli
import io
import system
import ./acceptance { Accepted }
import ./fabric { Fabric }
import ./lanes { LaneCount }
import ./report
import ./routing
import ./shortage
import ./tables
import ./wiring { Wiring }

const program = "cluster-routes"

// Builds deadlock-free forwarding tables for a cluster's interconnect.
data Options {
  wiring: cli.File?,     // the switches, hosts and cables (standard input if it's left out)
  out: cli.File?,        // where to write the tables, in place of standard output
  lanes: LaneCount = 8,  // how many virtual lanes each cable has
}

Options is cli.Cli { wiring as "WIRING", out as "-o --out FILE" }

// The ways that a run can fail. Each one holds the message for the user.
type Failure = bad_input(Text) | too_few_lanes(Text) | write_failed(Text)

fn read_wiring(path: Path?) -> Wiring {
  input = io.reader_or_stdin(path).read_all() catch e { fail Failure.bad_input("{e}") }
  cluster = wiring.parse(input) catch e {
    fail Failure.bad_input("line {e.number}: {e.problem.message}")
  }

  // This is most likely an empty pipe, and its tables shouldn't replace good ones.
  if cluster.fabric.hosts.is_empty() and cluster.unplugged_hosts.is_empty() {
    fail Failure.bad_input("the wiring has no hosts")
  }

  cluster
}

fn refuse_to_overwrite(source: Path?, out: Path?) {
  (some(read_from), some(write_to)) = (source, out) else return
  is_same = io.is_same_file(read_from, write_to) catch e { fail Failure.bad_input("{e}") }
  if is_same { fail Failure.bad_input("--out would overwrite the wiring") }
}

fn build_tables(fabric: Fabric, available: LaneCount) -> Accepted {
  claim if succeeds { result.fabric == fabric and result.lane_count <= available }

  var routes = routing.balance(fabric)
  io.print_error(report.describe_load(routes.load))

  ranks = lanes.assign(fabric, edit routes.columns, available) catch e {
    io.print_error(shortage.explain(fabric, routes.columns, e))
    fail Failure.too_few_lanes("these routes don't fit in {available.with_noun("lane")}")
  }

  accepted = acceptance.accept(fabric, take routes.columns, ranks)
    else panic("the tables failed their final check")

  io.print_error("lanes: {accepted.lane_count} of {available} used, with no cycle in any")
  accepted
}

fn write_tables(accepted: Accepted, out: Path?) {
  io.save_or_print(out, add => tables.write(accepted.fabric, accepted.columns, add)) catch e {
    fail Failure.write_failed("couldn't write the tables: {e}")
  }
}

fn run(options: Options) {
  source = options.wiring?.path()
  out = options.out?.path()
  cluster = read_wiring(source)
  refuse_to_overwrite(source, out)
  io.print_error(report.describe_wiring(cluster))

  accepted = build_tables(cluster.fabric, options.lanes)
  write_tables(accepted, out)
}

fn report_error(exit_code: u8, message: Str) -> u8 {
  io.report(exit_code, "{system.unquoted_line("{program}: {message}")}")
}

fn main() -> u8 {
  options = cli.read<Options>(program) catch e { return cli.report(e) }
  run(options) catch failure {
    return match failure {
      :too_few_lanes(message) => report_error(1, message)
      :bad_input(message) => report_error(2, message)
      :write_failed(message) => report_error(3, message)
    }
  }

  0
}
