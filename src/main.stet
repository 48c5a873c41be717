// The command itself. It alone reads and writes, and the other modules only compute.
import cli
import io
import system
import ./report
import ./wiring { Wiring }

const program = "cluster-routes"

// Builds deadlock-free forwarding tables for a cluster's interconnect.
data Options {
  wiring: cli.File?,  // the switches, hosts and cables (standard input if it's left out)
}

Options is cli.Cli { wiring as "WIRING" }

// The ways that a run can fail. Each one holds the message for the user.
type Failure = bad_input(Text)

fn read_wiring(path: Path?) -> Wiring {
  input = io.reader_or_stdin(path).read_all() catch e { fail Failure.bad_input("{e}") }
  cluster = wiring.parse(input) catch e {
    fail Failure.bad_input("line {e.number}: {e.problem.message}")
  }

  // This is most likely an empty pipe, and its tables shouldn't replace good ones.
  if cluster.fabric.hosts.is_empty() and cluster.unplugged_hosts.is_empty() {
    fail Failure.bad_input("the wiring has no hosts")
  }

  cluster
}

fn run(options: Options) {
  cluster = read_wiring(options.wiring?.path())
  io.print_error(report.describe_wiring(cluster))
}

fn report_error(exit_code: u8, message: Str) -> u8 {
  io.report(exit_code, "{system.unquoted_line("{program}: {message}")}")
}

fn main() -> u8 {
  options = cli.read<Options>(program) catch e { return cli.report(e) }
  run(options) catch failure {
    return match failure {
      :bad_input(message) => report_error(2, message)
    }
  }

  0
}
