// What every run is proved to keep to, and then the steps of a run, which `run` takes in order.
// Apart from output and printing, the other modules only compute.
import cli
import cores
import io
import system
import ./drafting { Choice, Draft, Unfinished }
import ./draining
import ./fabric { Fabric, Fabrics }
import ./format
import ./lanes { LaneCount }
import ./options { Options }
import ./output
import ./printing
import ./promises
import ./shortage
import ./report
import ./shortage/explanation
import ./tables { Column }
import ./trial
import ./wiring { Wiring }

// No tables are ever written that leave a reachable pair unconnected, that have a cycle, that
// use a lane past `--lanes`, or whose detours are longer than was allowed or reported.
claim before printing.write(fabric, columns, _) { may_be_written(fabric, columns) }
claim before printing.save(fabric, columns, _) { may_be_written(fabric, columns) }

// It only says that the lanes don't suffice after explaining a confirmed shortage, of `--lanes`
// lanes. With `--detour`, it only does so if there's a `--max-extra`.
claim before report_error(exit_code, _) { exit_code != 1 or explanation.explain returned _ }

claim before explanation.explain(confirmed) {
  is_what_was_read(confirmed.fabric) and any cli.read<Options>(_, _, _, _, _) returned options {
    confirmed.cycles.size == options.lanes and (not options.detour or options.max_extra is not none)
  }
}

spec fn may_be_written(fabric: Fabric, columns: [Column]) -> Bool {
  not explanation.explain called
    and is_what_was_read(fabric)
    and connects_all_that_works(fabric, columns)
    and promises.has_no_cycle(fabric, columns)
    and any cli.read<Options>(_, _, _, _, _) returned options {
      promises.stays_within(fabric, columns, options.lanes)
        and keeps_detours_in_check(fabric, columns, options)
    }
}

// A pair is reachable if working cables join it, even drained ones.
spec fn connects_all_that_works(fabric: Fabric, columns: [Column]) -> Bool {
  any io.Reader.read_all(_) returned input {
    any working: Fabric {
      format.has_all_that_works(input, working)
        and working.switches == fabric.switches
        and promises.connects_reachable_pairs(working.channels, fabric, columns)
    }
  }
}

// No route has more extra cables than `--max-extra`, or than the report has owned up to.
spec fn keeps_detours_in_check(fabric: Fabric, columns: [Column], options: Options) -> Bool {
  (if options.max_extra is some(most) { promises.detours_at_most(fabric, columns, most) })
    and if options.detour {
      any report.describe_detours(_, measured) returned _ { measured.covers(fabric, columns) }
    }
}

// The input's lines are all whole. The fabric has all the hosts and cables that they say are
// working, apart from the drained cables, and no failed or drained one.
spec fn is_what_was_read(fabric: Fabric) -> Bool {
  any io.Reader.read_all(_) returned input {
    any cli.read<Options>(_, _, _, _, _) returned options {
      format.has_whole_lines(input) and format.is_in_use(input, options.drains(), fabric)
    }
  }
}

const program = "cluster-routes"

// The ways that a run can fail, apart from its output. Each one holds the message for the user.
type Failure = bad_input(Text) | too_few_lanes(Text)

fn read_wiring(path: Path?) -> Wiring {
  input = io.reader_or_stdin(path).read_all() catch e { fail Failure.bad_input("{e}") }
  cluster = wiring.parse(input) catch e {
    fail Failure.bad_input("line {e.number}: {e.problem.message}")
  }

  // This is most likely an empty pipe, and its tables shouldn't replace good ones.
  if not cluster.has_hosts() { fail Failure.bad_input("the wiring has no hosts") }

  cluster
}

// Shows a cycle for each lane, and returns the message that ends the run.
fn report_shortage(in_use: Fabric, unfinished: Unfinished, available: LaneCount) -> Text {
  Unfinished { columns, refused, extra_needed } = unfinished
  cycles = explanation.find_cycles(in_use, columns, refused, available)
  confirmed = shortage.confirm(in_use, columns, refused, available, cycles)
    else panic("the shortage failed its final check")
  io.print_error(explanation.explain(confirmed))
  if extra_needed is some(extra) { return "the detours need --max-extra {extra}" }

  io.print_error("try --detour, which moves or lengthens routes until they fit")
  explanation.verdict(confirmed)
}

// Reports on the routes that were chosen, and fails unless they all have a lane.
fn report_routes(fabrics: Fabrics, take choice: Choice, available: LaneCount) -> Draft {
  in_use = fabrics.in_use.value
  io.print_error(report.describe_load(choice.load, fabrics.drained_cables))
  match take choice.tables {
    :unfinished(unfinished) =>
      fail Failure.too_few_lanes(report_shortage(in_use, unfinished, available))
    :drafted(draft) => {
      if draft.detours is some(measured) {
        io.print_error(report.describe_detours(in_use, measured))
      }

      draft
    }
  }
}

// Returns the rest of the report, which is only true once the tables have been accepted too.
fn simulate(draft: Draft, options: Options) -> Text {
  outcomes = report.describe_trial(draft.fabrics.in_use.value, trial.run(draft, options))
  "{report.describe_lanes(draft.ranks.size, options.lanes)}\n{outcomes}"
}

fn run(options: Options) {
  // This comes first, so that no run which reads a newer wiring can be overwritten by this one.
  out = options.out.map(file => output.reserve(file.path()))
  cluster = read_wiring(options.wiring?.path())
  if out is some(target) { target.refuse_wiring(options.wiring?.path()) }

  fabrics = draining.drain(cluster, options.drains()) catch e {
    fail Failure.bad_input(e.message())
  }

  proof draining.fits_any_input(cluster, options.drains(), fabrics.in_use.value)

  io.print_error(report.describe_wiring(cluster))
  if not options.drain.is_empty() {
    io.print_error(report.describe_drained(fabrics.drained_cables))
  }

  choice = drafting.choose_routes(fabrics, options)
  draft = report_routes(fabrics, choice, options.lanes)

  // The simulation reads its memory at random. Any sooner, these would only add to the peak.
  cores.use_huge_pages()
  output.write_tables(draft, out, () => simulate(draft, options))
}

fn report_error(exit_code: u8, message: Str) -> u8 {
  io.report(exit_code, "{system.unquoted_line("{program}: {message}")}")
}

fn report_unwritten(reason: Str) -> u8 { report_error(3, "couldn't write the tables: {reason}") }

fn main() -> u8 {
  options = cli.read<Options>(program) catch e { return cli.report(e) }
  run(options) catch failure {
    return match failure {
      Failure(:too_few_lanes(message)) => report_error(1, message)
      Failure(:bad_input(message)) => report_error(2, message)
      output.Conflict(:is_wiring) => report_error(2, "--out would overwrite the wiring")
      output.Conflict(:another_run) =>
        report_unwritten("another run is using that file, so try again later")
      io.Error(e) => report_unwritten("{e}")
    }
  }

  0
}
