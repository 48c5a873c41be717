// Writes the tables to standard output, or to what `--out` names. A file is replaced in four steps:
// 1. Before the wiring is read, `reserve` locks other runs out.
// 2. Before the routes are chosen, `refuse_wiring` stops the run if the file holds a wiring.
// 3. `write_tables` puts the tables through the final check and the simulation, and writes them to
//    a hidden file beside the old one.
// 4. `confirm` looks at the lock and the old file again. Only then does the new one take its place.
import codec
import cores
import file_changes
import file_details
import io
import sha256
import ./acceptance { Accepted }
import ./drafting { Draft }
import ./printing
import ./wiring

pub type Conflict = another_run | is_wiring

// Keeps other runs from saving to `path`, until it's dropped or the process ends.
pub type Output { pub readonly path: Path, lock: io.File? = none, failure: io.Error? = none }

// Any other failure is kept for `confirm`, so that it doesn't hide the report, or a bad wiring.
pub fn reserve(take path: Path) -> Output {
  held = lock(path) catch io.Error(failure) { return Output { path, failure } }
  Output { path, lock: held }
}

// Refuses early, before any work is done. A file that can't be read is left for `confirm`, since it
// may be a stream's.
pub fn Output.refuse_wiring(self, source: Path?) {
  if source is some(path) and io.is_same_file(path, @path) { fail Conflict.is_wiring }
  is_wiring = io.stat(@path)?.kind == :file and (holds_wiring(@path) catch _ { false })
  if is_wiring { fail Conflict.is_wiring }
}

// `simulate` returns the end of the report, which is printed even if the tables can't be written.
// No tables appear until it has returned.
pub fn write_tables(draft: Draft, out: Output?, simulate: concurrent fn() -> Text) {
  if out is some(target) and target.save_if_plain_file(draft, simulate) { return }

  // This may be a stream, where what's written can't be taken back, so the simulation comes first.
  accepted = draft.accept()
  io.print_error(simulate())
  io.save_or_print(out?.path, add => {
    printing.write(accepted.fabrics.in_use.value, accepted.columns, add)
    if out is some(target) { target.confirm() }
  })
}

// This is the quicker way. It returns false, having done nothing, if no file can be begun there, as
// for a pipe, or if it's a link, which may lead to a stream.
fn Output.save_if_plain_file(self, draft: Draft, simulate: concurrent fn() -> Text) -> Bool {
  if is_link(@path) { return false }

  var is_plain_file = false
  file_changes.save_by_writer(@path, (edit file) => {
    is_plain_file = true
    fill_while_simulating(draft, edit file, simulate)
    @confirm()
  }) catch e {
    if is_plain_file { fail e }
  }

  is_plain_file
}

fn is_link(path: Path) -> Bool {
  // The save reports any other trouble.
  _ = file_details.link_target(path) catch _ { return false }
  true
}

// A fold runs its jobs on different cores, and only its `add` may have the file. So the filling is
// done as the first job is added, while the second is still being worked on.
type Job = fill | simulate
type Progress { file: file_changes.Writer, failure: io.Error? = none, report: Text = "" }

// The simulation takes about as long as checking, writing and syncing the tables, so it runs beside
// them.
fn fill_while_simulating(
  draft: Draft,
  edit file: file_changes.Writer,
  simulate: concurrent fn() -> Text,
) {
  var done = cores.fold(
    Job.all,
    :in_order,
    Progress { file: file.take() },
    job => if job is :simulate { some(simulate()) } else { none },
    (edit progress, take report) => {
      if report is some(text) {
        progress.report = text
      } else {
        progress.failure = fill(draft.accept(), edit progress.file)
      }
    },
  )

  file = take done.file
  io.print_error(done.report)
  if done.failure is some(e) { fail e }
}

// A failure is returned, so that it doesn't cancel the simulation and cut the report short.
fn fill(accepted: Accepted, edit file: file_changes.Writer) -> io.Error? {
  printing.save(accepted.fabrics.in_use.value, accepted.columns, edit file) catch e { return e }
  file.sync() catch e { return e }
  none
}

// This is the last step before new tables replace the old. It fails if the lock isn't held, or is
// no longer the one that another run would ask for, as when a link or a folder has been replaced.
// It also fails if a wiring has been put there meanwhile.
fn Output.confirm(self) {
  path = lock_path(@path) else return
  if @failure is some(failure) { fail failure }
  is_held = @lock is some(file) and io.stat(path) is some(stat) and stat.is_same_file(file.stat())
  if not is_held { fail io.error(@path, :changed) }
  if holds_wiring(@path) { fail Conflict.is_wiring }
}

// Tables can run to gigabytes, so this only reads on while the file could still be a wiring.
fn holds_wiring(path: Path) -> Bool {
  file = io.open(path) catch io.Error { reason: :missing, .. } { return false }
  var size = 4096
  while file.read_exact(0, size) is some(start) {
    if not wiring.may_begin_with(start) { return false }
    size *= 4
  }

  wiring.is_valid(file.read_all())
}

// Runs take turns by locking a hidden file beside the tables. A lock on the tables themselves
// wouldn't do, since they may not exist yet, and each save puts a new file in their place. The
// hidden file is never removed, or two runs could each lock a file of that name.
const lock_suffix = ".cluster-routes-lock"
const longest_name = 255

// Returns none if a save wouldn't replace or create a file, as for a stream.
fn lock_path(out: Path) -> Path? {
  if io.stat(out) is some(stat) and stat.kind is not :file { return none }

  // This follows just the links that a save does. One to a stream is denied, or left as it is.
  target = file_details.resolve_link(out) catch io.Error { reason: :denied, .. } { return none }
  if io.stat_no_follow(target) is some(stat) and stat.kind is not :file { return none }

  folder: Path = target.parent() else "."
  name = try target.name()
  if 1 + name.bytes.size + lock_suffix.size <= longest_name {
    "{folder}/.{name}{lock_suffix}"
  } else {
    "{folder}/.{codec.hex(sha256.sha256(name.bytes))}{lock_suffix}"
  }
}

fn lock(out: Path) -> io.File? {
  path = try lock_path(out)

  // If another user made the file, reading it is enough on most disks.
  file = io.open_to_write(path, durable: false) catch e {
    io.open(path) catch _ { fail e }
  }

  file.lock(0s) catch io.Error { reason: :busy, .. } { fail Conflict.another_run }
  file
}
