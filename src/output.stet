// Decides whether a run may replace the file that `--out` names.
//
// Runs take turns by locking a hidden file beside it. A lock on the tables themselves wouldn't do,
// since they may not exist yet, and each save puts a new file in their place. The hidden file is
// never removed, or two runs could each lock a file of that name.
import codec
import file_details
import io
import sha256
import ./wiring

pub type Refusal = in_use | is_wiring

// Tables can run to gigabytes, so this only reads on while the file could still be a wiring.
fn holds_wiring(path: Path) -> Bool {
  file = io.open(path) catch io.Error { reason: :missing, .. } { return false }
  var size = 4096
  while file.read_exact(0, size) is some(start) {
    if not wiring.may_begin_with(start) { return false }
    size *= 4
  }

  wiring.is_valid(file.read_all())
}

const longest_name = 255
const lock_suffix = ".cluster-routes-lock"

// Returns none if a save wouldn't replace or create a file, as for a stream.
fn lock_path(out: Path) -> Path? {
  if io.stat(out) is some(stat) and stat.kind is not :file { return none }

  // This follows just the links that a save does. One to a stream is denied, or left as it is.
  target = file_details.resolve_link(out) catch io.Error { reason: :denied, .. } { return none }
  if io.stat_no_follow(target) is some(stat) and stat.kind is not :file { return none }

  folder: Path = target.parent() else "."
  name = try target.name()
  if 1 + name.bytes.size + lock_suffix.size <= longest_name {
    "{folder}/.{name}{lock_suffix}"
  } else {
    "{folder}/.{codec.hex(sha256.sha256(name.bytes))}{lock_suffix}"
  }
}

fn lock(out: Path) -> io.File? {
  path = try lock_path(out)

  // If another user made the file, reading it is enough on most disks.
  file = io.open_to_write(path, durable: false) catch e {
    io.open(path) catch _ { fail e }
  }

  file.lock(0s) catch io.Error { reason: :busy, .. } { fail Refusal.in_use }
  file
}

// Keeps other runs from saving to `path`, until it's dropped or the process ends.
pub type Output { pub readonly path: Path, lock: io.File? = none, failure: io.Error? = none }

// Any other failure is kept for `confirm`, so that it doesn't hide the report, or a bad wiring.
pub fn reserve(take path: Path) -> Output {
  held = lock(path) catch io.Error(failure) { return Output { path, failure } }
  Output { path, lock: held }
}

// Refuses early, before any work is done. A file that can't be read is left for `confirm`, since it
// may be a stream's.
pub fn Output.refuse_wiring(self, source: Path?) {
  if source is some(path) and io.is_same_file(path, @path) { fail Refusal.is_wiring }
  is_wiring = io.stat(@path)?.kind == :file and (holds_wiring(@path) catch _ { false })
  if is_wiring { fail Refusal.is_wiring }
}

// This is the last step before new tables replace the old. It fails if the lock isn't held, or is
// no longer the one that another run would ask for, as when a link or a folder has been replaced.
// It also fails if a wiring has been put there meanwhile.
pub fn Output.confirm(self) {
  path = lock_path(@path) else return
  if @failure is some(failure) { fail failure }
  is_held = @lock is some(file) and io.stat(path) is some(stat) and stat.is_same_file(file.stat())
  if not is_held { fail io.error(@path, :changed) }
  if holds_wiring(@path) { fail Refusal.is_wiring }
}
