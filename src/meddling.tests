// Plays another program, which acts in the middle of a run.
import file_details
import io
import sim
import tasks
import server/scenarios { CommandResult, run_command }

// Pauses a command just before its file operation with that number, for `meddle`. The second result
// is none if the command had fewer.
pub fn run_paused<T>(
  command: Str,
  operation: Int,
  meddle: concurrent fn() -> T,
) -> (CommandResult, T?) {
  sim.pause_at_file_operation(operation, 1m, () => run_command(command), _ => meddle())
}

// Runs a command once for each of its file operations, with `meddle` just before that one, and
// passes both results to `check`. It stops when they run out, or when `meddle` finds nothing left
// to act on and returns none. Returns the result of that last run, which was left alone.
pub fn at_each_operation<T>(
  command: Str,
  prepare: fn(),
  meddle: concurrent fn() -> T?,
  check: fn(CommandResult, T),
) -> CommandResult {
  var operation = 0
  loop {
    operation += 1
    prepare()
    (result, paused) = run_paused(command, operation, meddle)
    some(some(seen)) = paused else return result
    check(result, seen)
  }
}

// Runs a command with `meddle` at the first of its file operations that `is_due`. That takes a run
// for each earlier one too, so `prepare` has to clear away what those leave.
pub fn when_due<T: Copy>(
  command: Str,
  prepare: fn(),
  is_due: concurrent fn() -> Bool,
  meddle: concurrent fn() -> T,
) -> (CommandResult, T) {
  var operation = 0
  loop {
    operation += 1
    prepare()
    (result, paused) =
      run_paused(command, operation, () => if is_due() { some(meddle()) } else { none })
    if (paused else panic("it was never due")) is some(seen) { return (result, seen) }
  }
}

// Each of these changes as few of a file's details as it can.
pub type Edit =
  | overwrite(Text)   // In place, with a new time.
  | backdate(Text)    // In place, with the old time.
  | nudge(Text)       // In place, with a time that's off by a nanosecond.
  | replace(Text)     // By another file, with the old time.
  | add_beside(Text)  // A new file, whose name has a 2 added.
  | make_private

pub fn make_edit(how: Edit, path: Path) {
  _ = tasks.sleep(1s)  // So that the disk's clock has moved on.
  before = file_details.metadata(path, follow: false) else panic("it's missing")
  match how {
    :overwrite(text) | :backdate(text) | :nudge(text) => {
      file = io.open_to_write(path)
      file.write_at(0, text)
      file.resize(text.size)
    }
    :replace(text) => io.save(path, text)
    :add_beside(text) => io.save("{path}2", text)
    :make_private => file_details.chmod(path, 0o600)
  }

  if how is :backdate(_) | :nudge(_) | :replace(_) {
    var modified = copy before.modified
    if how is :nudge(_) { modified.subsecond_nanos ^= 1 }
    file_details.set_times(path, modified, before.accessed)
  }
}
