// Decides how open an output file may be, and who may own it, given its inputs.
import unix

pub type Mode = Int where 0 <= it <= 0o7777

pub data Permissions { mode: Mode, group: Int }

pub fn Permissions.of(details: unix.Metadata) -> Permissions {
  Permissions { mode: details.mode, group: details.group }
}

// The rights to read and write, as a mode has them for others, for its group and for its owner.
const for_others = 0o006
const for_group = 0o060
const for_owner = 0o600

// Who owns an input and who may use it. A folder has a limit for itself, and for each file and
// folder in it.
pub type Access =
  | pipe
  | file(owner: Int, permissions: Permissions)
  | device(owner: Int, permissions: Permissions)
  | folder(limits: List<Permissions>)

// What an output is narrowed by, unless it's taken over. A device doesn't count.
pub fn Access.usual_limits(self) -> List<Permissions> {
  if self is :device(_, _) { [] } else { @takeover_limits() }
}

// What decides whether a replaced file is taken over from its owner, and narrows it if so. That
// owner chose its mode, so here even a device counts.
pub fn Access.takeover_limits(self) -> List<Permissions> {
  match self {
    :pipe => []
    :file(_, permissions) | :device(_, permissions) => [permissions]
    :folder(limits) => limits
  }
}

// Whether a file that the output replaces may keep this owner, who can read it whatever its mode.
pub fn Access.may_go_to(self, user: Int) -> Bool {
  // They own the input, or else they can read all of it, whatever groups they're in.
  claim every groups: [Int] {
    if result {
      match self {
        :pipe => true
        :file(owner, input) | :device(owner, input) => owner == user or input.may_read(groups)
        :folder(limits) => limits.all(input => input.may_read(groups) and input.mode & 0o400 != 0)
      }
    }
  }

  if self is :file(owner, _) | :device(owner, _) and owner == user { return true }
  @takeover_limits().all(input => input.mode & 0o444 == 0o444)
}

// Returns the output's mode, less the rights to read or write that the input withholds.
pub fn narrowed_mode(output: Permissions, input: Permissions) -> Mode {
  // Whatever groups somebody is in, they can't read or write the output unless they can the input.
  claim every groups: [Int] {
    Permissions { ..output, mode: result }.rights_of(groups) & ~input.rights_of(groups) == 0
  }

  // Nothing is added, and nothing is lost but those rights.
  claim result & ~output.mode == 0 and result | 0o066 == output.mode | 0o066

  // With one group, a right that both files have is kept. So is one that the input gives to all.
  claim if output.group == input.group { result & input.mode == output.mode & input.mode }
  claim every right in [0o044, 0o022] {
    if input.mode & right == right { result & right == output.mode & right }
  }

  var allowed = input.mode & (for_group | for_others)
  if output.group != input.group {
    // Anyone might be in the input's group, or not.
    both = (allowed >> 3) & allowed
    allowed = (both << 3) | both
  }

  output.mode & (allowed | ~(for_group | for_others))
}

// The same, for an output that's made from many inputs.
pub fn narrowed_to_all(output: Permissions, inputs: [Permissions]) -> Mode {
  claim every input in inputs { is_within(Permissions { ..output, mode: result }, input) }
  claim result & ~output.mode == 0 and result | 0o066 == output.mode | 0o066

  var mode: Mode = output.mode
  for at, input in inputs {
    invariant every done in 0..at { is_within(Permissions { ..output, mode }, inputs[done]) }

    wider = Permissions { ..output, mode }
    mode = narrowed_mode(wider, input)
    prove every done in 0..at { is_within(Permissions { ..output, mode }, inputs[done]) } by {
      fewer_rights_stay_within(wider, mode, inputs[done])
    }
  }

  mode
}

proof fn fewer_rights_stay_within(wider: Permissions, mode: Mode, input: Permissions) {
  require is_within(wider, input), mode & ~wider.mode == 0
  claim is_within(Permissions { ..wider, mode }, input)
}

// The same, for a folder that's restored from `input`.
pub fn narrowed_folder_mode(output: Permissions, input: Permissions) -> Mode {
  claim is_within(Permissions { ..output, mode: result }, input)

  // Whoever can't read the archive can't enter the folder.
  claim every groups: [Int] {
    if (Permissions { ..output, mode: result }).may_enter(groups) { input.may_read(groups) }
  }

  claim result & ~output.mode == 0 and result | 0o077 == output.mode | 0o077
  claim if input.mode & 0o044 == 0o044 { result & 0o055 == output.mode & 0o055 }

  readers = narrowed_mode(Permissions { ..output, mode: 0o044 }, input)
  narrowed_mode(output, input) & ((readers >> 2) | ~0o011)
}

// What a folder allows its archive: whoever can't enter it gets no rights.
pub fn limit_of_folder(folder: Permissions) -> Permissions {
  claim every groups: [Int] {
    result.rights_of(groups) == if folder.may_enter(groups) { folder.rights_of(groups) } else { 0 }
  }

  var mode: Mode = folder.mode
  if mode & 0o100 == 0 { mode &= ~for_owner }
  if mode & 0o010 == 0 { mode &= ~for_group }
  if mode & 0o001 == 0 { mode &= ~for_others }
  Permissions { ..folder, mode }
}

pub fn is_within(output: Permissions, input: Permissions) -> Bool {
  claim every groups: [Int] {
    if result { output.rights_of(groups) & ~input.rights_of(groups) == 0 }
  }

  narrowed_mode(output, input) == output.mode
}

// Like `is_within`, but only for the right to read.
pub fn keeps_readers_out(output: Permissions, input: Permissions) -> Bool {
  claim every groups: [Int] {
    if result and output.may_read(groups) { input.may_read(groups) }
  }

  // What's public can go anywhere.
  claim if input.mode & 0o044 == 0o044 { result }

  is_within(Permissions { ..output, mode: output.mode & 0o444 }, input)
}

spec fn Permissions.may_read(self, groups: [Int]) -> Bool { @rights_of(groups) & 4 != 0 }

spec fn Permissions.may_enter(self, groups: [Int]) -> Bool {
  (if groups.has(@group) { @mode >> 3 } else { @mode }) & 1 != 0
}

// What a member of just these groups may do, other than the owner: 4 to read, and 2 to write.
spec fn Permissions.rights_of(self, groups: [Int]) -> Int {
  (if groups.has(@group) { @mode >> 3 } else { @mode }) & 6
}
