// What has followed a context, in one byte: roughly how many 0s and 1s, and which came last.
import ./probability { Bit }

// A position in the list of states.
pub type History = u8

// It's 0, so that a table of zeros is an empty one.
pub const unseen: History = 0

pub inline fn after(history: History, bit: Bit) -> History { transitions[history][bit] }

// Returns about how many 0s and 1s a history stands for.
pub fn counts(history: History) -> (Int, Int) {
  state = states[history]
  (state.zeros, state.ones)
}

// `last` is kept only while the history is short and has both bits in it.
type State { zeros: Int = 0, ones: Int = 0, last: Bit? = none }

// For each value of the smaller count, the most that the larger can be. This keeps the states few
// enough for a byte.
const max_larger_count = [40, 28, 14, 8, 6, 5]
const max_total_with_last = 12

const states: List<State> = reachable_states()
const transitions: [[History; 2]; 256] = transition_table()

pub const state_count = states.size

fn fits(a: Int, b: Int) -> Bool {
  max_larger_count.get(min(a, b)) is some(limit) and max(a, b) <= limit
}

fn State.after(self, bit: Bit) -> State {
  var (same, other) = if bit == 1 { (@ones, @zeros) } else { (@zeros, @ones) }
  same += 1

  // Data changes as it goes, so a surprise makes a long record of the other bit count for less.
  if other > 5 { other = min(other - 1, 7) }

  while not fits(same, other) {
    if other > same {
      other -= 1
    } else if other <= 1 {
      same -= 1
    } else {
      // Scale both down, keeping their ratio.
      same = (same * (other - 1) + other / 2) / other
      other -= 1
    }
  }

  last: Bit? = if other > 0 and same + other <= max_total_with_last { bit } else { none }
  if bit == 1 {
    State { zeros: other, ones: same, last }
  } else {
    State { zeros: same, ones: other, last }
  }
}

fn reachable_states() -> List<State> {
  var found: List<State> = [State {}], done = 0
  while done < found.size {
    for bit in 0..=1 { found.push_unique(found[done].after(bit)) }
    done += 1
  }

  found
}

fn transition_table() -> [[History; 2]; 256] {
  var entries = [[unseen; 2]; 256]
  for index, state in states {
    for bit in 0..=1 {
      entries[index][bit] = u8(states.find(state.after(bit)) else panic("every state is listed"))
    }
  }

  entries
}
