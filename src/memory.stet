// Divides the memory that the user chose among the tables. The decoder makes the same plan from
// the size in the header.
import ./cache { BucketCount, bucket_bytes }
import ./window { max_window_bytes }

pub const min_memory = 256 << 10
pub const max_memory = 64 << 30

// A size in bytes.
pub type Memory = Int where min_memory <= it <= max_memory

// What's set aside for the mixer's weights and the estimates, whose sizes never change.
pub const fixed_bytes = 96 << 10

pub data Plan { window_bytes: Size, match_buckets: BucketCount, context_buckets: BucketCount }

spec fn Plan.total_bytes(self) -> Int {
  fixed_bytes + @window_bytes + (@match_buckets + @context_buckets) * 64
}

pub fn plan(memory: Memory) -> Plan {
  // The tables fit, and leave less than one bucket unused.
  claim memory - 64 < result.total_bytes() <= memory

  // The rest is part of the format, since another plan would make other predictions. The window is
  // the largest power of two that takes no more than a sixth, up to 2G.
  claim result.window_bytes.is_power_of_two() and result.window_bytes <= min(memory / 6, 2 << 30)
  claim result.window_bytes == 2 << 30 or 2 * result.window_bytes > memory / 6

  // The match index gets a seventh of the buckets.
  claim result.match_buckets == (result.match_buckets + result.context_buckets) / 7

  window_bytes = min(1 << ((memory / 6).bit_width() - 1), max_window_bytes)
  buckets = (memory - fixed_bytes - window_bytes) / bucket_bytes
  match_buckets = buckets / 7
  Plan { window_bytes, match_buckets, context_buckets: buckets - match_buckets }
}

// Writes a size as the command line takes it, in the largest unit that keeps it exact.
pub fn describe(memory: Memory) -> Text {
  for (unit, letter) in [(1 << 30, "G"), (1 << 20, "M"), (1 << 10, "K")] {
    if memory % unit == 0 { return "{memory / unit}{letter}" }
  }

  "{memory}"
}

expect describe(max_memory) == "64G" and describe(1536 << 10) == "1536K"
expect describe(300_001) == "300001"
