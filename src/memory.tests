fn sizes(memory: Memory) -> (Int, Int, Int) {
  planned = plan(memory)
  (planned.window_bytes, planned.match_buckets, planned.context_buckets)
}

// Saved archives were made with these plans. Most are too large for a test to allocate.
test sizes {
  256 << 10      => (32_768, 292, 1756)
  300_001        => (32_768, 377, 2262)
  (6 << 20) - 1  => (524_288, 12_653, 75_922)
  6 << 20        => (1_048_576, 11_483, 68_901)
  256 << 20      => (33_554_432, 524_068, 3_144_412)
  (12 << 30) - 1 => (1_073_741_824, 26_363_977, 158_183_862)
  12 << 30       => (2_147_483_648, 23_967_232, 143_803_392)
  64 << 30       => (2_147_483_648, 148_597_979, 891_587_877)
}
