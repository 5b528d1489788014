type Key = u64 where it < 8

// Looks a key up, and returns how many times it has been since it was last added.
fn visit(edit cache: Cache<u32, 3>, key: u64) -> u32 {
  slot = cache.look_up(key)
  cache.value(slot) += 1
  cache.value(slot)
}

// The keys in the first bucket, with their uses.
fn entries(cache: Cache<u32, 3>) -> Map<u64, Int> {
  bucket = cache.buckets[0]
  var found = Map<u64, Int>()
  for way in 0..3 {
    if bucket.uses[way] > 0 { found[u64(bucket.checks[way])] = Int(bucket.uses[way]) }
  }

  found
}

test "the least-used entry gives way" {
  var cache = Cache<u32, 3>(1, 0)
  for key in [u64(1), 1, 1, 2, 3, 3, 4] { _ = visit(edit cache, key) }
  expect visit(edit cache, 1) == 4
  expect visit(edit cache, 3) == 3
  expect visit(edit cache, 2) == 1
}

test "a full bucket behaves like a plain map that drops a least-used key" (keys: List<Key>) {
  var cache = Cache<u32, 3>(1, 0), plain = Map<u64, Int>()
  for key in keys {
    visits = visit(edit cache, key)
    kept = entries(cache)
    if not plain.has(key) and plain.size == 3 {
      [dropped] = plain.keys().filter(each => not kept.has(each)) else panic("one key must go")
      expect plain.get(dropped) == plain.values().min()
      _ = plain.swap_remove(dropped)
    }

    plain.increment(key)
    expect kept == plain and plain.get(key) == Int(visits)
  }
}

test "an entry that's used very often doesn't wrap around to look unused" {
  var cache = Cache<u32, 3>(1, 0)
  for _ in 0..65_536 { _ = visit(edit cache, 0) }
  for key in 1..9 { _ = visit(edit cache, u64(key)) }
  expect visit(edit cache, 0) == 65_537
}

test "similar keys are spread over all of the buckets" {
  var cache = Cache<u32, 3>(100, 0)
  shift = each(0, 16, 48)
  for key in 0..2000 { _ = visit(edit cache, hash(u64(key) << shift, 0)) }
  expect cache.buckets.all(bucket => bucket.uses.all(uses => uses > 0))
}

test "a key that overfills its bucket takes nothing from another" {
  var cache = Cache<u32, 3>(2, 0)
  second_bucket = u64(1) << 63
  _ = visit(edit cache, second_bucket + 1)
  for key in 1..9 { _ = visit(edit cache, u64(key)) }
  expect visit(edit cache, second_bucket + 1) == 2
  expect visit(edit cache, second_bucket + 8) == 1
}

// The least-used rule allows any of them, but saved archives depend on which.
test "the key breaks a tie for least used" {
  var cache = Cache<u32, 3>(1, 0)
  for key in 0..3 { expect cache.look_up(u64(key)).way == u8(key) }
  expect cache.look_up(5).way == 2 and cache.look_up(7).way == 1
}
