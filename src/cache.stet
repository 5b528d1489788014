// A hash table of a fixed size. A key can only be in one bucket, and when that's full, its
// least-used entry gives way.
//
// Keys aren't stored, only 16 bits of their hashes, so now and then two of them share an entry.
// That can spoil a prediction, but it spoils the decoder's in the same way.

// What each bucket takes, which is one line of the processor's cache.
pub const bucket_bytes = 64

pub type BucketCount = Int where 1 <= it <= 1 << 30

// How often an entry has been looked up since it was added. A free entry has 0.
type Uses = u16
const max_uses = 65_535

type Bucket<T, ways> { checks: [u16; ways], uses: [Uses; ways], values: [T; ways] }

pub type Cache<T, ways> { buckets: List<Bucket<T, ways>>, blank: T }
  where 1 <= buckets.size <= 1 << 30

// Where an entry is, until a later lookup takes its place.
pub type Slot { bucket: u32, way: u8 }

pub fn Slot.first() -> Slot { Slot { bucket: 0, way: 0 } }

// A new entry starts with the value `blank`.
pub fn Cache.new<T: Plain, ways>(bucket_count: BucketCount, blank: T) -> Cache<T, ways> {
  claim result.bucket_count() == bucket_count and identical(result.blank, blank)
  claim every bucket in result.buckets {
    every way in 0..ways { bucket.uses[way] == 0 }
  }

  empty: Bucket<T, ways> = Bucket { checks: [0; ways], uses: [0; ways], values: [blank; ways] }
  Cache { buckets: List.filled(bucket_count, empty), blank }
}

// Starts loading a key's bucket, so that several lookups can wait for memory together.
pub inline fn Cache.prefetch<T: Plain, ways>(self, hash: u64) {
  @buckets.prefetch(@bucket_of(hash))
}

// Finds a key's entry, or adds one, and counts one use of it.
pub inline fn Cache.look_up<T: Plain, ways>(edit self, hash: u64) -> Slot {
  spec home = (old self).home_of(hash)
  spec before = (old @buckets)[home]
  claim @bucket_count() == (old self).bucket_count() and identical(@blank, old @blank)
  claim result.bucket == home and @has_slot(result)

  // In the key's bucket, the entry is found or a least-used one gives way to it.
  claim looked_up(before, @buckets[home], Int(result.way), u16.wrap(hash), @blank)

  // The other buckets are left alone.
  claim every other in 0..@buckets.size {
    if other != home { identical(@buckets[other], (old @buckets)[other]) }
  }

  bucket = @bucket_of(hash)
  way = @buckets[bucket].look_up(u16.wrap(hash), @blank)
  Slot { bucket: u32(bucket), way: u8(way) }
}

pub inline fn Cache.value<T: Plain, ways>(self, slot: Slot) -> edit T {
  @buckets[slot.bucket].values[slot.way]
}

// Scales the top half of the hash, so that the number of buckets needn't be a power of two.
inline fn Cache.bucket_of<T: Plain, ways>(self, hash: u64) -> Size {
  (Int(hash >> 32) * @buckets.size) >> 32
}

pub spec fn Cache.bucket_count<T: Plain, ways>(self) -> Int { @buckets.size }

pub spec fn Cache.has_slot<T: Plain, ways>(self, slot: Slot) -> Bool {
  slot.bucket < @buckets.size and slot.way < ways
}

// The one bucket that a key can be in.
spec fn Cache.home_of<T: Plain, ways>(self, hash: u64) -> Int {
  claim 0 <= result < @buckets.size

  Int(hash) / (1 << 32) * @buckets.size / (1 << 32)
}

spec fn Bucket.holds<T: Plain, ways>(self, way: Int, check: u16) -> Bool {
  0 <= way < ways and @uses[way] > 0 and @checks[way] == check
}

spec fn Bucket.has<T: Plain, ways>(self, check: u16) -> Bool {
  any way in 0..ways { @holds(way, check) }
}

// What a lookup of `check` does to a bucket, where `way` is the place that it returns.
spec fn looked_up<T: Plain, ways>(
  before: Bucket<T, ways>,
  after: Bucket<T, ways>,
  way: Int,
  check: u16,
  blank: T,
) -> Bool {
  if not after.holds(way, check) { return false }

  // No other entry is lost or changed.
  keeps_others = every other in 0..ways {
    if other != way {
      after.checks[other] == before.checks[other]
        and after.uses[other] == before.uses[other]
        and identical(after.values[other], before.values[other])
    }
  }

  if before.has(check) {
    // An entry that's there is found, keeps its value, and has this use counted.
    keeps_others
      and before.holds(way, check)
      and identical(after.values[way], before.values[way])
      and after.uses[way] == min(before.uses[way] + 1, 65_535)
  } else {
    // Otherwise the new entry takes the place of one that's used no more than any other. So a free
    // place is always taken first.
    keeps_others
      and after.uses[way] == 1
      and identical(after.values[way], blank)
      and every other in 0..ways { before.uses[way] <= before.uses[other] }
  }
}

inline fn Bucket.look_up<T: Plain, ways>(edit self, check: u16, blank: T) -> Size {
  claim looked_up(old self, self, result, check, blank)

  for way in 0..ways {
    if @checks[way] == check and @uses[way] > 0 {
      if @uses[way] < max_uses { @uses[way] += 1 }
      return way
    }
  }

  // The key breaks ties, or else newcomers would only ever push each other out of the first way.
  var least: Size = Int(check) % ways
  for way in 0..ways {
    if @uses[way] < @uses[least] { least = way }
  }

  @checks[least] = check
  @uses[least] = 1
  @values[least] = blank
  least
}

// Combines two numbers into a hash, all of whose bits are well mixed.
pub inline fn hash(a: u64, b: u64) -> u64 {
  first = (a +% (b +% 1) *% 0xd6e8_feb8_6659_fd93)
  second = (first ^ (first >> 32)) *% 0x9e37_79b9_7f4a_7c15
  second ^ (second >> 32)
}
