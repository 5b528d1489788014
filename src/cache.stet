// A hash table of a fixed size. A key can only be in one bucket, and when that's full, its
// least-used entry gives way.
//
// Keys aren't stored, only 16 bits of their hashes, so now and then two of them share an entry.
// That can spoil a prediction, but it spoils the decoder's in the same way.

// What each bucket takes, which is one line of the processor's cache.
pub const bucket_bytes = 64

pub type BucketCount = Int where 1 <= it <= 1 << 30

// How often an entry has been looked up since it was added. A free entry has 0.
type Uses = u16
const max_uses = 65_535

type Bucket<T, ways> { checks: [u16; ways], uses: [Uses; ways], values: [T; ways] }

pub type Cache<T, ways> { buckets: List<Bucket<T, ways>>, blank: T }
  where 1 <= buckets.size <= 1 << 30

// Where an entry is, until a later lookup takes its place.
pub type Slot { bucket: u32, way: u8 }

pub fn Slot.first() -> Slot { Slot { bucket: 0, way: 0 } }

// A new entry starts with the value `blank`.
pub fn Cache.new<T: Plain, ways>(bucket_count: BucketCount, blank: T) -> Cache<T, ways> {
  empty: Bucket<T, ways> = Bucket { checks: [0; ways], uses: [0; ways], values: [blank; ways] }
  Cache { buckets: List.filled(bucket_count, empty), blank }
}

// Starts loading a key's bucket, so that several lookups can wait for memory together.
pub inline fn Cache.prefetch<T: Plain, ways>(self, hash: u64) {
  @buckets.prefetch(@bucket_of(hash))
}

// Finds a key's entry, or adds one, and counts one use of it.
pub inline fn Cache.look_up<T: Plain, ways>(edit self, hash: u64) -> Slot {
  bucket = @bucket_of(hash)
  way = @buckets[bucket].look_up(u16.wrap(hash), @blank)
  Slot { bucket: u32(bucket), way: u8(way) }
}

pub inline fn Cache.value<T: Plain, ways>(self, slot: Slot) -> edit T {
  @buckets[slot.bucket].values[slot.way]
}

// Scales the top half of the hash, so that the number of buckets needn't be a power of two.
inline fn Cache.bucket_of<T: Plain, ways>(self, hash: u64) -> Size {
  (Int(hash >> 32) * @buckets.size) >> 32
}

spec fn Bucket.holds<T: Plain, ways>(self, way: Int, check: u16) -> Bool {
  0 <= way < ways and @uses[way] > 0 and @checks[way] == check
}

spec fn Bucket.has<T: Plain, ways>(self, check: u16) -> Bool {
  any way in 0..ways { @holds(way, check) }
}

inline fn Bucket.look_up<T: Plain, ways>(edit self, check: u16, blank: T) -> Size {
  claim result < ways and @checks[result] == check and @uses[result] > 0

  // An entry that's there is found, keeps its value, and has this use counted.
  claim if (old self).has(check) {
    (old self).holds(result, check)
      and identical(@values[result], old @values[result])
      and @uses[result] == min(old @uses[result] + 1, 65_535)
  }

  // Otherwise the new entry takes the place of one that's used no more than any other. So a free
  // place is always taken first.
  claim if not (old self).has(check) {
    @uses[result] == 1
      and identical(@values[result], blank)
      and every way in 0..ways { (old @uses)[result] <= (old @uses)[way] }
  }

  // No other entry is lost or changed.
  claim every way in 0..ways {
    if way != result {
      @checks[way] == (old @checks)[way]
        and @uses[way] == (old @uses)[way]
        and identical(@values[way], (old @values)[way])
    }
  }

  for way in 0..ways {
    if @checks[way] == check and @uses[way] > 0 {
      if @uses[way] < max_uses { @uses[way] += 1 }
      return way
    }
  }

  // The key breaks ties, or else newcomers would only ever push each other out of the first way.
  var least: Size = Int(check) % ways
  for way in 0..ways {
    if @uses[way] < @uses[least] { least = way }
  }

  @checks[least] = check
  @uses[least] = 1
  @values[least] = blank
  least
}

// Combines two numbers into a hash, all of whose bits are well mixed.
pub inline fn hash(a: u64, b: u64) -> u64 {
  first = (a +% (b +% 1) *% 0xd6e8_feb8_6659_fd93)
  second = (first ^ (first >> 32)) *% 0x9e37_79b9_7f4a_7c15
  second ^ (second >> 32)
}
