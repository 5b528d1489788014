// Predicts a file's bits one at a time, each byte's highest first. The encoder and the decoder each
// run one of these, and they stay in step since it sees only the memory size and the earlier bits.
import ./cache { Cache, Slot, hash }
import ./contexts { Contexts }
import ./estimate { Estimate }
import ./guess { Guesser, PartialByte, bits_done }
import ./history { History }
import ./matcher { Matcher }
import ./memory { Memory }
import ./mixer { Inputs, Mixer, Selection, Vote }
import ./models { Model, context_count }
import ./probability { Bit, Probability, certainty }

// A context's histories for half a byte, so that four bits share one trip to memory. They form a
// binary tree in items 1 to 15, and the other two pad a bucket to a cache line.
type Tree = [History; 17]
const trees_per_bucket = 3

// The bits so far of half a byte, after a leading 1.
type Node = Int where 1 <= it < 16

pub type Predictor {
  contexts: Contexts,
  trees: Cache<Tree, trees_per_bucket>,
  estimates: Box<[[Estimate; 256]; context_count]>,  // What each history means to each model.
  matcher: Matcher,
  match_guesser: Guesser = Guesser(),
  above_guesser: Guesser = Guesser(),
  mixer: Mixer,

  // These describe the next bit.
  partial: PartialByte = 1,
  node: Node = 1,
  hashes: [u64; context_count] = [0; context_count],
  slots: [Slot; context_count] = [Slot.first(); context_count],
  pub readonly inputs: Inputs = [0; mixer.lanes],
  selection: Selection = [0; mixer.selected_rows],
  pub readonly probability: Probability = certainty / 2,
}
  claim every slot in @slots { @trees.has_slot(slot) }

const first_estimates: [Estimate; 256] = estimates_from_counts()

fn estimates_from_counts() -> [Estimate; 256] {
  var estimates = [Estimate(); 256]
  for state in 0..history.state_count {
    (zeros, ones) = history.counts(u8(state))
    estimates[state] = Estimate(zeros, ones)
  }

  estimates
}

// Whether the tables that depend on the memory size have the planned sizes.
spec fn Predictor.has_plan(self, plan: memory.Plan) -> Bool {
  @contexts.window.capacity() == plan.window_bytes
    and @matcher.bucket_count() == plan.match_buckets
    and @trees.bucket_count() == plan.context_buckets
}

pub fn Predictor.new(size: Memory) -> Predictor {
  claim result.has_plan(memory.plan(size))
  claim never panics
  claim terminates

  plan = memory.plan(size)
  var predictor = Predictor {
    contexts: Contexts(plan.window_bytes),
    trees: Cache<Tree, trees_per_bucket>(plan.context_buckets, [history.unseen; 17]),
    estimates: Box.of([first_estimates; context_count]),
    matcher: Matcher(plan.match_buckets),
    mixer: Mixer(),
  }

  predictor.inputs[Int(Model.bias)] = 256
  predictor.start_byte()
  predictor.predict()
  predictor
}

// Returns each model's part of the next bit's log-odds.
pub fn Predictor.votes(self) -> [Vote; mixer.lanes] { @mixer.votes(@inputs, @selection) }

// Learns from the bit that really came, and predicts the next.
pub fn Predictor.update(edit self, bit: Bit) {
  claim never panics
  claim terminates

  // So the tables stay the size that they started at, however long the file is.
  claim never allocates

  @mixer.learn(@inputs, @selection, @probability, bit)
  for model in 0..context_count {
    edit seen = @trees.value(@slots[model])[@node]
    @estimates[model][seen].learn(bit)
    seen = history.after(seen, bit)
  }

  @above_guesser.learn(bit)
  @match_guesser.learn(bit)

  @advance(bit)
  @predict()
}

// The same as `update`, in a form that claims can call.
pub fn Predictor.updated(self, bit: Bit) -> Predictor {
  claim never panics
  claim terminates

  var next = copy self
  next.update(bit)
  next
}

inline fn Predictor.advance(edit self, bit: Bit) {
  partial = @partial * 2 + bit
  node = @node * 2 + bit
  if partial >= 256 {
    byte = u8(partial - 256)
    @contexts.push(byte)
    @matcher.advance(byte, @contexts.window)
    @start_byte()
    @matcher.search(@contexts.window)
  } else if node >= 16 {
    @partial = partial
    for edit key in @hashes { key = hash(key, u64(partial)) }
    @find_trees()
  } else {
    @partial = partial
    @node = node
  }
}

fn Predictor.start_byte(edit self) {
  @partial = 1
  @hashes = @contexts.hashes()
  @find_trees()
}

fn Predictor.find_trees(edit self) {
  @node = 1
  for key in @hashes { @trees.prefetch(key) }
  for model, key in @hashes { @slots[model] = @trees.look_up(key) }
}

inline fn Predictor.predict(edit self) {
  var orders_seen = 0
  for model in 0..context_count {
    seen = @trees.value(@slots[model])[@node]
    is_seen = seen != history.unseen
    @inputs[model] = @estimates[model][seen].logit() * i32(is_seen)
    if Int(Model.order_1) <= model <= Int(Model.order_6) { orders_seen += Int(is_seen) }
  }

  lines = @contexts.lines
  above_kind = Int(lines.repeats & 7) * 8 + bits_done(@partial)
  @inputs[Int(Model.above)] = @above_guesser.predict(lines.above, above_kind, @partial)

  @inputs[Int(Model.longest_match)] =
    @match_guesser.predict(@matcher.expected, @matcher.kind, @partial)

  @selection = @select_rows(orders_seen)
  @probability = @mixer.predict(@inputs, @selection)
}

// Chooses the mixer's rows. Each way of choosing has its own range of them.
inline fn Predictor.select_rows(self, orders_seen: Int) -> Selection {
  match_strength = if @match_guesser.has_opinion() { 1 + @matcher.kind / 8 } else { 0 }
  above_strength = if @above_guesser.has_opinion() {
    1 + Int(@contexts.lines.repeats & 1)
  } else {
    0
  }

  [
    0,
    @partial,
    256 + Int(@contexts.recent_byte(0)),
    512 + Int(@contexts.recent_byte(1)),
    768 + match_strength * 7 + orders_seen,
    832 + (above_strength * 8 + bits_done(@partial)) * 7 + orders_seen,
  ]
}
