// Searches for a few samples whose curve passes near all the others.
//
// A piece depends only on its two keys and their neighbors, so after each change the search looks
// again at just the few spans around it.
//
// It starts from keys that are as far apart as the longest gap allows. Splitting a span only makes
// its gaps shorter, so they needn't be checked again until a key is to be dropped.
import ./curve
import ./horizon { Horizon }
import ./keyframe { Knot }
import ./piece { Piece }
import ./rotation
import ./split

// The kept samples are a doubly linked list of indexes. Its ends link to -1 and to samples.size,
// and a dropped sample's links are left as they were. A span goes from one kept sample to the next.
type Selection {
  samples: [Knot],
  max_angle: F64,
  horizon: Horizon?,
  max_gap: F64,
  is_kept: List<Bool>,
  previous: List<Int>,
  next: List<Int>,
} where samples.size == is_kept.size == previous.size == next.size

// The span that two kept samples would make, if the keys between them were dropped.
data Shortcut { from: Int, to: Int }

type Side = earlier | later

// Whether nothing is kept between two samples that are. The places just past the ends count as
// kept.
pub spec fn are_neighbors(is_kept: [Bool], first: Int, second: Int) -> Bool {
  -1 <= first < second <= is_kept.size
    and (first == -1 or is_kept[first])
    and (second == is_kept.size or is_kept[second])
    and every i in first + 1..second { not is_kept[i] }
}

spec fn Selection.has(self, index: Int) -> Bool { 0 <= index < @samples.size and @is_kept[index] }

spec fn Selection.is_linked(self) -> Bool {
  every i in 0..@samples.size {
    if @is_kept[i] {
      are_neighbors(@is_kept, @previous[i], i) and are_neighbors(@is_kept, i, @next[i])
    }
  }
}

// Whether two keys are within the gap, or have no sample between them that could shorten it.
pub spec fn keeps_gap(samples: [Knot], max_gap: F64, from: Int, to: Int) -> Bool {
  0 <= from < to < samples.size
    and (to == from + 1 or samples[to].time - samples[from].time <= max_gap)
}

spec fn Selection.is_spaced(self) -> Bool {
  every i in 0..@samples.size {
    if @is_kept[i] and @next[i] < @samples.size { keeps_gap(@samples, @max_gap, i, @next[i]) }
  }
}

spec fn Selection.is_valid(self) -> Bool {
  @is_linked()
    and @is_spaced()
    and @has(0)
    and @has(@samples.size - 1)
    and every i in 0..@samples.size { @is_kept[i] or not is_required(@samples, i) }
}

// Whether each sample between `from` and `to` is near the piece that joins them, when those keys
// have these neighbors.
pub spec fn span_fits(
  samples: [Knot],
  max_angle: F64,
  horizon: Horizon?,
  before: Int,
  from: Int,
  to: Int,
  after: Int,
) -> Bool {
  opaque

  0 <= from < to < samples.size and every i in from + 1..to {
    miss(
      curve.join(horizon, samples.get(before), samples[from], samples[to], samples.get(after)),
      samples[i],
    ) <= max_angle
  }
}

// Whether the span that starts at a kept sample fits. The last sample starts none.
spec fn Selection.is_settled(self, from: Int) -> Bool {
  require 0 <= from < @samples.size

  after = @next.get(@next[from]) else return true
  span_fits(@samples, @max_angle, @horizon, @previous[from], from, @next[from], after)
}

spec fn Selection.is_all_settled(self) -> Bool {
  every i in 0..@samples.size { not @is_kept[i] or @is_settled(i) }
}

spec fn Selection.is_settled_but_for(self, spans: Worklist) -> Bool {
  spans.is_among(@is_kept)
    and every i in 0..@samples.size { not @is_kept[i] or spans.is_queued[i] or @is_settled(i) }
}

// Whether a shortcut passes at least one key, and none that has to stay.
spec fn Selection.allows(self, shortcut: Shortcut) -> Bool {
  Shortcut { from, to } = shortcut
  @has(from)
    and @has(to)
    and from < @next[from] < to
    and every i in from + 1..to { not is_required(@samples, i) }
}

// Whether a shortcut is within the gap, and the three spans that it changes would fit.
spec fn Selection.would_fit(self, shortcut: Shortcut) -> Bool {
  require @is_linked(), @has(shortcut.from), @has(shortcut.to)

  Shortcut { from, to } = shortcut
  (before, after) = (@previous[from], @next[to])
  @samples[to].time - @samples[from].time <= @max_gap
    and span_fits(@samples, @max_angle, @horizon, before, from, to, after)
    and (after == @samples.size
      or span_fits(@samples, @max_angle, @horizon, from, to, after, @next[after]))
    and (before == -1
      or span_fits(@samples, @max_angle, @horizon, @previous[before], before, from, to))
}

// Whether the span between each two kept samples fits, given the kept samples on either side of it.
pub spec fn all_spans_fit(
  samples: [Knot],
  max_angle: F64,
  horizon: Horizon?,
  is_kept: [Bool],
) -> Bool {
  every before in -1..samples.size {
    every from in 0..samples.size {
      every to in 0..samples.size {
        every after in 0..=samples.size {
          if are_neighbors(is_kept, before, from)
              and are_neighbors(is_kept, from, to)
              and are_neighbors(is_kept, to, after) {
            span_fits(samples, max_angle, horizon, before, from, to, after)
          }
        }
      }
    }
  }
}

// Returns whether to keep each sample.
pub fn choose(samples: [Knot], max_angle: F64, horizon: Horizon?, max_gap: F64) -> List<Bool> {
  require not samples.is_empty()
  proved require keyframe.are_in_order(samples)

  claim never panics
  claim terminates
  claim result.size == samples.size
  claim every i in 0..samples.size { result[i] or not is_required(samples, i) }
  claim all_spans_fit(samples, max_angle, horizon, result)
  claim every from in 0..samples.size {
    every to in 0..samples.size {
      if are_neighbors(result, from, to) { keeps_gap(samples, max_gap, from, to) }
    }
  }

  var selection = Selection(samples, max_angle, horizon, max_gap)
  selection.refine()
  selection.prune()
  selection.is_kept
}

// The two ends have to stay, and so does what the caller asked for by hand: each stop, and both
// keys of a step with extra turns.
pub fn is_required(samples: [Knot], index: Int) -> Bool {
  require 0 <= index < samples.size

  index == 0
    or index == samples.size - 1
    or samples[index].is_stop
    or samples[index].spin is not none
    or samples[index + 1].spin is not none
}

fn is_within_gap(samples: [Knot], max_gap: F64, from: Int, to: Int) -> Bool {
  require 0 <= from < to < samples.size

  samples[to].time - samples[from].time <= max_gap
}

// Keeps the required samples, and between them, each that's the last within the gap of the key
// before. Where even the next sample is beyond the gap, that one is kept.
fn Selection.new(samples: [Knot], max_angle: F64, horizon: Horizon?, max_gap: F64) -> Selection {
  require not samples.is_empty()

  claim result.is_valid()
  claim identical(result.samples, samples) and identical(result.max_angle, max_angle)
  claim identical(result.horizon, horizon) and identical(result.max_gap, max_gap)

  var selection = Selection {
    samples,
    max_angle,
    horizon,
    max_gap,
    is_kept: List.filled(samples.size, false),
    previous: List.filled(samples.size, -1),
    next: List.filled(samples.size, samples.size),
  }

  var last = -1
  for index in 0..samples.size {
    invariant last < index and are_neighbors(selection.is_kept, last, samples.size)
    invariant index == 0 or index == samples.size or keeps_gap(samples, max_gap, last, index)

    if not is_required(samples, index) and is_within_gap(samples, max_gap, last, index + 1) {
      continue
    }

    selection.keep(index, last, samples.size)
    last = index
  }

  selection
}

// Splits spans until all of them fit. This loop and prune's are counted so that `stet add`, which
// doesn't use our claims, can see that they end.
fn Selection.refine(edit self) {
  proved require @is_valid() and keyframe.are_in_order(@samples)
  claim @is_valid() and @is_all_settled()

  var spans = Worklist.of_marked(@is_kept)
  for splits in 0..@samples.size {
    invariant @is_valid() and @is_settled_but_for(spans)
    invariant @is_kept.count(kept => not kept) < @samples.size - splits

    (from, worst) = @next_miss(edit spans) else return
    to = @next[from]
    (before, after) = (@samples.get(@previous[from]), @samples.get(@next[to]))
    piece = curve.join(@horizon, before, @samples[from], @samples[to], after)
    middle = from + split.choose(@samples[from..=to], piece, worst - from, @max_angle)

    proof split_keeps_gap(@samples, @max_gap, from, middle, to)
    @keep(middle, from, to)
    spans.push(@previous[from])
    spans.push(from)
    spans.push(middle)
    spans.push(to)
  }

  never  // Each split keeps one more sample.
}

// Rounding can't make a part of a gap longer than the whole.
proof fn split_keeps_gap(samples: [Knot], max_gap: F64, from: Int, middle: Int, to: Int) {
  require keyframe.are_in_order(samples), from < middle < to, keeps_gap(samples, max_gap, from, to)

  claim keeps_gap(samples, max_gap, from, middle) and keeps_gap(samples, max_gap, middle, to)
}

// Takes spans off the list until one doesn't fit, and returns its start and its worst sample.
fn Selection.next_miss(self, edit spans: Worklist) -> (Int, Int)? {
  proved require @is_valid() and @is_settled_but_for(spans)
  claim spans.is_among(@is_kept)
  claim if result is some((from, worst)) {
    @has(from) and from < worst < @next[from] < @samples.size and every i in 0..@samples.size {
      i == from or not @is_kept[i] or spans.is_queued[i] or @is_settled(i)
    }
  } else {
    @is_all_settled()
  }

  while spans.pop() is some(from) {
    decreases spans.queue.size

    to = @next[from]
    after = @next.get(to) else continue  // The last sample starts no span.
    if @worst_miss(@previous[from], from, to, after) is some(worst) { return (from, worst) }
  }

  none
}

// Drops keys until none can go. An early split often isn't needed once later ones are in place.
fn Selection.prune(edit self) {
  proved require @is_valid() and @is_all_settled()
  claim @is_valid() and @is_all_settled()

  var candidates = Worklist.of_marked(@is_kept)
  for drops in 0..@samples.size + 1 {
    // Every span still fits after each shortcut, and each drops at least one key.
    invariant @is_valid() and @is_all_settled()
    invariant @is_kept.count(kept => kept) <= @samples.size - drops

    narrow = @next_shortcut(edit candidates) else return
    shortcut = @widened(@widened(narrow, :later), :earlier)
    @drop_keys_inside(shortcut)

    // Whether a key can go depends on the three keys to each side of it.
    var before = shortcut.from, after = shortcut.to
    for _ in 0..3 {
      invariant (before == -1 or @has(before)) and (after == @samples.size or @has(after))

      candidates.push(before)
      candidates.push(after)
      if before >= 0 { before = @previous[before] }
      if after < @samples.size { after = @next[after] }
    }
  }

  never  // No more keys can go than there are samples.
}

// Takes keys off the list until one can be dropped, and returns the shortcut past it.
fn Selection.next_shortcut(self, edit candidates: Worklist) -> Shortcut? {
  proved require @is_valid() and candidates.is_queued.size == @samples.size
  claim candidates.is_queued.size == @samples.size
  claim if result is some(shortcut) { @allows(shortcut) and @would_fit(shortcut) }

  while candidates.pop() is some(index) {
    decreases candidates.queue.size

    if not @is_kept[index] or is_required(@samples, index) { continue }
    shortcut = Shortcut { from: @previous[index], to: @next[index] }
    if @can_take(shortcut) { return shortcut }
  }

  none
}

// Stretches a shortcut past 1, 2, 4 and so on more keys, for as long as it fits. Each try measures
// the whole shortcut, so passing one key at a time would take quadratic time on a long run.
fn Selection.widened(self, shortcut: Shortcut, side: Side) -> Shortcut {
  proved require @is_valid() and @allows(shortcut) and @would_fit(shortcut)
  claim @allows(result) and @would_fit(result)

  var widest = shortcut
  for doublings in 0..56 {
    wider = @stretched(widest, side, 1 << doublings)
    if wider == widest or not @can_take(wider) { break }
    widest = wider
  }

  widest
}

// Moves one end of a shortcut outward by this many keys, or until it meets one that has to stay.
fn Selection.stretched(self, shortcut: Shortcut, side: Side, keys: Int) -> Shortcut {
  proved require @is_valid() and @allows(shortcut)
  claim @allows(result)

  var wider = shortcut
  for _ in 0..keys {
    invariant @allows(wider)

    match side {
      :earlier if not is_required(@samples, wider.from) => wider.from = @previous[wider.from]
      :later if not is_required(@samples, wider.to) => wider.to = @next[wider.to]
      else => break
    }
  }

  wider
}

fn Selection.can_take(self, shortcut: Shortcut) -> Bool {
  proved require @is_valid() and @allows(shortcut)
  claim result == @would_fit(shortcut)

  Shortcut { from, to } = shortcut
  (before, after) = (@previous[from], @next[to])
  is_within_gap(@samples, @max_gap, from, to)
    and @worst_miss(before, from, to, after) is none
    and (after == @samples.size or @worst_miss(from, to, after, @next[after]) is none)
    and (before == -1 or @worst_miss(@previous[before], before, from, to) is none)
}

fn Selection.drop_keys_inside(edit self, shortcut: Shortcut) {
  proved require @is_valid() and @is_all_settled() and @allows(shortcut) and @would_fit(shortcut)
  claim @is_valid() and @is_all_settled() and @has(shortcut.from) and @has(shortcut.to)
  claim @is_kept.count(kept => kept) < (old @is_kept).count(kept => kept)

  Shortcut { from, to } = shortcut
  for index in from + 1..to {
    invariant every i in 0..@samples.size {
      @is_kept[i] == ((old @is_kept)[i] and not (from < i < index))
    }

    invariant @is_kept.count(kept => kept) + Int(index > @next[from])
      <= (old @is_kept).count(kept => kept)

    @is_kept[index] = false
  }

  @link(from, to)
}

// Returns the sample between `from` and `to` that's farthest from the piece that joins them, when
// those keys have these neighbors. Returns none if the span fits.
fn Selection.worst_miss(self, before: Int, from: Int, to: Int, after: Int) -> Int? {
  proved require 0 <= from < to < @samples.size
  claim (result is none) == span_fits(@samples, @max_angle, @horizon, before, from, to, after)
  claim if result is some(worst) { from < worst < to }

  if to == from + 1 { return none }

  piece =
    curve.join(@horizon, @samples.get(before), @samples[from], @samples[to], @samples.get(after))
  var worst: Int? = none, worst_angle = @max_angle
  for index in from + 1..to {
    invariant if worst is some(found) {
      from < found < to and not span_fits(@samples, @max_angle, @horizon, before, from, to, after)
    } else {
      identical(worst_angle, @max_angle)
        and every i in from + 1..index { miss(piece, @samples[i]) <= @max_angle }
    }

    // Put this way, a NaN would be a miss too.
    angle = miss(piece, @samples[index])
    if not (angle <= worst_angle) {
      worst = index
      worst_angle = angle
    }
  }

  worst
}

// Returns the angle between a sample and the piece at its time.
pub fn miss(piece: Piece, sample: Knot) -> F64 {
  claim never panics
  claim terminates

  rotation.angle_between(piece.orientation_at(sample.time), sample.orientation)
}

fn Selection.keep(edit self, index: Int, before: Int, after: Int) {
  require -1 <= before < index < after <= @samples.size

  @is_kept[index] = true
  @link(before, index)
  @link(index, after)
}

fn Selection.link(edit self, first: Int, second: Int) {
  require -1 <= first < second <= @samples.size

  if first >= 0 { @next[first] = second }
  if second < @samples.size { @previous[second] = first }
}

// A queue of samples to look at again, which holds each at most once.
type Worklist { queue: Deque<Int>, is_queued: List<Bool> }
  claim every index in @queue.items() { 0 <= index < @is_queued.size }
  claim every index in 0..@is_queued.size {
    @queue.items().count_of(index) == Int(@is_queued[index])
  }

spec fn Worklist.is_among(self, marks: [Bool]) -> Bool {
  @is_queued.size == marks.size and every i in 0..marks.size { marks[i] or not @is_queued[i] }
}

fn Worklist.of_marked(marks: [Bool]) -> Worklist {
  claim result.is_queued == marks

  var worklist = Worklist { queue: Deque(), is_queued: List.filled(marks.size, false) }
  for index, is_marked in marks {
    invariant worklist.is_queued.size == marks.size
    invariant every i in 0..marks.size { worklist.is_queued[i] == (i < index and marks[i]) }

    if is_marked { worklist.push(index) }
  }

  worklist
}

// Ignores a link that leads past either end.
fn Worklist.push(edit self, index: Int) {
  claim @is_queued.size == old @is_queued.size
  claim every i in 0..@is_queued.size { @is_queued[i] == (i == index or (old @is_queued)[i]) }

  if @is_queued.get(index) != false { return }
  @is_queued[index] = true
  @queue.push_back(index)
}

fn Worklist.pop(edit self) -> Int? {
  claim result is none or @queue.size < old @queue.size
  claim if result is some(index) {
    0 <= index < old @is_queued.size
      and (old @is_queued)[index]
      and @is_queued == (old @is_queued).with_item_at(index, false)
  } else {
    @is_queued == old @is_queued and every is_queued in @is_queued { not is_queued }
  }

  index = try @queue.pop_front()
  @is_queued[index] = false
  index
}
