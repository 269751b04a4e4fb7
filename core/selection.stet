// Searches for a few samples whose curve passes near all the others.
//
// A segment depends only on its two keys and their neighbors, so after each change the search looks
// again at just the few spans around it.
import ./curve
import ./keyframe { Knot }
import ./rotation

// The kept samples are a doubly linked list of indexes. Its ends link to -1 and to samples.size,
// and a dropped sample's links are left as they were. A span goes from one kept sample to the next.
type Selection {
  samples: [Knot],
  max_angle: F64,
  is_kept: List<Bool>,
  previous: List<Int>,
  next: List<Int>,
}

// Returns whether to keep each sample.
pub fn choose(samples: [Knot], max_angle: F64) -> List<Bool> {
  require not samples.is_empty()

  claim result.size == samples.size
  claim every i in 0..samples.size { result[i] or not is_required(samples, i) }

  var selection = Selection.of_required(samples, max_angle)
  selection.refine()
  selection.prune()
  selection.is_kept
}

// The two ends have to stay, and so does what the caller asked for by hand: each stop, and both
// keys of a step with extra turns.
pub fn is_required(samples: [Knot], index: Int) -> Bool {
  index == 0
    or index == samples.size - 1
    or samples[index].is_stop
    or samples[index].spin is not none
    or samples[index + 1].spin is not none
}

fn Selection.of_required(samples: [Knot], max_angle: F64) -> Selection {
  var selection = Selection {
    samples,
    max_angle,
    is_kept: List.filled(samples.size, false),
    previous: List.filled(samples.size, -1),
    next: List.filled(samples.size, samples.size),
  }

  var last = -1
  for index in 0..samples.size {
    if not is_required(samples, index) { continue }
    selection.keep(index, last, samples.size)
    last = index
  }

  selection
}

// Splits spans until all of them fit.
fn Selection.refine(edit self) {
  var spans = Worklist.of_marked(@is_kept)
  while spans.pop() is some(from) {
    to = @next[from]
    worst = @worst_miss(from) else continue

    // Staying in the middle half takes n log n steps, even where the worst is always near an end.
    margin = (to - from) / 4
    split = worst.clamp(from + margin, to - margin)
    @keep(split, from, to)
    for changed in [@previous[from], from, split, to] { spans.push(changed) }
  }
}

// Drops keys until none can go. An early split often isn't needed once later ones are in place.
fn Selection.prune(edit self) {
  var candidates = Worklist.of_marked(@is_kept)
  while candidates.pop() is some(index) {
    if is_required(@samples, index) or not @try_to_drop(index) { continue }

    // Whether a key can go depends on the three keys to each side of it.
    var before = index, after = index
    for _ in 0..3 {
      if before >= 0 { before = @previous[before] }
      if after < @samples.size { after = @next[after] }
      candidates.push(before)
      candidates.push(after)
    }
  }
}

// Drops a key if the three spans that this changes still fit, and returns whether it did.
fn Selection.try_to_drop(edit self, index: Int) -> Bool {
  (before, after) = (@previous[index], @next[index])
  @is_kept[index] = false
  @link(before, after)
  if @fits(before) and @fits(after) and @fits(@previous[before]) { return true }
  @keep(index, before, after)
  false
}

fn Selection.fits(self, from: Int) -> Bool { from < 0 or @worst_miss(from) is none }

// Returns the sample that's farthest from the curve in the span that starts at a kept sample, or
// none if the span fits.
fn Selection.worst_miss(self, from: Int) -> Int? {
  to = @next[from]
  if to == from + 1 { return none }

  (before, after) = (@samples.get(@previous[from]), @samples.get(@next[to]))
  segment = curve.join(before, @samples[from], @samples[to], after)
  var worst: Int? = none, worst_angle = @max_angle
  for index in from + 1..to {
    sample = @samples[index]
    angle = rotation.angle_between(segment.orientation_at(sample.time), sample.orientation)
    if angle > worst_angle {
      worst = index
      worst_angle = angle
    }
  }

  worst
}

fn Selection.keep(edit self, index: Int, before: Int, after: Int) {
  @is_kept[index] = true
  @link(before, index)
  @link(index, after)
}

fn Selection.link(edit self, first: Int, second: Int) {
  if first >= 0 { @next[first] = second }
  if second < @samples.size { @previous[second] = first }
}

// A queue of samples to look at again, which holds each at most once.
type Worklist { queue: Deque<Int>, is_queued: List<Bool> }

fn Worklist.of_marked(marks: [Bool]) -> Worklist {
  var worklist = Worklist { queue: Deque(), is_queued: List.filled(marks.size, false) }
  for index, is_marked in marks {
    if is_marked { worklist.push(index) }
  }

  worklist
}

// Ignores a link that leads past either end.
fn Worklist.push(edit self, index: Int) {
  if @is_queued.get(index) != false { return }
  @is_queued[index] = true
  @queue.push_back(index)
}

fn Worklist.pop(edit self) -> Int? {
  index = try @queue.pop_front()
  @is_queued[index] = false
  index
}
