// Searches for a few samples whose curve passes near all the others.
//
// A piece depends only on its two keys and their neighbors, so after each change the search looks
// again at just the few spans around it.
//
// It starts from keys that are as far apart as the longest gap allows, but off the peaks of any
// shake. Splitting a span only makes its gaps shorter, so they needn't be checked again until a key
// is to be dropped.
import ./keyframe
import ./quick_look { QuickLook }
import ./request { Request, is_required, split_keeps_gap }
import ./shake
import ./span { Miss, Span, error_at }
import ./split
import ./worklist { Worklist }

// The kept samples are a doubly linked list of indexes. Its ends link to -1 and to samples.size,
// and a dropped sample's links are left as they were.
type Selection {
  request: Request,
  is_kept: List<Bool>,
  previous: List<Int>,
  next: List<Int>,
  quick_look: QuickLook = QuickLook(),
} where request.samples.size == is_kept.size == previous.size == next.size

// Whether nothing is kept between two samples that are. The places just past the ends count as
// kept.
pub spec fn are_neighbors(is_kept: [Bool], first: Int, second: Int) -> Bool {
  -1 <= first < second <= is_kept.size
    and (first == -1 or is_kept[first])
    and (second == is_kept.size or is_kept[second])
    and every i in first + 1..second { not is_kept[i] }
}

spec fn Selection.has(self, index: Int) -> Bool { 0 <= index < @is_kept.size and @is_kept[index] }

spec fn Selection.is_key_or_end(self, index: Int) -> Bool { @has(index) or index == @is_kept.size }

spec fn Selection.is_linked(self) -> Bool {
  every i in 0..@is_kept.size {
    if @is_kept[i] {
      are_neighbors(@is_kept, @previous[i], i) and are_neighbors(@is_kept, i, @next[i])
    }
  }
}

spec fn Selection.is_spaced(self) -> Bool {
  every i in 0..@is_kept.size {
    if @is_kept[i] and @next[i] < @is_kept.size { @request.keeps_gap(i, @next[i]) }
  }
}

spec fn Selection.is_valid(self) -> Bool {
  @is_linked()
    and @is_spaced()
    and @has(0)
    and @has(@is_kept.size - 1)
    and every i in 0..@is_kept.size { @is_kept[i] or not is_required(@request.samples, i) }
}

// Whether the span that starts at a kept sample fits. The last sample starts none.
spec fn Selection.is_settled(self, from: Int) -> Bool {
  require 0 <= from < @is_kept.size

  after = @next.get(@next[from]) else return true
  Span { before: @previous[from], from, to: @next[from], after }.fits(@request)
}

spec fn Selection.is_all_settled(self) -> Bool {
  every i in 0..@is_kept.size { not @is_kept[i] or @is_settled(i) }
}

spec fn Selection.is_settled_but_for(self, spans: Worklist) -> Bool {
  spans.is_queued.size == @is_kept.size
    and every i in 0..@is_kept.size { not @is_kept[i] or spans.is_queued[i] or @is_settled(i) }
}

// Whether the span between each two kept samples fits, given the kept samples on either side of it.
pub spec fn all_spans_fit(request: Request, is_kept: [Bool]) -> Bool {
  samples = request.samples
  every before in -1..samples.size {
    every from in 0..samples.size {
      every to in 0..samples.size {
        every after in 0..=samples.size {
          if are_neighbors(is_kept, before, from)
              and are_neighbors(is_kept, from, to)
              and are_neighbors(is_kept, to, after) {
            Span { before, from, to, after }.fits(request)
          }
        }
      }
    }
  }
}

// Returns whether to keep each sample.
pub fn choose(request: Request) -> List<Bool> {
  require not request.samples.is_empty()
  proved require keyframe.are_in_order(request.samples)

  claim never panics
  claim terminates
  claim result.size == request.samples.size
  claim every i in 0..result.size { result[i] or not is_required(request.samples, i) }
  claim all_spans_fit(request, result)
  claim every from in 0..result.size {
    every to in 0..result.size {
      if are_neighbors(result, from, to) { request.keeps_gap(from, to) }
    }
  }

  // If the latest keys that the gap allows are enough, no others could be fewer.
  latest = Selection(request, List.filled(request.samples.size, 0.0))
  if latest.fits() { return latest.is_kept }

  excesses = shake.excesses(request.samples, request.max_angle)
  var selection = Selection(request, excesses)
  selection.refine(excesses)
  selection.prune()
  selection.is_kept
}

// Keeps the required samples, and between them, those that the gap calls for.
fn Selection.new(request: Request, excesses: [F64]) -> Selection {
  require not request.samples.is_empty(), excesses.size == request.samples.size
  proved require keyframe.are_in_order(request.samples)

  claim result.is_valid() and identical(result.request, request)

  samples = request.samples
  var selection = Selection {
    request,
    is_kept: List.filled(samples.size, false),
    previous: List.filled(samples.size, -1),
    next: List.filled(samples.size, samples.size),
  }

  var last = -1, due = 0
  for index in 0..samples.size {
    invariant last < index and are_neighbors(selection.is_kept, last, samples.size)
    invariant if index == samples.size { last == index - 1 } else { index <= due < samples.size }
    invariant index == 0 or index == samples.size or request.keeps_gap(last, due)
    invariant every i in 0..due { selection.is_kept[i] or not is_required(samples, i) }

    if index < due { continue }
    selection.keep(index, last, samples.size)
    last = index
    if last < samples.size - 1 { due = selection.key_after(last, excesses) }
  }

  selection
}

// Returns the next required sample, or else the last within the gap, or a calmer one in the gap's
// later half. Where even the next sample is beyond the gap, it returns that one.
fn Selection.key_after(self, last: Int, excesses: [F64]) -> Int {
  require 0 <= last < @is_kept.size - 1, excesses.size == @is_kept.size
  proved require keyframe.are_in_order(@request.samples)

  claim @request.keeps_gap(last, result)
  claim every i in last + 1..result { not is_required(@request.samples, i) }

  end = @is_kept.size - 1
  for index in last + 1..end {
    if is_required(@request.samples, index) { return index }
    if @request.is_within_gap(last, index + 1) { continue }

    // Coming early costs keys too, so it isn't done for a shake that's light just here.
    following = min(index + (index - last), end)
    if excesses[index] == 0.0 or (@has_room(last, index) and @has_room(index, following)) {
      return index
    }

    earliest = index - (index - last) / 2
    key = earliest + shake.calmest(excesses[earliest..=index], index - earliest)
    if key < index {
      proof split_keeps_gap(@request, last, key, index)
    }

    return key
  }

  end
}

// Whether a straight span would fit, with a tenth of the angle to spare for its bending.
fn Selection.has_room(self, from: Int, to: Int) -> Bool {
  require 0 <= from < to < @is_kept.size

  piece = Span { before: -1, from, to, after: @is_kept.size }.piece(@request)
  @request.samples[from + 1..to].all(sample => error_at(piece, sample) <= 0.9 * @request.max_angle)
}

fn Selection.fits(self) -> Bool {
  proved require @is_valid()
  claim if result { @is_all_settled() }

  var spans = Worklist.of_marked(@is_kept)
  @next_miss(edit spans) is none
}

// Splits spans until all of them fit. This loop and prune's are counted so that `stet add`, which
// doesn't use our claims, can see that they end.
fn Selection.refine(edit self, excesses: [F64]) {
  require excesses.size == @is_kept.size
  proved require @is_valid() and keyframe.are_in_order(@request.samples)
  claim @is_valid() and @is_all_settled()

  // A long span's neighbor may be split many times. So while that span still seems to fit, it waits
  // to be measured until there's nothing else to do.
  var spans = Worklist.of_marked(@is_kept), waiting = Worklist(@is_kept.size)
  for splits in 0..@is_kept.size {
    // Any span that may not fit is on one of the two lists.
    invariant @is_valid() and spans.is_queued.size == waiting.is_queued.size == @is_kept.size
    invariant every i in 0..@is_kept.size {
      not @is_kept[i] or spans.is_queued[i] or waiting.is_queued[i] or @is_settled(i)
    }

    invariant @is_kept.count(kept => not kept) < @is_kept.size - splits

    miss = (@next_miss(edit spans) else @next_miss(edit waiting)) else return
    (from, middle) = (miss.span.from, @split_span(miss, excesses))
    @requeue(@previous[from], edit spans, edit waiting)
    @requeue(from, edit spans, edit waiting)
    @requeue(middle, edit spans, edit waiting)
    @requeue(@next[middle], edit spans, edit waiting)
  }

  never  // Each split keeps one more sample.
}

// Keeps one more sample in a span that doesn't fit, and returns it. That changes four spans.
fn Selection.split_span(edit self, miss: Miss, excesses: [F64]) -> Int {
  spec from = miss.span.from

  require excesses.size == @is_kept.size
  proved require @is_valid() and keyframe.are_in_order(@request.samples)
  proved require @has_miss(miss)
  claim @is_valid() and from < result < @is_kept.size - 1 and @has(@next[result])
  claim not (old @is_kept)[result] and @is_kept == (old @is_kept).with_item_at(result, true)
  claim every i in 0..@is_kept.size {
    if (old @is_kept)[i] and (old self).is_settled(i) {
      i == @previous[from] or i == from or i == @next[result] or @is_settled(i)
    }
  }

  (start, end) = (miss.span.from, miss.span.to)
  middle = start + split.choose(
    @request.samples[start..=end],
    excesses[start..=end],
    miss.piece,
    miss.worst - start,
    @request.max_angle,
  )

  proof split_keeps_gap(@request, start, middle, end)
  @keep(middle, start, end)
  middle
}

fn Selection.requeue(self, from: Int, edit spans: Worklist, edit waiting: Worklist) {
  proved require @is_linked() and (from == -1 or @has(from))
  proved require spans.is_queued.size == waiting.is_queued.size == @is_kept.size
  claim spans.is_queued.size == waiting.is_queued.size == @is_kept.size
  claim every i in 0..@is_kept.size {
    (spans.is_queued[i] or waiting.is_queued[i])
      == (i == from or (old spans).is_queued[i] or (old waiting).is_queued[i])
  }

  if @can_wait(from) { waiting.push(from) } else { spans.push(from) }
}

fn Selection.can_wait(self, from: Int) -> Bool {
  proved require @is_linked() and (from == -1 or @has(from))

  span = @span_from(from) else return false
  quick_look.is_long(span) and @quick_look.seems_to_fit(span, @request)
}

// Returns the span that starts at a key. The last key starts none, and nor does the place before
// the first.
fn Selection.span_from(self, from: Int) -> Span? {
  to = try @next.get(from)
  Span { before: @previous[from], from, to, after: try @next.get(to) }
}

// Whether a miss is inside one of the spans as they are now.
spec fn Selection.has_miss(self, miss: Miss) -> Bool {
  Span { from, to, .. } = miss.span
  @has(from) and to == @next[from] and from < miss.worst < to < @is_kept.size
}

// Takes spans off the list until one doesn't fit.
fn Selection.next_miss(self, edit spans: Worklist) -> Miss? {
  proved require @is_valid() and spans.is_queued.size == @is_kept.size
  claim spans.is_queued.size == @is_kept.size
  claim if result is some(miss) {
    @has_miss(miss) and every i in 0..@is_kept.size {
      if @is_kept[i] and (old spans).is_queued[i] {
        i == miss.span.from or spans.is_queued[i] or @is_settled(i)
      }
    }
  } else {
    every i in 0..@is_kept.size {
      if @is_kept[i] and (old spans).is_queued[i] { @is_settled(i) }
    }
  }

  while spans.pop() is some(from) {
    decreases spans.queue.size

    if not @is_kept[from] { continue }
    span = @span_from(from) else continue
    if span.miss(@request) is some(miss) { return miss }
  }

  none
}

// Drops keys until none can go. An early split often isn't needed once later ones are in place.
//
// A span can grow by one key at a time, and measuring it after each would take quadratic time. So
// keys are dropped on a quick look, and the spans are only measured after 1, 2, 4 and so on drops.
fn Selection.prune(edit self) {
  proved require @is_valid() and @is_all_settled()
  claim @is_valid() and @is_all_settled()

  // No key before `start` can go.
  var spans = Worklist(@is_kept.size), start = 0
  for drops in 0..@is_kept.size + 1 {
    invariant @is_valid() and @is_all_settled() and @is_key_or_end(start)
    invariant @is_kept.count(kept => kept) <= @is_kept.size - drops

    start = @drop_one(start, edit spans) else return
    for doublings in 1..56 {
      start = @try_dropping(start, 1 << doublings, edit spans) else break
    }
  }

  never  // No more keys can go than there are samples.
}

// Drops the first key from `start` on that really can go, and returns where to look next.
fn Selection.drop_one(edit self, start: Int, edit spans: Worklist) -> Int? {
  proved require @is_valid() and @is_all_settled() and @is_key_or_end(start)
  proved require spans.is_queued.size == @is_kept.size
  claim @is_valid() and @is_all_settled() and spans.is_queued.size == @is_kept.size
  claim if result is some(resume) {
    @is_key_or_end(resume) and @is_kept.count(kept => kept) < (old @is_kept).count(kept => kept)
  }

  var key = start
  for _ in 0..@is_kept.size {
    invariant @is_kept == old @is_kept and spans.is_queued.size == @is_kept.size

    key = @next_candidate(key)
    if key == @is_kept.size { break }
    if @try_dropping(key, 1, edit spans) is some(resume) { return resume }
    key = @next[key]
  }

  none
}

// Drops up to `most` keys that seem spare, and returns where to look next. If there are none, or a
// span turns out not to fit, it leaves the keys as they were and returns none.
fn Selection.try_dropping(edit self, start: Int, most: Int, edit spans: Worklist) -> Int? {
  proved require @is_valid() and @is_all_settled() and @is_key_or_end(start)
  proved require spans.is_queued.size == @is_kept.size
  claim @is_valid() and @is_all_settled() and spans.is_queued.size == @is_kept.size
  claim if result is some(resume) {
    @is_key_or_end(resume) and @is_kept.count(kept => kept) < (old @is_kept).count(kept => kept)
  } else {
    @is_kept == old @is_kept
  }

  var dropped = List<Int>(), key = start
  for _ in 0..most {
    // Only the queued spans may not fit, and the drops can all be undone.
    invariant @is_valid() and @is_settled_but_for(spans) and @is_key_or_end(key)
    invariant restored(@links(), dropped) == (old self).links()

    key = @next_candidate(key)
    if key == @is_kept.size { break }
    dropped.push(key)
    key = @drop(key, edit spans)
  }

  if dropped.is_empty() { return none }
  miss = @next_miss(edit spans) else return key
  @quick_look.learn(miss)
  @restore(dropped)
  none
}

// Queues the three spans that change, and returns the first key that may now be spare. Whether
// a key can go depends on the three keys to each side of it.
fn Selection.drop(edit self, key: Int, edit spans: Worklist) -> Int {
  proved require @is_valid() and @is_settled_but_for(spans) and @may_lose(key)
  claim @is_valid() and @is_settled_but_for(spans) and @has(result)
  claim @is_kept.count(kept => kept) == (old @is_kept).count(kept => kept) - 1
  claim with_key(@links(), key) == (old self).links()

  (from, to) = (@previous[key], @next[key])
  @is_kept[key] = false
  @link(from, to)

  before = @previous[from]
  spans.push(before)
  spans.push(from)
  spans.push(to)
  if before > 0 { @previous[before] } else { 0 }
}

// Undoes the latest drops. A dropped key still links to the neighbors that it had.
fn Selection.restore(edit self, dropped: [Int]) {
  proved require restored(@links(), dropped) is not none
  claim restored((old self).links(), dropped) == @links()

  for at, key in reverse dropped {
    invariant restored(@links(), dropped[..at]) == restored((old self).links(), dropped)

    @keep(key, @previous[key], @next[key])
  }
}

// What a drop changes, so that claims can say what undoing it gives.
spec data Links { is_kept: List<Bool>, previous: List<Int>, next: List<Int> }

spec fn Selection.links(self) -> Links {
  Links { is_kept: @is_kept, previous: @previous, next: @next }
}

spec fn restored(links: Links, dropped: [Int]) -> Links? {
  key = dropped.last() else return links
  restored(try with_key(links, key), dropped[..dropped.size - 1])
}

spec fn with_key(links: Links, key: Int) -> Links? {
  (from, to) = (try links.previous.get(key), try links.next.get(key))
  if not (0 <= from < key < to < links.previous.size and key < links.is_kept.size) { return none }
  Links {
    is_kept: links.is_kept.with_item_at(key, true),
    previous: links.previous.with_item_at(to, key),
    next: links.next.with_item_at(from, key),
  }
}

// Whether a key could go, but for the angle.
spec fn Selection.may_lose(self, key: Int) -> Bool {
  @has(key)
    and not is_required(@request.samples, key)
    and @request.keeps_gap(@previous[key], @next[key])
}

// Returns the first key from `start` on that seems spare, or else samples.size.
fn Selection.next_candidate(self, start: Int) -> Int {
  proved require @is_valid() and @is_key_or_end(start)
  claim result == @is_kept.size or @may_lose(result)

  var key = start
  for _ in 0..@is_kept.size {
    if key == @is_kept.size or @seems_spare(key) { return key }
    key = @next[key]
  }

  @is_kept.size
}

fn Selection.seems_spare(self, key: Int) -> Bool {
  proved require @is_valid() and @has(key)
  claim if result { @may_lose(key) }

  if is_required(@request.samples, key) { return false }
  joined = @span_without(key)
  @request.is_within_gap(joined.from, joined.to)
    and @quick_look.seems_to_fit(joined, @request)
    and (joined.after == @is_kept.size or @quick_look.seems_to_fit(@span_after(joined), @request))
    and (joined.before == -1 or @quick_look.seems_to_fit(@span_before(joined), @request))
}

// Returns the span that dropping a key would leave in place of its two.
fn Selection.span_without(self, key: Int) -> Span {
  proved require @is_linked() and @has(key) and @has(@previous[key]) and @has(@next[key])

  (from, to) = (@previous[key], @next[key])
  Span { before: @previous[from], from, to, after: @next[to] }
}

fn Selection.span_after(self, span: Span) -> Span {
  proved require @has(span.after)

  Span { before: span.from, from: span.to, to: span.after, after: @next[span.after] }
}

fn Selection.span_before(self, span: Span) -> Span {
  proved require @has(span.before)

  Span { before: @previous[span.before], from: span.before, to: span.from, after: span.to }
}

fn Selection.keep(edit self, index: Int, before: Int, after: Int) {
  require -1 <= before < index < after <= @is_kept.size

  @is_kept[index] = true
  @link(before, index)
  @link(index, after)
}

fn Selection.link(edit self, first: Int, second: Int) {
  require -1 <= first < second <= @is_kept.size

  if first >= 0 { @next[first] = second }
  if second < @is_kept.size { @previous[second] = first }
}
