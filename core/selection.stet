// Searches for a few samples whose curve passes near all the others.
//
// A piece depends only on its two keys and their neighbors, so after each change the search looks
// again at just the few spans around it.
//
// It starts from keys that are as far apart as the longest gap allows, but off the peaks of any
// shake. Splitting a span only makes its gaps shorter, so they needn't be checked again until a key
// is to be dropped.
import ./kept_keys { KeptKeys, are_neighbors, restored, with_key }
import ./keyframe
import ./quick_look { QuickLook }
import ./request { Request, is_required, split_keeps_gap }
import ./shake
import ./spacing
import ./span { Miss, Span }
import ./split
import ./worklist { Worklist }

type Selection { request: Request, keys: KeptKeys, quick_look: QuickLook = QuickLook() }
  where request.samples.size == keys.end()

spec fn Selection.is_spaced(self) -> Bool {
  every i in 0..@keys.end() {
    if @keys.is_kept[i] and @keys.next[i] < @keys.end() { @request.keeps_gap(i, @keys.next[i]) }
  }
}

spec fn Selection.is_valid(self) -> Bool {
  @keys.is_linked()
    and @is_spaced()
    and @keys.has(0)
    and @keys.has(@keys.end() - 1)
    and every i in 0..@keys.end() { @keys.is_kept[i] or not is_required(@request.samples, i) }
}

// Whether the span that starts at a kept sample fits. The last sample starts none.
spec fn Selection.is_settled(self, from: Int) -> Bool {
  require 0 <= from < @keys.end()

  after = @keys.next.get(@keys.next[from]) else return true
  Span { before: @keys.previous[from], from, to: @keys.next[from], after }.fits(@request)
}

spec fn Selection.is_all_settled(self) -> Bool {
  every i in 0..@keys.end() { not @keys.is_kept[i] or @is_settled(i) }
}

spec fn Selection.is_settled_but_for(self, spans: Worklist) -> Bool {
  spans.is_queued.size == @keys.end()
    and every i in 0..@keys.end() { not @keys.is_kept[i] or spans.is_queued[i] or @is_settled(i) }
}

// Whether the span between each two kept samples fits, given the kept samples on either side of it.
pub spec fn all_spans_fit(request: Request, is_kept: [Bool]) -> Bool {
  samples = request.samples
  every before in -1..samples.size {
    every from in 0..samples.size {
      every to in 0..samples.size {
        every after in 0..=samples.size {
          if are_neighbors(is_kept, before, from)
              and are_neighbors(is_kept, from, to)
              and are_neighbors(is_kept, to, after) {
            Span { before, from, to, after }.fits(request)
          }
        }
      }
    }
  }
}

// Returns whether to keep each sample.
pub fn choose(request: Request) -> List<Bool> {
  require not request.samples.is_empty()
  proved require keyframe.are_in_order(request.samples)

  claim never panics
  claim terminates
  claim result.size == request.samples.size
  claim every i in 0..result.size { result[i] or not is_required(request.samples, i) }
  claim all_spans_fit(request, result)
  claim every from in 0..result.size {
    every to in 0..result.size {
      if are_neighbors(result, from, to) { request.keeps_gap(from, to) }
    }
  }

  // If the latest keys that the gap allows are enough, no others could be fewer.
  latest = Selection(request, excesses: none)
  if latest.fits() { return latest.keys.is_kept }

  excesses = shake.excesses(request.samples, request.max_angle)
  var selection = Selection(request, excesses)
  selection.refine(excesses)
  selection.prune()
  selection.keys.is_kept
}

// Keeps the required samples, and between them, those that the gap calls for. With no
// excesses, it takes no notice of a shake.
fn Selection.new(request: Request, excesses: [F64]?) -> Selection {
  require not request.samples.is_empty()
  require if excesses is some(known) { known.size == request.samples.size }
  proved require keyframe.are_in_order(request.samples)

  claim result.is_valid() and identical(result.request, request)

  samples = request.samples
  var selection = Selection { request, keys: KeptKeys(samples.size) }
  var last = -1, due = 0
  for index in 0..samples.size {
    invariant last < index and are_neighbors(selection.keys.is_kept, last, samples.size)
    invariant if index == samples.size { last == index - 1 } else { index <= due < samples.size }
    invariant index == 0 or index == samples.size or request.keeps_gap(last, due)
    invariant every i in 0..due { selection.keys.is_kept[i] or not is_required(samples, i) }

    if index < due { continue }
    selection.keys.keep(index, last, samples.size)
    last = index
    if last < samples.size - 1 { due = spacing.key_after(request, last, excesses) }
  }

  selection
}

fn Selection.fits(self) -> Bool {
  proved require @is_valid()
  claim if result { @is_all_settled() }

  var spans = Worklist.of_marked(@keys.is_kept)
  @next_miss(edit spans) is none
}

// Splits spans until all of them fit. This loop and prune's are counted so that `stet add`, which
// doesn't use our claims, can see that they end.
fn Selection.refine(edit self, excesses: [F64]) {
  require excesses.size == @keys.end()
  proved require @is_valid() and keyframe.are_in_order(@request.samples)
  claim @is_valid() and @is_all_settled()

  // A long span's neighbor may be split many times. So while that span still seems to fit, it waits
  // to be measured until there's nothing else to do.
  var spans = Worklist.of_marked(@keys.is_kept), waiting = Worklist(@keys.end())
  for splits in 0..@keys.end() {
    // Any span that may not fit is on one of the two lists.
    invariant @is_valid() and spans.is_queued.size == waiting.is_queued.size == @keys.end()
    invariant every i in 0..@keys.end() {
      not @keys.is_kept[i] or spans.is_queued[i] or waiting.is_queued[i] or @is_settled(i)
    }

    invariant @keys.is_kept.count(is_kept => not is_kept) < @keys.end() - splits

    miss = (@next_miss(edit spans) else @next_miss(edit waiting)) else return
    (from, middle) = (miss.span.from, @split_span(miss, excesses))
    @requeue(@keys.previous[from], edit spans, edit waiting)
    @requeue(from, edit spans, edit waiting)
    @requeue(middle, edit spans, edit waiting)
    @requeue(@keys.next[middle], edit spans, edit waiting)
  }

  never  // Each split keeps one more sample.
}

// Keeps one more sample in a span that doesn't fit, and returns it. That changes four spans.
fn Selection.split_span(edit self, miss: Miss, excesses: [F64]) -> Int {
  spec from = miss.span.from

  require excesses.size == @keys.end()
  proved require @is_valid() and keyframe.are_in_order(@request.samples)
  proved require @has_miss(miss)
  claim @is_valid() and from < result < @keys.end() - 1 and @keys.has(@keys.next[result])
  claim not (old @keys.is_kept)[result]
    and @keys.is_kept == (old @keys.is_kept).with_item_at(result, true)
  claim every i in 0..@keys.end() {
    if (old @keys.is_kept)[i] and (old self).is_settled(i) {
      i == @keys.previous[from] or i == from or i == @keys.next[result] or @is_settled(i)
    }
  }

  (start, end) = (miss.span.from, miss.span.to)
  middle = start + split.choose(
    @request.samples[start..=end],
    excesses[start..=end],
    miss.piece,
    miss.worst - start,
    @request.max_angle,
  )

  proof split_keeps_gap(@request, start, middle, end)
  @keys.keep(middle, start, end)
  middle
}

fn Selection.requeue(self, from: Int, edit spans: Worklist, edit waiting: Worklist) {
  proved require @keys.is_linked() and (from == -1 or @keys.has(from))
  proved require spans.is_queued.size == waiting.is_queued.size == @keys.end()
  claim spans.is_queued.size == waiting.is_queued.size == @keys.end()
  claim every i in 0..@keys.end() {
    (spans.is_queued[i] or waiting.is_queued[i])
      == (i == from or (old spans).is_queued[i] or (old waiting).is_queued[i])
  }

  if @can_wait(from) { waiting.push(from) } else { spans.push(from) }
}

fn Selection.can_wait(self, from: Int) -> Bool {
  proved require @keys.is_linked() and (from == -1 or @keys.has(from))

  span = @keys.span_from(from) else return false
  quick_look.is_long(span) and @quick_look.seems_to_fit(span, @request)
}

// Whether a miss is inside one of the spans as they are now.
spec fn Selection.has_miss(self, miss: Miss) -> Bool {
  Span { from, to, .. } = miss.span
  @keys.has(from) and to == @keys.next[from] and from < miss.worst < to < @keys.end()
}

// Takes spans off the list until one doesn't fit.
fn Selection.next_miss(self, edit spans: Worklist) -> Miss? {
  proved require @is_valid() and spans.is_queued.size == @keys.end()
  claim spans.is_queued.size == @keys.end()
  claim if result is some(miss) {
    @has_miss(miss) and every i in 0..@keys.end() {
      if @keys.is_kept[i] and (old spans).is_queued[i] {
        i == miss.span.from or spans.is_queued[i] or @is_settled(i)
      }
    }
  } else {
    every i in 0..@keys.end() {
      if @keys.is_kept[i] and (old spans).is_queued[i] { @is_settled(i) }
    }
  }

  while spans.pop() is some(from) {
    decreases spans.queue.size

    if not @keys.is_kept[from] { continue }
    span = @keys.span_from(from) else continue
    if span.miss(@request) is some(miss) { return miss }
  }

  none
}

// Drops keys until none can go. An early split often isn't needed once later ones are in place.
//
// A span can grow by one key at a time, and measuring it after each would take quadratic time. So
// keys are dropped on a quick look, and the spans are only measured after 1, 2, 4 and so on drops.
fn Selection.prune(edit self) {
  proved require @is_valid() and @is_all_settled()
  claim @is_valid() and @is_all_settled()

  // No key before `start` can go.
  var spans = Worklist(@keys.end()), start = 0
  for drops in 0..@keys.end() + 1 {
    invariant @is_valid() and @is_all_settled() and @keys.is_key_or_end(start)
    invariant @keys.count() <= @keys.end() - drops

    start = @drop_one(start, edit spans) else return
    for doublings in 1..56 {
      start = @try_dropping(start, 1 << doublings, edit spans) else break
    }
  }

  never  // No more keys can go than there are samples.
}

// Drops the first key from `start` on that really can go, and returns where to look next.
fn Selection.drop_one(edit self, start: Int, edit spans: Worklist) -> Int? {
  proved require @is_valid() and @is_all_settled() and @keys.is_key_or_end(start)
  proved require spans.is_queued.size == @keys.end()
  claim @is_valid() and @is_all_settled() and spans.is_queued.size == @keys.end()
  claim if result is some(resume) {
    @keys.is_key_or_end(resume) and @keys.count() < (old @keys).count()
  }

  var key = start
  for _ in 0..@keys.end() {
    invariant @keys.is_kept == old @keys.is_kept and spans.is_queued.size == @keys.end()

    key = @next_candidate(key)
    if key == @keys.end() { break }
    if @try_dropping(key, 1, edit spans) is some(resume) { return resume }
    key = @keys.next[key]
  }

  none
}

// Drops up to `most` keys that seem spare, and returns where to look next. If there are none, or a
// span turns out not to fit, it leaves the keys as they were and returns none.
fn Selection.try_dropping(edit self, start: Int, most: Int, edit spans: Worklist) -> Int? {
  proved require @is_valid() and @is_all_settled() and @keys.is_key_or_end(start)
  proved require spans.is_queued.size == @keys.end()
  claim @is_valid() and @is_all_settled() and spans.is_queued.size == @keys.end()
  claim if result is some(resume) {
    @keys.is_key_or_end(resume) and @keys.count() < (old @keys).count()
  } else {
    @keys.is_kept == old @keys.is_kept
  }

  var dropped = List<Int>(), key = start
  for _ in 0..most {
    // Only the queued spans may not fit, and the drops can all be undone.
    invariant @is_valid() and @is_settled_but_for(spans) and @keys.is_key_or_end(key)
    invariant restored(@keys.links(), dropped) == (old @keys).links()

    key = @next_candidate(key)
    if key == @keys.end() { break }
    dropped.push(key)
    key = @drop(key, edit spans)
  }

  if dropped.is_empty() { return none }
  miss = @next_miss(edit spans) else return key
  @quick_look.learn(miss)
  @keys.restore(dropped)
  none
}

// Queues the three spans that change, and returns the first key that may now be spare. Whether
// a key can go depends on the three keys to each side of it.
fn Selection.drop(edit self, key: Int, edit spans: Worklist) -> Int {
  proved require @is_valid() and @is_settled_but_for(spans) and @may_lose(key)
  claim @is_valid() and @is_settled_but_for(spans) and @keys.has(result)
  claim @keys.count() == (old @keys).count() - 1
  claim with_key(@keys.links(), key) == (old @keys).links()

  (from, to) = (@keys.previous[key], @keys.next[key])
  @keys.drop(key)

  before = @keys.previous[from]
  spans.push(before)
  spans.push(from)
  spans.push(to)
  if before > 0 { @keys.previous[before] } else { 0 }
}

// Whether a key could go, but for the angle.
spec fn Selection.may_lose(self, key: Int) -> Bool {
  @keys.has(key)
    and not is_required(@request.samples, key)
    and @request.keeps_gap(@keys.previous[key], @keys.next[key])
}

// Returns the first key from `start` on that seems spare, or else samples.size.
fn Selection.next_candidate(self, start: Int) -> Int {
  proved require @is_valid() and @keys.is_key_or_end(start)
  claim result == @keys.end() or @may_lose(result)

  var key = start
  for _ in 0..@keys.end() {
    if key == @keys.end() or @seems_spare(key) { return key }
    key = @keys.next[key]
  }

  @keys.end()
}

fn Selection.seems_spare(self, key: Int) -> Bool {
  proved require @is_valid() and @keys.has(key)
  claim if result { @may_lose(key) }

  if is_required(@request.samples, key) { return false }
  joined = @keys.span_without(key)
  @request.is_within_gap(joined.from, joined.to)
    and @quick_look.seems_to_fit(joined, @request)
    and (joined.after == @keys.end()
      or @quick_look.seems_to_fit(@keys.span_after(joined), @request))
    and (joined.before == -1 or @quick_look.seems_to_fit(@keys.span_before(joined), @request))
}
