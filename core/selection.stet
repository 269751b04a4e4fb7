// Searches for a few samples whose curve passes near all the others.
//
// It starts from the keys that the longest gap calls for (spacing.stet), splits each span that
// doesn't fit (selection_refining.stet), and then drops any spare keys (selection_pruning.stet).
//
// A piece depends only on its two keys and their neighbors, so after each change the search looks
// again at just the few spans around it. Splitting a span only makes its gaps shorter, so they
// needn't be checked again until a key is to be dropped.
part selection_refining, selection_pruning

import ./kept_keys { KeptKeys, are_neighbors, restored, with_key }
import ./keyframe
import ./quick_look { QuickLook }
import ./request { Request, is_required, split_keeps_gap }
import ./shake
import ./spacing
import ./span { Miss, Span }
import ./split
import ./worklist { Worklist }

type Selection { request: Request, keys: KeptKeys, quick_look: QuickLook = QuickLook() }
  where request.samples.size == keys.end()

spec fn Selection.is_spaced(self) -> Bool {
  every i in 0..@keys.end() {
    if @keys.is_kept[i] and @keys.next[i] < @keys.end() { @request.keeps_gap(i, @keys.next[i]) }
  }
}

spec fn Selection.is_valid(self) -> Bool {
  @keys.is_linked()
    and @is_spaced()
    and @keys.has(0)
    and @keys.has(@keys.end() - 1)
    and every i in 0..@keys.end() { @keys.is_kept[i] or not is_required(@request.samples, i) }
}

// Whether the span that starts at a kept sample fits. The last sample starts none.
spec fn Selection.is_settled(self, from: Int) -> Bool {
  require 0 <= from < @keys.end()

  after = @keys.next.get(@keys.next[from]) else return true
  Span { before: @keys.previous[from], from, to: @keys.next[from], after }.fits(@request)
}

spec fn Selection.is_all_settled(self) -> Bool {
  every i in 0..@keys.end() { not @keys.is_kept[i] or @is_settled(i) }
}

// Whether the span between each two kept samples fits, given the kept samples on either side of it.
pub spec fn all_spans_fit(request: Request, is_kept: [Bool]) -> Bool {
  samples = request.samples
  every before in -1..samples.size {
    every from in 0..samples.size {
      every to in 0..samples.size {
        every after in 0..=samples.size {
          if are_neighbors(is_kept, before, from)
              and are_neighbors(is_kept, from, to)
              and are_neighbors(is_kept, to, after) {
            Span { before, from, to, after }.fits(request)
          }
        }
      }
    }
  }
}

// Returns whether to keep each sample.
pub fn choose(request: Request) -> List<Bool> {
  require not request.samples.is_empty()
  proved require keyframe.are_in_order(request.samples)

  claim never panics
  claim terminates
  claim result.size == request.samples.size
  claim every i in 0..result.size { result[i] or not is_required(request.samples, i) }
  claim all_spans_fit(request, result)
  claim every from in 0..result.size {
    every to in 0..result.size {
      if are_neighbors(result, from, to) { request.keeps_gap(from, to) }
    }
  }

  // If the latest keys that the gap allows are enough, no others could be fewer.
  latest = Selection(request, excesses: none)
  if latest.fits() { return latest.keys.is_kept }

  excesses = shake.excesses(request.samples, request.max_angle)
  var selection = Selection(request, excesses)
  selection.refine(excesses)
  selection.prune()
  selection.keys.is_kept
}

// Keeps the required samples, and between them, those that the gap calls for. With no
// excesses, it takes no notice of a shake.
fn Selection.new(request: Request, excesses: [F64]?) -> Selection {
  require not request.samples.is_empty()
  require if excesses is some(known) { known.size == request.samples.size }
  proved require keyframe.are_in_order(request.samples)

  claim result.is_valid() and identical(result.request, request)

  samples = request.samples
  var selection = Selection { request, keys: KeptKeys(samples.size) }
  var last = -1, due = 0
  for index in 0..samples.size {
    invariant last < index and are_neighbors(selection.keys.is_kept, last, samples.size)
    invariant if index == samples.size { last == index - 1 } else { index <= due < samples.size }
    invariant index == 0 or index == samples.size or request.keeps_gap(last, due)
    invariant every i in 0..due { selection.keys.is_kept[i] or not is_required(samples, i) }

    if index < due { continue }
    selection.keys.keep(index, last, samples.size)
    last = index
    if last < samples.size - 1 { due = spacing.key_after(request, last, excesses) }
  }

  selection
}

fn Selection.fits(self) -> Bool {
  proved require @is_valid()
  claim if result { @is_all_settled() }

  var spans = Worklist.of_marked(@keys.is_kept)
  @next_miss(edit spans) is none
}

// Whether a miss is inside one of the spans as they are now.
spec fn Selection.has_miss(self, miss: Miss) -> Bool {
  Span { from, to, .. } = miss.span
  @keys.has(from) and to == @keys.next[from] and from < miss.worst < to < @keys.end()
}

// Takes spans off the list until one doesn't fit.
fn Selection.next_miss(self, edit spans: Worklist) -> Miss? {
  proved require @is_valid() and spans.is_queued.size == @keys.end()
  claim spans.is_queued.size == @keys.end()
  claim if result is some(miss) {
    @has_miss(miss) and every i in 0..@keys.end() {
      if @keys.is_kept[i] and (old spans).is_queued[i] {
        i == miss.span.from or spans.is_queued[i] or @is_settled(i)
      }
    }
  } else {
    every i in 0..@keys.end() {
      if @keys.is_kept[i] and (old spans).is_queued[i] { @is_settled(i) }
    }
  }

  while spans.pop() is some(from) {
    decreases spans.queue.size

    if not @keys.is_kept[from] { continue }
    span = @keys.span_from(from) else continue
    if span.miss(@request) is some(miss) { return miss }
  }

  none
}
