// Splits spans until all of them fit.
part of selection

// This loop and prune's are counted so that `stet add`, which doesn't use our claims, can see that
// they end.
fn Selection.refine(edit self, excesses: [F64]) {
  require excesses.size == @keys.end()
  proved require @is_valid() and keyframe.are_in_order(@request.samples)
  claim @is_valid() and @is_all_settled()

  // A long span's neighbor may be split many times. So while that span still seems to fit, it waits
  // to be measured until there's nothing else to do.
  var spans = Worklist.of_marked(@keys.is_kept), waiting = Worklist(@keys.end())
  for splits in 0..@keys.end() {
    // Any span that may not fit is on one of the two lists.
    invariant @is_valid() and spans.is_queued.size == waiting.is_queued.size == @keys.end()
    invariant every i in 0..@keys.end() {
      not @keys.is_kept[i] or spans.is_queued[i] or waiting.is_queued[i] or @is_settled(i)
    }

    invariant @keys.is_kept.count(is_kept => not is_kept) < @keys.end() - splits

    miss = (@next_miss(edit spans) else @next_miss(edit waiting)) else return
    (from, middle) = (miss.span.from, @split_span(miss, excesses))
    @requeue(@keys.previous[from], edit spans, edit waiting)
    @requeue(from, edit spans, edit waiting)
    @requeue(middle, edit spans, edit waiting)
    @requeue(@keys.next[middle], edit spans, edit waiting)
  }

  never  // Each split keeps one more sample.
}

// Keeps one more sample in a span that doesn't fit, and returns it. That changes four spans.
fn Selection.split_span(edit self, miss: Miss, excesses: [F64]) -> Int {
  require excesses.size == @keys.end()
  proved require @is_valid() and keyframe.are_in_order(@request.samples) and @has_miss(miss)
  claim @is_valid() and miss.span.from < result < @keys.end() - 1 and @keys.has(@keys.next[result])
  claim not (old @keys.is_kept)[result]
    and @keys.is_kept == (old @keys.is_kept).with_item_at(result, true)
  claim every i in 0..@keys.end() {
    if (old @keys.is_kept)[i] and (old self).is_settled(i) {
      i == @keys.previous[miss.span.from]
        or i == miss.span.from
        or i == @keys.next[result]
        or @is_settled(i)
    }
  }

  Span { from, to, .. } = miss.span
  middle = from + split.choose(
    @request.samples[from..=to],
    excesses[from..=to],
    miss.piece,
    miss.worst - from,
    @request.max_angle,
  )

  proof split_keeps_gap(@request, from, middle, to)
  @keys.keep(middle, from, to)
  middle
}

fn Selection.requeue(self, from: Int, edit spans: Worklist, edit waiting: Worklist) {
  proved require @keys.is_linked() and (from == -1 or @keys.has(from))
  proved require spans.is_queued.size == waiting.is_queued.size == @keys.end()
  claim spans.is_queued.size == waiting.is_queued.size == @keys.end()
  claim every i in 0..@keys.end() {
    (spans.is_queued[i] or waiting.is_queued[i])
      == (i == from or (old spans).is_queued[i] or (old waiting).is_queued[i])
  }

  if @can_wait(from) { waiting.push(from) } else { spans.push(from) }
}

fn Selection.can_wait(self, from: Int) -> Bool {
  proved require @keys.is_linked() and (from == -1 or @keys.has(from))

  span = @keys.span_from(from) else return false
  quick_look.is_long(span) and @quick_look.seems_to_fit(span, @request)
}
