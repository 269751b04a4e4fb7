// Drops keys until none can go. An early split often isn't needed once later ones are in place.
part of selection

// No list has more than 2^56 items, so batches of drops run out of keys before they're that large.
// The limit only shows the compiler that the doubling ends, and that it can't overflow.
const size_bits = 56

spec fn Selection.is_settled_but_for(self, spans: Worklist) -> Bool {
  spans.is_queued.size == @keys.end()
    and every i in 0..@keys.end() { not @keys.is_kept[i] or spans.is_queued[i] or @is_settled(i) }
}

// A span can grow by one key at a time, and measuring it after each would take quadratic time. So
// keys are dropped on a quick look, and the spans are only measured after 1, 2, 4 and so on drops.
fn Selection.prune(edit self) {
  proved require @is_valid() and @is_all_settled()
  claim @is_valid() and @is_all_settled()

  // No key before `start` can go.
  var spans = Worklist(@keys.end()), start = 0
  for drops in 0..@keys.end() + 1 {
    invariant @is_valid() and @is_all_settled() and @keys.is_key_or_end(start)
    invariant @keys.count() <= @keys.end() - drops

    start = @drop_one(start, edit spans) else return
    for doublings in 1..size_bits {
      start = @try_dropping(start, 1 << doublings, edit spans) else break
    }
  }

  never  // No more keys can go than there are samples.
}

// Drops the first key from `start` on that really can go, and returns where to look next.
fn Selection.drop_one(edit self, start: Int, edit spans: Worklist) -> Int? {
  proved require @is_valid() and @is_all_settled() and @keys.is_key_or_end(start)
  proved require spans.is_queued.size == @keys.end()
  claim @is_valid() and @is_all_settled() and spans.is_queued.size == @keys.end()
  claim if result is some(resume) {
    @keys.is_key_or_end(resume) and @keys.count() < (old @keys).count()
  }

  var key = start
  for _ in 0..@keys.end() {
    key = @next_candidate(key)
    if key == @keys.end() { break }
    if @try_dropping(key, 1, edit spans) is some(resume) { return resume }
    key = @keys.next[key]
  }

  none
}

// Drops up to `most` keys that seem spare, and returns where to look next. If there are none, or a
// span turns out not to fit, it leaves the keys as they were and returns none.
fn Selection.try_dropping(edit self, start: Int, most: Int, edit spans: Worklist) -> Int? {
  proved require @is_valid() and @is_all_settled() and @keys.is_key_or_end(start)
  proved require spans.is_queued.size == @keys.end()
  claim @is_valid() and @is_all_settled() and spans.is_queued.size == @keys.end()
  claim if result is some(resume) {
    @keys.is_key_or_end(resume) and @keys.count() < (old @keys).count()
  } else {
    @keys.is_kept == old @keys.is_kept
  }

  var dropped = List<Int>(), key = start
  for _ in 0..most {
    // Only the queued spans may not fit, and the drops can all be undone.
    invariant @is_valid() and @is_settled_but_for(spans) and @keys.is_key_or_end(key)
    invariant restored(@keys.links(), dropped) == (old @keys).links()

    key = @next_candidate(key)
    if key == @keys.end() { break }
    dropped.push(key)
    key = @drop(key, edit spans)
  }

  if dropped.is_empty() { return none }
  miss = @next_miss(edit spans) else return key
  @quick_look.learn(miss)
  @keys.restore(dropped)
  none
}

// Queues the three spans that change, and returns the first key that may now be spare. Whether
// a key can go depends on the three keys to each side of it.
fn Selection.drop(edit self, key: Int, edit spans: Worklist) -> Int {
  proved require @is_valid() and @is_settled_but_for(spans) and @may_lose(key)
  claim @is_valid() and @is_settled_but_for(spans) and @keys.has(result)
  claim @keys.count() == (old @keys).count() - 1
  claim with_key(@keys.links(), key) == (old @keys).links()

  (from, to) = (@keys.previous[key], @keys.next[key])
  @keys.drop(key)

  before = @keys.previous[from]
  spans.push(before)
  spans.push(from)
  spans.push(to)
  if before > 0 { @keys.previous[before] } else { 0 }
}

// Whether a key could go, but for the angle.
spec fn Selection.may_lose(self, key: Int) -> Bool {
  @keys.has(key)
    and not is_required(@request.samples, key)
    and @request.keeps_gap(@keys.previous[key], @keys.next[key])
}

// Returns the first key from `start` on that seems spare, or else the end.
fn Selection.next_candidate(self, start: Int) -> Int {
  proved require @is_valid() and @keys.is_key_or_end(start)
  claim result == @keys.end() or @may_lose(result)

  var key = start
  for _ in 0..@keys.end() {
    if key == @keys.end() or @seems_spare(key) { return key }
    key = @keys.next[key]
  }

  @keys.end()
}

fn Selection.seems_spare(self, key: Int) -> Bool {
  proved require @is_valid() and @keys.has(key)
  claim if result { @may_lose(key) }

  if is_required(@request.samples, key) { return false }
  joined = @keys.span_without(key)
  @request.is_within_gap(joined.from, joined.to)
    and @quick_look.seems_to_fit(joined, @request)
    and (joined.after == @keys.end()
      or @quick_look.seems_to_fit(@keys.span_after(joined), @request))
    and (joined.before == -1 or @quick_look.seems_to_fit(@keys.span_before(joined), @request))
}
