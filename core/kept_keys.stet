// The samples that are kept so far, as a doubly linked list of their indexes.
import ./span { Span }

// The list's ends link to -1 and to its size. A dropped key's links are left as they were, which is
// what lets a drop be undone.
pub type KeptKeys {
  pub readonly is_kept: List<Bool>,
  pub readonly previous: List<Int>,
  pub readonly next: List<Int>,
} where is_kept.size == previous.size == next.size

// Starts with none of the samples kept.
pub fn KeptKeys.new(size: Size) -> KeptKeys {
  KeptKeys {
    is_kept: List.filled(size, false),
    previous: List.filled(size, -1),
    next: List.filled(size, size),
  }
}

// Returns the place just past the last sample, which is the number of samples.
pub fn KeptKeys.end(self) -> Size { @is_kept.size }

// Whether nothing is kept between two samples that are. The places just past the ends count as
// kept.
pub spec fn are_neighbors(is_kept: [Bool], first: Int, second: Int) -> Bool {
  -1 <= first < second <= is_kept.size
    and (first == -1 or is_kept[first])
    and (second == is_kept.size or is_kept[second])
    and every i in first + 1..second { not is_kept[i] }
}

pub spec fn KeptKeys.has(self, index: Int) -> Bool { 0 <= index < @end() and @is_kept[index] }

pub spec fn KeptKeys.is_key_or_end(self, index: Int) -> Bool { @has(index) or index == @end() }

pub spec fn KeptKeys.count(self) -> Int { @is_kept.count(kept => kept) }

pub spec fn KeptKeys.is_linked(self) -> Bool {
  every i in 0..@end() {
    if @is_kept[i] {
      are_neighbors(@is_kept, @previous[i], i) and are_neighbors(@is_kept, i, @next[i])
    }
  }
}

// Returns the span that starts at a key. The last key starts none, and nor does the place before
// the first.
pub fn KeptKeys.span_from(self, from: Int) -> Span? {
  to = try @next.get(from)
  Span { before: @previous[from], from, to, after: try @next.get(to) }
}

// Returns the span that dropping a key would leave in place of its two.
pub fn KeptKeys.span_without(self, key: Int) -> Span {
  proved require @has(key) and @has(@previous[key]) and @has(@next[key])

  (from, to) = (@previous[key], @next[key])
  Span { before: @previous[from], from, to, after: @next[to] }
}

// This and `span_before` return a span's neighbors, as they'd be with no key inside that span.
pub fn KeptKeys.span_after(self, span: Span) -> Span {
  proved require @has(span.after)

  Span { before: span.from, from: span.to, to: span.after, after: @next[span.after] }
}

pub fn KeptKeys.span_before(self, span: Span) -> Span {
  proved require @has(span.before)

  Span { before: @previous[span.before], from: span.before, to: span.from, after: span.to }
}

pub fn KeptKeys.keep(edit self, index: Int, before: Int, after: Int) {
  require -1 <= before < index < after <= @end()

  @is_kept[index] = true
  @link(before, index)
  @link(index, after)
}

pub fn KeptKeys.drop(edit self, key: Int) {
  proved require @is_linked() and @has(key)

  @is_kept[key] = false
  @link(@previous[key], @next[key])
}

fn KeptKeys.link(edit self, first: Int, second: Int) {
  require -1 <= first < second <= @end()

  if first >= 0 { @next[first] = second }
  if second < @end() { @previous[second] = first }
}

// Undoes the latest drops, which are given in the order that they were made.
pub fn KeptKeys.restore(edit self, dropped: [Int]) {
  proved require restored(@links(), dropped) is not none
  claim restored((old self).links(), dropped) == @links()

  for at, key in reverse dropped {
    invariant restored(@links(), dropped[..at]) == restored((old self).links(), dropped)

    @keep(key, @previous[key], @next[key])
  }
}

// What a drop changes, so that claims can say what undoing it gives.
pub spec data Links { is_kept: List<Bool>, previous: List<Int>, next: List<Int> }

pub spec fn KeptKeys.links(self) -> Links {
  Links { is_kept: @is_kept, previous: @previous, next: @next }
}

pub spec fn restored(links: Links, dropped: [Int]) -> Links? {
  key = dropped.last() else return links
  restored(try with_key(links, key), dropped[..dropped.size - 1])
}

pub spec fn with_key(links: Links, key: Int) -> Links? {
  (from, to) = (try links.previous.get(key), try links.next.get(key))
  if not (0 <= from < key < to < links.previous.size and key < links.is_kept.size) { return none }
  Links {
    is_kept: links.is_kept.with_item_at(key, true),
    previous: links.previous.with_item_at(to, key),
    next: links.next.with_item_at(from, key),
  }
}
