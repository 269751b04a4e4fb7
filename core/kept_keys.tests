fn all_of(size: Size) -> KeptKeys {
  var keys = KeptKeys(size)
  for index in 0..size { keys.keep(index, index - 1, size) }
  keys
}

test "dropping a key joins its two spans" {
  var keys = all_of(5)
  joined = keys.span_without(2)
  (earlier, later) = (keys.span_before(joined), keys.span_after(joined))
  keys.drop(2)
  expect joined == Span { before: 0, from: 1, to: 3, after: 4 }
  expect keys.span_from(0) == earlier and keys.span_from(1) == joined and keys.span_from(3) == later
  expect keys.span_from(each(-1, 4)) is none
}

test "drops are undone, whatever their order" {
  var keys = all_of(5)
  dropped = each([1, 2, 3], [3, 2, 1], [2, 1, 3], [1, 3, 2])
  for key in dropped { keys.drop(key) }
  keys.restore(dropped)
  expect keys == all_of(5)
}
