test "a worklist gives back each index once, in the order that they came" {
  var worklist = Worklist.of_marked([false, true, false, true])
  for index in [3, 0, -1, 4, 0] { worklist.push(index) }
  expect List.filled_by(4, _ => worklist.pop()) == [1, 3, 0, none]
}
