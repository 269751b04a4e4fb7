// A queue of samples to look at again, which holds each at most once.
pub type Worklist { pub readonly queue: Deque<Int>, pub readonly is_queued: List<Bool> }
  claim every index in @queue.items() { 0 <= index < @is_queued.size }
  claim every index in 0..@is_queued.size {
    @queue.items().count_of(index) == Int(@is_queued[index])
  }

pub fn Worklist.new(size: Size) -> Worklist {
  Worklist { queue: Deque(), is_queued: List.filled(size, false) }
}

pub fn Worklist.of_marked(marks: [Bool]) -> Worklist {
  claim result.is_queued == marks

  var worklist = Worklist(marks.size)
  for index, is_marked in marks {
    invariant every i in 0..marks.size { worklist.is_queued[i] == (i < index and marks[i]) }

    if is_marked { worklist.push(index) }
  }

  worklist
}

// Ignores a link that leads past either end.
pub fn Worklist.push(edit self, index: Int) {
  claim @is_queued.size == old @is_queued.size
  claim every i in 0..@is_queued.size { @is_queued[i] == (i == index or (old @is_queued)[i]) }

  if @is_queued.get(index) != false { return }
  @is_queued[index] = true
  @queue.push_back(index)
}

pub fn Worklist.pop(edit self) -> Int? {
  claim result is none or @queue.size < old @queue.size
  claim if result is some(index) {
    0 <= index < old @is_queued.size
      and (old @is_queued)[index]
      and @is_queued == (old @is_queued).with_item_at(index, false)
  } else {
    @is_queued == old @is_queued and every is_queued in @is_queued { not is_queued }
  }

  index = try @queue.pop_front()
  @is_queued[index] = false
  index
}
