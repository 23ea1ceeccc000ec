fn Worklist.pop_all(edit self) -> List<PartId> {
  var ids = List<PartId>()
  while @pop() is some(id) { ids.push(id) }
  ids
}

test "a part waits once, and one that's added behind the sweep waits for the next" {
  var waiting = Worklist.of([7, 3, 9, 5])
  expect waiting.pop() == 7
  expect waiting.pop() == 3
  waiting.add_all([3, 9, 7, 3])
  expect waiting.pop_all() == [9, 5, 7, 3]
}

test "a part that's added ahead of the sweep joins it" {
  var waiting = Worklist.of([7, 3, 9])
  expect waiting.pop_all() == [7, 3, 9]
  waiting.add(3)
  expect waiting.pop() == 3
  waiting.add(7)
  waiting.add(9)
  expect waiting.pop_all() == [9, 7]
}
