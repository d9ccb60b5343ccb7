import ./samples { gift }

fn grouped(days: [Int], window: Size) -> List<List<Text>> {
  groups = close_together(days.map(on => gift("{on}", "ann", on, 5)), window)
  groups.map(group => group.map(each => each.id))
}

test "a group is measured from its first gift" {
  expect grouped([5, 1, 4, 3, 9, 8], 3) == [["1", "3", "4"], ["5", "8"], ["9"]]
  expect grouped([2, 1, 2], 0) == [["1"], ["2", "2"]]
  expect grouped([], 3).is_empty()
}

test "grouping loses no gift and repeats none" (days: List<u8>, window: u8) {
  ids = grouped(days.map(on => Int(on)), window).flat_map(group => group)
  expect ids == days.sorted().map(on => "{on}")
}
