test "each node knows its group" {
  expect Groups.of([[2], [0, 3], [1]], 4)?.group_of == [1, 2, 0, 1]
}

test "lists that repeat, miss or invent a node are refused" {
  expect Groups.of([[0, 1], [1, 2]], 3) is none
  expect Groups.of([[0, 0, 1]], 2) is none
  expect Groups.of([[0], [2]], 3) is none
  expect Groups.of([[0, 1, each(-1, 2)]], 2) is none
}
