test "only groups with several jobs are open" {
  expect open_groups(List<Int>()).is_empty() and open_groups([1, 2, 3]).is_empty()
  expect open_groups([1, 1, 2, 3, 3, 3]).map(group => (group.from, group.end)) == [(0, 2), (3, 6)]
}
