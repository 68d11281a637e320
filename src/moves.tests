test "a move reorders jobs of its own group" (seed: u32, first: u8, more: u8) {
  var rng = random.new(seed)
  group = Group { from: first, end: Int(first) + more + 2 }
  move = Move.pick(edit rng, group)
  expect group.from <= move.from and move.end <= group.end and move.end - move.from <= max_span

  before = List.filled_by(group.end + each(0, 20), i => i)
  var after = copy before
  move.apply(edit after)
  expect after != before and after.sorted() == before
  expect after[..move.from] == before[..move.from] and after[move.end..] == before[move.end..]
}

test "each row has a layout of its own" {
  for row in 0..layout_count { expect Layout.of_row(row).row() == row }
}
