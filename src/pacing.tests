test "a pool hands out all its moves, and what's rounded off goes to later shares" {
  var pool = Pool { moves: 10, shares: 7 }
  expect [2, 2, 3].map(shares => pool.draw(shares)) == [2, 3, 5]
}

test "the odds double up to their limit, and the last round always has that" {
  expect [0, 1, 12, 13, 15].map(round => odds_in(round, 16)) == [8, 16, 32_768, 65_536, 65_536]
  rounds = each(1, 2, 17, 1000)
  expect odds_in(rounds - 1, rounds) == 65_536
}
