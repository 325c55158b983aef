fn tended(stretches: [Int]) -> Map<Text, Int> {
  var by_player = Map<Text, Int>()
  for player, stretch in stretches { by_player["player {player}"] = stretch }

  by_player
}

test "a saved shore can't have two players on a stretch, or one on a stretch that isn't there" {
  expect are_separate(tended([1, 0]), 2)
  expect not are_separate(tended([1, 1]), 2)
  expect not are_separate(tended([0, each(-1, 2)]), 2)
}
