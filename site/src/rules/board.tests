test "the sound samples can be fitted whatever their seed, and the flawed ones can't" (seed: u32) {
  for sample in [Sample.monetary, :fiscal, :oil] {
    expect Board.invented(sample, Int(seed)).setup.fit() is :ready(_)
  }

  expect Board.invented(:short, Int(seed)).setup.fit() == :refused(:too_short(20, 23))
  expect Board.invented(:doubled, Int(seed)).setup.fit() == :refused(:duplicate(5, [2]))
}

test "a seed gives one history, and its rows are labeled by quarter" {
  sheet = Sample.oil.sheet(7)
  expect sheet == Sample.oil.sheet(7) and sheet != Sample.oil.sheet(8)
  expect [sheet.labels[0], sheet.labels[5], sheet.labels[159]] == ["1986 Q1", "1987 Q2", "2025 Q4"]
}

test "moving a card keeps the shock with its series" {
  board = Board.invented(:monetary, 1).with_card_moved(2, 0)
  expect board.ranking.order == [2, 0, 1, 3, 4] and board.shock == 2
}
