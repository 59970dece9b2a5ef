import ../display/wording

test "the sound samples can be fitted whatever their seed, and the flawed ones can't" (seed: u32) {
  for sample in [Sample.monetary, :fiscal, :oil] {
    expect Board.invented(sample, Int(seed)).setup.fit() is :ready(_)
  }

  short = Board.invented(:short, Int(seed)).setup
  expect short.fit() == :refused(:too_short)
  expect wording.explain(:too_short, short).title == "Too little data: 20 rows, and 23 are needed"
  expect Board.invented(:doubled, Int(seed)).setup.fit() == :refused(:duplicate(5, [2]))
}

test "a seed gives one history, and its rows are labeled by quarter" {
  sheet = Sample.oil.sheet(7)
  expect sheet == Sample.oil.sheet(7) and sheet != Sample.oil.sheet(8)
  expect [sheet.labels[0], sheet.labels[5], sheet.labels[159]] == ["1986 Q1", "1987 Q2", "2025 Q4"]
}

test "moving a card keeps the shock with its series" {
  board = Board.invented(:monetary, 1).with_card_moved(2, 0)
  expect board.ranking.order == [2, 0, 1, 3, 4] and board.shock == 2
}

fn cards(board: Board) -> List<Text> {
  board.ranking.order.map(series => board.setup.names()[series])
}

test "leaving a series out keeps the order and the shock, and it comes back last" {
  board = Board.invented(:oil, 1).with_card_moved(3, 0).with_treatment(0, :left_out)
  expect cards(board) == ["Inventories", "World activity", "Oil price"]
  expect board.setup.names()[board.shock] == "Oil price"

  again = board.with_treatment(0, :change)
  expect cards(again) == ["Inventories", "World activity", "Oil price", "Oil supply (change)"]
  expect again.setup.names()[again.shock] == "Oil price"
}

test "if the shocked series is left out, the slowest is shocked" {
  board = Board.invented(:oil, 1).with_card_moved(3, 0).with_treatment(2, :left_out)
  expect board.setup.names()[board.shock] == "Inventories"
}

test "a treatment that isn't allowed changes nothing" {
  board = Board.invented(:monetary, 1)
  expect board.with_treatment(0, :growth) == board
}

test "another history keeps the lags, the frequency, the treatments and the stretch" {
  chosen = [1, 2].map(seed => {
    Board.invented(:oil, seed)
      .with_lags(5)
      .with_frequency(:month)
      .with_treatment(1, :change)
      .with_stretch(Stretch { first: 3, last: 159 })
  })

  expect chosen[0].reinvented(2) == chosen[1]
}

test "another history takes back a growth rate that it has no values for" {
  seeds = List.filled_by(40, seed => seed)
  boards = seeds.map(seed => Board.invented(:monetary, seed))
  positive = seeds.first_where(seed => boards[seed].setup.allows(1, :growth)) else panic("no seed")
  negative =
    seeds.first_where(seed => not boards[seed].setup.allows(1, :growth)) else panic("no seed")

  board = boards[positive].with_treatment(1, :growth)
  expect board.reinvented(positive).setup.names()[1] == "Inflation (% growth)"
  expect board.reinvented(negative).setup.names()[1] == "Inflation"
}
