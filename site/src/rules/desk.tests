test "a move is dropped if another tab has taken its card away" {
  var desk = Desk()
  desk.choose(:sample(:oil))
  (from, to) = each((4, 0), (3, 4))
  desk.move_card(from, to)
  expect desk.board == Board.invented(:oil, Sample.oil.seed)
}

test "so is a shock or a treatment" {
  var desk = Desk()
  desk.choose(:sample(:oil))
  desk.choose(each(Choice.shock(4), Choice.treatment(4, :change)))
  expect desk.board == Board.invented(:oil, Sample.oil.seed)
}
