test "a move is dropped if another tab has taken its card away" {
  var desk = Desk()
  desk.show(Board.invented(:oil, 1))
  (from, to) = each((4, 0), (3, 4))
  desk.move_card(from, to)
  expect desk.board == Board.invented(:oil, 1)
}
