test "a move is dropped if another tab has taken its card away" {
  var desk = Desk()
  desk.choose(:sample(:oil))
  (from, to) = each((4, 0), (3, 4))
  desk.move_card(from, to)
  expect desk.board == Board.invented(:oil, Sample.oil.seed)
}

test "so is a shock, a treatment or an end of the stretch" {
  var desk = Desk()
  desk.choose(:sample(:oil))
  desk.choose(each(Choice.shock(4), Choice.treatment(4, :change), Choice.stretch_end(:last, 160)))
  expect desk.board == Board.invented(:oil, Sample.oil.seed)
}

test "so is a whole stretch that runs past the table" {
  var desk = Desk()
  desk.choose(:stretch(Stretch { first: 0, last: 160 }))
  expect desk == Desk()
}

test "one end of the stretch takes the other along only when it would pass it" {
  var desk = Desk()
  for (end, row, first, last) in [
    (End.last, 9, 9, 9),
    (:first, 4, 4, 9),
    (:last, 159, 4, 159),
    (:last, 0, 0, 0),
    (:first, 7, 7, 7),
  ] {
    desk.choose(:stretch_end(end, row))
    expect desk.board.setup.stretch?.first == first and desk.board.setup.stretch?.last == last
  }

  desk.choose(:stretch(none))
  expect desk == Desk()
}
