test "a column's rounding goes by the last decimal place that any of its values uses" {
  expect Rounded([8.5, 8.525, 9.0]).error == 0.0005
  expect Rounded([5800.0, 1e17]).error == 0.5
  expect Rounded([-1.5e-7]).error == 0.5e-8
}

test "every row has to be within the rounding of both columns, from either side" {
  // The figures that round to 1000 have logs from 6.907255 to 6.908255, and ln 20 is 2.9957.
  (log, is_found) = each((6.9072, false), (6.9073, true), (6.9083, true), (6.9084, false))
  expect (find_log([[20.0, 1000.0], [2.9957, log]]) == (1, 0)) == is_found
}

test "one value with more places tightens the rounding of the whole column" {
  expect find_log([[20.0, 1000.0], [2.9957, 6.9083]]) == (1, 0)
  expect find_log([[20.0, 1000.0], [2.99573, 6.9083]]) is none
  expect find_log([[20.1, 1000.0], [3.0007, 6.9083]]) is none
}

test "every row has to have the same kind of log, and no other kind counts" {
  log = each([4.6052, 3.0], [6.6439, 9.9658], [200.0, 300.0], [-4.6052, -6.9078])
  expect find_log([[100.0, 1000.0], log]) is none
}

test "a value below zero has no log, and zero may be a small one that was rounded" {
  expect find_log([[-1.0, 20.0], [each(0.0, -9.0), 2.9957]]) is none
  expect find_log([[0.0, 20.0], [-9.0, 2.9957]]) == (1, 0)
  expect find_log([[0.0, 20.0], [-0.6, 2.9957]]) is none
}

test "a log is found in a spreadsheet's 15 digits, where the larger values have fewer places" {
  series: List<F64> = [999.123456789012, 31415.9265358979]
  expect find_log([series, [6.90687835138251, 10.3550702578256]]) == (1, 0)
}
