import json

test "series are ranked by their keys, and ties keep the data's order" {
  ranking = Ranking.by([5, 0, 5, 2])
  expect ranking.order == [1, 3, 0, 2]
  expect ranking.place_of(0) == 2
}

test "a swap exchanges two neighbors" {
  expect Ranking.as_given(4).swapped(1).order == [0, 2, 1, 3]
}

test "a move passes over the series in between, in either direction" {
  expect Ranking.as_given(4).moved(0, 2).order == [1, 2, 0, 3]
  expect Ranking.as_given(4).moved(3, 1).order == [0, 3, 1, 2]
  expect Ranking.as_given(4).moved(2, 2).order == [0, 1, 2, 3]
}

test "a saved ranking that repeats or skips a series isn't read" {
  expect json.try_decode<Ranking>(`{"order":[1,0]}`) is not none
  expect json.try_decode<Ranking>(`{"order":[1,1]}`) is none
  expect json.try_decode<Ranking>(`{"order":[0,2]}`) is none
}
