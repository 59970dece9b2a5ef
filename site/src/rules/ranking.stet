// The assumed order of the series, from the slowest to react to the fastest. A series is known by
// its position in the data, which no ranking changes.
import json { Json }

pub type Ranking { pub readonly order: List<Int> }
  // Every series has exactly one place.
  claim every series in @order { 0 <= series < @order.size }
  // allow(slow-guard): A board ranks only a handful of series.
  claim every series in 0..@order.size { @order.has(series) }
  // allow(slow-guard): As above.
  claim every later in 0..@order.size {
    every earlier in 0..later { @order[earlier] != @order[later] }
  }

pub Ranking is Json

// Ranks the series in the order of the data's columns.
pub fn Ranking.as_given(count: Size) -> Ranking {
  claim result.order.size == count
  claim every place, series in result.order { series == place }

  Ranking { order: List.filled_by(count, place => place) }
}

// Ranks the series by a key for each, with the lowest first. Ties stay in the data's order.
pub fn Ranking.by(keys: [Int]) -> Ranking {
  claim result.order.size == keys.size
  claim every place in 1..keys.size { keys[result.order[place - 1]] <= keys[result.order[place]] }

  Ranking { order: Ranking.as_given(keys.size).order.sorted_by(series => keys[series]) }
}

// The slowest series has place 0.
pub fn Ranking.place_of(self, series: Int) -> Int {
  require 0 <= series < @order.size
  claim 0 <= result < @order.size and @order[result] == series

  @order.find(series) else panic("every series has a place")
}

// Whether this series is ranked before that one, and so can't react to its shock at once.
pub fn Ranking.is_slower(self, series: Int, than: Int) -> Bool {
  require 0 <= series < @order.size, 0 <= than < @order.size
  claim every later, source in @order {
    if source == than { result == @order[..later].has(series) }
  }

  @place_of(series) < @place_of(than)
}

// Exchanges the neighbors at `seam` and `seam + 1`.
pub fn Ranking.swapped(self, seam: Int) -> Ranking {
  require 0 <= seam < @order.size - 1
  claim result.order.size == @order.size
  claim result.order[seam] == @order[seam + 1] and result.order[seam + 1] == @order[seam]
  claim every place, series in @order {
    place == seam or place == seam + 1 or result.order[place] == series
  }

  var order = copy @order
  order.swap(seam, seam + 1)
  Ranking { order }
}

// Takes the series at one place to another, and leaves the rest in their order.
pub fn Ranking.moved(self, from: Int, to: Int) -> Ranking {
  require 0 <= from < @order.size, 0 <= to < @order.size
  claim result.order.size == @order.size and result.order[to] == @order[from]
  claim result.order[..to] + result.order[to + 1..] == @order[..from] + @order[from + 1..]

  var order = copy @order
  series = order.remove(from)
  order.insert(to, series)
  Ranking { order }
}
