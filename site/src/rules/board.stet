// Everything that someone has chosen: the data, how it's fitted, the ranking and the shock.
import json { Json }
import ./calendar { Frequency }
import ./model { Lags }
import ./ranking { Ranking }
import ./samples { Sample }
import ./setup { Setup, Treatment }
import ./sheet { Sheet }
import ./stretch { Stretch }

pub type Board {
  // The invented economy that the data is from, if it's from one.
  pub readonly sample: Sample?,
  pub readonly setup: Setup,
  pub readonly ranking: Ranking,
  pub readonly shock: Int,
}
  claim @ranking.order.size == @setup.used().size
  claim 0 <= @shock < @ranking.order.size

pub Board is Json

// Ranks the series as the sheet has them. `shock` is the one to shock first.
fn Board.new(sheet: Sheet, sample: Sample?, shock: Size) -> Board {
  setup = Setup(sheet)
  count = setup.used().size
  Board { sample, setup, ranking: Ranking.as_given(count), shock: min(shock, count - 1) }
}

// The desk tells a sample from pasted data by `sample` alone, so nothing below may change that.
pub fn Board.invented(sample: Sample, seed: Int) -> Board {
  claim result.sample == sample

  Board(sample.sheet(seed), sample, sample.shock)
}

pub fn Board.pasted(sheet: Sheet) -> Board {
  claim result.sample is none and identical(result.setup.sheet, sheet)
  claim result.setup.stretch is none

  Board(sheet, none, 0)
}

// Takes the card at one place to another. Nothing but the ranking changes.
pub fn Board.with_card_moved(take self, from: Int, to: Int) -> Board {
  require 0 <= from < @ranking.order.size, 0 <= to < @ranking.order.size
  claim identical(result, Board { ..self, ranking: @ranking.moved(from, to) })

  Board { ..self, ranking: @ranking.moved(from, to) }
}

pub fn Board.with_shock(take self, series: Int) -> Board {
  require 0 <= series < @ranking.order.size
  claim identical(result, Board { ..self, shock: series })

  Board { ..self, shock: series }
}

pub fn Board.with_lags(take self, lags: Lags) -> Board {
  claim result.sample == @sample and identical(result.setup.sheet, @setup.sheet)

  Board { ..self, setup: Setup { ..@setup, lags } }
}

pub fn Board.with_stretch(take self, stretch: Stretch?) -> Board {
  require stretch is not some(skipped) or skipped.last < @setup.sheet.labels.size
  claim result.sample == @sample and identical(result.setup.sheet, @setup.sheet)

  Board { ..self, setup: Setup { ..@setup, stretch } }
}

pub fn Board.with_frequency(take self, frequency: Frequency) -> Board {
  claim result.sample == @sample
  claim identical(result.setup.sheet, Sheet { ..@setup.sheet, frequency })

  Board { ..self, setup: Setup { ..@setup, sheet: Sheet { ..@setup.sheet, frequency } } }
}

// Gives an invented economy another history, and keeps the choices that have been made about it.
pub fn Board.reinvented(take self, seed: Int) -> Board {
  claim result.sample == @sample
  claim if @sample is none { identical(result, self) }

  sample = @sample else return self
  sheet = Sheet { ..sample.sheet(seed), frequency: @setup.sheet.frequency }
  var board = Board { ..self, setup: Setup { ..@setup, sheet } }

  // The new history may dip below zero where the old one didn't, and then it has no growth rate.
  for column, treatment in @setup.treatments {
    if not board.setup.allows(column, treatment) { board = board.with_treatment(column, :as_given) }
  }

  board
}

// The cards that stay keep their order, and a new one comes last. A treatment that isn't allowed
// changes nothing.
pub fn Board.with_treatment(take self, column: Int, treatment: Treatment) -> Board {
  claim result.sample == @sample and identical(result.setup.sheet, @setup.sheet)

  var setup = copy @setup
  setup.treatments[column] = treatment
  (before, after) = (@setup.used(), setup.used())
  if after.is_empty() or not @setup.allows(column, treatment) { return self }

  ranking = Ranking.by(after.map(kept => {
    if before.find(kept) is some(series) { @ranking.place_of(series) } else { before.size }
  }))

  Board { sample: @sample, setup, ranking, shock: after.find(before[@shock]) else ranking.order[0] }
}

// Reordering cards never changes the fitted values or the forecasts, nor whether there are any.
pub proof fn reordering_keeps_forecasts(before: Board, from: Int, to: Int, periods: Size) {
  require 0 <= from < before.ranking.order.size, 0 <= to < before.ranking.order.size

  spec after = before.with_card_moved(from, to)
  claim identical(after.setup.fit(), before.setup.fit())
  claim if before.setup.fit() is :ready(was) and after.setup.fit() is :ready(now) {
    identical(
      now.forecast(after.setup.history(), periods),
      was.forecast(before.setup.history(), periods),
    )
  }
}
