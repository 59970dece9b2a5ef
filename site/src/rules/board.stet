// Everything that someone has chosen: the data, how it's fitted, the ranking and the shock.
import json { Json }
import ./model { Lags, Paths }
import ./ranking { Ranking }
import ./samples { Sample }
import ./screening { Outcome }
import ./sheet { Sheet }

pub type Board {
  pub readonly sample: Sample,
  pub readonly setup: Setup,
  pub readonly ranking: Ranking,
  pub readonly shock: Int,
}
  claim @ranking.order.size == @setup.sheet.columns.size
  claim 0 <= @shock < @ranking.order.size

pub Board is Json

// All that the fit, and so the forecasts, depend on. The ranking is no part of it.
pub data Setup { sheet: Sheet, lags: Lags }
pub Setup is Json

pub fn Setup.names(self) -> List<Text> { @sheet.columns.map(column => column.name) }

pub fn Setup.history(self) -> Paths { @sheet.columns.map(column => column.values) }

pub fn Setup.fit(self) -> Outcome { screening.screen(@history(), @lags) }

pub fn Board.invented(sample: Sample, seed: Int) -> Board {
  sheet = sample.sheet(seed)
  count = sheet.columns.size
  Board {
    sample,
    setup: Setup { sheet, lags: 2 },
    ranking: Ranking.as_given(count),
    shock: min(sample.shock, count - 1),
  }
}

// Takes the card at one place to another. Nothing but the ranking changes.
pub fn Board.with_card_moved(self, from: Int, to: Int) -> Board {
  require 0 <= from < @ranking.order.size, 0 <= to < @ranking.order.size

  Board { ..self, ranking: @ranking.moved(from, to) }
}

pub fn Board.with_shock(self, series: Int) -> Board {
  require 0 <= series < @ranking.order.size

  Board { ..self, shock: series }
}

// Reordering cards never changes the fitted values or the forecasts, nor whether there are any.
pub proof fn reordering_keeps_forecasts(before: Board, from: Int, to: Int, periods: Size) {
  require 0 <= from < before.ranking.order.size, 0 <= to < before.ranking.order.size

  spec after = before.with_card_moved(from, to)
  claim identical(after.setup.fit(), before.setup.fit())
  claim if before.setup.fit() is :ready(was) and after.setup.fit() is :ready(now) {
    identical(now.forecast(periods), was.forecast(periods))
  }
}
