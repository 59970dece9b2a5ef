// Invented economies. In each of them some series react to each other within the quarter, as real
// ones do, so no ranking is the true one.
import json { Json }
import random
import ./regression { dot }
import ./sheet { Column, Sheet }

// A sample first appears with the history that `seed` gives, and a shock to the column `shock`.
pub table Sample | title: Str            | quarters: Size | shock: Size | seed: Int {
  monetary       | "Monetary policy"     | 160            | 2           | 1
  fiscal         | "Taxes and spending"  | 160            | 2           | 3
  oil            | "The oil market"      | 160            | 2           | 3
  short          | "Too little data"     | 20             | 2           | 1
  doubled        | "A duplicated series" | 160            | 2           | 1
}

pub Sample is Json

pub table story(sample: Sample) -> Str {
  :monetary => "The bank cuts rates when credit tightens, and credit reacts to rates. Which is first?"
  :fiscal   => "A boom raises tax revenue, and a tax rise slows output. Which is first?"
  :oil      => "Oil is dear when the world is busy, and dear oil slows the world. Which is first?"
  :short    => "The monetary economy, with only five years on record."
  :doubled  => "The monetary economy, with its policy rate given twice in different units."
}

const last_year = 2025

// The economy runs this long before the record begins, so that it doesn't start at rest.
const warm_up = 40

// One series' law of motion. It moves by `past` times last quarter's gaps from their means, and by
// `now` times this quarter's hidden disturbances.
type Law { name: Text, mean: F64, past: List<F64>, now: List<F64> }

fn law(name: Str, mean: F64, past: [F64], now: [F64]) -> Law { Law { name, mean, past, now } }

const monetary_laws: List<Law> = [
  law("Output", 0.0, [0.85, 0.0, -0.2, -0.8, -0.01], [0.5, -0.05, -0.02, -0.04, 0.0]),
  law("Inflation", 2.2, [0.12, 0.7, -0.04, -0.1, -0.02], [0.08, 0.35, 0.0, 0.0, -0.04]),
  law("Policy rate", 4.0, [0.05, 0.1, 0.78, -0.05, 0.0], [0.1, 0.08, 0.25, -0.26, 0.0]),
  law("Credit spread", 2.0, [0.0, 0.0, 0.03, 0.75, 0.0], [-0.03, 0.0, 0.03, 0.28, 0.0]),
  law("Currency", 100.0, [0.0, 0.0, 0.4, -0.3, 0.72], [0.2, -0.1, 0.7, -0.3, 1.1]),
]

const fiscal_laws: List<Law> = [
  law("Spending", 20.0, [0.85, 0.0, 0.02, 0.0], [0.4, 0.0, 0.0, 0.0]),
  law("Output", 0.0, [0.12, 0.95, -0.16, -0.1], [0.15, 0.55, -0.08, 0.0]),
  law("Tax revenue", 19.0, [0.03, 0.12, 0.68, 0.0], [0.1, 0.55, 0.5, 0.0]),
  law("Bond yield", 4.0, [0.05, 0.1, -0.06, 0.78], [0.05, 0.1, -0.04, 0.25]),
]

const oil_laws: List<Law> = [
  law("Oil supply", 90.0, [0.75, 0.05, 0.02, 0.0], [0.9, 0.05, 0.0, 0.0]),
  law("World activity", 0.0, [0.0, 0.93, -0.055, 0.0], [0.05, 0.8, -0.06, 0.0]),
  law("Oil price", 70.0, [-0.3, 0.7, 0.72, -0.1], [-1.2, 3.0, 3.0, -0.6]),
  law("Inventories", 60.0, [0.2, -0.25, 0.03, 0.75], [0.3, -0.5, 0.4, 0.8]),
]

// The same seed always gives the same history.
pub fn Sample.sheet(self, seed: Int) -> Sheet {
  laws = match self {
    :monetary | :short | :doubled => monetary_laws
    :fiscal => fiscal_laws
    :oil => oil_laws
  }

  var columns = simulate_history(laws, @quarters, seed)
  if self == :doubled {
    values = columns[2].values.map(rate => (rate * 100.0).round())
    columns.push(Column { name: "Rate in basis points", values })
  }

  first_year = last_year + 1 - @quarters / 4
  labels = List.filled_by(@quarters, row => "{first_year + row / 4} Q{row % 4 + 1}")
  Sheet { labels, columns, frequency: :quarter }
}

fn simulate_history(laws: [Law], quarters: Size, seed: Int) -> List<Column> {
  var rng = random.new(seed)
  var columns = laws.map(law => Column { name: law.name, values: [] })
  var gaps = List.filled(laws.size, 0.0)
  for quarter in 0..warm_up + quarters {
    disturbances = List.filled_by(laws.size, _ => rng.normal())
    gaps = laws.map(law => dot(law.past, gaps) + dot(law.now, disturbances))
    if quarter < warm_up { continue }
    for i, edit column in columns { column.values.push((laws[i].mean + gaps[i]).round_to(2)) }
  }

  columns
}
