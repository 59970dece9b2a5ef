// Sentences that give a conclusion's figures, which all depend on the same few things.
import ../rules/conclusions { Conclusion, Reading, Reversal }
import ../rules/level { Level }
import ../rules/ranking { Ranking }
import ./figures
import ./wording

// `places` has the decimal places of each series' responses.
pub data Phrasing { ranking: Ranking, names: List<Text>, level: Level, places: List<Int> }

// A value of a series and its margin, as in "+0.071 ±0.079".
pub fn Phrasing.estimate(self, series: Int, reading: Reading) -> Text {
  figures.with_margin(reading.value, reading.margin(@level), @places[series])
}

pub fn Phrasing.reversal(self, it: Reversal) -> Text {
  (found, other) = (it.conclusion, it.conclusion.swapped[it.seam])
  "{@names[found.series]} {found.reading.direction.name} {found.span.phrase} ({@estimate(found.series, found.reading)}). "
    + "Swap {@pair(it.seam)}, and it {other.direction.name} ({@estimate(found.series, other)})."
    + if it.is_clear(@level) { "" } else { " That reversal may be noise." }
}

// Says what each swap that matters would do to a conclusion.
pub fn Phrasing.consequences(self, found: Conclusion) -> Text {
  var sentences = List<Text>()
  for seam, other in found.swapped {
    if other.direction == found.reading.direction { continue }
    outcome = if other.direction == :flat { "It's flat" } else { "It {other.direction.name}" }
    doubt = if other.standing(@level) == :noise { ", but that may be noise" } else { "" }
    sentences.push("{outcome} ({@estimate(found.series, other)}) if {@pair(seam)} swap{doubt}.")
  }

  if sentences.is_empty() { "No swap of neighbors changes this." } else { sentences.join(" ") }
}

fn Phrasing.pair(self, seam: Int) -> Text { wording.pair(seam, @ranking, @names) }
