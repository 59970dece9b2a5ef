// Columns of numbers, wrapped up as the fit takes them.
import ../rules/model { Paths }
import ../rules/setup { Setup, Treatment }
import ../rules/sheet { Column, Sheet }
import ../rules/stretch { Stretch }

// The columns are named S0, S1 and so on. `treatments` are for the first of them, and the rest are
// used as they would be in a new paste.
pub fn setup_of(given: Paths, treatments: List<Treatment> = [], stretch: Stretch? = none) -> Setup {
  columns = List.filled_by(given.size, i => Column { name: "S{i}", values: given[i] })
  setup = Setup(Sheet { labels: given[0].map(_ => ""), columns, frequency: :quarter })
  Setup { ..setup, treatments: treatments + setup.treatments[treatments.size..], stretch }
}
