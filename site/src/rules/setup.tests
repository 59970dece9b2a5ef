import ./helpers { are_close }
import ./sheet { Column }

fn setup_of(treatments: List<Treatment>) -> Setup {
  columns = List.filled_by(treatments.size, i => {
    Column { name: "S{i}", values: [F64(i) * 100.0, 110.0, 99.0] }
  })

  Setup { ..Setup(Sheet { labels: ["a", "b", "c"], columns, frequency: :year }), treatments }
}

test "a change or a growth rate costs every series its first row" {
  setup = setup_of([:as_given, :growth, :left_out, :change])
  expect setup.names() == ["S0", "S1 (% growth)", "S3 (change)"]
  expect are_close(setup.history().flat_map(it => it), [110.0, 99.0, 10.0, -10.0, -190.0, -11.0])
  expect setup_of([:left_out, :as_given]).history() == [[100.0, 110.0, 99.0]]
}

test "growth needs values above zero, and from one to eight series are used" {
  pair = setup_of([:as_given, :left_out])
  expect not pair.allows(0, :growth) and pair.allows(1, :growth)
  expect not pair.allows(0, :left_out)

  nine = Setup(setup_of(List.filled(9, Treatment.as_given)).sheet)
  expect nine.used().size == 8
  expect not nine.allows(8, :as_given) and nine.allows(7, :change) and nine.allows(7, :left_out)
}
