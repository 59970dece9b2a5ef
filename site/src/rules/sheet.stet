// The data as someone gave it, or as it was invented.
import json { Json }
import ./calendar { Frequency }

// The values run from the oldest to the newest.
pub data Column { name: Text, values: List<F64> }
pub Column is Json

// `labels` names the rows, as in "2019 Q4".
pub data Sheet { labels: List<Text>, columns: List<Column>, frequency: Frequency }
  where columns.size >= 1 and columns.all(column => column.values.size == labels.size)

pub Sheet is Json
