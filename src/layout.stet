// How the report and the logbook print their figures and tables.
import unicode
import ./units { Unit }

// Shows at least two digits of any volume that a team could measure.
pub fn volume_text(cubic_meters: F64, unit: Unit) -> Text {
  value = cubic_meters / unit.size
  places = if value < 0.0005 or value >= 10.0 { 0 } else if value >= 1.0 { 1 } else { 3 }
  value.to_fixed(places).with_commas()
}

// `alignments` has an l or an r for each column.
pub fn columns(rows: [List<Text>], alignments: Str) -> Text {
  unicode.format_table(rows, alignments.bytes.map(side => if side == 'r' {
    unicode.Align.right
  } else {
    :left
  }))
}

expect volume_text(1e-9, :cubic_meters) == "0"
expect volume_text(1589.9, :barrels) == "10,000"

expect [0.0, 0.0123, 2.46].map(volume => volume_text(volume, :cubic_meters))
  == ["0", "0.012", "2.5"]
