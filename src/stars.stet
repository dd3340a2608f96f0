// The stars as the user gives them, before any rounding.
import csv
import ./fraction { Fraction, Positive }

// No column is optional, since a misspelled z would then flatten the cluster without a word.
pub data Star {
  mass: Positive,
  x: Fraction,
  y: Fraction,
  z: Fraction,
  vx: Fraction,
  vy: Fraction,
  vz: Fraction,
}

Star is csv.Csv

pub fn parse(text: Str) -> List<Star> {
  refuse_repeated_columns(text)
  options = csv.Options {
    header_rules: csv.HeaderRules { duplicate_names: :first },
    max_row_bytes: text.size,  // It's all in memory already, so no row is too long.
  }

  csv.decode_with<Star>(text, options, records: csv.RecordOptions { trim_cells: true })
}

// Only columns that are ignored may share a name.
fn refuse_repeated_columns(text: Str) {
  var header = csv.reader(text, ',')
  if not header.next() { return }
  for name in csv.column_names<Star>() {
    if header.row.count(cell => cell.trim() == name) > 1 {
      fail csv.ParseError { line: header.line, kind: :duplicate_column }
    }
  }
}
