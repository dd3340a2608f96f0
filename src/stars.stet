// The stars as the user gives them, before any rounding.
import csv
import ./fraction { Fraction, Positive }

// No column is optional, since a misspelled z would then flatten the cluster without a word.
pub data Star {
  mass: Positive,
  x: Fraction,
  y: Fraction,
  z: Fraction,
  vx: Fraction,
  vy: Fraction,
  vz: Fraction,
}

Star is csv.Csv

pub fn parse(text: Str) -> List<Star> {
  csv.decode<Star>(text, ',', csv.RecordOptions { trim_cells: true })
}
