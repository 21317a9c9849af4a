// Helpers that the tests of several modules share.
import ./grid { Square }
import ./plan { Feature, Features }

pub fn at(name: Str) -> Square { grid.parse_square(name) else panic("not a square") }

pub fn squares(names: Str) -> List<Square> { names.words().map(name => at(name)) }

// The original park, with this feature on each of the named squares.
pub fn park_with(feature: Feature, names: Str) -> Features {
  var features = plan.original
  for square in squares(names) { features[square] = feature }
  features
}

// Reads a printed map back, as the two characters on each square.
pub fn symbols_in(printed: Str) -> List<Text> {
  var symbols = List<Text>()
  for row in 1..=14 {
    start = "{row} |".pad_start(4)
    line = printed.lines().first_where(line => line.starts_with(start)) else panic("no such row")
    for column in 0..26 { symbols.push(line[4 + 2 * column..6 + 2 * column]) }
  }

  symbols
}
