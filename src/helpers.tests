// Helpers that the tests of several modules share.
import ./grid { Square }
import ./plan { Feature, Features }

pub fn at(name: Str) -> Square { grid.parse_square(name) else panic("not a square") }

pub fn squares(names: Str) -> List<Square> { names.words().map(name => at(name)) }

// The original park, with this feature on each of the named squares.
pub fn park_with(feature: Feature, names: Str) -> Features {
  var features = plan.original
  for square in squares(names) { features[square] = feature }
  features
}
