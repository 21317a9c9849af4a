// The park as the keeper finds it: its gates and landmarks, and what stands on each square.
import ./grid { Square }

// The places that errands lead between. `mark` is the place's letter in the drawing below.
pub table Place | mark: u8 | symbol: Str | title: Str {
  school        | 'S'      | "Sc"        | "School Gate"
  station       | 'N'      | "St"        | "Station Gate"
  canal         | 'C'      | "Ca"        | "Canal Gate"
  market        | 'M'      | "Ma"        | "Market Gate"
  chapel        | 'H'      | "Ch"        | "Chapel Gate"
  terrace       | 'W'      | "Te"        | "Terrace Gate"
  fountain      | 'F'      | "Fo"        | "the fountain"
  bandstand     | 'B'      | "Ba"        | "the bandstand"
  playground    | 'P'      | "Pl"        | "the playground"
  kiosk         | 'K'      | "Ki"        | "the kiosk"
}

pub type Feature = lawn | paving | hedge | bench | bed | tree | pond | place(Place)
pub type Features = [Feature; grid.area]

const drawing = [
  "TT..S................N..TT",
  "T..........TT............T",
  "............T.............",
  "................B.........",
  "..T.......................",
  ".......................T..",
  "W===========F============C",
  "............=.............",
  "....~~~.....=.............",
  "...~~~~~....=......P......",
  "....~~~.....=.............",
  ".........K..=..........T..",
  "T...........=............T",
  "TT.H........M.....T.....TT",
]

pub const original: Features = read_drawing()

fn read_drawing() -> Features {
  var features: Features = [:lawn; grid.area]
  for square in 0..grid.area { features[square] = drawn_at(square) }
  features
}

fn drawn_at(square: Square) -> Feature {
  match drawing[grid.row_of(square)][grid.column_of(square)] {
    '.' => :lawn
    '=' => :paving
    'T' => :tree
    '~' => :pond
    mark => :place(Place.all.first_where(place => place.mark == mark) else panic("unknown mark"))
  }
}

const place_squares: List<Square> = Place.all.map(
  place => Square(original.find(:place(place)) else panic("every place is in the drawing"))
)

pub fn Place.square(self) -> Square { place_squares[Int(self)] }

// The squares that are kept within reach are the ones where the places are drawn.
claim every place: Place { original[place.square()] == :place(place) }
