// The squares of the park, and how they lie beside each other.

pub const width = 26
pub const height = 14
pub const area = width * height

// Squares are numbered in reading order, from a1 in the north-west corner.
pub type Square = Int where 0 <= it < area

pub fn column_of(square: Square) -> Int { square % width }
pub fn row_of(square: Square) -> Int { square / width }

pub fn square_at(column: Int, row: Int) -> Square? {
  if 0 <= column < width and 0 <= row < height { row * width + column } else { none }
}

// The squares that pass a test, in reading order.
pub fn squares_where(passes: fn(Square) -> Bool) -> List<Square> {
  claim every square in 0..area { result.has(square) == passes(square) }

  var found = List<Square>()
  for square in 0..area {
    if passes(square) { found.push(square) }
  }

  found
}

pub fn are_neighbors(a: Square, b: Square) -> Bool {
  a != b and -1 <= column_of(a) - column_of(b) <= 1 and -1 <= row_of(a) - row_of(b) <= 1
}

pub fn column_letter(column: Int) -> Char { Char(u8('a') + u8(column)) }

pub fn name_of(square: Square) -> Text { "{column_letter(column_of(square))}{row_of(square) + 1}" }
pub fn names_of(squares: [Square]) -> Text { squares.map(name_of).join(" ") }

// Reads a name such as "f7".
pub fn parse_square(name: Str) -> Square? {
  letter = try name.get(0)
  if letter is not 'a'..='z' { return none }
  number = try Size.of(try name[1..].parse_digits(10))
  square_at(Int(letter) - Int(u8('a')), number - 1)
}

// The squares from one end to the other, or none if they share no row, column or diagonal.
pub fn line_between(from: Square, to: Square) -> List<Square>? {
  across = column_of(to) - column_of(from)
  down = row_of(to) - row_of(from)
  if across != 0 and down != 0 and across.abs() != down.abs() { return none }
  stride = down.sign() * width + across.sign()
  List.filled_by(max(across.abs(), down.abs()) + 1, i => Square(from + i * stride))
}
