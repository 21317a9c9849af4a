test parse_square {
  "a1"                    => 0
  "b2"                    => 27
  "z14"                   => 363
  "a0"                    => none
  "a15"                   => none
  "a"                     => none
  "7"                     => none
  ""                      => none
  "é1"                    => none
  "a-1"                   => none
  "a99999999999999999999" => none
}

test "every square's name reads back" {
  for square in 0..area { expect parse_square(name_of(square)) == square }
}

test "a line runs from one end to the other, a neighbor at a time" (from: Square) {
  for to in 0..area {
    line = line_between(from, to) else continue
    expect line.first() == from and line.last() == to
    for i in 1..line.size {
      expect (column_of(line[i]) - column_of(line[i - 1])).abs() <= 1
      expect (row_of(line[i]) - row_of(line[i - 1])).abs() <= 1
    }
  }
}
