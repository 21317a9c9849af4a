test parse_square {
  "a1"                    => 0
  "b2"                    => 27
  "z14"                   => 363
  "a0"                    => none
  "a15"                   => none
  "a"                     => none
  "7"                     => none
  ""                      => none
  "é1"                    => none
  "a-1"                   => none
  "a99999999999999999999" => none
}

test "every square's name reads back" {
  for square in 0..area { expect parse_square(name_of(square)) == square }
}
