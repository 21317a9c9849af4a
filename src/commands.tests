test parse {
  "next"        => :next(1)
  "  NEXT   3 " => :next(3)
  "m"           => :map
  "map wet"     => :wet_map
  "quit"        => :quit
}

test "a line that's not an order is refused" {
  expect parse(
    each("", "dance", "next 0", "next -1", "next soon", "next 1 2", "quit now")
  ) fails Unclear { .. }
}
