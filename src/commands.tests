import ./helpers { squares }

test parse {
  "next"             => :next(1)
  "  NEXT   3 "      => :next(3)
  "m"                => :map
  "map wet"          => :wet_map
  "paths"            => :paths(none, :last_month)
  "paths all"        => :paths(none, :all_time)
  "p children"       => :paths(:child, :last_month)
  "paths jogger all" => :paths(:jogger, :all_time)
  "follow child"     => :follow(:child, 1)
  "f commuter 20"    => :follow(:commuter, 20)
  "quit"             => :quit
  "paths all child"  => :paths(:child, :all_time)
  "n"                => :next(1)
  "n 2"              => :next(2)
  "m wet"            => :wet_map
  "p"                => :paths(none, :last_month)
  "e"                => :errands
  "j"                => :judges
  " Quit "           => :quit
  "help"             => :help
  "survey"           => :survey(:dry, :all_open)
  "s wet"            => :survey(:soaked, :all_open)
  "survey joggers"   => :survey(:dry, :of_kind(:jogger))
  "S WET Child"      => :survey(:soaked, :of_kind(:child))
  "s children wet"   => :survey(:soaked, :of_kind(:child))
  "survey 010"       => :survey(:dry, :numbered("10"))
  "survey wet 3"     => :survey(:soaked, :numbered("3"))
  "survey 3 wet"     => :survey(:soaked, :numbered("3"))
}

test "a line that's not an order is refused" {
  expect parse(
    each(
      "",
      "dance",
      "next 0",
      "next -1",
      "next soon",
      "next 1 2",
      "q",
      "qui",
      "quit now",
      "paths dogs",
      "follow",
      "follow child 0",
      "survey 0",
      "survey -1",
      "survey f7",
      "survey dogs",
      "survey wet wet",
      "survey children 8",
      "survey wet 1 2",
    )
  ) fails Unclear { .. }
}

test "squares come one at a time or in lines, and each is named once" {
  expect parse("pave F7") == :work(:put(:slab), squares("f7"))
  expect parse("hedge c1-a1 b1 z14") == :work(:put(:hedge), squares("c1 b1 a1 z14"))
  expect parse("lift a3-c1-c3") == :work(:lift, squares("a3 b2 c1 c2 c3"))
  expect parse("bed a1-a1") == :work(:put(:bed), squares("a1"))
}

test "undo takes squares as lift does, and with none it means the whole park" {
  expect parse("U c1-a1 b1 Z14") == :work(:undo, squares("c1 b1 a1 z14"))
  expect parse(each("undo", "u")) == :work(:undo, List.filled_by(26 * 14, square => Square(square)))
}

test "squares that aren't in the park or in line are refused" {
  expect parse(
    each("pave", "pave a15", "pave a1-", "pave -", "pave a1-c2", "bench a1 é")
  ) fails Unclear { .. }
}
