import ./helpers { at, park_with }
import ./layout { Layout }
import ./park { Park }

test "the footfall map marks every square that was walked, and no other" {
  var grounds = Park(), counts: Footfall = [0; grid.area]
  grounds.layout = Layout.of(park_with(:bed, "f8 g8"))
  for (name, count) in [("a8", 1), ("b8", 29), ("c8", 30), ("d8", 299), ("e8", 300), ("f8", 60)] {
    counts[at(name)] = count
  }

  counts[at("m8")] = 90
  lines = footfall_map(grounds.layout.features, grounds.ground(:dry), counts, 30).lines()
  expect lines[9].starts_with(" 8 |' ' 1 9 + 2***. . . . . 3]. . . . . . . . . . . . . |")
}

test "twenty people in thirty days are under one a day, and 290 are under ten" {
  expect footfall_symbol(:lawn, :grass, 20, 30) == "' "
  expect footfall_symbol(:paving, :paving, 290, 30) == "9]"
}
