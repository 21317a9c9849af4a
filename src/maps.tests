import ./helpers { at, park_with }
import ./layout { Layout }
import ./park { Park }

test "the footfall map marks every square that was walked, and no other" {
  var grounds = Park(), counts: Footfall = [0; grid.area]
  grounds.layout = Layout.of(park_with(:bed, "f8 g8"))
  for (name, count) in [("a8", 1), ("b8", 14), ("c8", 15), ("d8", 284), ("e8", 285), ("f8", 60)] {
    counts[at(name)] = count
  }

  counts[at("m8")] = 90
  lines = footfall_map(grounds.layout.features, grounds.ground(:dry), counts, 30).lines()
  expect lines[9].starts_with(" 8 |' ' 1 9 + 2***. . . . . 3]. . . . . . . . . . . . . |")
}
