import ./helpers { park_with, squares }

test "a gate can't be hedged in, even by hedges that only meet at their corners" {
  expect Layout.of(park_with(:hedge, "d1 e2 f1")) fails CutOff { from: :school, .. }
  expect Layout.of(park_with(:hedge, "d1 e2")) succeeds
}

test "nor can a landmark" {
  expect Layout.of(park_with(:hedge, "t9 s10 u10 t11")) fails CutOff { to: :playground, .. }
}

test "the park can't be cut in two" {
  wall = "o1 o2 o3 o4 o5 o6 o7 o8 o9 o10 o11 o12 o13"
  expect Layout.of(park_with(:hedge, wall)) succeeds
  expect Layout.of(park_with(:hedge, "{wall} o14")) fails CutOff { from: :school, to: :station }
}

test "hedges and the pond together can be a wall" {
  expect Layout.of(park_with(:hedge, "a10 b10 c10 f12 f13 f14")) fails CutOff { to: :chapel, .. }
}

test "flower beds aren't a wall" { expect Layout.of(park_with(:bed, "d1 e2 f1")) succeeds }

test "a corner of the lawn may be hedged off" {
  layout = Layout.of(park_with(:hedge, "c2 b3 a4"))
  lost =
    Layout.original().reachable(:lawn).filter(square => not layout.reachable(:lawn).has(square))
  expect lost == squares("b2 c2 a3 b3 a4")
}
