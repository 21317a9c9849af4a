import ./helpers { squares }

fn lawn_with(surface: Surface, names: Str) -> Ground {
  var ground = Ground { open: [true; grid.area], surfaces: [:grass; grid.area] }
  for square in squares(names) { ground.surfaces[square] = surface }
  ground
}

fn way(kind: Kind, manners: Manners, ground: Ground, stops: Str) -> Text {
  legs = Visitor { kind, manners }.walk(ground, squares(stops))
  legs.map(leg => leg.map(square => grid.name_of(square)).join(" ")).join(", ")
}

test "every visitor minds every surface by the whole of their tastes and their scruples" {
  visitor = Visitor { kind: each(Kind.all), manners: each(Manners.all) }
  surfaces: List<Surface> = [:paving, :bare, :thin, :flattened, :grass, :mud, :flowers, :bench]
  tastes = match visitor.kind {
    :commuter => [20, 23, 25, 28, 31, 80, 150, 200]
    :jogger => [21, 20, 22, 25, 28, 60, 120, 200]
    :child => [20, 21, 22, 24, 26, 17, 34, 200]
  }

  scruples = [0, 1, 2, 3, 5, 3, 20, 0]
  guilt = [0, 1, 2, 4][Int(visitor.manners)]
  for i, surface in surfaces {
    expect visitor.effort(surface) == tastes[i] + guilt * scruples[i]
  }
}

test "an errand visits its stops in order" {
  expect way(:child, :polite, lawn_with(:grass, ""), "a1 c1 c3") == "a1 b1 c1, c1 c2 c3"
}

test "the scrupulous keep to a path that the careless cut across" {
  ground = lawn_with(:paving, "a1 a2 a3 b4 c4 d4 e4 f4 g3 g2 g1")
  expect way(:commuter, :scrupulous, ground, "a1 g1") == "a1 a2 a3 b4 c4 d4 e4 f4 g3 g2 g1"
  expect way(:commuter, :careless, ground, "a1 g1") == "a1 b1 c1 d1 e1 f1 g1"
}

test "a trail draws people off the straight line" {
  ground = lawn_with(:bare, "b2 c2 d2 e2 f2")
  expect way(each(:commuter, :jogger), :hurried, ground, "a1 g1") == "a1 b2 c2 d2 e2 f2 g1"
}

test "grown-ups step around mud and flowers, and a careless child goes through" {
  ground = lawn_with(each(:mud, :flowers), "b1")
  expect way(each(:commuter, :jogger), :careless, ground, "a1 c1") == "a1 b2 c1"
  expect way(:child, :careless, ground, "a1 c1") == "a1 b1 c1"
}
