import ./plan { Feature, Features, Place }

test "a month is so many days, and only walked squares are more worn after it" (seed: u64) {
  var game = Game(seed)
  expect game.last_month().is_empty()

  game.pass_month()
  before = game.park.turf
  game.pass_month()
  expect game.park.diary.size == 62 and game.last_month().size == 31
  for square, wear in game.park.turf.wear {
    if wear > before.wear[square] {
      expect game.last_month().any(day => day.visits.any(visit => visit.crosses(square)))
    }
  }
}

test "a month brings one delivery" {
  var game = Game(1)
  expect Item.all.map(item => game.in_shed(item)) == [6, 6, 1, 4]
  game.pass_month()
  expect Item.all.map(item => game.in_shed(item)) == [7, 6, 1, 4]
  game.pass_month()
  expect Item.all.map(item => game.in_shed(item)) == [7, 6, 1, 5]
}

// A plain model of the rule about fencing, which floods the park from School Gate. It needs no
// diagonal steps, since they're only allowed where two straight ones would do.
fn model_is_connected(features: Features) -> Bool {
  var reached = Set.of([(4, 0)]), waiting: List<(Int, Int)> = [(4, 0)]
  while waiting.pop() is some((x, y)) {
    for (next_x, next_y) in [(x - 1, y), (x + 1, y), (x, y - 1), (x, y + 1)] {
      if not (0 <= next_x < 26 and 0 <= next_y < 14) or reached.has((next_x, next_y)) { continue }
      if features[next_y * 26 + next_x] is :hedge | :tree | :pond { continue }
      reached.add((next_x, next_y))
      waiting.push((next_x, next_y))
    }
  }

  reached.count(((x, y)) => features[y * 26 + x] is :place(_)) == 10
}

fn model_has_enough(features: Features) -> Bool {
  owned: List<(Feature, Int)> = [(:paving, 35), (:hedge, 6), (:bench, 1), (:bed, 4)]
  owned.all(((feature, most)) => features.count(other => other == feature) <= most)
}

// The orders are mostly hedges, and all right beside one place, so that many would shut it in.
test "an order is refused just when a plain model says so" (seed: u32, target: Place) {
  set_time_limit(120s)
  var game = Game(1), rng = random.new(seed), model = plan.original
  beside = List
    .filled_by(grid.area, square => Square(square))
    .filter(square => grid.are_neighbors(square, target.square()))
  for _ in 0..12 {
    squares = rng.sample(beside, 3)
    choices: List<Item?> = [:hedge, :hedge, :hedge, :hedge, :slab, :bench, :bed, none]
    item = choices[rng.below(choices.size)]
    var wanted = model
    for square in squares { wanted[square] = item?.feature else :lawn }
    is_allowed = model_has_enough(wanted) and model_is_connected(wanted)
    if is_allowed {
      model = wanted
      expect game.rearrange(squares, item) succeeds
    } else {
      expect game.rearrange(squares, item) fails _
    }

    expect game.park.layout.features == model
  }

  // Whatever was allowed, everyone can still run their errands.
  game.pass_month()
}
