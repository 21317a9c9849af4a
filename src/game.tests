import ./errands { Errand, Outing }
import ./helpers
import ./plan { Feature, Features, Place }
import ./turf

test "a month is so many days, and only walked squares are more worn after it" (seed: u64) {
  var game = Game(seed)
  expect game.last_month().is_empty()

  game.pass_month()
  before = game.park.turf
  game.pass_month()
  expect game.park.diary.size == 62 and game.last_month().size == 31
  for square, wear in game.park.turf.wear {
    if wear > before.wear[square] {
      expect game.last_month().any(day => day.visits.any(visit => visit.crosses(square)))
    }
  }
}

fn after_months(seed: u64, count: Int) -> Game {
  var game = Game(seed)
  for turn in 0..count {
    // This covers ground that's already worn.
    if turn == 2 {
      game.carry_out(:put(:slab), helpers.squares("r5 s4"))
      game.carry_out(:put(:bed), helpers.squares("f2 g3"))
      game.carry_out(:put(:hedge), helpers.squares("q6"))
      game.carry_out(:put(:bench), helpers.squares("h4"))
    }

    game.pass_month()
  }

  game
}

// A plain model of a day's wear.
fn model_day(edit wear: [Int], day: Day, growth: Int) {
  features = day.layout.features
  for square, feature in features {
    if feature != :paving and feature != :bench { wear[square] = max(wear[square] - growth, 0) }
  }

  for square in day.visits.flat_map(visit => visit.legs).flat_map(leg => leg) {
    if features[square] == :lawn { wear[square] += [3, 4, 6][Int(day.weather.wetness)] }
    if features[square] == :bed { wear[square] += 15 }
    wear[square] = min(wear[square], 1000)
  }
}

test "each morning's ground, for a year, is what the diary's footsteps and the seasons make it" {
  game = after_months(1, 12)
  lengths = [31, 31, 30, 31, 30, 31, 31, 28, 31, 30, 31, 30]
  var wear = List.filled(grid.area, 0), done = 0
  for month, growth in [3, 3, 4, 2, 1, 0, 0, 1, 3, 5, 6, 5] {
    for day in game.park.diary[done..done + lengths[month]] {
      for square, feature in day.layout.features {
        expect day.ground.surfaces[square]
          == turf.surface_of(feature, wear[square], day.weather.wetness)
      }

      model_day(edit wear, day, growth)
    }

    done += lengths[month]
  }

  expect game.park.turf.wear.map(worn => Int(worn)) == wear
  expect game.park.diary[364].weather == game.weather
}

fn is_run_by(errand: Errand, outing: Outing) -> Bool {
  stops =
    errand.stops.map(stop => if stop is :at(place) { some(place.square()) } else { outing.seat })
  errand.kind == outing.visitor.kind and stops == outing.stops.map(stop => some(stop))
}

test "people run the errands that are listed for that year and day of the week, and no others" {
  game = after_months(each(1, 2), 13)
  for (year, first_day) in [(1, 335), (2, 365)] {
    listed = game.town.errands_in(year)
    for is_weekend in [false, true] {
      var most = List.filled(listed.size, 0)
      for date in first_day..first_day + 30 {
        if (date % 7 is 5 | 6) != is_weekend { continue }
        visits = game.park.diary[date].visits
        counts = listed.map(errand => visits.count(visit => is_run_by(errand, visit.outing)))
        expect counts.sum() == visits.size
        for i, count in counts { most[i] = max(most[i], count) }
      }

      for i, errand in listed {
        limit = if is_weekend { errand.weekend } else { errand.weekday }
        expect min(limit, 1) <= most[i] <= limit
      }
    }
  }
}

test "a month brings one delivery" {
  var game = Game(1)
  expect Item.all.map(item => game.in_shed(item)) == [6, 6, 1, 4]
  game.pass_month()
  expect Item.all.map(item => game.in_shed(item)) == [7, 6, 1, 4]
  game.pass_month()
  expect Item.all.map(item => game.in_shed(item)) == [7, 6, 1, 5]
}

test "squares go back to how the month began, and no further" {
  var game = Game(1)
  game.carry_out(:put(:hedge), helpers.squares("b3 c3"))
  game.pass_month()
  game.carry_out(:put(:slab), helpers.squares("b3 c3 d3"))
  game.carry_out(:undo, helpers.squares("b3 d3"))
  expect helpers.squares("b3 c3 d3").map(square => game.park.layout.features[square])
    == [:hedge, :paving, :lawn]
  expect Item.all.map(item => game.in_shed(item)) == [6, 5, 1, 4]
}

fn model_has_enough(features: Features) -> Bool {
  owned: List<(Feature, Int)> = [(:paving, 35), (:hedge, 6), (:bench, 1), (:bed, 4)]
  owned.all(((feature, most)) => features.count(other => other == feature) <= most)
}

// The orders are mostly hedges, and all right beside one place, so that many would shut it in.
test "an order is refused just when a plain model says so" (seed: u32, target: Place) {
  set_time_limit(120s)
  var game = Game(1), rng = random.new(seed), model = plan.original
  beside = grid.squares_where(square => grid.are_neighbors(square, target.square()))
  for _ in 0..12 {
    squares = rng.sample(beside, 3)
    choices: List<Item?> = [:hedge, :hedge, :hedge, :hedge, :slab, :bench, :bed, none]
    item = choices[rng.below(choices.size)]
    job = if item is some(chosen) { Job.put(chosen) } else { Job.lift }
    var wanted = model
    for square in squares { wanted[square] = item?.feature else :lawn }
    is_allowed = model_has_enough(wanted) and helpers.model_is_connected(wanted)
    if is_allowed {
      model = wanted
      expect game.carry_out(job, squares) succeeds
    } else {
      expect game.carry_out(job, squares) fails _
    }

    expect game.park.layout.features == model
  }

  // Whatever was allowed, everyone can still run their errands.
  game.pass_month()
}
