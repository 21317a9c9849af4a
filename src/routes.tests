import random
import ./helpers { at }

fn closed_at(names: Str) -> Open {
  var open: Open = [true; grid.area]
  for name in names.words() { open[at(name)] = false }
  open
}

fn way(open: Open, efforts: Efforts, from: Str, to: Str) -> Text {
  route = easiest_route(open, efforts, at(from), at(to)) else return "none"
  route.map(square => grid.name_of(square)).join(" ")
}

const even: Efforts = [10; grid.area]

test "on even ground, the way is straight" {
  expect way(closed_at(""), even, "a1", "d1") == "a1 b1 c1 d1"
  expect way(closed_at(""), even, "a1", "c3") == "a1 b2 c3"
  expect way(closed_at(""), even, "c3", "c3") == "c3"
}

test "a hard square is walked around, but only if that's easier" {
  var efforts = even
  efforts[at("b1")] = 19
  expect way(closed_at(""), efforts, "a1", "c1") == "a1 b2 c1"
  efforts[at("b1")] = 17
  expect way(closed_at(""), efforts, "a1", "c1") == "a1 b1 c1"
}

test "nobody cuts a corner or squeezes through one" {
  expect way(closed_at("b1"), even, "a1", "b2") == "a1 a2 b2"
  expect way(closed_at("b1 a2"), even, "a1", "b2") == "none"
}

test "nobody walks off one side of the park and onto the other" {
  expect way(closed_at("y1 y2 z2"), even, "z1", "a2") == "none"
}

// A slow model that shares nothing with the search: improve every square until none can be.
fn least_effort(open: Open, efforts: Efforts, from: Square, to: Square) -> Int? {
  var best = List<Int?>.filled(grid.area, none), has_changed = true
  best[from] = 0
  while has_changed {
    has_changed = false
    for here in 0..grid.area {
      so_far = best[here] else continue
      (x, y) = (here % 26, here / 26)
      for next_y in max(y - 1, 0)..=min(y + 1, 13) {
        for next_x in max(x - 1, 0)..=min(x + 1, 25) {
          there = next_y * 26 + next_x
          if not [here, there, y * 26 + next_x, next_y * 26 + x].all(s => open[s]) { continue }
          length = if x == next_x or y == next_y { 5 } else { 7 }
          total = so_far + length * (efforts[here] + efforts[there])
          if best[there] is some(known) and known <= total { continue }
          best[there] = total
          has_changed = true
        }
      }
    }
  }

  best[to]
}

test "the search agrees with a slow model" (seed: u32, from: Square, to: Square) {
  // Everyday ground, the hardest that a visitor meets, and the hardest that the search allows.
  hardest = each(60, 230, max_effort)
  var rng = random.new(seed), open: Open = [true; grid.area], efforts = even
  for square in 0..grid.area {
    open[square] = rng.below(4) > 0
    efforts[square] = rng.between(1, hardest)
  }

  found = easiest_route(open, efforts, from, to).map(
    route => List.filled_by(route.size - 1, i => step_effort(efforts, route[i], route[i + 1])).sum()
  )
  expect found == least_effort(open, efforts, from, to)
}
