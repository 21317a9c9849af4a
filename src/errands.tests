import ./helpers { at, park_with, squares }

const fine = Weather { is_raining: false, wetness: :dry }

fn outings(errands: [Errand], layout: Layout, weather: Weather, seed: u32) -> List<Outing> {
  var rng = random.new(seed)
  outings_of_day(errands, layout, weather, false, edit rng)
}

fn seats(layout: Layout, weather: Weather, seed: u32) -> List<Square> {
  outings([lunch(:market, 30, 0)], layout, weather, seed).filter_map(outing => outing.seat)
}

test "each bench seats one, and the rest sit on the lawn" (seed: u32) {
  layout = Layout.of(park_with(:bench, "c3 p12"))
  taken = seats(layout, fine, seed)
  expect taken[..2].sorted() == squares("c3 p12")
  expect taken[2..].all(seat => layout.features[seat] == :lawn)
}

test "the day's first lunch may be at any free bench, however far off" {
  layout = Layout.of(park_with(:bench, "b2 u1 x10 n14"))
  firsts = List.filled_by(40, seed => seats(layout, fine, u32(seed))[0])
  expect Set.of(firsts) == Set.of(layout.reachable(:bench))
}

test "nobody makes for a bench or lawn that's hedged off" (seed: u32) {
  var features = park_with(:hedge, "c2 b3 a4")
  features[at("b2")] = :bench
  expect seats(Layout.of(features), fine, seed).all(seat => not squares("b2 a3").has(seat))
}

test "a big enough crowd sits on every bench and all of the lawn" {
  layout = Layout.of(park_with(:bench, "c3 p12"))
  taken = outings([lunch(:market, 10_000, 0)], layout, fine, 1).filter_map(outing => outing.seat)
  expect Set.of(taken) == Set.of(layout.reachable(:bench) + layout.reachable(:lawn))
}

test "with nowhere else to sit, people sit by the fountain" {
  var paved = plan.original
  for edit feature in paved {
    if feature == :lawn { feature = :paving }
  }

  expect seats(Layout.of(paved), fine, 1).all(seat => seat == Place.fountain.square())
}

test "nobody eats out on wet ground" {
  expect seats(Layout.original(), Weather { is_raining: false, wetness: :damp }, 1).is_empty()
}

test "the same people come, however the park is laid out" (seed: u32, weather: Weather) {
  before = outings(everyday, Layout.original(), weather, seed)
  after = outings(everyday, Layout.of(park_with(:bench, "c3 p12")), weather, seed)
  expect before.map(outing => outing.visitor) == after.map(outing => outing.visitor)
}

test "rain keeps about half the joggers and children at home, and no commuters" {
  kind = each(Kind.all)
  crowd = [errand(kind, [:school, :canal], weekday: 2000, weekend: 0)]
  rain = Weather { is_raining: true, wetness: :soaked }
  when_fine = outings(crowd, Layout.original(), fine, 1).size
  percent = 100 * outings(crowd, Layout.original(), rain, 1).size / when_fine
  expect if kind == :commuter { percent == 100 } else { 45 <= percent <= 58 }
  expect outings(crowd, Layout.original(), Weather { ..rain, is_raining: false }, 1).size
    == when_fine
}

test "people of all manners come" {
  crowd = outings([lunch(:market, 100, 0)], Layout.original(), fine, 1)
  expect Manners.all.all(manners => crowd.any(outing => outing.visitor.manners == manners))
}
