import ./helpers { at, outing, park_with, squares }
import ./visitors { Kind }

// Three people of one kind walk between the stops, on a day when nothing grows.
fn cross(edit park: Park, kind: Kind, stops: Str, wetness: Wetness, days: Int) {
  outings = List.filled(3, outing(kind, stops, :careless))
  for _ in 0..days {
    park.pass_day(:january, Weather { is_raining: false, wetness }, outings)
  }
}

test "in dry weather, a trail stays one square wide and wears bare" {
  var park = Park()
  cross(edit park, :commuter, "e3 j3", :dry, 70)
  expect grid.squares_where(square => park.turf.wear[square] > 0) == squares("e3 f3 g3 h3 i3 j3")
  expect park.ground(:dry).surfaces[at("g3")] == :bare
}

test "rain turns the trail to mud, and people step around the mud and widen it" {
  var park = Park()
  cross(edit park, :commuter, "e3 j3", :dry, 40)
  expect park.ground(:soaked).surfaces[at("g3")] == :mud

  cross(edit park, :commuter, "e3 j3", :soaked, 1)
  expect not park.diary[40].visits.any(visit => visit.crosses(at("g3")))
  expect park.turf.wear[at("g2")] + park.turf.wear[at("g4")] == 18
}

test "one group's trail draws in another" {
  var park = Park()
  cross(edit park, :jogger, "d4 k4", :dry, 1)
  expect not park.diary[0].visits[0].crosses(at("g3"))

  cross(edit park, :commuter, "e3 j3", :dry, 70)
  cross(edit park, :jogger, "d4 k4", :dry, 1)
  expect park.diary[71].visits[0].crosses(at("g3"))
}

test "a hedge turns people aside, and the lawn under it is spared" {
  var park = Park()
  park.layout = Layout.of(park_with(:hedge, "g1 g2 g3"))
  cross(edit park, :child, "e2 j2", :dry, 1)
  expect squares("g1 g2 g3 g4").map(square => park.turf.wear[square]) == [0, 0, 0, 9]
}

test "every leg of an errand wears the lawn, and a stop on the way is trodden twice" {
  var park = Park()
  cross(edit park, :commuter, "e3 g3 g5 i5", :dry, 1)
  walked = squares("e3 f3 g3 g4 g5 h5 i5")
  expect grid.squares_where(square => park.turf.wear[square] > 0) == walked
  expect walked.map(square => park.turf.wear[square]) == [9, 9, 18, 9, 18, 9, 9]
}
