import ./calendar { Weather }
import ./errands { Outing }
import ./helpers { at, outing, park_with, squares }
import ./layout { Layout }
import ./plan { Feature }
import ./visitors { Kind }

// A park with this feature on the named squares, after one dry day.
fn after_a_day(feature: Feature, names: Str, outings: [Outing]) -> Park {
  var grounds = Park()
  grounds.layout = Layout.of(park_with(feature, names))
  grounds.pass_day(:january, Weather { is_raining: false, wetness: :dry }, outings)
  grounds
}

fn complaints(day: Day) -> List<Complaint> {
  Complaint.all.filter(complaint => complains(day.ground, day.visits[0], complaint))
}

test "a hedge that sends people the long way round is complained of, but not by joggers" {
  hedge = "g1 g2 g3"
  expect complaints(after_a_day(:hedge, hedge, [outing(:child, "e1 i1")]).diary[0]) == [:detour]
  expect complaints(after_a_day(:hedge, hedge, [outing(:child, "e3 i3")]).diary[0]) == []
  expect complaints(after_a_day(:hedge, hedge, [outing(:jogger, "e1 i1")]).diary[0]) == []
}

test "grown-ups complain of mud that they stepped in, and children don't" (kind: Kind) {
  var day = copy after_a_day(:lawn, "", [outing(kind, "e3 i3")]).diary[0]
  day.ground.surfaces[at("g2")] = :mud
  expect complaints(day) == []
  day.ground.surfaces[at("g3")] = :mud
  expect complaints(day).has(:mud) == (kind != :child)
}

test "someone who had to sit on the lawn complains" {
  lunch = Outing { ..outing(:commuter, "e3 i3 e3"), seat: at("i3") }
  expect complaints(after_a_day(:lawn, "", [lunch]).diary[0]) == [:no_seat]
  expect complaints(after_a_day(:bench, "i3", [lunch]).diary[0]) == []
}

test "a bed only counts if three people pass right beside it" {
  passers = each(2, 3)
  grounds = after_a_day(:bed, "g2 h4 g5", List.filled(passers, outing(:commuter, "e3 i3")))
  expect inspect(grounds).admired_beds == if passers == 3 { 2 } else { 0 }
}

test "an inspection counts the blemishes and the contented" {
  crowd = List.filled(100, outing(:jogger, "e3 g3"))
    + List.filled(34, Outing { ..outing(:commuter, "e5 f5"), seat: at("f5") })
  expect inspect(after_a_day(:lawn, "", crowd))
    == Inspection { blemishes: 3 * 2 + 2 * 1, admired_beds: 0, content_percent: 74 }
}

test "mud, distance and flowers count on an errand's later legs too" {
  crowd = List.filled(3, outing(:commuter, "d1 e1 i1"))
  var day = copy after_a_day(:hedge, "g1 g2 g3", crowd).diary[0]
  day.ground.surfaces[at("i1")] = :mud
  day.ground.surfaces[at("j1")] = :flowers
  expect complaints(day) == [:mud, :detour]
  expect admired_beds(day) == 1
}

test "a walk that's just a quarter longer isn't a detour" {
  // Both walks would be 40 long in an empty field. The first is 50, and the second 52.
  expect not is_detour([squares("a1 b1 a1 b1 c1 d1 e1 f1 g1 h1 i1")])
  expect is_detour([squares("a1 b2 c1 d2 e1 f2 g1 h1 i1")])
}

test "nobody admires a trampled bed" {
  crowd = List.filled(20, outing(:child, "e3 g3"))
  var grounds = after_a_day(:bed, "g3", crowd)
  grounds.pass_day(:january, Weather { is_raining: false, wetness: :dry }, crowd)
  expect grounds.diary.map(admired_beds) == [1, 0]
}

test "the judges remember the flowers for a year, and complaints for ever" {
  passers = List.filled(3, outing(:commuter, "b7 d7"))
  unseated = Outing { ..outing(:commuter, "b7 d7"), seat: at("d7") }
  var grounds = after_a_day(:lawn, "", List.filled(365, unseated))
  grounds.layout = Layout.of(park_with(:bed, "c6"))
  for days_in_flower in 1..=365 {
    grounds.pass_day(:january, Weather { is_raining: false, wetness: :dry }, passers)
    if days_in_flower == 364 { expect inspect(grounds).admired_beds == 0 }
  }

  expect inspect(grounds) == Inspection { blemishes: 0, admired_beds: 1, content_percent: 75 }
}

test "a bare square is three blemishes" {
  expect inspect(after_a_day(:lawn, "", List.filled(200, outing(:jogger, "e3 f3")))).blemishes == 6
}

test "the marks run from 0 to 100" {
  expect Inspection { blemishes: 4, admired_beds: 16, content_percent: 100 }.total() == 100
  expect Inspection { blemishes: 50, admired_beds: 8, content_percent: 85 }.total() == 30 + 10 + 25
  expect Inspection { blemishes: 900, admired_beds: 0, content_percent: 10 }.total() == 0
}

test medal_for {
  44 => none
  45 => :bronze
  64 => :bronze
  65 => :silver
  79 => :silver
  80 => :gold
}
