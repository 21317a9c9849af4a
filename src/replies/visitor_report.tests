import ../helpers { after, after_a_summer, squares_walked, symbols_in }
import ../session { Session }

test "a visitor is followed over the ground as they found it" {
  var play = Session(1)
  expect play.answer("follow child").starts_with("Nobody has come yet.")
  summary = play.answer("next")
  followed = play.answer("follow commuter")
  expect followed.starts_with("1 July, year 1: a ")
  expect followed.contains("\nTerrace Gate > Station Gate\n") and followed.contains(" 7 |Te@]@]")

  joggers = summary.cut_text(" joggers").0.words().last() else panic("joggers are counted")
  expect play.answer("follow jogger {joggers}").contains(" jogger (@) on ")
  expect play.answer("follow jogger 999") == "Only {joggers} joggers came last month."

  _ = play.answer("hedge b7")
  expect play.answer("follow commuter") == followed
}

test "a scrupulous commuter climbs over a bench, when that's easier than the flowers" {
  var play = after(["hedge w1", "bed v2 u2", "bench u1", "next"])
  followed = play.answer("follow commuter 1")
  expect followed.contains(
    " a scrupulous commuter (@) on dry ground.\nTerrace Gate > Station Gate\n"
  )
  expect followed.ends_with(", flowers 230.")
  shown = symbols_in(followed)
  expect helpers.squares("t1 u1 u2 v2").map(square => shown[square]) == ["@ ", "@T", "**", "**"]
}

test "follow names the bench or the spot on the lawn where someone had lunch" {
  var play = after_a_summer(1)
  seats = play.game.last_month()
    .flat_map(day => day.visits)
    .filter(visit => visit.outing.visitor.kind == :commuter)
    .map(visit => visit.outing.seat.map(seat => grid.name_of(seat)))
  expect seats.has("n12") and seats.any(seat => seat is some(name) and name != "n12")
  for index, seat in seats {
    name = seat else continue
    spot = if name == "n12" { "the bench" } else { "the lawn" }
    expect play.answer("follow commuter {index + 1}").contains(" Gate > {spot} at {name} > ")
  }
}

test "follow shows each of last month's visitors in turn, with the whole of their route" {
  var play = after_a_summer(1), seen = Map<Kind, Int>()
  for index, day in copy play.game.park.diary[62..] {
    ground = symbols_in(maps.ground_map(day.layout.features, day.ground))
    for visit in day.visits {
      visitor = visit.outing.visitor
      seen.increment(visitor.kind)
      shown = play.answer("follow {visitor.kind.name} {seen.get(visitor.kind) else 0}")
      who = "a {visitor.manners.name} {visitor.kind.name}"
      expect shown.lines()[0]
        == "{index + 1} September, year 1: {who} (@) on {day.weather.wetness.name} ground."
      expect shown.lines()[1].count(" > ") == visit.legs.size
      expect shown.contains("grass {visitor.effort(:grass)}, mud {visitor.effort(:mud)}")

      var expected = copy ground
      for square in squares_walked(visit) {
        if day.layout.features[square] is not :place(_) {
          expected[square] = "@" + ground[square][1..]
        }
      }

      expect symbols_in(shown) == expected
    }
  }
}
