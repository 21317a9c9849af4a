import ../grid { Square }
import ../helpers { after, after_a_summer, squares_walked, symbols_in }
import ../park { Day }
import ../plan { Feature }
import ../session { Session }

// A plain model of the key that's printed beside the map.
fn model_symbol(feature: Feature, wear: Int, wetness: Wetness) -> Text {
  match feature {
    :lawn if wear < 100 => ". "
    :lawn if wear < 300 => ",,"
    :lawn if wear < 600 => if wetness == :soaked { "%%" } else { "::" }
    :lawn => if wetness == :dry { "==" } else { "%%" }
    :bed => if wear < 300 { "**" } else { "xx" }
    :paving => "[]"
    :hedge => "##"
    :bench => "TT"
    :tree => "&&"
    :pond => "~~"
    :place(place) => place.name[..1].upper_ascii() + place.name[1..2]
  }
}

fn model_map(state: Game, wetness: Wetness) -> List<Text> {
  features = state.park.layout.features
  List.filled_by(features.size, at => model_symbol(features[at], state.park.turf.wear[at], wetness))
}

test "map shows every square as it is today, and map wet as it would be when soaked" {
  // The seeds are chosen for the ground that they leave at the end of September.
  (seed, wetness) = each((u64(2), Wetness.dry), (u64(18), Wetness.damp), (u64(1), Wetness.soaked))
  var play = after_a_summer(seed)
  expect play.game.weather.wetness == wetness
  expect [",,", "::", "==", "xx"].all(symbol => model_map(play.game, :dry).has(symbol))

  today = play.answer("map")
  expect symbols_in(today) == model_map(play.game, wetness)
  expect today.ends_with("\nThe ground is {wetness.name}.")
  expect symbols_in(play.answer("map wet")) == model_map(play.game, :soaked)
}

test "there are paths to see once a month has gone by" {
  var play = Session(1)
  expect play.answer("paths all").starts_with("Nobody has come yet.")
  _ = play.answer("next")
  expect play.answer("paths children").starts_with("Where children walked in July, year 1:")
  expect play.answer("paths").cut('\n').1 == play.answer("paths all").cut('\n').1
}

test "paths draws past walks over today's layout, beside its own key" {
  var play = after(["next", "hedge h4", "bench i7"])
  shown = play.answer("paths children")
  symbols = symbols_in(shown)
  expect helpers.squares("h4 i7 b7 m7").map(square => symbols[square]) == ["3#", "1T", "']", "Fo"]
  expect helpers.key_in(shown) == """
    People a day:
    .   nobody
    '   under one
    1-9 so many
    +   ten or more

    3]  on paving
    3*  in a flower bed
    """
}

fn model_paths(state: Game, days: [Day], kinds: [Kind]) -> List<Text> {
  var people = Map<Square, Int>(), symbols = model_map(state, :dry)
  for day in days {
    for visit in day.visits {
      if not kinds.has(visit.outing.visitor.kind) { continue }
      for square in squares_walked(visit) { people.increment(square) }
    }
  }

  for square, feature in state.park.layout.features {
    if feature == :lawn { symbols[square] = ". " }
    if feature is :place(_) { continue }
    count = people.get(square) else continue
    daily = F64(count) / F64(days.size)
    digit = daily.round().to_int_clamped(1, 9)
    mark = if daily < 1.0 { "'" } else if daily < 10.0 { "{digit}" } else { "+" }
    symbols[square] = mark + symbols[square][1..]
  }

  symbols
}

test "paths shows just the people and the days that were asked for, on every square" {
  var play = after_a_summer(each(1, 2))
  state = copy play.game
  crowds: List<(Str, List<Kind>)> = [
    ("", [:commuter, :jogger, :child]),
    ("commuters", [:commuter]),
    ("joggers", [:jogger]),
    ("children", [:child]),
  ]
  for (who, kinds) in crowds {
    for (period, first_day, when) in [
      ("", 62, "in September, year 1"),
      ("all", 0, "since you came"),
    ] {
      shown = play.answer("paths {who} {period}")
      expect shown.starts_with("Where {if who == "" { "people" } else { who }} walked {when}:\n")
      expect symbols_in(shown) == model_paths(state, state.park.diary[first_day..], kinds)
    }
  }
}
