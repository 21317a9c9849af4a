import ./calendar { Wetness }
import ./helpers { after, symbols_in }
import ./judging { Complaint }
import ./maps
import ./park { Day, Visit }
import ./plan { Feature }
import ./visitors { Kind }

test "any line gets an answer" (verb: u8, rest: Text) {
  verbs = ["", "pave ", "hedge a1-", "lift ", "map ", "survey ", "s wet 1", "undo ", "u a1-"]
  var play = Session(1)
  expect not play.answer(verbs[Int(verb) % verbs.size] + rest).is_empty()
}

test "an unclear line gets just its reply, and changes nothing" {
  needs_a_number = "That needs a number from 1 up, as in: next 3, or follow child 20"
  (line, reply) = each(
    ("follow", "Say who, as in: follow jogger"),
    ("next 0", needs_a_number),
    ("next 99999999999999999999", needs_a_number),
    ("paths dogs", "The visitors are commuters, joggers and children."),
    ("survey 0", "That needs an errand's number, from 1 up, as in: survey 3"),
    ("survey 0013", "There's no errand 13. Type errands for the list."),
    ("pave", "Say which squares, as in f7 or f7-k7."),
  )
  var play = Session(1), fresh = Session(1)
  expect play.answer(line) == reply and not play.has_quit
  expect play.prompt() == fresh.prompt() and play.answer("next") == fresh.answer("next")
}

test "there are paths to see once a month has gone by" {
  var play = Session(1)
  expect play.answer("paths all").starts_with("Nobody has come yet.")
  _ = play.answer("next")
  expect play.answer("paths children").starts_with("Where children walked in July, year 1:")
  expect play.answer("paths").cut('\n').1 == play.answer("paths all").cut('\n').1
}

test "paths draws past walks over today's layout, beside its own key" {
  var play = after(["next", "hedge h4", "bench i7"])
  shown = play.answer("paths children")
  symbols = symbols_in(shown)
  expect helpers.squares("h4 i7 b7 m7").map(square => symbols[square]) == ["3#", "1T", "']", "Fo"]
  expect helpers.key_in(shown) == """
    People a day:
    .   nobody
    '   under one
    1-9 so many
    +   ten or more

    3]  on paving
    3*  in a flower bed
    """
}

test "a visitor is followed over the ground as they found it" {
  var play = Session(1)
  expect play.answer("follow child").starts_with("Nobody has come yet.")
  summary = play.answer("next")
  followed = play.answer("follow commuter")
  expect followed.starts_with("1 July, year 1: a ")
  expect followed.contains("\nTerrace Gate > Station Gate\n") and followed.contains(" 7 |Te@]@]")

  joggers = summary.cut_text(" joggers").0.words().last() else panic("joggers are counted")
  expect play.answer("follow jogger {joggers}").contains(" jogger (@) on ")
  expect play.answer("follow jogger 999") == "Only {joggers} joggers came last month."

  _ = play.answer("hedge b7")
  expect play.answer("follow commuter") == followed
}

test "a scrupulous commuter climbs over a bench, when that's easier than the flowers" {
  var play = after(["hedge w1", "bed v2 u2", "bench u1", "next"])
  followed = play.answer("follow commuter 1")
  expect followed.contains(
    " a scrupulous commuter (@) on dry ground.\nTerrace Gate > Station Gate\n"
  )
  expect followed.ends_with(", flowers 230.")
  shown = symbols_in(followed)
  expect helpers.squares("t1 u1 u2 v2").map(square => shown[square]) == ["@ ", "@T", "**", "**"]
}

test "the errands are listed, with those that next July will bring" {
  var play = Session(1)
  expect play.answer("errands") == """
    The most people a day, on weekdays/at weekends:
    1.   7/1 commuters  terrace a7 > station v1
    2.   5/2 commuters  market m14 > station v1
    3.   2/1 commuters  chapel d14 > canal z7
    4.   2/3 commuters  terrace a7 > market m14
    5.   2/2 commuters  market m14 > lunch on a bench, or the lawn > market m14
    6.   2/1 commuters  station v1 > lunch on a bench, or the lawn > station v1
    7.   2/4 joggers    canal z7 > bandstand q4 > terrace a7 > kiosk j12 > canal z7
    8.   4/0 children   school e1 > playground t10 > market m14
    9.   2/0 children   school e1 > kiosk j12 > chapel d14
    10.  0/4 children   terrace a7 > playground t10 > kiosk j12 > terrace a7

    Next July, the town opens a bus stop outside School Gate:
    11.  3/2 commuters  school e1 > market m14
    12.  2/1 commuters  school e1 > terrace a7
    """
}

fn errand_rows(listed: Str) -> List<Str> { listed.lines().filter(line => line.contains(" > ")) }

test "each month's complaints are told" {
  var play = Session(1)
  expect play.answer("next").contains("\n  Complaints: the long way round ")
}

// July to September, with something of each kind, and beds where the children will trample them.
fn after_a_summer(seed: u64) -> Session {
  after(["bed d1 d2 e2 f2", "next 2", "bed f1", "hedge q6", "bench n12", "pave t3", "next"], seed)
}

fn squares_walked(visit: Visit) -> Set<Square> { Set.of(visit.legs.flat_map(leg => leg)) }

// A plain model of the key that's printed beside the map.
fn model_symbol(feature: Feature, wear: Int, wetness: Wetness) -> Text {
  match feature {
    :lawn if wear < 100 => ". "
    :lawn if wear < 300 => ",,"
    :lawn if wear < 600 => if wetness == :soaked { "%%" } else { "::" }
    :lawn => if wetness == :dry { "==" } else { "%%" }
    :bed => if wear < 300 { "**" } else { "xx" }
    :paving => "[]"
    :hedge => "##"
    :bench => "TT"
    :tree => "&&"
    :pond => "~~"
    :place(place) => place.name[..1].upper_ascii() + place.name[1..2]
  }
}

fn model_map(state: Game, wetness: Wetness) -> List<Text> {
  features = state.park.layout.features
  List.filled_by(features.size, at => model_symbol(features[at], state.park.turf.wear[at], wetness))
}

fn model_paths(state: Game, days: [Day], kinds: [Kind]) -> List<Text> {
  var people = Map<Square, Int>(), symbols = model_map(state, :dry)
  for day in days {
    for visit in day.visits {
      if not kinds.has(visit.outing.visitor.kind) { continue }
      for square in squares_walked(visit) { people.increment(square) }
    }
  }

  for square, feature in state.park.layout.features {
    if feature == :lawn { symbols[square] = ". " }
    if feature is :place(_) { continue }
    count = people.get(square) else continue
    daily = F64(count) / F64(days.size)
    digit = daily.round().to_int_clamped(1, 9)
    mark = if daily < 1.0 { "'" } else if daily < 10.0 { "{digit}" } else { "+" }
    symbols[square] = mark + symbols[square][1..]
  }

  symbols
}

test "map shows every square as it is today, and map wet as it would be when soaked" {
  // The seeds are chosen for the ground that they leave at the end of September.
  (seed, wetness) = each((u64(2), Wetness.dry), (u64(18), Wetness.damp), (u64(1), Wetness.soaked))
  var play = after_a_summer(seed)
  expect play.game.weather.wetness == wetness
  expect [",,", "::", "==", "xx"].all(symbol => model_map(play.game, :dry).has(symbol))

  today = play.answer("map")
  expect symbols_in(today) == model_map(play.game, wetness)
  expect today.ends_with("\nThe ground is {wetness.name}.")
  expect symbols_in(play.answer("map wet")) == model_map(play.game, :soaked)
}

test "paths shows just the people and the days that were asked for, on every square" {
  var play = after_a_summer(each(1, 2))
  state = copy play.game
  crowds: List<(Str, List<Kind>)> = [
    ("", [:commuter, :jogger, :child]),
    ("commuters", [:commuter]),
    ("joggers", [:jogger]),
    ("children", [:child]),
  ]
  for (who, kinds) in crowds {
    for (period, first_day, when) in [
      ("", 62, "in September, year 1"),
      ("all", 0, "since you came"),
    ] {
      shown = play.answer("paths {who} {period}")
      expect shown.starts_with("Where {if who == "" { "people" } else { who }} walked {when}:\n")
      expect symbols_in(shown) == model_paths(state, state.park.diary[first_day..], kinds)
    }
  }
}

test "follow shows each of last month's visitors in turn, with the whole of their route" {
  var play = after_a_summer(1), seen = Map<Kind, Int>()
  for index, day in copy play.game.park.diary[62..] {
    ground = symbols_in(maps.ground_map(day.layout.features, day.ground))
    for visit in day.visits {
      visitor = visit.outing.visitor
      seen.increment(visitor.kind)
      shown = play.answer("follow {visitor.kind.name} {seen.get(visitor.kind) else 0}")
      who = "a {visitor.manners.name} {visitor.kind.name}"
      expect shown.lines()[0]
        == "{index + 1} September, year 1: {who} (@) on {day.weather.wetness.name} ground."
      expect shown.lines()[1].count(" > ") == visit.legs.size
      expect shown.contains("grass {visitor.effort(:grass)}, mud {visitor.effort(:mud)}")

      var expected = copy ground
      for square in squares_walked(visit) {
        if day.layout.features[square] is not :place(_) {
          expected[square] = "@" + ground[square][1..]
        }
      }

      expect symbols_in(shown) == expected
    }
  }
}

test "a month's summary counts that month's rain, visitors and complaints" {
  var play = after(["next 3"])
  summary = play.answer("next")
  lines = summary.lines()
  days = play.game.park.diary[92..]
  visits = days.flat_map(day => day.visits)
  came = Kind.all.map(kind => visits.count(visit => visit.outing.visitor.kind == kind))
  heard = Complaint.all.map(
    complaint => days.sum(
      day => day.visits.count(visit => judging.complains(day.ground, visit, complaint))
    )
  )
  rainy = days.count(day => day.weather.is_raining)
  expect lines[0]
    == "October, year 1: {rainy} rainy days, {came[0]} commuters, {came[1]} joggers, {came[2]} children."
  expect lines[1]
    == "  Complaints: muddy shoes {heard[0]}, the long way round {heard[1]}, no bench {heard[2]}."
}

test "the judges give their trial marks even in a June that the keeper hurries past" {
  var patient = Session(1), hurried = Session(1)
  in_june = patient.answer("next 12")
  marks = judges_report.verdict(patient.game)
  expect in_june.count(marks) == 1
  expect hurried.answer("next 14").count(marks) == 1
  expect hurried.prompt().starts_with("-- September, year 2 of 5")
}

test "the README's sample is printed just as it's shown there" {
  var play = after(["next 3", "pave q6-u2", "bed b6-e6"])
  sample = """
    October, year 1: 5 rainy days, 423 commuters, 62 joggers, 134 children.
      Complaints: muddy shoes 1, the long way round 7, no bench 49.

        a b c d e f g h i j k l m n o p q r s t u v w x y z
       +----------------------------------------------------+
     1 |&&&&. . Sc. . . . . . . . . . . . . . ::::St. . &&&&|  .  grass
     2 |&&. . . . ==. . . . . &&&&. . . . . ::. [],,. . . &&|  ,, flattened
     3 |. . . . . . ==. . . . . &&. . . . ::. [],,. . . . . |  :: thin
     4 |. . . . . . . ==. . . . . . . . Ba. [],,. . . . . . |  == bare
     5 |. . &&. . . . . ==. . . . . . ==,,[],,. . . . . . . |  %% mud
     6 |. ********. . . . ==. . . . ==,,[],,::. . . . &&. . |
     7 |Te[][][][][][][][][][][]Fo[][][][][][][][][][][][]Ca|  [] paving
     8 |. . . . . . . ==,,. . . []. . . . ==. . . . . . . . |  ## hedge
     9 |. . . . ~~~~~~. ==. . . []. . . . . ==. . . . . . . |  TT bench
    10 |. . . ~~~~~~~~~~==,,. ==[]. . . . . . Pl. . . . . . |  ** flowers
    11 |. . . . ~~~~~~. ==,,==,,[]. . . . . ==. . . . . . . |  xx trampled bed
    12 |. . . . . . . . . Ki::. []. . . . ==. . . . . &&. . |
    13 |&&. . . ==========. . . []========. . . . . . . . &&|  && tree
    14 |&&&&. Ch. . . . . . . . Ma. . . . . &&. . . . . &&&&|  ~~ pond
       +----------------------------------------------------+
        a b c d e f g h i j k l m n o p q r s t u v w x y z
    The ground is dry.
    """
  expect play.answer("next") == "{sample}\nThe council has sent another hedge."
}

test "follow names the bench or the spot on the lawn where someone had lunch" {
  var play = after_a_summer(1)
  seats = play.game.last_month()
    .flat_map(day => day.visits)
    .filter(visit => visit.outing.visitor.kind == :commuter)
    .map(visit => visit.outing.seat.map(seat => grid.name_of(seat)))
  expect seats.has("n12") and seats.any(seat => seat is some(name) and name != "n12")
  for index, seat in seats {
    name = seat else continue
    spot = if name == "n12" { "the bench" } else { "the lawn" }
    expect play.answer("follow commuter {index + 1}").contains(" Gate > {spot} at {name} > ")
  }
}

test "what the town plans is what it opens, and its errands join the list" {
  var play = Session(1)
  first = play.game.town.opening_in(2) else panic("something opens in the second year")
  plans = play.answer("errands")
  expect plans.contains("Next July, the town opens {first.title}:")
  expect play.answer("next 9").contains("In July, the town opens {first.title}.")
  expect play.answer("next 3").contains("The town has opened {first.title}.")

  listed = play.answer("errands")
  current = listed.cut_text("Next July").0
  expect errand_rows(current) == errand_rows(plans)
  expect errand_rows(listed)[6].starts_with("7.   2/4 joggers ")
  expect errand_rows(listed)[12] == "13.  5/0 commuters  station v1 > canal z7"
}

test "the town's news is told even in a month that the keeper hurries past" {
  var play = Session(1)
  first = play.game.town.opening_in(2) else panic("something opens in the second year")
  told = play.answer("next 13")
  expect told.count("In July, the town opens {first.title}.") == 1
  expect told.count("The town has opened {first.title}.") == 1
  expect told.count("The council has sent another ") == 13
  expect told.count("The ground is ") == 1 and told.contains(play.answer("map"))
}

const quit_in_full = "Type quit in full to end the game. Nothing is saved."

test "a stray q changes nothing, and says how to quit" {
  var play = after(["next 3", "pave b2"])
  for line in ["q", "Q"] {
    expect play.answer(line) == quit_in_full and not play.has_quit
  }

  expect play.prompt().starts_with("-- October, year 1 of 5")
  expect play.answer("undo") == "Put back 1 square."
  expect play.answer("q 6") == "I don't follow that. Type help for the orders."
}
