import random
import ./calendar { Wetness }
import ./helpers { after, symbols_in }
import ./judging { Complaint }
import ./maps
import ./park { Day, Visit }
import ./plan { Feature, Features }
import ./visitors { Kind }

test "an order is carried out, and shows on the map and in the shed" {
  var play = Session(1)
  expect play.answer("pave e1-h4")
    == "Changed 3 squares. Passed over e1: gates, landmarks, trees and the pond stay."
  expect play.answer("hedge a3") == "Changed 1 square."
  expect play.answer("bench b3") == "Changed 1 square."
  expect play.answer("bed c3 d3") == "Changed 2 squares."
  expect play.answer("lift d3") == "Changed 1 square."
  expect play.answer("map").contains(" 3 |##TT**. . . []. ")
  expect play.prompt() == "-- July, year 1 of 5 -- Shed: 3 slabs, 5 hedges, 0 benches, 3 beds --"
}

test "an order that's refused says why, and none of it is done" {
  var play = Session(1)
  before = (play.answer("map"), play.prompt())
  expect play.answer("pave a3-h3") == "Refused: you're 2 slabs short."
  expect play.answer("bench x14 c3") == "Refused: you're 1 bench short."
  expect play.answer("hedge d1 e2 f1")
    == "Refused: there would be no way from School Gate to Station Gate."
  expect play.answer("bed a3 a3-c4") == "a3-c4 isn't along a row, a column or a diagonal."
  expect (play.answer("map"), play.prompt()) == before
}

test "any line gets an answer" (verb: u8, rest: Text) {
  verbs = ["", "pave ", "hedge a1-", "lift ", "map ", "survey ", "s wet 1", "undo ", "u a1-"]
  var play = Session(1)
  expect not play.answer(verbs[Int(verb) % verbs.size] + rest).is_empty()
}

test "an unclear line gets just its reply, and changes nothing" {
  needs_a_number = "That needs a number from 1 up, as in: next 3, or follow child 20"
  (line, reply) = each(
    ("follow", "Say who, as in: follow jogger"),
    ("next 0", needs_a_number),
    ("next 99999999999999999999", needs_a_number),
    ("paths dogs", "The visitors are commuters, joggers and children."),
    ("survey 0", "That needs an errand's number, from 1 up, as in: survey 3"),
    ("survey 0013", "There's no errand 13. Type errands for the list."),
    ("pave", "Say which squares, as in f7 or f7-k7."),
  )
  var play = Session(1), fresh = Session(1)
  expect play.answer(line) == reply and not play.has_quit
  expect play.prompt() == fresh.prompt() and play.answer("next") == fresh.answer("next")
}

test "an order that passes over all of its squares costs nothing" {
  var play = Session(1)
  expect play.answer("pave a1 m7")
    == "Changed 0 squares. Passed over a1 m7: gates, landmarks, trees and the pond stay."
  expect play.shed() == [6, 6, 1, 4]
}

test "there are paths to see once a month has gone by" {
  var play = Session(1)
  expect play.answer("paths all").starts_with("Nobody has come yet.")
  _ = play.answer("next")
  expect play.answer("paths children").starts_with("Where children walked in July, year 1:")
  expect play.answer("paths").cut('\n').1 == play.answer("paths all").cut('\n').1
}

test "paths draws past walks over today's layout, beside its own key" {
  var play = after(["next", "hedge h4", "bench i7"])
  shown = play.answer("paths children")
  symbols = symbols_in(shown)
  expect helpers.squares("h4 i7 b7 m7").map(square => symbols[square]) == ["3#", "1T", "']", "Fo"]
  expect helpers.key_in(shown) == """
    People a day:
    .   nobody
    '   under one
    1-9 so many
    +   ten or more

    3]  on paving
    3*  in a flower bed
    """
}

test "a visitor is followed over the ground as they found it" {
  var play = Session(1)
  expect play.answer("follow child").starts_with("Nobody has come yet.")
  summary = play.answer("next")
  followed = play.answer("follow commuter")
  expect followed.starts_with("1 July, year 1: a ")
  expect followed.contains("\nTerrace Gate > Station Gate\n") and followed.contains(" 7 |Te@]@]")

  joggers = summary.cut_text(" joggers").0.words().last() else panic("joggers are counted")
  expect play.answer("follow jogger {joggers}").contains(" jogger (@) on ")
  expect play.answer("follow jogger 999") == "Only {joggers} joggers came last month."

  _ = play.answer("hedge b7")
  expect play.answer("follow commuter") == followed
}

test "a scrupulous commuter climbs over a bench, when that's easier than the flowers" {
  var play = after(["hedge w1", "bed v2 u2", "bench u1", "next"])
  followed = play.answer("follow commuter 1")
  expect followed.contains(
    " a scrupulous commuter (@) on dry ground.\nTerrace Gate > Station Gate\n"
  )
  expect followed.ends_with(", flowers 230.")
  shown = symbols_in(followed)
  expect helpers.squares("t1 u1 u2 v2").map(square => shown[square]) == ["@ ", "@T", "**", "**"]
}

test "the errands are listed, with those that next July will bring" {
  var play = Session(1)
  expect play.answer("errands") == """
    The most people a day, on weekdays/at weekends:
    1.   7/1 commuters  terrace a7 > station v1
    2.   5/2 commuters  market m14 > station v1
    3.   2/1 commuters  chapel d14 > canal z7
    4.   2/3 commuters  terrace a7 > market m14
    5.   2/2 commuters  market m14 > lunch on a bench, or the lawn > market m14
    6.   2/1 commuters  station v1 > lunch on a bench, or the lawn > station v1
    7.   2/4 joggers    canal z7 > bandstand q4 > terrace a7 > kiosk j12 > canal z7
    8.   4/0 children   school e1 > playground t10 > market m14
    9.   2/0 children   school e1 > kiosk j12 > chapel d14
    10.  0/4 children   terrace a7 > playground t10 > kiosk j12 > terrace a7

    Next July, the town opens a bus stop outside School Gate:
    11.  3/2 commuters  school e1 > market m14
    12.  2/1 commuters  school e1 > terrace a7
    """
}

fn errand_rows(listed: Str) -> List<Str> { listed.lines().filter(line => line.contains(" > ")) }

test "each month's complaints are told" {
  var play = Session(1)
  expect play.answer("next").contains("\n  Complaints: the long way round ")
}

// July to September, with something of each kind, and beds where the children will trample them.
fn after_a_summer(seed: u64) -> Session {
  after(["bed d1 d2 e2 f2", "next 2", "bed f1", "hedge q6", "bench n12", "pave t3", "next"], seed)
}

fn squares_walked(visit: Visit) -> Set<Square> { Set.of(visit.legs.flat_map(leg => leg)) }

// A plain model of the key that's printed beside the map.
fn model_symbol(feature: Feature, wear: Int, wetness: Wetness) -> Text {
  match feature {
    :lawn if wear < 100 => ". "
    :lawn if wear < 300 => ",,"
    :lawn if wear < 600 => if wetness == :soaked { "%%" } else { "::" }
    :lawn => if wetness == :dry { "==" } else { "%%" }
    :bed => if wear < 300 { "**" } else { "xx" }
    :paving => "[]"
    :hedge => "##"
    :bench => "TT"
    :tree => "&&"
    :pond => "~~"
    :place(place) => place.name[..1].upper_ascii() + place.name[1..2]
  }
}

fn model_map(state: Game, wetness: Wetness) -> List<Text> {
  features = state.park.layout.features
  List.filled_by(features.size, at => model_symbol(features[at], state.park.turf.wear[at], wetness))
}

fn model_paths(state: Game, days: [Day], kinds: [Kind]) -> List<Text> {
  var people = Map<Square, Int>(), symbols = model_map(state, :dry)
  for day in days {
    for visit in day.visits {
      if not kinds.has(visit.outing.visitor.kind) { continue }
      for square in squares_walked(visit) { people.increment(square) }
    }
  }

  for square, feature in state.park.layout.features {
    if feature == :lawn { symbols[square] = ". " }
    if feature is :place(_) { continue }
    count = people.get(square) else continue
    daily = F64(count) / F64(days.size)
    digit = daily.round().to_int_clamped(1, 9)
    mark = if daily < 1.0 { "'" } else if daily < 10.0 { "{digit}" } else { "+" }
    symbols[square] = mark + symbols[square][1..]
  }

  symbols
}

test "map shows every square as it is today, and map wet as it would be when soaked" {
  // The seeds are chosen for the ground that they leave at the end of September.
  (seed, wetness) = each((u64(2), Wetness.dry), (u64(18), Wetness.damp), (u64(1), Wetness.soaked))
  var play = after_a_summer(seed)
  expect play.game.weather.wetness == wetness
  expect [",,", "::", "==", "xx"].all(symbol => model_map(play.game, :dry).has(symbol))

  today = play.answer("map")
  expect symbols_in(today) == model_map(play.game, wetness)
  expect today.ends_with("\nThe ground is {wetness.name}.")
  expect symbols_in(play.answer("map wet")) == model_map(play.game, :soaked)
}

test "paths shows just the people and the days that were asked for, on every square" {
  var play = after_a_summer(each(1, 2))
  state = copy play.game
  crowds: List<(Str, List<Kind>)> = [
    ("", [:commuter, :jogger, :child]),
    ("commuters", [:commuter]),
    ("joggers", [:jogger]),
    ("children", [:child]),
  ]
  for (who, kinds) in crowds {
    for (period, first_day, when) in [
      ("", 62, "in September, year 1"),
      ("all", 0, "since you came"),
    ] {
      shown = play.answer("paths {who} {period}")
      expect shown.starts_with("Where {if who == "" { "people" } else { who }} walked {when}:\n")
      expect symbols_in(shown) == model_paths(state, state.park.diary[first_day..], kinds)
    }
  }
}

test "follow shows each of last month's visitors in turn, with the whole of their route" {
  var play = after_a_summer(1), seen = Map<Kind, Int>()
  for index, day in copy play.game.park.diary[62..] {
    ground = symbols_in(maps.ground_map(day.layout.features, day.ground))
    for visit in day.visits {
      visitor = visit.outing.visitor
      seen.increment(visitor.kind)
      shown = play.answer("follow {visitor.kind.name} {seen.get(visitor.kind) else 0}")
      who = "a {visitor.manners.name} {visitor.kind.name}"
      expect shown.lines()[0]
        == "{index + 1} September, year 1: {who} (@) on {day.weather.wetness.name} ground."
      expect shown.lines()[1].count(" > ") == visit.legs.size
      expect shown.contains("grass {visitor.effort(:grass)}, mud {visitor.effort(:mud)}")

      var expected = copy ground
      for square in squares_walked(visit) {
        if day.layout.features[square] is not :place(_) {
          expected[square] = "@" + ground[square][1..]
        }
      }

      expect symbols_in(shown) == expected
    }
  }
}

test "a month's summary counts that month's rain, visitors and complaints" {
  var play = after(["next 3"])
  summary = play.answer("next")
  lines = summary.lines()
  days = play.game.park.diary[92..]
  visits = days.flat_map(day => day.visits)
  came = Kind.all.map(kind => visits.count(visit => visit.outing.visitor.kind == kind))
  heard = Complaint.all.map(
    complaint => days.sum(
      day => day.visits.count(visit => judging.complains(day.ground, visit, complaint))
    )
  )
  rainy = days.count(day => day.weather.is_raining)
  expect lines[0]
    == "October, year 1: {rainy} rainy days, {came[0]} commuters, {came[1]} joggers, {came[2]} children."
  expect lines[1]
    == "  Complaints: muddy shoes {heard[0]}, the long way round {heard[1]}, no bench {heard[2]}."
}

test "the judges give their trial marks even in a June that the keeper hurries past" {
  var patient = Session(1), hurried = Session(1)
  in_june = patient.answer("next 12")
  marks = judges_report.verdict(patient.game)
  expect in_june.count(marks) == 1
  expect hurried.answer("next 14").count(marks) == 1
  expect hurried.prompt().starts_with("-- September, year 2 of 5")
}

test "the README's sample is printed just as it's shown there" {
  var play = after(["next 3", "pave q6-u2", "bed b6-e6"])
  sample = """
    October, year 1: 5 rainy days, 423 commuters, 62 joggers, 134 children.
      Complaints: muddy shoes 1, the long way round 7, no bench 49.

        a b c d e f g h i j k l m n o p q r s t u v w x y z
       +----------------------------------------------------+
     1 |&&&&. . Sc. . . . . . . . . . . . . . ::::St. . &&&&|  .  grass
     2 |&&. . . . ==. . . . . &&&&. . . . . ::. [],,. . . &&|  ,, flattened
     3 |. . . . . . ==. . . . . &&. . . . ::. [],,. . . . . |  :: thin
     4 |. . . . . . . ==. . . . . . . . Ba. [],,. . . . . . |  == bare
     5 |. . &&. . . . . ==. . . . . . ==,,[],,. . . . . . . |  %% mud
     6 |. ********. . . . ==. . . . ==,,[],,::. . . . &&. . |
     7 |Te[][][][][][][][][][][]Fo[][][][][][][][][][][][]Ca|  [] paving
     8 |. . . . . . . ==,,. . . []. . . . ==. . . . . . . . |  ## hedge
     9 |. . . . ~~~~~~. ==. . . []. . . . . ==. . . . . . . |  TT bench
    10 |. . . ~~~~~~~~~~==,,. ==[]. . . . . . Pl. . . . . . |  ** flowers
    11 |. . . . ~~~~~~. ==,,==,,[]. . . . . ==. . . . . . . |  xx trampled bed
    12 |. . . . . . . . . Ki::. []. . . . ==. . . . . &&. . |
    13 |&&. . . ==========. . . []========. . . . . . . . &&|  && tree
    14 |&&&&. Ch. . . . . . . . Ma. . . . . &&. . . . . &&&&|  ~~ pond
       +----------------------------------------------------+
        a b c d e f g h i j k l m n o p q r s t u v w x y z
    The ground is dry.
    """
  expect play.answer("next") == "{sample}\nThe council has sent another hedge."
}

test "follow names the bench or the spot on the lawn where someone had lunch" {
  var play = after_a_summer(1)
  seats = play.game.last_month()
    .flat_map(day => day.visits)
    .filter(visit => visit.outing.visitor.kind == :commuter)
    .map(visit => visit.outing.seat.map(seat => grid.name_of(seat)))
  expect seats.has("n12") and seats.any(seat => seat is some(name) and name != "n12")
  for index, seat in seats {
    name = seat else continue
    spot = if name == "n12" { "the bench" } else { "the lawn" }
    expect play.answer("follow commuter {index + 1}").contains(" Gate > {spot} at {name} > ")
  }
}

test "what the town plans is what it opens, and its errands join the list" {
  var play = Session(1)
  first = play.game.town.opening_in(2) else panic("something opens in the second year")
  plans = play.answer("errands")
  expect plans.contains("Next July, the town opens {first.title}:")
  expect play.answer("next 9").contains("In July, the town opens {first.title}.")
  expect play.answer("next 3").contains("The town has opened {first.title}.")

  listed = play.answer("errands")
  current = listed.cut_text("Next July").0
  expect errand_rows(current) == errand_rows(plans)
  expect errand_rows(listed)[6].starts_with("7.   2/4 joggers ")
  expect errand_rows(listed)[12] == "13.  5/0 commuters  station v1 > canal z7"
}

test "the town's news is told even in a month that the keeper hurries past" {
  var play = Session(1)
  first = play.game.town.opening_in(2) else panic("something opens in the second year")
  told = play.answer("next 13")
  expect told.count("In July, the town opens {first.title}.") == 1
  expect told.count("The town has opened {first.title}.") == 1
  expect told.count("The council has sent another ") == 13
  expect told.count("The ground is ") == 1 and told.contains(play.answer("map"))
}

fn too_worn(names: Str) -> Text {
  "Too worn to flower: {names}. A bed there turns nobody aside until the ground mends."
}

test "beds on worn lawn are planted with a warning, but not those on lawn that's only flattened" {
  var play = after(["next"])
  expect play.answer("bed t3 g3 s4") == "Changed 3 squares.\n{too_worn("t3 s4")}"
  shown = symbols_in(play.answer("map"))
  expect helpers.squares("t3 g3 s4").map(square => shown[square]) == ["xx", "**", "xx"]
  expect play.answer("bed t3") == "Changed 0 squares."
}

test "the warning comes under what was passed over" {
  var play = after(["next"])
  expect play.answer("bed u2-v1")
    == "Changed 1 square. Passed over v1: gates, landmarks, trees and the pond stay.\n{too_worn("u2")}"
}

test "an order that's refused has no warning" {
  var play = after(["next"])
  expect play.answer("bed q6-u2") == "Refused: you're 1 bed short."
}

test "the warning is the same on soaked ground, and counts wear that was hidden" {
  var play = Session(1)
  expect play.answer("next 3").contains("The ground is soaked.")
  expect play.answer("bed r3 u3") == "Changed 2 squares.\n{too_worn("r3")}"
  for cover in ["pave", "bench", "hedge"] {
    expect play.answer("{cover} t3") == "Changed 1 square."
    expect play.answer("bed t3") == "Changed 1 square.\n{too_worn("t3")}"
  }
}

test "the warning names each bed once, in the order given" {
  var play = after(["next"])
  expect play.answer("bed s4 r5-u2 t3") == "Changed 4 squares.\n{too_worn("s4 r5 t3 u2")}"
}

// The orders share a few squares, mostly worn, so that they cover and uncover each other's work.
test "an order warns of just those beds that it makes the map show as trampled" (seed: u32) {
  set_time_limit(120s)
  var play = after(["next"], seed), rng = random.new(seed)
  worn = grid.squares_where(square => play.game.park.turf.wear[square] > 0)
  plot = rng.sample(worn, 6) + rng.sample(grid.squares_where(_ => true), 1)
  for _ in 0..12 {
    verbs = ["bed", "bed", "bed", "pave", "hedge", "bench", "lift"]
    ordered = List.filled_by(rng.between(1, 4), _ => plot[rng.below(plot.size)])
    order = "{verbs[rng.below(verbs.size)]} {ordered.map(grid.name_of).join(" ")}"
    before = symbols_in(play.answer("map"))
    reply = play.answer(order)
    now = symbols_in(play.answer("map"))

    var names = List<Text>()
    for square in ordered {
      if before[square] != "xx" and now[square] == "xx" { names.push_unique(grid.name_of(square)) }
    }

    warning = if names.is_empty() { "" } else { "\n{too_worn(names.join(" "))}" }
    expect reply == reply.lines()[0] + warning
  }
}

fn Session.shed(self) -> List<Int> { works.Item.all.map(item => @game.in_shed(item)) }

fn Session.shown_on(edit self, names: Str) -> Text {
  shown = symbols_in(@answer("map"))
  helpers.squares(names).map(square => shown[square]).join("")
}

const quit_in_full = "Type quit in full to end the game. Nothing is saved."

test "a stray q changes nothing, and says how to quit" {
  var play = after(["next 3", "pave b2"])
  for line in ["q", "Q"] {
    expect play.answer(line) == quit_in_full and not play.has_quit
  }

  expect play.prompt().starts_with("-- October, year 1 of 5")
  expect play.answer("undo") == "Put back 1 square."
  expect play.answer("q 6") == "I don't follow that. Type help for the orders."
}

test "undo puts every square back, and a second one doesn't bring the work back" {
  var play = after(["pave q6-u2", "hedge j13-o13", "bed b6-e6"]), fresh = Session(1)
  for reply in ["Put back 15 squares.", "Nothing to undo."] {
    expect play.answer("undo") == reply
    expect play.answer("map") == fresh.answer("map") and play.shed() == [6, 6, 1, 4]
  }
}

test "undoing one square keeps the rest of the work" {
  var play = after(["hedge j13-o13"])
  expect play.answer("undo m13") == "Put back 1 square."
  expect play.shown_on("j13 k13 l13 m13 n13 o13") == "######[]####" and play.shed() == [6, 1, 1, 4]
  expect symbols_in(play.answer("survey 4")).all(symbol => symbol[0] is not '+' | '-')
}

test "undo counts each square that changes once, and says nothing of the others" {
  var play = after(["lift m8-m13"])
  expect play.answer("undo m8-m10 m9 a1 m7 z12") == "Put back 3 squares."
  expect play.shown_on("m8 m9 m10 m11 m12 m13") == "[][][]. . . " and play.shed() == [9, 6, 1, 4]
  expect play.answer("undo a1 m8") == "Nothing to undo."
}

test "a square gets what it began with, however often it's been changed" {
  var play = after(["bed b6", "bench b6", "pave b6"])
  expect play.answer("U B6") == "Put back 1 square."
  expect play.shown_on("b6") == ". " and play.shed() == [6, 6, 1, 4]
  for order in ["pave c6", "lift c6"] { _ = play.answer(order) }
  expect play.answer("undo") == "Nothing to undo."
}

test "undo never reaches back past next, and leaves this month's delivery in the shed" {
  var play = after(["pave q6-u2", "next"])
  expect play.answer("undo") == "Nothing to undo."
  _ = play.answer("lift q6-s4")
  expect play.answer("undo") == "Put back 3 squares."
  expect play.shown_on("q6 r5 s4 t3 u2") == "[][][][][]" and play.shed() == [2, 6, 1, 4]
}

test "after undo, the game goes on as if no work had been done" {
  var play = after(["next 3", "pave q6-u2", "bench n12"]), idle = after(["next 3"])
  expect play.answer("u") == "Put back 6 squares."
  told = play.answer("next 9")
  expect told == idle.answer("next 9") and told.contains("\n  Total    13/100\n")
}

test "undo answers bad squares as lift does" {
  var play = after(["pave b2"])
  expect play.answer("undo z15") == "Squares run from a1 to z14. Name them as in f7 or f7-k7."
  bad = each("b2 z15", "b2-", "b2-c4", "all")
  expect play.answer("undo {bad}") == play.answer("lift {bad}")
  expect play.shown_on("b2") == "[]"
}

test "an undo that would leave the shed short is refused whole, though a plain one isn't" {
  var play = after(["lift m8", "pave b3-h3", "hedge b5"])
  expect play.answer("undo b5 m8") == "Refused: you're 1 slab short."
  expect play.shown_on("b5 m8") == "##. " and play.shed() == [0, 5, 1, 4]
  expect play.answer("undo") == "Put back 9 squares."
}

test "an undo that's short of several things names the first in the shed's order" {
  var play = after(["bench b5", "next", "lift b5 m8", "bench b6", "pave b3-i3"])
  expect play.answer("undo b5 m8") == "Refused: you're 1 slab short."
  expect play.answer("undo b5 m8 b3") == "Refused: you're 1 bench short."
  expect play.answer("undo b5 m8 b3 b6") == "Put back 4 squares."
}

test "an undo that would shut a gate in is refused whole, though a plain one isn't" {
  var play = after(["hedge d1 e2", "next", "lift d1", "hedge f1", "pave b3"])
  expect play.answer("undo b3 d1")
    == "Refused: there would be no way from School Gate to Station Gate."
  expect play.shown_on("b3 d1 f1") == "[]. ##"
  expect play.answer("undo") == "Put back 3 squares."
}

test "a trampled bed is put back as it was, with no warning" {
  var play = after(["next", "bed t3", "next", "lift t3"])
  expect play.answer(each("undo", "undo t3")) == "Put back 1 square."
  expect play.shown_on("t3") == "xx"
}

// A plain model of an undo. It keeps a shed of its own, and gives the reply or how that begins.
fn model_undo(edit now: Features, edit shed: List<Int>, began: Features, named: [Square]) -> Text {
  var wanted = now, left = copy shed, count = 0
  for square in named {
    if wanted[square] == began[square] { continue }
    for i, feature in [Feature.paving, Feature.hedge, Feature.bench, Feature.bed] {
      if wanted[square] == feature { left[i] += 1 }
      if began[square] == feature { left[i] -= 1 }
    }

    wanted[square] = began[square]
    count += 1
  }

  if left.first_where(spare => spare < 0) is some(spare) { return "Refused: you're {-spare} " }
  if not helpers.model_is_connected(wanted) { return "Refused: there would be no way from " }
  now = wanted
  shed = left
  match count {
    0 => "Nothing to undo."
    1 => "Put back 1 square."
    else => "Put back {count} squares."
  }
}

// The work is all around School Gate, where three hedges shut it in, and there's only one bench.
test "undo matches a plain model through three months of random work" {
  set_time_limit(120s)
  var play = after(["hedge d1 e2", "bench b7"]), rng = random.new(each(1, 2, 3))
  var replies = Set<Text>()
  plot = helpers.squares("d1 e2 f1 e1 b7")
  verbs = ["hedge", "hedge", "hedge", "hedge", "bench", "bench", "bed", "pave", "lift"]
  for _ in 0..3 {
    play.game.pass_month()
    began = copy play.game
    for _ in 0..100 {
      _ = play.answer("{verbs[rng.below(verbs.size)]} {grid.names_of(rng.sample(plot, 1))}")

      // Each undo is tried on a copy, so that the work piles up.
      named = List.filled_by(rng.between(1, 3), _ => plot[rng.below(plot.size)])
      var trial = copy play, features = copy play.game.park.layout.features, shed = play.shed()
      expected = model_undo(edit features, edit shed, began.park.layout.features, named)
      reply = trial.answer("undo {grid.names_of(named)}")
      replies.add(reply)
      expect reply == expected or (expected.starts_with("Refused") and reply.starts_with(expected))
      expect trial.game.park.layout.features == features and trial.shed() == shed
      expect trial.game.park.turf == began.park.turf and trial.game.turn == began.turn

      expected_of_all = model_undo(edit features, edit shed, began.park.layout.features, plot)
      expect trial.answer("undo") == expected_of_all
      expect trial.game.park == began.park
    }
  }

  // The work really did lead to each kind of reply.
  for start in ["Nothing", "Put back 2", "Refused: you're", "Refused: there"] {
    expect replies.any(reply => reply.starts_with(start))
  }
}
