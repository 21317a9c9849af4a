import random
import ../calendar { Weather }
import ../errands { Errand, Outing }
import ../grid { Square }
import ../helpers { after, at, symbols_in }
import ../park { Day, Park }
import ../plan
import ../session { Session }
import ../visitors { Kind, Manners, Visitor }
import ./map_report

// The squares that a map marks with @, with + and with -.
fn marks_in(shown: Str) -> List<List<Square>> {
  symbols = symbols_in(shown)
  ["@", "+", "-"].map(mark => grid.squares_where(square => symbols[square].starts_with(mark)))
}

// The same, from squares and lines that are named as in an order.
fn marks(both: Str = "", only_now: Str = "", only_then: Str = "") -> List<List<Square>> {
  [both, only_now, only_then].map(names => {
    var named = List<Square>()
    for word in names.words() {
      (from, to) = word.cut('-')
      line = grid.line_between(at(from), at(to else from)) else panic("not a line")
      for square in line { named.push(square) }
    }

    named.sorted()
  })
}

fn shows_no_change(shown: Str) -> Bool { marks_in(shown)[1..].all(marked => marked.is_empty()) }

test "a survey marks the squares that an errand's walkers cross" {
  var play = Session(1)
  shown = play.answer("survey 8")
  expect shown.starts_with("Where people would walk on dry ground:\n")
  expect marks_in(shown) == marks(both: "f2 g3 h4 i5 j6 k7 l7 n7-q7 r8 s9 s11 r12 n13-q13")
  expect under_map(shown) == "No muddy shoes or long ways round."
}

test "a survey's key gives its marks, and then every symbol of the ground" {
  var play = Session(1)
  expect helpers.key_in(play.answer("survey 7")) == """
    @  walked either way
    +  only since orders
    -  only before them
    .  grass
    ,, flattened
    :: thin
    == bare
    %% mud
    [] paving
    ## hedge
    TT bench
    ** flowers
    xx trampled bed
    && tree  ~~ pond
    """
}

test "any errand on the list can be surveyed, even next July's, and no other" {
  var play = Session(1)
  expect marks_in(play.answer("survey 12")) == marks(both: "d2 c3 d3 b4 d4 b5 d5 b6 d6 b7 c7")
  for number in ["13", "99999999999999999999"] {
    expect play.answer("survey {number}")
      == "There's no errand {number}. Type errands for the list."
  }

  _ = play.answer("next 12")
  expect not marks_in(play.answer("survey 13"))[0].is_empty()
}

test "paving that only matters in the wet only shows in a wet survey, until it's lifted" {
  var play = after(["next 3", "pave q6-u2"])
  shown = play.answer("survey wet 1")
  expect shown.starts_with("Where people would walk on soaked ground:\n")
  expect marks_in(shown)
    == marks(both: "b7-l7 n7-p7", only_now: "q6 r5 s4 t3 u2", only_then: "q7 r6 s5 t4 u3 v2")
  expect shows_no_change(play.answer("survey 1"))
  _ = play.answer("lift q6-u2")
  expect shows_no_change(play.answer("s 1 wet"))
}

test "a hedge's effect shows as a change until the month is over" {
  var play = after(["hedge j13-o13"])
  shown = play.answer("survey 4")
  expect marks_in(shown)
    == marks(both: "b7-h7", only_now: "h8 i8-i14 j14-l14", only_then: "i7-l7 m8-m13")
  expect symbols_in(shown)[at("m13")] == "-#"
  _ = play.answer("next")
  expect shows_no_change(play.answer("survey 4"))
}

test "a game with surveys goes on just as one without" {
  var curious = Session(1), plain = Session(1)
  for order in ["next 12", "judges", "hedge q6", "next", "paths all", "follow child 9", "map wet"] {
    for survey in ["survey", "survey wet", "survey 11"] { _ = curious.answer(survey) }
    reply = curious.answer(order)
    expect reply == plain.answer(order) and curious.prompt() == plain.prompt()
    if order == "judges" { expect reply.contains("\n  Total    13/100\n") }
  }
}

// The title and the map take 19 lines.
fn under_map(shown: Str) -> Text { shown.lines()[19..].join("\n") }

test "each errand with a complaint gets a line, which names the mud that it crosses" {
  var play = after(["next 6"])
  expect under_map(play.answer("survey wet")) == """
    Errand 1: muddy shoes 4 of 4 (v2 w2 x2 v3 x3 v4 v5 v6), the long way round 3 of 4.
    Errand 2: muddy shoes 4 of 4 (v2 w2 x2 v3 x3 v4 v5 v6), the long way round 4 of 4.
    Errand 7: muddy shoes 4 of 4 (p5 r5 p6 r6 k10 k11 k13).
    """
  expect under_map(play.answer("survey wet children")) == "No muddy shoes or long ways round."
}

test "a lunch has walks to survey only if there's a bench and the ground is dry" {
  var play = Session(1)
  unseated = play.answer("survey 5")
  expect marks_in(unseated) == marks() and under_map(unseated) == "No walks to survey."

  _ = play.answer("bench n12")
  expect marks_in(play.answer("survey 5")) == marks(only_now: "m12 n12 m13")
  expect under_map(play.answer("survey 6")) == "Errand 6: the long way round 1 of 4."
  expect under_map(play.answer("survey wet 5")) == "No walks to survey."
}

test "the walk to a bench that's been lifted or hedged off shows on the map, but not under it" {
  var play = after(["bench n12", "next"])
  walked = "m12 n12 m13 n13"  // The children's trail through n13 now draws some of them in.
  expect marks_in(play.answer("survey 5")) == marks(both: walked)
  _ = play.answer(each("lift n12", "hedge n11 m12 o12 n13"))
  shown = play.answer("survey 5")
  expect marks_in(shown) == marks(only_then: walked)
  expect under_map(shown) == "No walks to survey."
}

test "a plain survey goes on to the benches and beds, and no other does" {
  var play = after(["bed z12 f2 e2 f1"])
  expect under_map(play.answer("survey")) == """
    No muddy shoes or long ways round.
    Benches in reach: 0, for up to 4 lunches a day.
    Beds that would be trodden: e2 f2.
    Beds that too few would pass: z12.
    """
  for word in ["wet", "children", "8"] {
    expect under_map(play.answer("survey {word}")) == "No muddy shoes or long ways round."
  }
}

test "a bench that's hedged off isn't counted, and a trampled bed isn't named" {
  var play = after(["next", "bed t3 s4", "bench b2"])
  expect play.answer("survey").ends_with("\nBenches in reach: 1, for up to 4 lunches a day.")
  _ = play.answer("hedge c2 b3")
  expect play.answer("survey").ends_with("\nBenches in reach: 0, for up to 4 lunches a day.")
}

test "beds that only people at lunch would pass are named" {
  var play = after(["bench x10", "bed y9 y10 y11 x11"])
  expect under_map(play.answer("survey")) == """
    Errand 5: the long way round 2 of 4.
    Benches in reach: 1, for up to 4 lunches a day.
    Beds that too few would pass: y9 y10 x11 y11.
    """
}

test "a bed by a bench isn't named if enough people pass it on other errands" {
  var play = after(["next 12", "bench n14 x10", "bed y10 o14 b6"])
  expect under_map(play.answer("survey")) == """
    No muddy shoes or long ways round.
    Benches in reach: 2, for up to 4 lunches a day.
    Beds that too few would pass: y10.
    """
}

// One walker passes on errand 1, of 7 people, and one on errand 2, of 5. That makes 1 + 1.
test "a bed that only the odd walker of a busy errand passes is named" {
  var play = after(["bed v5"])
  expect play.answer("survey").ends_with("\nBeds that too few would pass: v5.")
}

// k9 has 1 for three of errand 3's walkers, and 2 for all of errand 7's.
test "a bed with just three passers-by isn't named" {
  var play = after(["bed k9 f12 t9 b6"])
  expect not play.answer("survey").contains("\nBeds that ")
}

// The rest is a plain model of a survey. It really sends each errand's walkers, for a day in a copy
// of the park.
data Rehearsal { number: Int, errand: Errand, day: Day, walked: Set<Square> }

fn rehearse(state: Game, wetness: Wetness, numbers: [Int]) -> List<Rehearsal> {
  numbers.map(number => {
    errand = state.town.errands_in(5)[number - 1]
    benches = state.park.layout.reachable(:bench).filter(_ => wetness == :dry)
    var outings = List<Outing>(), grounds = copy state.park
    for i in 0..if errand.stops.has(:seat) { benches.size } else { 1 } {
      stops = errand.stops.map(stop => if stop is :at(place) { place.square() } else { benches[i] })
      for manners in Manners.all {
        outings.push(Outing { visitor: Visitor { kind: errand.kind, manners }, stops, seat: none })
      }
    }

    grounds.pass_day(:may, Weather { is_raining: false, wetness }, outings)
    day = grounds.diary[state.park.diary.size]
    walked = Set.of(day.visits.flat_map(visit => visit.legs).flat_map(leg => leg))
    Rehearsal { number, errand, day, walked }
  })
}

fn model_map(map: Str, now: [Rehearsal], earlier: [Rehearsal]) -> List<Text> {
  var symbols = symbols_in(map)
  for square, drawn in plan.original {
    is_walked = now.any(run => run.walked.has(square))
    was_walked = earlier.any(run => run.walked.has(square))
    if drawn is :place(_) or not (is_walked or was_walked) { continue }
    mark = if not was_walked { "+" } else if is_walked { "@" } else { "-" }
    symbols[square] = mark + symbols[square][1..]
  }

  symbols
}

fn model_complaints(runs: [Rehearsal]) -> List<Text> {
  var lines = List<Text>()
  for run in runs {
    (ground, visits) = (run.day.ground, run.day.visits)
    mud = run.walked.keys().filter(square => ground.surfaces[square] == :mud).sorted()
    muddy =
      visits.count(visit => run.errand.kind != :child and mud.any(square => visit.crosses(square)))
    long = visits.count(visit => judging.complains(ground, visit, :detour))
    var told = ""
    if muddy > 0 {
      told += ", muddy shoes {muddy} of {visits.size} ({names_of(mud)})"
    }

    if long > 0 { told += ", the long way round {long} of {visits.size}" }
    if told != "" { lines.push("Errand {run.number}: {told[2..]}.") }
  }

  if runs.sum(run => run.day.visits.size) == 0 { lines.push("No walks to survey.") }
  if lines.is_empty() { lines.push("No muddy shoes or long ways round.") }
  lines
}

fn model_beds(map: Str, runs: [Rehearsal]) -> List<Text> {
  var trodden = "", unadmired = "", lines = List<Text>()
  for bed, symbol in symbols_in(map) {
    if symbol != "**" { continue }
    var count = 0
    for run in runs {
      if run.errand.stops.has(:seat) { continue }
      walks = run.day.visits.map(visit => visit.legs.flat_map(leg => leg))
      passing = walks.count(walk => walk.any(square => grid.are_neighbors(square, bed)))
      count += run.errand.weekday * passing / 4
    }

    if runs.any(run => run.walked.has(bed)) { trodden += " {grid.name_of(bed)}" }
    if count < 3 { unadmired += " {grid.name_of(bed)}" }
  }

  if trodden != "" { lines.push("Beds that would be trodden:{trodden}.") }
  if unadmired != "" { lines.push("Beds that too few would pass:{unadmired}.") }
  lines
}

test "surveys match the model through two and a half years of random orders" {
  set_time_limit(240s)
  var state = Game(1), rng = random.new(1)
  for turn in 0..30 {
    month_began = copy state
    placed =
      grid.squares_where(square => state.park.layout.features[square] != plan.original[square])
    state.carry_out(:lift, rng.sample(placed, placed.size / 3))
    helpers.place_at_random(edit state, edit rng)

    // With this seed, the town adds two errands a year, and a lunch in the third.
    open = List.filled_by(10 + 2 * (turn / 12), i => i + 1)
    lunches = if turn < 24 { 4 } else { 6 }
    wetness: Wetness = if turn % 2 == 0 { :dry } else { :soaked }
    kind = Kind.all[rng.below(3)]
    number = 1 + rng.below(open.size + 2)
    choices: List<(Selection, List<Int>)> = [
      (:all_open, open),
      (:of_kind(kind), open.filter(n => state.town.errands_in(5)[n - 1].kind == kind)),
      (:numbered("{number}"), [number]),
    ]
    for (selection, numbers) in choices {
      shown = report(state, wetness, selection)
      map = map_report.park_map(state, wetness)
      now = rehearse(state, wetness, numbers)
      expect symbols_in(shown) == model_map(map, now, rehearse(month_began, wetness, numbers))

      var lines = model_complaints(now)
      if (wetness, selection) == (:dry, :all_open) {
        benches = state.park.layout.reachable(:bench).size
        lines.push("Benches in reach: {benches}, for up to {lunches} lunches a day.")
        lines += model_beds(map, now)
      }

      expect under_map(shown) == lines.join("\n")
    }

    state.pass_month()
  }
}
