import random
import ../helpers { after, symbols_in }
import ../plan { Feature }
import ../session { Session }
import ../works { Item }

fn shed_of(play: Session) -> List<Int> { Item.all.map(item => play.game.in_shed(item)) }

fn shown_on(edit play: Session, names: Str) -> Text {
  shown = symbols_in(play.answer("map"))
  helpers.squares(names).map(square => shown[square]).join("")
}

// Placing and lifting.

test "an order is carried out, and shows on the map and in the shed" {
  var play = Session(1)
  expect play.answer("pave e1-h4")
    == "Changed 3 squares. Passed over e1: gates, landmarks, trees and the pond stay."
  expect play.answer("hedge a3") == "Changed 1 square."
  expect play.answer("bench b3") == "Changed 1 square."
  expect play.answer("bed c3 d3") == "Changed 2 squares."
  expect play.answer("lift d3") == "Changed 1 square."
  expect play.answer("map").contains(" 3 |##TT**. . . []. ")
  expect play.prompt() == "-- July, year 1 of 5 -- Shed: 3 slabs, 5 hedges, 0 benches, 3 beds --"
}

test "an order that passes over all of its squares costs nothing" {
  var play = Session(1)
  expect play.answer("pave a1 m7")
    == "Changed 0 squares. Passed over a1 m7: gates, landmarks, trees and the pond stay."
  expect shed_of(play) == [6, 6, 1, 4]
}

test "an order that's refused says why, and none of it is done" {
  var play = Session(1)
  before = (play.answer("map"), play.prompt())
  expect play.answer("pave a3-h3") == "Refused: you're 2 slabs short."
  expect play.answer("bench x14 c3") == "Refused: you're 1 bench short."
  expect play.answer("hedge d1 e2 f1")
    == "Refused: there would be no way from School Gate to Station Gate."
  expect play.answer("bed a3 a3-c4") == "a3-c4 isn't along a row, a column or a diagonal."
  expect (play.answer("map"), play.prompt()) == before
}

// The warning about beds on worn lawn.

fn too_worn(names: Str) -> Text {
  "Too worn to flower: {names}. A bed there turns nobody aside until the ground mends."
}

test "beds on worn lawn are planted with a warning, but not those on lawn that's only flattened" {
  var play = after(["next"])
  expect play.answer("bed t3 g3 s4") == "Changed 3 squares.\n{too_worn("t3 s4")}"
  shown = symbols_in(play.answer("map"))
  expect helpers.squares("t3 g3 s4").map(square => shown[square]) == ["xx", "**", "xx"]
  expect play.answer("bed t3") == "Changed 0 squares."
}

test "the warning comes under what was passed over" {
  var play = after(["next"])
  expect play.answer("bed u2-v1")
    == "Changed 1 square. Passed over v1: gates, landmarks, trees and the pond stay.\n{too_worn("u2")}"
}

test "an order that's refused has no warning" {
  var play = after(["next"])
  expect play.answer("bed q6-u2") == "Refused: you're 1 bed short."
}

test "the warning is the same on soaked ground, and counts wear that was hidden" {
  var play = Session(1)
  expect play.answer("next 3").contains("The ground is soaked.")
  expect play.answer("bed r3 u3") == "Changed 2 squares.\n{too_worn("r3")}"
  for cover in ["pave", "bench", "hedge"] {
    expect play.answer("{cover} t3") == "Changed 1 square."
    expect play.answer("bed t3") == "Changed 1 square.\n{too_worn("t3")}"
  }
}

test "the warning names each bed once, in the order given" {
  var play = after(["next"])
  expect play.answer("bed s4 r5-u2 t3") == "Changed 4 squares.\n{too_worn("s4 r5 t3 u2")}"
}

// The orders share a few squares, mostly worn, so that they cover and uncover each other's work.
test "an order warns of just those beds that it makes the map show as trampled" (seed: u32) {
  set_time_limit(120s)
  var play = after(["next"], seed), rng = random.new(seed)
  worn = grid.squares_where(square => play.game.park.turf.wear[square] > 0)
  plot = rng.sample(worn, 6) + rng.sample(grid.squares_where(_ => true), 1)
  for _ in 0..12 {
    verbs = ["bed", "bed", "bed", "pave", "hedge", "bench", "lift"]
    ordered = List.filled_by(rng.between(1, 4), _ => plot[rng.below(plot.size)])
    order = "{verbs[rng.below(verbs.size)]} {ordered.map(grid.name_of).join(" ")}"
    before = symbols_in(play.answer("map"))
    reply = play.answer(order)
    now = symbols_in(play.answer("map"))

    var names = List<Text>()
    for square in ordered {
      if before[square] != "xx" and now[square] == "xx" { names.push_unique(grid.name_of(square)) }
    }

    warning = if names.is_empty() { "" } else { "\n{too_worn(names.join(" "))}" }
    expect reply == reply.lines()[0] + warning
  }
}

// Undoing.

test "undo puts every square back, and a second one doesn't bring the work back" {
  var play = after(["pave q6-u2", "hedge j13-o13", "bed b6-e6"]), fresh = Session(1)
  for reply in ["Put back 15 squares.", "Nothing to undo."] {
    expect play.answer("undo") == reply
    expect play.answer("map") == fresh.answer("map") and shed_of(play) == [6, 6, 1, 4]
  }
}

test "undoing one square keeps the rest of the work" {
  var play = after(["hedge j13-o13"])
  expect play.answer("undo m13") == "Put back 1 square."
  expect shown_on(edit play, "j13 k13 l13 m13 n13 o13") == "######[]####"
    and shed_of(play) == [6, 1, 1, 4]
  expect symbols_in(play.answer("survey 4")).all(symbol => symbol[0] is not '+' | '-')
}

test "undo counts each square that changes once, and says nothing of the others" {
  var play = after(["lift m8-m13"])
  expect play.answer("undo m8-m10 m9 a1 m7 z12") == "Put back 3 squares."
  expect shown_on(edit play, "m8 m9 m10 m11 m12 m13") == "[][][]. . . "
    and shed_of(play) == [9, 6, 1, 4]
  expect play.answer("undo a1 m8") == "Nothing to undo."
}

test "a square gets what it began with, however often it's been changed" {
  var play = after(["bed b6", "bench b6", "pave b6"])
  expect play.answer("U B6") == "Put back 1 square."
  expect shown_on(edit play, "b6") == ". " and shed_of(play) == [6, 6, 1, 4]
  for order in ["pave c6", "lift c6"] { _ = play.answer(order) }
  expect play.answer("undo") == "Nothing to undo."
}

test "undo never reaches back past next, and leaves this month's delivery in the shed" {
  var play = after(["pave q6-u2", "next"])
  expect play.answer("undo") == "Nothing to undo."
  _ = play.answer("lift q6-s4")
  expect play.answer("undo") == "Put back 3 squares."
  expect shown_on(edit play, "q6 r5 s4 t3 u2") == "[][][][][]" and shed_of(play) == [2, 6, 1, 4]
}

test "after undo, the game goes on as if no work had been done" {
  var play = after(["next 3", "pave q6-u2", "bench n12"]), idle = after(["next 3"])
  expect play.answer("u") == "Put back 6 squares."
  told = play.answer("next 9")
  expect told == idle.answer("next 9") and told.contains("\n  Total    13/100\n")
}

test "undo answers bad squares as lift does" {
  var play = after(["pave b2"])
  expect play.answer("undo z15") == "Squares run from a1 to z14. Name them as in f7 or f7-k7."
  bad = each("b2 z15", "b2-", "b2-c4", "all")
  expect play.answer("undo {bad}") == play.answer("lift {bad}")
  expect shown_on(edit play, "b2") == "[]"
}

test "an undo that would leave the shed short is refused whole, though a plain one isn't" {
  var play = after(["lift m8", "pave b3-h3", "hedge b5"])
  expect play.answer("undo b5 m8") == "Refused: you're 1 slab short."
  expect shown_on(edit play, "b5 m8") == "##. " and shed_of(play) == [0, 5, 1, 4]
  expect play.answer("undo") == "Put back 9 squares."
}

test "an undo that's short of several things names the first in the shed's order" {
  var play = after(["bench b5", "next", "lift b5 m8", "bench b6", "pave b3-i3"])
  expect play.answer("undo b5 m8") == "Refused: you're 1 slab short."
  expect play.answer("undo b5 m8 b3") == "Refused: you're 1 bench short."
  expect play.answer("undo b5 m8 b3 b6") == "Put back 4 squares."
}

test "an undo that would shut a gate in is refused whole, though a plain one isn't" {
  var play = after(["hedge d1 e2", "next", "lift d1", "hedge f1", "pave b3"])
  expect play.answer("undo b3 d1")
    == "Refused: there would be no way from School Gate to Station Gate."
  expect shown_on(edit play, "b3 d1 f1") == "[]. ##"
  expect play.answer("undo") == "Put back 3 squares."
}

test "a trampled bed is put back as it was, with no warning" {
  var play = after(["next", "bed t3", "next", "lift t3"])
  expect play.answer(each("undo", "undo t3")) == "Put back 1 square."
  expect shown_on(edit play, "t3") == "xx"
}

// A plain model of an undo. It keeps a shed of its own, and gives the reply or how that begins.
fn model_undo(edit now: Features, edit shed: List<Int>, began: Features, named: [Square]) -> Text {
  var wanted = now, left = copy shed, count = 0
  for square in named {
    if wanted[square] == began[square] { continue }
    for i, feature in [Feature.paving, Feature.hedge, Feature.bench, Feature.bed] {
      if wanted[square] == feature { left[i] += 1 }
      if began[square] == feature { left[i] -= 1 }
    }

    wanted[square] = began[square]
    count += 1
  }

  if left.first_where(spare => spare < 0) is some(spare) { return "Refused: you're {-spare} " }
  if not helpers.model_is_connected(wanted) { return "Refused: there would be no way from " }
  now = wanted
  shed = left
  match count {
    0 => "Nothing to undo."
    1 => "Put back 1 square."
    else => "Put back {count} squares."
  }
}

// The work is all around School Gate, where three hedges shut it in, and there's only one bench.
test "undo matches a plain model through three months of random work" {
  set_time_limit(120s)
  var play = after(["hedge d1 e2", "bench b7"]), rng = random.new(each(1, 2, 3))
  var replies = Set<Text>()
  plot = helpers.squares("d1 e2 f1 e1 b7")
  verbs = ["hedge", "hedge", "hedge", "hedge", "bench", "bench", "bed", "pave", "lift"]
  for _ in 0..3 {
    _ = play.answer("next")
    began = copy play.game
    for _ in 0..100 {
      _ = play.answer("{verbs[rng.below(verbs.size)]} {grid.names_of(rng.sample(plot, 1))}")

      // Each undo is tried on a copy, so that the work piles up.
      named = List.filled_by(rng.between(1, 3), _ => plot[rng.below(plot.size)])
      var trial = copy play, features = copy play.game.park.layout.features, shed = shed_of(play)
      expected = model_undo(edit features, edit shed, began.park.layout.features, named)
      reply = trial.answer("undo {grid.names_of(named)}")
      replies.add(reply)
      expect reply == expected or (expected.starts_with("Refused") and reply.starts_with(expected))
      expect trial.game.park.layout.features == features and shed_of(trial) == shed
      expect trial.game.park.turf == began.park.turf and trial.game.turn == began.turn

      expected_of_all = model_undo(edit features, edit shed, began.park.layout.features, plot)
      expect trial.answer("undo") == expected_of_all
      expect trial.game.park == began.park
    }
  }

  // The work really did lead to each kind of reply.
  for start in ["Nothing", "Put back 2", "Refused: you're", "Refused: there"] {
    expect replies.any(reply => reply.starts_with(start))
  }
}
