// Helpers that the tests of several modules share.
import random { Rng }
import ./errands { Outing }
import ./game { Game }
import ./grid { Square }
import ./park { Visit }
import ./plan { Feature, Features }
import ./session { Session }
import ./visitors { Kind, Manners, Visitor }
import ./works { Item }

pub fn at(name: Str) -> Square { grid.parse_square(name) else panic("not a square") }

pub fn squares(names: Str) -> List<Square> { names.words().map(name => at(name)) }

// The original park, with this feature on each of the named squares.
pub fn park_with(feature: Feature, names: Str) -> Features {
  var features = plan.original
  for square in squares(names) { features[square] = feature }
  features
}

pub fn outing(kind: Kind, stops: Str, manners: Manners = :polite) -> Outing {
  Outing { visitor: Visitor { kind, manners }, stops: squares(stops), seat: none }
}

// Tries four of each item on random squares, and lets some be refused.
pub fn place_at_random(edit state: Game, edit rng: Rng) {
  for i in 0..16 {
    state.carry_out(:put(Item.all[i % 4]), [rng.below(grid.area)]) catch _ {}
  }
}

// A new game, after the player has typed these lines.
pub fn after(orders: [Str], seed: u64 = 1) -> Session {
  var play = Session(seed)
  for order in orders { _ = play.answer(order) }
  play
}

// July to September, with something of each kind, and beds where the children will trample them.
pub fn after_a_summer(seed: u64) -> Session {
  after(["bed d1 d2 e2 f2", "next 2", "bed f1", "hedge q6", "bench n12", "pave t3", "next"], seed)
}

pub fn squares_walked(visit: Visit) -> Set<Square> { Set.of(visit.legs.flat_map(leg => leg)) }

fn rows_in(printed: Str) -> List<Text> {
  List.filled_by(14, row => {
    start = "{row + 1} |".pad_start(4)
    printed.lines().first_where(line => line.starts_with(start)) else panic("no such row")
  })
}

// Reads a printed map back, as the two characters on each square.
pub fn symbols_in(printed: Str) -> List<Text> {
  var symbols = List<Text>()
  for line in rows_in(printed) {
    for column in 0..26 { symbols.push(line[4 + 2 * column..6 + 2 * column]) }
  }

  symbols
}

// What's printed beside a map, from its first row down to the last that has anything.
pub fn key_in(printed: Str) -> Text {
  rows_in(printed).map(line => line[57..].trim_prefix("  ")).join("\n").trim_end()
}

// A plain model of the rule about fencing, which floods the park from School Gate. It needs no
// diagonal steps, since they're only allowed where two straight ones would do.
pub fn model_is_connected(features: Features) -> Bool {
  var reached = Set.of([(4, 0)]), waiting: List<(Int, Int)> = [(4, 0)]
  while waiting.pop() is some((x, y)) {
    for (next_x, next_y) in [(x - 1, y), (x + 1, y), (x, y - 1), (x, y + 1)] {
      if not (0 <= next_x < 26 and 0 <= next_y < 14) or reached.has((next_x, next_y)) { continue }
      if features[next_y * 26 + next_x] is :hedge | :tree | :pond { continue }
      reached.add((next_x, next_y))
      waiting.push((next_x, next_y))
    }
  }

  reached.count(((x, y)) => features[y * 26 + x] is :place(_)) == 10
}
