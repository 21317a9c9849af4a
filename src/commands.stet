// Reads a line that the player has typed.
import ./calendar { Wetness }
import ./grid { Square }
import ./visitors { Kind }
import ./works { Job }

pub type Command =
  | work(job: Job, squares: List<Square>)
  | next(months: Count)
  | map
  | wet_map
  | paths(kind: Kind?, period: Period)
  | follow(kind: Kind, number: Count)
  | survey(wetness: Wetness, selection: Selection)
  | errands
  | judges
  | help
  | quit

pub type Period = last_month | all_time
pub type Count = Int where it >= 1

// Which errands to survey. A number stays as digits, since one that's too big for an Int gets the
// same answer as any other that's too high.
pub type Selection = all_open | of_kind(Kind) | numbered(digits: Text)

// The message is for the player.
pub data Unclear { message: Text }

pub fn parse(line: Str) -> Command {
  // A crash would end the game as surely as quitting.
  claim never panics

  lowered = line.lower_ascii()
  words = lowered.words().list()
  match words[..] {
    ["pave", ..] => :work(:put(:slab), parse_squares(words[1..]))
    ["hedge", ..] => :work(:put(:hedge), parse_squares(words[1..]))
    ["bench", ..] => :work(:put(:bench), parse_squares(words[1..]))
    ["bed", ..] => :work(:put(:bed), parse_squares(words[1..]))
    ["lift", ..] => :work(:lift, parse_squares(words[1..]))
    ["undo" | "u"] => :work(:undo, grid.squares_where(_ => true))
    ["undo" | "u", ..] => :work(:undo, parse_squares(words[1..]))
    ["next" | "n"] => :next(1)
    ["next" | "n", count] => :next(parse_count(count))
    ["map" | "m"] => :map
    ["map" | "m", "wet"] => :wet_map
    ["paths" | "p"] => :paths(none, :last_month)
    ["paths" | "p", "all"] => :paths(none, :all_time)
    ["paths" | "p", who] => :paths(parse_kind(who), :last_month)
    ["paths" | "p", who, "all"] | ["paths" | "p", "all", who] => :paths(parse_kind(who), :all_time)
    ["follow" | "f"] => fail Unclear { message: "Say who, as in: follow jogger" }
    ["follow" | "f", who] => :follow(parse_kind(who), 1)
    ["follow" | "f", who, number] => :follow(parse_kind(who), parse_count(number))
    ["survey" | "s"] => :survey(:dry, :all_open)
    ["survey" | "s", "wet"] => :survey(:soaked, :all_open)
    ["survey" | "s", which] => :survey(:dry, parse_selection(which))
    ["survey" | "s", "wet", which] | ["survey" | "s", which, "wet"] =>
      :survey(:soaked, parse_selection(which))
    ["errands" | "e"] => :errands
    ["judges" | "j"] => :judges
    ["help" | "?"] => :help
    ["quit"] => :quit
    ["q"] => fail Unclear { message: "Type quit in full to end the game. Nothing is saved." }
    else => fail Unclear { message: "I don't follow that. Type help for the orders." }
  }
}

fn parse_count(word: Str) -> Count {
  if word.to_int() is some(number) and Count.of(number) is some(count) { return count }
  fail Unclear { message: "That needs a number from 1 up, as in: next 3, or follow child 20" }
}

fn parse_kind(word: Str) -> Kind {
  Kind.all.first_where(kind => word == kind.name or word == kind.plural)
    else fail Unclear { message: "The visitors are commuters, joggers and children." }
}

fn parse_selection(word: Str) -> Selection {
  if not word.bytes.any(byte => byte.is_digit()) { return :of_kind(parse_kind(word)) }
  digits = word[word.skip(0, "0")..]
  if digits.is_empty() or not digits.bytes.all(byte => byte.is_digit()) {
    fail Unclear { message: "That needs an errand's number, from 1 up, as in: survey 3" }
  }

  :numbered(digits)
}

// Each word is a square such as "f7", or lines joined end to end, such as "f7-k7-m9".
fn parse_squares(words: [Str]) -> List<Square> {
  if words.is_empty() {
    fail Unclear { message: "Say which squares, as in f7 or f7-k7." }
  }

  var squares = List<Square>()
  for word in words {
    corners = word.split('-').map(name => parse_square(name))
    squares.push_unique(corners[0])
    for i in 1..corners.size {
      for square in straight_line(corners[i - 1], corners[i]) { squares.push_unique(square) }
    }
  }

  squares
}

fn parse_square(name: Str) -> Square {
  grid.parse_square(name)
    else fail Unclear { message: "Squares run from a1 to z14. Name them as in f7 or f7-k7." }
}

fn straight_line(from: Square, to: Square) -> List<Square> {
  grid.line_between(from, to) else fail Unclear {
    message: "{grid.name_of(from)}-{grid.name_of(to)} isn't along a row, a column or a diagonal.",
  }
}
