// Reads a line that the player has typed.

pub type Command = next(months: Months) | map | wet_map | help | quit

pub type Months = Int where it >= 1

// The message is for the player.
pub data Unclear { message: Text }

pub fn parse(line: Str) -> Command {
  lowered = line.lower_ascii()
  match lowered.words().list()[..] {
    ["next" | "n"] => :next(1)
    ["next" | "n", count] => :next(parse_months(count))
    ["map" | "m"] => :map
    ["map" | "m", "wet"] => :wet_map
    ["help" | "?"] => :help
    ["quit" | "q"] => :quit
    else => fail Unclear { message: "I don't follow that. Type help for the orders." }
  }
}

fn parse_months(word: Str) -> Months {
  if word.to_int() is some(number) and Months.of(number) is some(count) { return count }
  fail Unclear { message: "Say how many months, as in: next 3" }
}
