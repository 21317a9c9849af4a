// Draws the park, two characters to a square.
import ./footfall { Footfall }
import ./grid { Square }
import ./park { Day, Visit }
import ./plan { Feature, Features }
import ./surveys { Survey }
import ./turf { Surface }
import ./visitors { Ground }

pub fn symbol_of(feature: Feature, surface: Surface) -> Str {
  match feature {
    :lawn => lawn_symbol(surface)
    :bed => if surface == :flowers { "**" } else { "xx" }
    :paving => "[]"
    :hedge => "##"
    :bench => "TT"
    :tree => "&&"
    :pond => "~~"
    :place(place) => place.symbol
  }
}

fn lawn_symbol(surface: Surface) -> Str {
  match surface {
    :grass => ". "
    :flattened => ",,"
    :thin => "::"
    :bare => "=="
    :mud => "%%"
    :paving | :flowers | :bench | :obstacle => panic("lawn has none of these surfaces")
  }
}

// A mark takes the first of a square's two characters, so that half of the square still shows. A
// place keeps its name. This is inline because it's called for every square of a map.
inline fn marked(feature: Feature, surface: Surface, mark: Char?) -> Text {
  plain = symbol_of(feature, surface)
  if mark is some(first) and feature is not :place(_) { "{first}{plain[1..]}" } else { plain }
}

const lawn_key: List<Str> = [".  grass", ",, flattened", ":: thin", "== bare", "%% mud"]
const works_key: List<Str> = ["[] paving", "## hedge", "TT bench", "** flowers", "xx trampled bed"]
const scenery_key: List<Str> = ["&& tree", "~~ pond"]
const ground_key: List<Str> = lawn_key + [""] + works_key + [""] + scenery_key

// Draws each square inside the railings, with the column letters above and below, and a line of
// the key beside each row.
fn framed(key: [Str], symbol_at: fn(Square) -> Text) -> Text {
  letters = "    " + List.filled_by(grid.width, column => "{grid.column_letter(column)} ").join("")
  railing = "   +" + "--".repeat(grid.width) + "+"
  var lines: List<Text> = [letters.trim_end(), railing]
  for row in 0..grid.height {
    number = "{row + 1}"
    symbols = List.filled_by(grid.width, column => symbol_at(row * grid.width + column))
    line = "{number.pad_start(2)} |{symbols.join("")}|  {key.get(row) else ""}"
    lines.push(line.trim_end())
  }

  (lines + [railing, letters.trim_end()]).join("\n")
}

pub fn ground_map(features: Features, ground: Ground) -> Text {
  framed(ground_key, square => symbol_of(features[square], ground.surfaces[square]))
}

const footfall_key = [
  "People a day:",
  ".   nobody",
  "'   under one",
  "1-9 so many",
  "+   ten or more",
  "",
  "3]  on paving",
  "3*  in a flower bed",
]

// Draws how many people a day crossed each square, over so many days.
pub fn footfall_map(features: Features, ground: Ground, counts: Footfall, days: Int) -> Text {
  require days > 0
  proved require every count in counts { count >= 0 }

  framed(
    footfall_key,
    square => footfall_symbol(features[square], ground.surfaces[square], counts[square], days),
  )
}

fn footfall_symbol(feature: Feature, surface: Surface, count: Int, days: Int) -> Text {
  proved require count >= 0 and days > 0

  // A square is marked just when somebody crossed it, however few did. Places keep their names.
  claim result.size == 2
  claim (result[0] is '\'' | '1'..='9' | '+') == (count > 0 and feature is not :place(_))

  // The mark means what the key says, and a digit is never out by a whole person a day.
  claim match result[0] {
    '\'' => count < days
    '1'..='9' => days <= count < 10 * days and ((result[0] - '0') * days - count).abs() < days
    '+' => count >= 10 * days
    else => true
  }

  // The lawn's wear isn't drawn, so that the marks stand out.
  marked(feature, if feature == :lawn { :grass } else { surface }, daily_mark(count, days))
}

// From one person a day to just under ten, the mark is the nearest digit.
fn daily_mark(count: Int, days: Int) -> Char? {
  if count == 0 { return none }
  match count / days {
    0 => '\''
    1..=9 => Char(u8('0') + u8(min((2 * count + days) / (2 * days), 9)))
    else => '+'
  }
}

// Draws one visitor's route over the ground as they found it.
pub fn route_map(day: Day, visit: Visit) -> Text {
  framed(ground_key, square => route_symbol(day, visit, square))
}

fn route_symbol(day: Day, visit: Visit, square: Square) -> Text {
  // A square is marked just when some leg of the errand crossed it. Places keep their names.
  claim result.size == 2
  claim (result[0] == '@')
    == (day.layout.features[square] is not :place(_) and any leg in visit.legs { leg.has(square) })

  mark: Char? = if visit.crosses(square) { '@' } else { none }
  marked(day.layout.features[square], day.ground.surfaces[square], mark)
}

const changes_key: List<Str> = [
  "@  walked either way",
  "+  only since orders",
  "-  only before them",
]

// There are only as many lines for a key as the park has rows, so the scenery shares the last.
const scenery_line = scenery_key.join("  ")
const survey_key: List<Str> = changes_key + lawn_key + works_key + [scenery_line]

// Draws the park as it is now, and how its walks differ from those of an earlier survey.
pub fn survey_map(now: Survey, earlier: Survey) -> Text {
  framed(survey_key, square => survey_symbol(now, earlier, square))
}

fn survey_symbol(now: Survey, earlier: Survey, square: Square) -> Text {
  // The mark says which of the two surveys had feet on the square. Places keep their names.
  spec can_mark = now.layout.features[square] is not :place(_)
  spec is_walked = now.has_feet_on(square)
  spec was_walked = earlier.has_feet_on(square)
  claim result.size == 2
  claim (result[0] == '@') == (can_mark and is_walked and was_walked)
  claim (result[0] == '+') == (can_mark and is_walked and not was_walked)
  claim (result[0] == '-') == (can_mark and was_walked and not is_walked)

  mark = survey_mark(now.crosses(square), earlier.crosses(square))
  marked(now.layout.features[square], now.ground.surfaces[square], mark)
}

table survey_mark(is_walked: Bool, was_walked: Bool) -> Char? {
  true  | true  => '@'
  true  | false => '+'
  false | true  => '-'
  false | false => none
}
