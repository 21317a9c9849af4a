// Draws the park, two characters to a square.
import ./grid { Square }
import ./plan { Feature, Features }

fn feature_symbol(feature: Feature) -> Str {
  match feature {
    :lawn => ". "
    :paving => "[]"
    :hedge => "##"
    :bench => "TT"
    :bed => "**"
    :tree => "&&"
    :pond => "~~"
    :place(place) => place.symbol
  }
}

// Draws each square inside the railings, with the column letters above and below.
fn framed(symbol_at: fn(Square) -> Text) -> List<Text> {
  letters = "    " + List.filled_by(grid.width, column => "{grid.column_letter(column)} ").join("")
  railing = "   +" + "--".repeat(grid.width) + "+"
  var lines: List<Text> = [letters.trim_end(), railing]
  for row in 0..grid.height {
    number = "{row + 1}"
    symbols = List.filled_by(grid.width, column => symbol_at(row * grid.width + column))
    lines.push("{number.pad_start(2)} |{symbols.join("")}|")
  }

  lines + [railing, letters.trim_end()]
}

pub fn ground_map(features: Features) -> Text {
  framed(square => feature_symbol(features[square])).join("\n")
}
