// Answers `pave`, `hedge`, `bench`, `bed`, `lift` and `undo`: says what was done, or why it wasn't.
import ../calendar { Wetness }
import ../grid { Square, names_of }
import ../layout { CutOff }
import ../maps
import ../park { Park }
import ../plan { Features }
import ../works { Shortage }

pub fn done(before: Features, after: Park, squares: [Square]) -> Text {
  summary = changes(before, after.layout.features, squares)
  trampled = trampled_as_planted(before, after, squares)
  if trampled.is_empty() { return summary }
  warning = "Too worn to flower: {names_of(trampled)}."
  "{summary}\n{warning} A bed there turns nobody aside until the ground mends."
}

fn changes(before: Features, after: Features, squares: [Square]) -> Text {
  changed = squares.count(square => before[square] != after[square])
  fixed = squares.filter(square => not works.can_change(before[square]))
  summary = "Changed {changed.with_noun("square", "squares")}."
  if fixed.is_empty() { return summary }
  "{summary} Passed over {names_of(fixed)}: gates, landmarks, trees and the pond stay."
}

fn trampled_as_planted(before: Features, after: Park, squares: [Square]) -> List<Square> {
  // These are just the order's new beds that the map shows as trampled, whatever the weather.
  claim every wetness in Wetness.all {
    every square, feature in after.layout.features {
      result.has(square)
        == (squares.has(square)
          and feature != before[square]
          and maps.symbol_of(feature, after.ground(wetness).surfaces[square]) == "xx")
    }
  }

  surfaces = after.ground(:dry).surfaces
  squares
    .filter(square => before[square] != :bed and after.layout.features[square] == :bed)
    .filter(square => surfaces[square] != :flowers)
}

pub fn undone(before: Features, after: Features) -> Text {
  changed = grid.squares_where(square => before[square] != after[square]).size
  if changed == 0 { return "Nothing to undo." }
  "Put back {changed.with_noun("square", "squares")}."
}

pub fn shortage(short: Shortage) -> Text {
  "Refused: you're {short.missing.with_noun(short.item.one, short.item.many)} short."
}

pub fn cut_off(cut: CutOff) -> Text {
  "Refused: there would be no way from {cut.from.title} to {cut.to.title}."
}
