// Makes the survey that the keeper asked for, and says what it found.
import ./calendar { Wetness }
import ./commands { Selection }
import ./game { Game }
import ./maps
import ./surveys { Survey }
import ./town { Numbered }
import ./verdicts

pub fn report(state: Game, wetness: Wetness, selection: Selection) -> Text {
  if state.is_over() { return verdicts.too_late }
  chosen = selected_errands(state, selection)
  if selection is :numbered(digits) and chosen.is_empty() {
    return "There's no errand {digits}. Type errands for the list."
  }

  now = Survey.of(state.park.layout, state.park.turf, wetness, chosen)
  earlier = Survey.of(state.layout_as_month_began(), state.park.turf, wetness, chosen)
  "Where people would walk on {wetness.name} ground:\n{maps.survey_map(now, earlier)}"
}

fn selected_errands(state: Game, selection: Selection) -> List<Numbered> {
  match selection {
    :all_open => state.open_errands()
    :of_kind(kind) => state.open_errands().filter(row => row.errand.kind == kind)
    :numbered(digits) => state.announced_errands().filter(row => "{row.number}" == digits)
  }
}
