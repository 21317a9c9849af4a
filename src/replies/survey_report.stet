// Answers `survey`: makes the one that the keeper asked for, and says what it found.
import ../calendar { Wetness }
import ../commands { Selection }
import ../game { Game }
import ../grid { names_of }
import ../judging { Complaint }
import ../maps
import ../surveys { Survey, Trial }
import ../town { Numbered }
import ../visitors { Ground }
import ./timing

pub fn report(state: Game, wetness: Wetness, selection: Selection) -> Text {
  if state.is_over() { return timing.too_late }
  chosen = selected_errands(state, selection)
  if selection is :numbered(digits) and chosen.is_empty() {
    return "There's no errand {digits}. Type errands for the list."
  }

  now = Survey.of(state.park.layout, state.park.turf, wetness, chosen)
  earlier = Survey.of(state.layout_as_month_began, state.park.turf, wetness, chosen)
  title = "Where people would walk on {wetness.name} ground:"
  var parts: List<Text> = [title, maps.survey_map(now, earlier), complaints(now)]
  if wetness == :dry and selection == :all_open { parts.push(benches_and_beds(now)) }
  parts.join("\n")
}

fn selected_errands(state: Game, selection: Selection) -> List<Numbered> {
  match selection {
    :all_open => state.open_errands()
    :of_kind(kind) => state.open_errands().filter(row => row.errand.kind == kind)
    :numbered(digits) =>
      (state.open_errands() + state.planned_errands()).filter(row => "{row.number}" == digits)
  }
}

fn complaints(survey: Survey) -> Text {
  if survey.trials.all(trial => trial.walks.is_empty()) { return "No walks to survey." }
  lines = survey.trials.filter_map(trial => errand_line(survey.ground, trial))
  if lines.is_empty() { "No muddy shoes or long ways round." } else { lines.join("\n") }
}

fn errand_line(ground: Ground, trial: Trial) -> Text? {
  var parts = List<Text>()
  if tally(ground, trial, :mud) is some(muddy_shoes) {
    mud = grid.squares_where(square => ground.surfaces[square] == :mud and trial.crosses(square))
    parts.push("{muddy_shoes} ({names_of(mud)})")
  }

  if tally(ground, trial, :detour) is some(detours) { parts.push(detours) }
  if parts.is_empty() { none } else { "Errand {trial.row.number}: {parts.join(", ")}." }
}

fn tally(ground: Ground, trial: Trial, complaint: Complaint) -> Text? {
  count = trial.walks.count(walk => judging.complains(ground, walk, complaint))
  if count == 0 { none } else { "{complaint.title} {count} of {trial.walks.size}" }
}

fn benches_and_beds(survey: Survey) -> Text {
  benches = survey.layout.reachable(:bench).size
  var text = "Benches in reach: {benches}, for up to {survey.most_lunches()} lunches a day."
  trodden = survey.trodden_beds()
  if not trodden.is_empty() {
    text.add("\nBeds that would be trodden: {names_of(trodden)}.")
  }

  unadmired = survey.unadmired_beds()
  if not unadmired.is_empty() {
    text.add("\nBeds that too few would pass: {names_of(unadmired)}.")
  }

  text
}
