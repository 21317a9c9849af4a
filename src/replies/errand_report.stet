// Answers `errands`: lists who is going where, now and from next July.
import ../errands { Errand, Stop }
import ../game { Game }
import ../grid
import ../town { Numbered }

pub fn errand_list(state: Game) -> Text {
  current = "The most people a day, on weekdays/at weekends:\n{errand_table(state.open_errands())}"
  coming = state.planned() else return current
  "{current}\n\nNext July, the town opens {coming.title}:\n{errand_table(state.planned_errands())}"
}

fn errand_table(rows: [Numbered]) -> Text {
  rows.map(row => errand_row(row.number, row.errand)).join("\n")
}

fn errand_row(number: Int, errand: Errand) -> Text {
  label = "{number}."
  stops = errand.stops.map(stop => stop_name(stop)).join(" > ")
  "{label.pad_end(3)}  {errand.weekday}/{errand.weekend} {errand.kind.plural.pad_end(9)}  {stops}"
}

fn stop_name(stop: Stop) -> Text {
  match stop {
    :at(place) => "{place.name} {grid.name_of(place.square())}"
    :seat => "lunch on a bench, or the lawn"
  }
}
