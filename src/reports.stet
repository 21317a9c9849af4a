// What the game tells the keeper.
import ./errands { Errand, Stop }
import ./game { Game, Turn }
import ./grid
import ./judging { Complaint }
import ./park { Day }
import ./replies/judges_report
import ./replies/map_report
import ./replies/timing
import ./town { Development, Numbered }
import ./visitors { Kind }
import ./works { Item }

// All that the keeper is told as one month ends and the next begins. The judges call each June.
pub fn month_end(state: Game, has_map: Bool) -> Text {
  var lines: List<Text> = [last_month(state)]
  if has_map { lines.push("\n{map_report.today(state)}") }
  if state.turn % 12 == 0 { lines.push("\n{judges_report.verdict(state)}") }
  if not state.is_over() { lines.push(news(state)) }
  lines.join("\n")
}

// Sums up the month that has just ended.
fn last_month(state: Game) -> Text {
  days = state.last_month()
  crowds = Kind.all.map(kind => {
    count = days.sum(day => day.visits.count(visit => visit.outing.visitor.kind == kind))
    "{count} {kind.plural}"
  })

  rain = days.count(day => day.weather.is_raining).with_noun("rainy day", "rainy days")
  "{timing.date(state.turn - 1)}: {rain}, {crowds.join(", ")}.\n  {complaints(days)}"
}

fn complaints(days: [Day]) -> Text {
  heard = Complaint.all.filter_map(complaint => {
    count =
      days.sum(day => day.visits.count(visit => judging.complains(day.ground, visit, complaint)))
    if count > 0 { some("{complaint.title} {count}") } else { none }
  })

  if heard.is_empty() { "No complaints." } else { "Complaints: {heard.join(", ")}." }
}

pub fn shed(state: Game) -> Text {
  Item.all.map(item => state.in_shed(item).with_noun(item.one, item.many)).join(", ")
}

// What the keeper hears at the start of a month.
fn news(state: Game) -> Text {
  month = game.month_of(state.turn)
  var lines: List<Text> = ["The council has sent another {works.delivery(month).one}."]
  if month == :july and state.town.opening_in(game.year_of(state.turn)) is some(opened) {
    lines.push("The town has opened {opened.title}. Type errands for details.")
  }

  if month == :april and planned(state) is some(coming) {
    lines.push("In July, the town opens {coming.title}. Type errands for details.")
  }

  lines.join("\n")
}

// What opens next July, if that's before the competition.
fn planned(state: Game) -> Development? {
  year = game.year_of(state.turn)
  if year < game.years { state.town.opening_in(year + 1) } else { none }
}

pub fn errand_list(state: Game) -> Text {
  open = state.open_errands()
  current = "The most people a day, on weekdays/at weekends:\n{errand_table(open)}"
  coming = planned(state) else return current
  added = errand_table(state.announced_errands()[open.size..])
  "{current}\n\nNext July, the town opens {coming.title}:\n{added}"
}

fn errand_table(rows: [Numbered]) -> Text {
  rows.map(row => errand_row(row.number, row.errand)).join("\n")
}

fn errand_row(number: Int, errand: Errand) -> Text {
  label = "{number}."
  stops = errand.stops.map(stop => stop_name(stop)).join(" > ")
  "{label.pad_end(3)}  {errand.weekday}/{errand.weekend} {errand.kind.plural.pad_end(9)}  {stops}"
}

fn stop_name(stop: Stop) -> Text {
  match stop {
    :at(place) => "{place.name} {grid.name_of(place.square())}"
    :seat => "lunch on a bench, or the lawn"
  }
}
