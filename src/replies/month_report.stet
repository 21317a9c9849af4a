// Answers `next`: sums up each month that passes, and gives the news of the one that begins.
import ../game { Game }
import ../judging { Complaint }
import ../park { Day }
import ../visitors { Kind }
import ../works
import ./judges_report
import ./map_report
import ./timing

// All that the keeper is told as one month ends and the next begins. The judges call each June.
pub fn month_end(state: Game, has_map: Bool) -> Text {
  var lines: List<Text> = [summary(state)]
  if has_map { lines.push("\n{map_report.today(state)}") }
  if state.turn % 12 == 0 { lines.push("\n{judges_report.verdict(state)}") }
  if not state.is_over() { lines.push(news(state)) }
  lines.join("\n")
}

// Sums up the month that has just ended.
fn summary(state: Game) -> Text {
  days = state.last_month()
  crowds = Kind.all.map(kind => {
    count = days.sum(day => day.visits.count(visit => visit.outing.visitor.kind == kind))
    "{count} {kind.plural}"
  })

  rain = days.count(day => day.weather.is_raining).with_noun("rainy day", "rainy days")
  "{timing.date(state.turn - 1)}: {rain}, {crowds.join(", ")}.\n  {complaints(days)}"
}

fn complaints(days: [Day]) -> Text {
  heard = Complaint.all.filter_map(complaint => {
    count =
      days.sum(day => day.visits.count(visit => judging.complains(day.ground, visit, complaint)))
    if count > 0 { some("{complaint.title} {count}") } else { none }
  })

  if heard.is_empty() { "No complaints." } else { "Complaints: {heard.join(", ")}." }
}

// What the keeper hears at the start of a month.
fn news(state: Game) -> Text {
  month = game.month_of(state.turn)
  var lines: List<Text> = ["The council has sent another {works.delivery(month).one}."]
  if month == :july and state.town.opening_in(game.year_of(state.turn)) is some(opened) {
    lines.push("The town has opened {opened.title}. Type errands for details.")
  }

  if month == :april and state.planned() is some(coming) {
    lines.push("In July, the town opens {coming.title}. Type errands for details.")
  }

  lines.join("\n")
}
