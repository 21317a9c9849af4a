// Answers `follow`: finds one of last month's visitors, and tells of their walk.
import ../commands { Count }
import ../footfall
import ../game { Game }
import ../grid { Square }
import ../maps
import ../park { Day, Visit }
import ../turf { Surface }
import ../visitors { Kind }
import ./timing

// Shows the route of last month's visitor of this kind and number.
pub fn follow(state: Game, kind: Kind, number: Count) -> Text {
  if state.turn == 0 { return timing.nobody_yet }
  var seen = 0
  for index, day in state.last_month() {
    for visit in day.visits {
      if not footfall.is_of(visit, kind) { continue }
      seen += 1
      if seen == number {
        return journey("{index + 1} {timing.date(state.turn - 1)}", day, visit)
      }
    }
  }

  "Only {seen.with_noun(kind.name, kind.plural)} came last month."
}

fn journey(when: Str, day: Day, visit: Visit) -> Text {
  visitor = visit.outing.visitor
  stops = visit.outing.stops.map(square => stop_title(day, square)).join(" > ")
  efforts = walked_surfaces.map(surface => "{surface.name} {visitor.effort(surface)}").join(", ")
  [
    "{when}: a {visitor.manners.name} {visitor.kind.name} (@) on {day.weather.wetness.name} ground.",
    stops,
    maps.route_map(day, visit),
    "Effort: {efforts}.",
  ].join("\n")
}

const walked_surfaces: List<Surface> = [:paving, :bare, :thin, :flattened, :grass, :mud, :flowers]

fn stop_title(day: Day, square: Square) -> Text {
  match day.layout.features[square] {
    :place(place) => place.title
    :bench => "the bench at {grid.name_of(square)}"
    else => "the lawn at {grid.name_of(square)}"
  }
}
