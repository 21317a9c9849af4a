// Answers `map` and `paths`: picks the ground and the days to draw, and says what they are.
import ../calendar { Wetness }
import ../commands { Period }
import ../footfall
import ../game { Game }
import ../maps
import ../visitors { Kind }
import ./timing

pub fn park_map(state: Game, wetness: Wetness) -> Text {
  maps.ground_map(state.park.layout.features, state.park.ground(wetness))
}

pub fn today(state: Game) -> Text {
  "{park_map(state, state.weather.wetness)}\nThe ground is {state.weather.wetness.name}."
}

pub fn paths(state: Game, kind: Kind?, period: Period) -> Text {
  if state.turn == 0 { return timing.nobody_yet }
  (days, when) = match period {
    :last_month => (state.last_month(), "in {timing.date(state.turn - 1)}")
    :all_time => (state.park.diary[..], "since you came")
  }

  ground = state.park.ground(state.weather.wetness)
  counts = footfall.count(days, kind)
  map = maps.footfall_map(state.park.layout.features, ground, counts, days.size)
  "Where {kind?.plural else "people"} walked {when}:\n{map}"
}
