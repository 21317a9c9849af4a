// What the game tells the keeper.
import ./calendar { Wetness }
import ./game { Game, Turn }
import ./maps
import ./visitors { Kind }

pub const welcome = """
  KEEP OFF THE GRASS

  You are the new park keeper. The garden competition is in five years, and the
  last keeper's paths go everywhere except where people want to go.
  Type help for the orders, or next to watch a month go by.
  """

pub const help = """
  next [N]            let a month go by, or N months
  map                 the park today
  map wet             the park as it would be after rain
  quit                hand in your keys
  """

pub fn date(turn: Turn) -> Text { "{game.month_of(turn).title}, year {game.year_of(turn)}" }

pub fn park_map(state: Game, wetness: Wetness) -> Text {
  maps.ground_map(state.park.layout.features, state.park.ground(wetness))
}

pub fn today(state: Game) -> Text {
  "{park_map(state, state.weather.wetness)}\nThe ground is {state.weather.wetness.name}."
}

// Sums up the month that has just ended.
pub fn last_month(state: Game) -> Text {
  days = state.last_month()
  crowds = Kind.all.map(kind => {
    count = days.sum(day => day.visits.count(visit => visit.outing.visitor.kind == kind))
    "{count} {kind.plural}"
  })

  rain = days.count(day => day.weather.is_raining).with_noun("rainy day", "rainy days")
  "{date(state.turn - 1)}: {rain}, {crowds.join(", ")}."
}
