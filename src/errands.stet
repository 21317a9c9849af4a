// Who sets out on a given day, and where they mean to go.
import random { Rng }
import ./calendar { Weather }
import ./grid { Square }
import ./layout { Layout, open_squares }
import ./plan { Place }
import ./routes
import ./visitors { Kind, Manners, Visitor }

// `seat` is a free bench, or failing that a spot on the lawn.
pub type Stop = at(Place) | seat

// `weekday` and `weekend` are the most people who run the errand on such a day.
pub data Errand { kind: Kind, stops: List<Stop>, weekday: Size, weekend: Size } where stops.size > 0

pub fn errand(kind: Kind, places: [Place], weekday: Size, weekend: Size) -> Errand {
  require places.size > 0

  Errand { kind, stops: places.map(place => Stop.at(place)), weekday, weekend }
}

pub fn lunch(gate: Place, weekday: Size, weekend: Size) -> Errand {
  Errand { kind: :commuter, stops: [:at(gate), :seat, :at(gate)], weekday, weekend }
}

pub fn Errand.is_lunch(self) -> Bool { @stops.has(:seat) }

pub const everyday: List<Errand> = [
  errand(:commuter, [:terrace, :station], weekday: 7, weekend: 1),
  errand(:commuter, [:market, :station], weekday: 5, weekend: 2),
  errand(:commuter, [:chapel, :canal], weekday: 2, weekend: 1),
  errand(:commuter, [:terrace, :market], weekday: 2, weekend: 3),
  lunch(:market, weekday: 2, weekend: 2),
  lunch(:station, weekday: 2, weekend: 1),
  errand(:jogger, [:canal, :bandstand, :terrace, :kiosk, :canal], weekday: 2, weekend: 4),
  errand(:child, [:school, :playground, :market], weekday: 4, weekend: 0),
  errand(:child, [:school, :kiosk, :chapel], weekday: 2, weekend: 0),
  errand(:child, [:terrace, :playground, :kiosk, :terrace], weekday: 0, weekend: 4),
]

// One visitor's errand, with its stops settled. `seat` is where they sit, if they do.
pub data Outing { visitor: Visitor, stops: List<Square>, seat: Square? }

pub spec fn Outing.can_be_run(self, layout: Layout) -> Bool {
  @stops.size > 0 and every stop in @stops { layout.is_within_reach(stop) }
}

// At worst, a visitor can get from each stop to the next by way of the fountain.
pub proof fn Outing.has_a_way(self, layout: Layout) {
  require @can_be_run(layout)
  claim visitors.can_walk(open_squares(layout.features), @stops)

  open = open_squares(layout.features)
  prove every i in 1..@stops.size { routes.can_reach(open, @stops[i - 1], @stops[i]) } by {
    routes.can_go_by(open, @stops[i - 1], Place.fountain.square(), @stops[i])
  }
}

// The chance in 100 that someone who might run this errand does.
fn turnout(errand: Errand, weather: Weather) -> Int {
  if errand.is_lunch() {
    return if weather.wetness == :dry { 80 } else { 0 }
  }

  match errand.kind {
    :commuter => 90
    :jogger | :child => if weather.is_raining { 45 } else { 85 }
  }
}

data Seating { free_benches: List<Square>, lawn: List<Square> }

spec fn Seating.offers(self, square: Square) -> Bool {
  @free_benches.has(square) or @lawn.has(square)
}

// A bench seats one person a day. With no bench or lawn to be had, there's the fountain's rim.
fn Seating.take_seat(edit self, edit rng: Rng) -> Square {
  claim (old self).offers(result) or result == Place.fountain.square()
  claim every square in 0..grid.area {
    if @offers(square) { (old self).offers(square) }
  }

  if not @free_benches.is_empty() { return @free_benches.remove(rng.below(@free_benches.size)) }
  rng.choice(@lawn) else Place.fountain.square()
}

fn set_out(errand: Errand, edit seating: Seating, edit rng: Rng) -> Outing {
  claim result.stops.size == errand.stops.size
  claim every stop in result.stops {
    (old seating).offers(stop) or any place in Place.all { stop == place.square() }
  }

  claim every square in 0..grid.area {
    if seating.offers(square) { (old seating).offers(square) }
  }

  visitor = Visitor { kind: errand.kind, manners: Manners.all[rng.below(Manners.all.size)] }
  var outing = Outing { visitor, stops: [], seat: none }
  for stop in errand.stops {
    match stop {
      :at(place) => outing.stops.push(place.square())
      :seat => {
        seat = seating.take_seat(edit rng)
        outing.seat = seat
        outing.stops.push(seat)
      }
    }
  }

  outing
}

// Each visitor has a generator of their own, so that the choice of seats can't change who comes.
pub fn outings_of_day(
  errands: [Errand],
  layout: Layout,
  weather: Weather,
  is_weekend: Bool,
  edit rng: Rng,
) -> List<Outing> {
  // Nobody sets out for a seat, or anywhere else, that they can't get to.
  claim every outing in result { outing.can_be_run(layout) }

  var seating = Seating { free_benches: layout.reachable(:bench), lawn: layout.reachable(:lawn) }
  var outings = List<Outing>()
  for each_errand in errands {
    invariant every square in 0..grid.area {
      if seating.offers(square) { layout.is_within_reach(square) }
    }

    invariant every outing in outings { outing.can_be_run(layout) }

    for _ in 0..if is_weekend { each_errand.weekend } else { each_errand.weekday } {
      if rng.below(100) >= turnout(each_errand, weather) { continue }
      var own_rng = random.new(rng.next())
      outings.push(set_out(each_errand, edit seating, edit own_rng))
    }
  }

  outings
}
