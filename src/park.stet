// The park from day to day. This is the only code that changes its turf.
import ./calendar { Month, Weather, Wetness }
import ./errands { Outing }
import ./grid { Square }
import ./layout { Layout }
import ./turf { Surface, Turf }
import ./visitors { Ground, Leg }

pub data Visit { outing: Outing, legs: List<Leg> }

pub fn Visit.crosses(self, square: Square) -> Bool { @legs.any(leg => leg.has(square)) }

pub fn Visit.passes(self, square: Square) -> Bool {
  @legs.any(leg => leg.any(step => grid.are_neighbors(step, square)))
}

// Of all the easiest routes, these are the very ones that such a visitor picks on this ground.
pub spec fn Visit.goes_its_own_way(self, ground: Ground) -> Bool {
  visitors.can_walk(ground.open, @outing.stops)
    and @legs == @outing.visitor.walk(ground, @outing.stops)
}

// `layout` and `ground` are the park as it was that morning.
pub data Day { weather: Weather, layout: Layout, ground: Ground, visits: List<Visit> }

pub spec fn Day.saw_feet_on(self, square: Square) -> Bool {
  any visit in @visits {
    any leg in visit.legs { leg.has(square) }
  }
}

// A stop partway through an errand counts twice, since it ends one leg and begins the next.
pub spec fn Day.steps_on(self, square: Square) -> Int {
  claim result >= 0 and (result > 0) == @saw_feet_on(square)

  @visits.sum(visit => visit.legs.sum(leg => turf.steps_on(leg, square)))
}

pub spec fn Day.has_only_easiest_routes(self) -> Bool {
  every visit in @visits {
    visit.outing.visitor.takes_easiest(@ground, visit.outing.stops, visit.legs)
  }
}

pub spec fn Day.has_no_step_into_an_obstacle(self) -> Bool {
  every visit in @visits {
    every leg in visit.legs {
      every i in 1..leg.size { @layout.features[leg[i]] is not :hedge | :tree | :pond }
    }
  }
}

pub type Park { pub layout: Layout, pub readonly turf: Turf, pub readonly diary: List<Day> }
  // Wear appears only where someone actually walked.
  claim every square in 0..grid.area {
    if @turf.wear[square] > 0 {
      any day in @diary { day.saw_feet_on(square) }
    }
  }
  // Each visitor took the easiest route by their own preferences, given the ground that day.
  claim every day in @diary { day.has_only_easiest_routes() }
  // Nothing but the visitor, their stops and the ground ever decided between equally easy routes.
  claim every day in @diary {
    every visit in day.visits { visit.goes_its_own_way(day.ground) }
  }
  // Nobody ever stepped into a hedge, a tree or the pond.
  claim every day in @diary { day.has_no_step_into_an_obstacle() }

pub fn Park.new() -> Park { Park { layout: Layout.original(), turf: Turf(), diary: [] } }

pub fn Park.ground(self, wetness: Wetness) -> Ground {
  claim every square in 0..grid.area {
    result.open[square] == layout.is_open(@layout.features[square])
      and result.surfaces[square]
        == turf.surface_of(@layout.features[square], @turf.wear[square], wetness)
  }

  ground_of(@layout, @turf, wetness)
}

pub fn ground_of(laid_out: Layout, worn: Turf, wetness: Wetness) -> Ground {
  var surfaces: [Surface; grid.area] = [:grass; grid.area]
  for square, feature in laid_out.features {
    surfaces[square] = turf.surface_of(feature, worn.wear[square], wetness)
  }

  Ground { open: layout.open_squares(laid_out.features), surfaces }
}

// Real and imagined visitors both find their way here, so that they break ties alike.
pub fn visits_of(outings: [Outing], laid_out: Layout, ground: Ground) -> List<Visit> {
  proved require every outing in outings { outing.can_be_run(laid_out) }
  proved require ground.open == layout.open_squares(laid_out.features)
  claim result.map(visit => visit.outing) == outings
  claim every visit in result { visit.goes_its_own_way(ground) }

  prove every outing in outings { visitors.can_walk(ground.open, outing.stops) } by {
    outing.has_a_way(laid_out)
  }

  outings.map(outing => Visit { outing, legs: outing.visitor.walk(ground, outing.stops) })
}

// Everyone finds the ground as it was in the morning, so the order that they come in doesn't
// matter.
pub fn Park.pass_day(edit self, month: Month, weather: Weather, outings: [Outing]) {
  proved require every outing in outings { outing.can_be_run(@layout) }
  claim never panics
  claim @layout == old @layout
  claim @diary.size == old @diary.size + 1 and (old @diary).is_prefix_of(@diary)
  claim @diary.last() is some(today)
    and today.weather == weather
    and today.layout == @layout
    and today.ground == (old self).ground(weather.wetness)
    and today.visits.map(visit => visit.outing) == outings
    and every square in 0..grid.area {
      if @turf.wear[square] > (old @turf).wear[square] { today.saw_feet_on(square) }
    }

  // The grass grows, and then every step of every errand wears it.
  claim @diary.last() is some(today) and every square, feature in @layout.features {
    @turf.wear[square] == turf.trodden(
      turf.mended((old @turf).wear[square], feature, month),
      today.steps_on(square),
      feature,
      weather.wetness,
    )
  }

  // Whatever the rates are, nobody crosses the lawn or a bed without leaving a mark.
  claim @diary.last() is some(today) and every square, feature in @layout.features {
    if feature is :lawn | :bed and today.saw_feet_on(square) {
      @turf.wear[square] > turf.mended((old @turf).wear[square], feature, month)
        or @turf.wear[square] == turf.max_wear
    }
  }

  ground = @ground(weather.wetness)
  visits = visits_of(outings, @layout, ground)
  today = Day { weather, layout: @layout, ground, visits }
  @turf.regrow(@layout.features, month)
  tread_routes(edit @turf, today)
  @diary.push(today)
}

fn tread_routes(edit worn: Turf, day: Day) {
  claim every square, feature in day.layout.features {
    worn.wear[square]
      == turf.trodden((old worn).wear[square], day.steps_on(square), feature, day.weather.wetness)
  }

  for visit in day.visits {
    for leg in visit.legs { worn.tread(leg, day.layout.features, day.weather.wetness) }
  }
}
