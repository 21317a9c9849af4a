// A layout of the park that the public can get around. There's no way to make any other kind.
import ./grid { Square }
import ./plan { Feature, Features, Place }
import ./routes { Open }

pub type Layout { pub readonly features: Features }
  claim is_connected(@features)

// Every gate and landmark can be reached from every other.
pub spec fn is_connected(features: Features) -> Bool {
  every from in Place.all {
    every to in Place.all {
      routes.can_reach(open_squares(features), from.square(), to.square())
    }
  }
}

// People will climb over a bench or trample a flower bed if they have to.
pub table is_open(feature: Feature) -> Bool {
  :lawn or :paving or :bench or :bed or :place(_) => true
  :hedge or :tree or :pond                        => false
}

pub fn open_squares(features: Features) -> Open {
  claim every square in 0..grid.area { result[square] == is_open(features[square]) }

  var open: Open = [false; grid.area]
  for square, feature in features { open[square] = is_open(feature) }
  open
}

// What a way through the park is made of, in terms that share nothing with the search. Nobody
// jumps, leaves by one side to come in at the other, or touches an obstacle, even at its corner.
pub proof fn steps_are_fair(features: Features, from: Square, to: Square) {
  spec across = from % grid.width - to % grid.width
  spec down = from / grid.width - to / grid.width
  claim routes.can_step(open_squares(features), from, to)
    == (from != to
      and -1 <= across <= 1
      and -1 <= down <= 1
      and every square in [from, to, from - across, to + across] {
        features[square] is not :hedge | :tree | :pond
      })
}

pub data CutOff { from: Place, to: Place }

pub fn Layout.of(features: Features) -> Layout {
  claim succeeds == is_connected(features)
  claim if succeeds { result.features == features }

  open = open_squares(features)
  for from in Place.all {
    for to in Place.all {
      if routes.easiest_route(open, routes.level, from.square(), to.square()) is none {
        fail CutOff { from, to }
      }
    }
  }

  Layout { features }
}

pub fn Layout.original() -> Layout {
  Layout.of(plan.original) catch _ { panic("the park as it's drawn is connected") }
}

// Whether the public can get to a square. Any place would do for the fountain, since they're all
// connected.
pub spec fn Layout.is_within_reach(self, square: Square) -> Bool {
  routes.can_reach(open_squares(@features), square, Place.fountain.square())
}

// The squares with this feature that the public can get to, in reading order.
pub fn Layout.reachable(self, feature: Feature) -> List<Square> {
  claim every square in 0..grid.area {
    result.has(square) == (@features[square] == feature and @is_within_reach(square))
  }

  claim every i in 1..result.size { result[i - 1] < result[i] }

  is_reached = routes.squares_reaching(open_squares(@features), Place.fountain.square())
  var found = List<Square>()
  for square in 0..grid.area {
    if is_reached[square] and @features[square] == feature { found.push(square) }
  }

  found
}
