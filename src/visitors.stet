// Who comes to the park, what they like underfoot, and the way that they choose.
import ./calendar { Wetness }
import ./grid { Square }
import ./routes { Effort, Efforts, Open }
import ./turf { Surface, Wear }

pub table Kind | plural: Str {
  commuter     | "commuters"
  jogger       | "joggers"
  child        | "children"
}

// `guilt` is how much someone minds the sign that says to keep off the grass.
pub table Manners | guilt: Size {
  careless        | 0
  hurried         | 1
  polite          | 2
  scrupulous      | 4
}

pub data Visitor { kind: Kind, manners: Manners }

// Joggers find earth kinder than paving, and children go out of their way for mud.
table base_effort(kind: Kind, surface: Surface) -> Effort {
  _         | :obstacle  => 1000
  _         | :bench     => 200
  :commuter | :paving    => 20
  :commuter | :bare      => 23
  :commuter | :thin      => 25
  :commuter | :flattened => 28
  :commuter | :grass     => 31
  :commuter | :mud       => 80
  :commuter | :flowers   => 150
  :jogger   | :paving    => 21
  :jogger   | :bare      => 20
  :jogger   | :thin      => 22
  :jogger   | :flattened => 25
  :jogger   | :grass     => 28
  :jogger   | :mud       => 60
  :jogger   | :flowers   => 120
  :child    | :paving    => 20
  :child    | :bare      => 21
  :child    | :thin      => 22
  :child    | :flattened => 24
  :child    | :grass     => 26
  :child    | :mud       => 17
  :child    | :flowers   => 34
}

// The more that others have plainly walked somewhere, the less it feels like trespassing.
table trespass(surface: Surface) -> Size {
  :flowers                       => 20
  :grass                         => 5
  :flattened or :mud             => 3
  :thin                          => 2
  :bare                          => 1
  :paving or :bench or :obstacle => 0
}

pub fn Visitor.effort(self, surface: Surface) -> Effort {
  base_effort(@kind, surface) + @manners.guilt * trespass(surface)
}

// Every worn patch invites more people to follow.
claim every visitor: Visitor {
  visitor.effort(:bare)
    < visitor.effort(:thin)
    < visitor.effort(:flattened)
    < visitor.effort(:grass)
}

// The same of the lawn itself: short of mud, more wear never makes it harder to walk.
pub proof fn wear_never_puts_people_off(
  visitor: Visitor,
  less: Wear,
  more: Wear,
  wetness: Wetness,
) {
  require less <= more, turf.surface_of(:lawn, more, wetness) != :mud
  claim visitor.effort(turf.surface_of(:lawn, more, wetness))
    <= visitor.effort(turf.surface_of(:lawn, less, wetness))
}

// Grown-ups would rather take a step on fresh grass than one in mud.
claim every visitor: Visitor {
  if visitor.kind != :child { visitor.effort(:mud) > visitor.effort(:grass) }
}

// The park as everyone finds it on one day.
pub data Ground { open: Open, surfaces: [Surface; grid.area] }

pub fn Visitor.efforts(self, ground: Ground) -> Efforts {
  claim every square in 0..grid.area { result[square] == @effort(ground.surfaces[square]) }

  var efforts = routes.level
  for square, surface in ground.surfaces { efforts[square] = @effort(surface) }
  efforts
}

// The squares walked from one stop of an errand to the next, including both.
pub type Leg = List<Square>

pub spec fn Visitor.takes_easiest(self, ground: Ground, stops: [Square], legs: [Leg]) -> Bool {
  legs.size == stops.size - 1 and every i, leg in legs {
    routes.is_easiest(ground.open, @efforts(ground), leg, stops[i], stops[i + 1])
  }
}

// There's somewhere to start, and a way from each stop to the next.
pub spec fn can_walk(open: Open, stops: [Square]) -> Bool {
  stops.size > 0 and every i in 1..stops.size { routes.can_reach(open, stops[i - 1], stops[i]) }
}

pub fn Visitor.walk(self, ground: Ground, stops: [Square]) -> List<Leg> {
  proved require can_walk(ground.open, stops)
  claim never panics
  claim terminates
  claim @takes_easiest(ground, stops, result)

  efforts = @efforts(ground)
  var legs = List<Leg>()
  for i in 1..stops.size {
    leg = routes.easiest_route(ground.open, efforts, stops[i - 1], stops[i])
      else panic("an errand only leads to squares that can be reached")
    legs.push(leg)
  }

  legs
}
