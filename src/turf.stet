// How worn the ground is, and what that makes it like underfoot.
import ./calendar { Month, Wetness }
import ./grid { Square }
import ./plan { Feature, Features }

pub const max_wear = 1000
pub type Wear = Int where 0 <= it <= max_wear

// Wear belongs to the ground, and not to what's on it, so covering a patch up doesn't mend it.
pub type Turf { pub readonly wear: [Wear; grid.area] }

pub fn Turf.new() -> Turf {
  claim every wear in result.wear { wear == 0 }

  Turf { wear: [0; grid.area] }
}

pub type Surface = grass | flattened | thin | bare | mud | paving | flowers | bench | obstacle

table lawn_surface(wear: Wear, wetness: Wetness) -> Surface {
  0..=99    | _       => :grass
  100..=299 | _       => :flattened
  300..=599 | :soaked => :mud
  300..=599 | _       => :thin
  _         | :dry    => :bare
  _         | _       => :mud
}

pub fn surface_of(feature: Feature, wear: Wear, wetness: Wetness) -> Surface {
  // Mud takes both feet and rain.
  claim if result == :mud { wear > 0 and wetness != :dry }

  // Ground that nobody has worn never looks worn, and rain always turns a worn-out patch to mud.
  claim if wear == 0 { result is not :flattened | :thin | :bare }
  claim if feature is :lawn | :bed and wear == max_wear and wetness == :soaked { result == :mud }

  lawn = lawn_surface(wear, wetness)
  match feature {
    :lawn => lawn
    :bed => if lawn is :grass | :flattened { :flowers } else { lawn }
    :paving | :place(_) => :paving
    :bench => :bench
    :hedge | :tree | :pond => :obstacle
  }
}

table wear_from_a_step(feature: Feature, wetness: Wetness) -> Size {
  :lawn | :dry    => 3
  :lawn | :damp   => 4
  :lawn | :soaked => 6
  :bed  | _       => 15
  _     | _       => 0
}

// A square's wear after so many steps on it.
pub spec fn trodden(wear: Int, steps: Int, feature: Feature, wetness: Wetness) -> Int {
  // The claims that use this would share a slip in it, so these say what must hold at any rates.
  claim if steps == 0 and wear <= max_wear { result == wear }
  claim if steps > 0 and feature is :lawn | :bed { result > wear or result == max_wear }

  min(wear + steps * wear_from_a_step(feature, wetness), max_wear)
}

pub spec fn steps_on(route: [Square], square: Square) -> Int { route.count(step => step == square) }

pub fn Turf.tread(edit self, route: [Square], features: Features, wetness: Wetness) {
  claim every square in 0..grid.area {
    @wear[square]
      == trodden((old @wear)[square], steps_on(route, square), features[square], wetness)
  }

  for square in route {
    @wear[square] = min(@wear[square] + wear_from_a_step(features[square], wetness), max_wear)
  }
}

// A square's wear after a day's growth. Nothing grows under a slab or a bench.
pub spec fn mended(wear: Int, feature: Feature, month: Month) -> Int {
  if feature is :paving | :bench { wear } else { max(wear - month.growth, 0) }
}

pub fn Turf.regrow(edit self, features: Features, month: Month) {
  claim every square in 0..grid.area {
    @wear[square] == mended((old @wear)[square], features[square], month)
  }

  for square, feature in features {
    if feature is not :paving | :bench { @wear[square] = max(@wear[square] - month.growth, 0) }
  }
}
