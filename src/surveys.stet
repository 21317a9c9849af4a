// Sends imagined walkers over the park, to see where real ones would go.
import ./calendar { Wetness }
import ./errands { Errand, Outing }
import ./grid { Square }
import ./layout { Layout, open_squares }
import ./park { Park, Visit }
import ./town { Numbered }
import ./turf { Turf }
import ./visitors { Ground, Manners, Visitor }
import ./judging

// A row of the errand list, and the walks of everyone who was sent on it.
pub data Trial { row: Numbered, walks: List<Visit> }

pub fn Trial.crosses(self, square: Square) -> Bool { @walks.any(walk => walk.crosses(square)) }

pub type Survey {
  pub readonly layout: Layout,
  pub readonly ground: Ground,
  pub readonly trials: List<Trial>,
}
  claim every trial in @trials {
    every walk in trial.walks { walk.goes_its_own_way(@ground) }
  }

// No real visitor ever strays by a square from the surveyed walk of one like them, with the same
// stops on the same ground.
pub proof fn Survey.never_misleads(self, real: Park) {
  claim every day in real.diary {
    every visit in day.visits {
      every trial in @trials {
        every walk in trial.walks {
          if day.ground == @ground
              and visit.outing.visitor == walk.outing.visitor
              and visit.outing.stops == walk.outing.stops {
            visit.legs == walk.legs
          }
        }
      }
    }
  }
}

pub fn Survey.of(layout: Layout, turf: Turf, wetness: Wetness, chosen: [Numbered]) -> Survey {
  // The ground is just what a real morning's visitors would find.
  claim result.layout == layout
  claim every real: Park {
    if real.layout == layout and real.turf == turf { result.ground == real.ground(wetness) }
  }

  // No errand is left out, and nor is anyone who was sent on it.
  claim result.trials.size == chosen.size
  claim every i, trial in result.trials {
    trial.row == chosen[i]
      and trial.walks.map(walk => walk.outing) == outings_on(trial.row.errand, layout, wetness)
  }

  ground = park.ground_of(layout, turf, wetness)
  trials = chosen.map(row => trial_of(row, layout, wetness, ground))
  Survey { layout, ground, trials }
}

fn trial_of(row: Numbered, layout: Layout, wetness: Wetness, ground: Ground) -> Trial {
  proved require ground.open == open_squares(layout.features)
  claim every walk in result.walks { walk.goes_its_own_way(ground) }

  walks = park.visits_of(outings_on(row.errand, layout, wetness), layout, ground)
  Trial { row, walks }
}

// Nobody eats out on wet ground, and picnics on the lawn are left out.
fn outings_on(errand: Errand, layout: Layout, wetness: Wetness) -> List<Outing> {
  claim every outing in result { outing.visitor.kind == errand.kind }
  claim if not errand.stops.has(:seat) {
    result.map(outing => outing.visitor.manners) == Manners.all[..]
  }

  if not errand.is_lunch() { return one_of_each(errand, none) }
  if wetness != :dry { return [] }
  layout.reachable(:bench).flat_map(bench => one_of_each(errand, bench))
}

fn one_of_each(errand: Errand, seat: Square?) -> List<Outing> {
  stops = errand.stops.map(stop => match stop {
    :at(place) => place.square()
    :seat => seat else panic("a lunch is given a bench")
  })

  Manners.all.map(manners => Outing {
    visitor: Visitor { kind: errand.kind, manners },
    stops,
    seat,
  })
}

pub spec fn Survey.has_feet_on(self, square: Square) -> Bool {
  any trial in @trials {
    any walk in trial.walks {
      any leg in walk.legs { leg.has(square) }
    }
  }
}

pub fn Survey.crosses(self, square: Square) -> Bool { @trials.any(trial => trial.crosses(square)) }

// The most people who come for lunch on any one day.
pub fn Survey.most_lunches(self) -> Int {
  lunches = @trials.map(trial => trial.row.errand).filter(errand => errand.is_lunch())
  max(lunches.sum(lunch => Int(lunch.weekday)), lunches.sum(lunch => Int(lunch.weekend)))
}

pub fn Survey.trodden_beds(self) -> List<Square> {
  grid.squares_where(bed => @ground.surfaces[bed] == :flowers and @crosses(bed))
}

// This has its own idea of neighbors on purpose. If it called Visit.passes or grid.are_neighbors,
// as the code does, a slip there would change the claims too.
spec fn steps_beside(walk: Visit, bed: Square) -> Bool {
  any leg in walk.legs {
    any step in leg {
      across = (grid.column_of(step) - grid.column_of(bed)).abs()
      down = (grid.row_of(step) - grid.row_of(bed)).abs()
      max(across, down) == 1
    }
  }
}

// The rule shares an errand's people among 4 walkers. Like the test for a lunch, that's written out
// here and not taken from the code, so that a slip in the code breaks the proof.
spec fn Trial.people_beside(self, bed: Square) -> Int {
  if @row.errand.stops.has(:seat) { return 0 }
  @row.errand.weekday * @walks.count(walk => steps_beside(walk, bed)) / 4
}

pub fn Survey.unadmired_beds(self) -> List<Square> {
  // The 3 is written out on purpose, so that a slip in admirers_needed breaks the proof.
  claim every bed, surface in @ground.surfaces {
    result.has(bed) == (surface == :flowers and @trials.sum(trial => trial.people_beside(bed)) < 3)
  }

  grid.squares_where(
    bed => @ground.surfaces[bed] == :flowers and @passers_by(bed) < judging.admirers_needed
  )
}

// Each walker stands for an equal share of their errand's weekday people. Lunches are left out,
// since a bench seats just one person a day, and only when it's dry.
fn Survey.passers_by(self, bed: Square) -> Int {
  claim result == @trials.sum(trial => trial.people_beside(bed))

  var count = 0
  for trial in @trials {
    if trial.row.errand.is_lunch() { continue }
    walkers = trial.walks.count(walk => walk.passes(bed))
    count += trial.row.errand.weekday * walkers / Manners.all.size
  }

  count
}
