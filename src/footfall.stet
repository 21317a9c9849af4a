// Counts where the public has walked.
import ./grid { Square }
import ./park { Day, Visit }
import ./visitors { Kind }

// How many people crossed each square. Someone who came back the same way counts once.
pub type Footfall = [Int; grid.area]

// No kind means everyone.
pub fn is_of(visit: Visit, kind: Kind?) -> Bool {
  kind is none or kind == visit.outing.visitor.kind
}

spec fn crossings(visits: [Visit], kind: Kind?, square: Square) -> Int {
  visits.count(
    visit => visit.crosses(square) and (kind is not some(only) or visit.outing.visitor.kind == only)
  )
}

pub fn count(days: [Day], kind: Kind?) -> Footfall {
  claim every square in 0..grid.area {
    result[square] == days.sum(day => crossings(day.visits, kind, square))
  }

  var counts: Footfall = [0; grid.area]
  for day in days { add_visits(edit counts, day.visits, kind) }

  counts
}

fn add_visits(edit counts: Footfall, visits: [Visit], kind: Kind?) {
  claim every square in 0..grid.area {
    counts[square] == (old counts)[square] + crossings(visits, kind, square)
  }

  for visit in visits {
    if not is_of(visit, kind) { continue }
    for square, was_crossed in squares_crossed(visit) {
      if was_crossed { counts[square] += 1 }
    }
  }
}

fn squares_crossed(visit: Visit) -> [Bool; grid.area] {
  claim every square in 0..grid.area { result[square] == visit.crosses(square) }

  var crossed = [false; grid.area]
  for leg in visit.legs {
    for square in leg { crossed[square] = true }
  }

  crossed
}
