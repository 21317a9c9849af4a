// Finds the easiest route between two squares.
import ./grid { Square, column_of, row_of }

part proofs/routes

// Which squares can be walked on at all.
pub type Open = [Bool; grid.area]

const max_effort = 1000

// How much one visitor minds crossing each square.
pub type Effort = Int where 1 <= it <= max_effort
pub type Efforts = [Effort; grid.area]

// A step goes to one of the eight neighbors. A diagonal one needs the squares on both sides of it
// to be open too, so nobody squeezes between two hedges that meet at a corner.
pub fn can_step(open: Open, from: Square, to: Square) -> Bool {
  grid.are_neighbors(from, to)
    and open[from]
    and open[to]
    and open[row_of(from) * grid.width + column_of(to)]
    and open[row_of(to) * grid.width + column_of(from)]
}

// 7 to 5 is close to a square's diagonal over its side.
pub const side_length = 5
pub const diagonal_length = 7

pub fn step_length(from: Square, to: Square) -> Int {
  if column_of(from) == column_of(to) or row_of(from) == row_of(to) {
    side_length
  } else {
    diagonal_length
  }
}

// Half of a step is on each of its two squares.
fn step_effort(efforts: Efforts, from: Square, to: Square) -> Int {
  step_length(from, to) * (efforts[from] + efforts[to])
}

pub spec fn is_route(open: Open, route: [Square], from: Square, to: Square) -> Bool {
  route.size > 0
    and route[0] == from
    and route[route.size - 1] == to
    and every i in 1..route.size { can_step(open, route[i - 1], route[i]) }
}

// What "easiest" is measured by. It doesn't call step_effort, or a slip there would go unnoticed.
pub spec fn effort_of(efforts: Efforts, route: [Square]) -> Int {
  if route.size < 2 { return 0 }
  last = route.size - 1
  (from, to) = (route[last - 1], route[last])
  is_diagonal = from % grid.width != to % grid.width and from / grid.width != to / grid.width
  length = if is_diagonal { 7 } else { 5 }
  effort_of(efforts, route[..last]) + length * (efforts[from] + efforts[to])
}

pub spec fn is_easiest(
  open: Open,
  efforts: Efforts,
  route: [Square],
  from: Square,
  to: Square,
) -> Bool {
  is_route(open, route, from, to) and every other: List<Square> {
    if is_route(open, other, from, to) { effort_of(efforts, route) <= effort_of(efforts, other) }
  }
}

// A List's size has a limit and a Way's has none, so any two ways can be joined.
pub spec data Way { squares: List<Square> }

pub spec fn can_reach(open: Open, from: Square, to: Square) -> Bool {
  any way: Way { is_route(open, way.squares, from, to) }
}

// Anyone can go back the way that they came.
pub proof fn can_return(open: Open, from: Square, to: Square) {
  require can_reach(open, from, to)
  claim can_reach(open, to, from)

  prove every way: Way {
    if is_route(open, way.squares, from, to) { can_reach(open, to, from) }
  } by {
    reaches_by(open, Way { squares: way.squares.reversed() }, to, from)
  }
}

// Two squares with a way to the same place have a way to each other.
pub proof fn can_go_by(open: Open, from: Square, via: Square, to: Square) {
  require can_reach(open, from, via), can_reach(open, to, via)
  claim can_reach(open, from, to)

  can_return(open, to, via)
  prove every there: Way {
    if is_route(open, there.squares, from, via) { can_reach(open, from, to) }
  } by {
    can_carry_on(open, there.squares, from, via, to)
  }
}

pub fn easiest_route(open: Open, efforts: Efforts, from: Square, to: Square) -> List<Square>? {
  claim if result is some(route) { is_easiest(open, efforts, route, from, to) }
  claim (result is not none) == can_reach(open, from, to)
  claim never panics
  claim terminates

  signposts = signposts_to(open, efforts, to)
  prove every other: List<Square> {
    if is_route(open, other, from, to) {
      signposts[from] is some(first) and first.effort_left <= effort_of(efforts, other)
    }
  } by {
    no_route_is_easier(open, efforts, signposts, other)
  }

  start = try signposts[from]
  var route: List<Square> = [from], here = from
  while here != to {
    invariant is_route(open, route, from, here)
    invariant signposts[here] is some(post)
      and effort_of(efforts, route) + post.effort_left <= start.effort_left
      and route.size + post.effort_left <= start.effort_left + 1
    decreases effort_from(signposts[here])

    signpost = signposts[here] else panic("a signpost only points to another")
    here = signpost.next
    route.push(here)
  }

  route
}

// Efforts that are the same on every square, for a search that only asks whether there's a way.
// Visitor.efforts also starts from these, and then overwrites them all.
pub const level: Efforts = [1; grid.area]

// For each square, whether there's any way from it to the goal.
pub fn squares_reaching(open: Open, goal: Square) -> [Bool; grid.area] {
  claim every square in 0..grid.area { result[square] == can_reach(open, square, goal) }

  signposts = signposts_to(open, level, goal)
  prove every square in 0..grid.area {
    (signposts[square] is not none) == can_reach(open, square, goal)
  } by {
    signposts_mark_the_ways(open, level, signposts, square, goal)
  }

  var reaching = [false; grid.area]
  for square, signpost in signposts { reaching[square] = signpost is not none }
  reaching
}

// Which way to go from a square, and how hard the rest of the way is.
data Signpost { next: Square, effort_left: Int }
type Signposts = [Signpost?; grid.area]
data Lead { square: Square, effort_left: Int }

fn is_nearer(a: Lead, b: Lead) -> Bool { a.effort_left < b.effort_left }

const neighbor_offsets = [
  -1,
  1,
  -grid.width,
  grid.width,
  -grid.width - 1,
  -grid.width + 1,
  grid.width - 1,
  grid.width + 1,
]

// Dijkstra's search, outward from the goal. A square that can't reach the goal gets no signpost.
fn signposts_to(open: Open, efforts: Efforts, goal: Square) -> Signposts {
  claim lead_to(open, efforts, result, goal)
  claim every square in 0..grid.area { is_settled(open, efforts, result, square) }
  claim are_bounded(result)
  claim never panics
  claim terminates

  var signposts: Signposts = [none; grid.area], leads = Heap<Lead>()
  signposts[goal] = Signpost { next: goal, effort_left: 0 }
  leads.push(Lead { square: goal, effort_left: 0 }, is_nearer)

  while leads.pop(is_nearer) is some(lead) {
    // Every signpost can be trusted, and any square that might offer a shortcut is in the heap.
    invariant lead_to(open, efforts, signposts, goal)
    invariant every square in 0..grid.area {
      is_settled(open, efforts, signposts, square) or is_waiting(signposts, leads.items(), square)
    }

    // Each turn reaches a new square, finds an easier way from an old one, or uses up a lead.
    invariant are_bounded(signposts)
    decreases (unreached(signposts), total_effort(signposts), leads.items().size)

    // A lead is out of date if an easier way from its square has been found since.
    if signposts[lead.square] is some(signpost) and signpost.effort_left == lead.effort_left {
      spread(open, efforts, edit signposts, edit leads, lead)
    }
  }

  signposts
}

// Points each neighbor at the lead's square, unless it already has as easy a way.
fn spread(
  open: Open,
  efforts: Efforts,
  edit signposts: Signposts,
  edit leads: Heap<Lead>,
  lead: Lead,
) {
  proved require signposts[lead.square] is some(post) and post.effort_left == lead.effort_left
  proved require are_bounded(signposts)
  claim are_bounded(signposts)
  claim has_advanced(old signposts, signposts)
    or (signposts == old signposts and leads.items() == (old leads).items())
  claim never panics
  claim is_settled(open, efforts, signposts, lead.square)
  claim every earlier in (old leads).items() { leads.items().has(earlier) }
  claim every square in 0..grid.area {
    signposts[square] == (old signposts)[square]
      or (is_improved(open, efforts, old signposts, signposts, square, lead)
        and is_waiting(signposts, leads.items(), square))
  }

  for done, offset in neighbor_offsets {
    invariant are_bounded(signposts)
    invariant has_advanced(old signposts, signposts)
      or (signposts == old signposts and leads.items() == (old leads).items())
    invariant every square in 0..grid.area {
      signposts[square] == (old signposts)[square]
        or (is_improved(open, efforts, old signposts, signposts, square, lead)
          and is_waiting(signposts, leads.items(), square))
    }

    invariant every i in 0..done {
      if Square.of(lead.square + neighbor_offsets[i]) is some(square) {
        has_no_shortcut(open, efforts, signposts, square, lead.square)
      }
    }

    neighbor = Square.of(lead.square + offset) else continue
    if not can_step(open, neighbor, lead.square) { continue }
    effort_left = lead.effort_left + step_effort(efforts, neighbor, lead.square)
    if signposts[neighbor] is some(known) and known.effort_left <= effort_left { continue }
    signposts[neighbor] = Signpost { next: lead.square, effort_left }
    leads.push(Lead { square: neighbor, effort_left }, is_nearer)
  }
}
