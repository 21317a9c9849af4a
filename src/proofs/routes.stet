// What the search for a route keeps true, and why that makes its route the easiest.
part of routes

// Following a signpost is a legal step, and takes no more effort than the signpost says.
spec fn lead_to(open: Open, efforts: Efforts, signposts: Signposts, goal: Square) -> Bool {
  signposts[goal] is some(last) and last.effort_left == 0 and every square in 0..grid.area {
    if signposts[square] is some(post) {
      post.effort_left >= 0
        and (square == goal or is_honest(open, efforts, signposts, square, post))
    }
  }
}

spec fn is_honest(
  open: Open,
  efforts: Efforts,
  signposts: Signposts,
  square: Square,
  post: Signpost,
) -> Bool {
  can_step(open, square, post.next)
    and signposts[post.next] is some(onward)
    and step_effort(efforts, square, post.next) + onward.effort_left <= post.effort_left
}

// Going by way of `via` is no easier than what the signpost at `from` says.
spec fn has_no_shortcut(
  open: Open,
  efforts: Efforts,
  signposts: Signposts,
  from: Square,
  via: Square,
) -> Bool {
  if can_step(open, from, via) and signposts[via] is some(onward) {
    signposts[from] is some(post)
      and post.effort_left <= step_effort(efforts, from, via) + onward.effort_left
  } else {
    true
  }
}

spec fn is_settled(open: Open, efforts: Efforts, signposts: Signposts, via: Square) -> Bool {
  every from in 0..grid.area { has_no_shortcut(open, efforts, signposts, from, via) }
}

spec fn is_waiting(signposts: Signposts, leads: [Lead], square: Square) -> Bool {
  signposts[square] is some(post) and any lead in leads {
    lead.square == square and lead.effort_left == post.effort_left
  }
}

// The square's signpost now points at the lead, which is easier than any way that it had before.
spec fn is_improved(
  open: Open,
  efforts: Efforts,
  before: Signposts,
  after: Signposts,
  square: Square,
  lead: Lead,
) -> Bool {
  can_step(open, square, lead.square)
    and after[square] is some(post)
    and post.next == lead.square
    and post.effort_left == lead.effort_left + step_effort(efforts, square, lead.square)
    and (before[square] is not some(earlier) or post.effort_left < earlier.effort_left)
}

spec fn effort_from(signpost: Signpost?) -> Int { max(signpost?.effort_left else 0, 0) }

spec fn total_effort(signposts: Signposts) -> Int { signposts.sum(post => effort_from(post)) }

spec fn unreached(signposts: Signposts) -> Int { signposts.count(post => post is none) }

spec fn has_advanced(before: Signposts, after: Signposts) -> Bool {
  unreached(after) < unreached(before)
    or (unreached(after) == unreached(before) and total_effort(after) < total_effort(before))
}

// Each square that's reached adds at most the hardest step there is, so no effort can overflow.
spec fn are_bounded(signposts: Signposts) -> Bool {
  every square in 0..grid.area {
    if signposts[square] is some(post) {
      0 <= post.effort_left <= diagonal_length * 2 * max_effort * (grid.area - unreached(signposts))
    }
  }
}

// Once every square is settled, no route can beat the signposts.
proof fn no_route_is_easier(open: Open, efforts: Efforts, signposts: Signposts, route: [Square]) {
  require every square in 0..grid.area { is_settled(open, efforts, signposts, square) }
  require route.size > 0, every i in 1..route.size { can_step(open, route[i - 1], route[i]) }
  claim if signposts[route[route.size - 1]] is some(last) {
    signposts[route[0]] is some(first)
      and first.effort_left <= effort_of(efforts, route) + last.effort_left
  }

  if route.size > 1 {
    no_route_is_easier(open, efforts, signposts, route[..route.size - 1])
  }
}

proof fn reaches_by(open: Open, way: Way, from: Square, to: Square) {
  require is_route(open, way.squares, from, to)
  claim can_reach(open, from, to)
}

// A route can be joined to any that starts where it ends.
proof fn can_carry_on(open: Open, there: [Square], from: Square, via: Square, to: Square) {
  require is_route(open, there, from, via), can_reach(open, via, to)
  claim can_reach(open, from, to)

  prove every onward: Way {
    if is_route(open, onward.squares, via, to) { can_reach(open, from, to) }
  } by {
    reaches_by(open, Way { squares: there + onward.squares[1..] }, from, to)
  }
}

// Once the search is done, a square has a signpost just when there's a way from it to the goal.
proof fn signposts_mark_the_ways(
  open: Open,
  efforts: Efforts,
  signposts: Signposts,
  from: Square,
  goal: Square,
) {
  require lead_to(open, efforts, signposts, goal)
  require every square in 0..grid.area { is_settled(open, efforts, signposts, square) }
  claim (signposts[from] is not none) == can_reach(open, from, goal)
  decreases effort_from(signposts[from])

  if from == goal {
    reaches_by(open, Way { squares: [goal] }, from, goal)
  } else if signposts[from] is some(post) {
    signposts_mark_the_ways(open, efforts, signposts, post.next, goal)
    can_carry_on(open, [from, post.next], from, post.next, goal)
  } else {
    prove every way: Way {
      if is_route(open, way.squares, from, goal) { signposts[from] is not none }
    } by {
      no_route_is_easier(open, efforts, signposts, way.squares)
    }
  }
}
