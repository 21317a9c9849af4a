// What the public complains of, and what the judges make of the park.
import ./grid { Square }
import ./park { Day, Park, Visit }
import ./routes
import ./turf { Surface }
import ./visitors { Ground, Leg }

pub table Complaint | title: Str {
  mud               | "muddy shoes"
  detour            | "the long way round"
  no_seat           | "no bench"
}

// Children don't mind mud, and joggers don't mind distance.
pub fn complains(ground: Ground, visit: Visit, complaint: Complaint) -> Bool {
  kind = visit.outing.visitor.kind
  surfaces = ground.surfaces
  match complaint {
    :mud => kind != :child and visit.legs.any(leg => leg.any(square => surfaces[square] == :mud))
    :detour => kind != :jogger and is_detour(visit.legs)
    :no_seat => visit.outing.seat is some(seat) and surfaces[seat] != :bench
  }
}

// A walk is a detour if it's over a quarter longer than it would be in an empty field.
fn is_detour(legs: [Leg]) -> Bool {
  walked = legs.sum(leg => walked_length(leg))
  direct = legs.sum(leg => direct_length(leg[0], leg[leg.size - 1]))
  4 * walked > 5 * direct
}

fn walked_length(leg: Leg) -> Int {
  var length = 0
  for i in 1..leg.size { length += routes.step_length(leg[i - 1], leg[i]) }
  length
}

fn direct_length(from: Square, to: Square) -> Int {
  across = (grid.column_of(from) - grid.column_of(to)).abs()
  down = (grid.row_of(from) - grid.row_of(to)).abs()
  routes.diagonal_length * min(across, down) + routes.side_length * (across - down).abs()
}

fn is_content(day: Day, visit: Visit) -> Bool {
  not Complaint.all.any(complaint => complains(day.ground, visit, complaint))
}

pub const admirers_needed = 3

// How many beds were in flower that day, with enough people passing right beside them.
fn admired_beds(day: Day) -> Int {
  var admired = 0
  for bed, surface in day.ground.surfaces {
    if surface != :flowers { continue }
    admirers = day.visits.count(visit => visit.passes(bed))
    if admirers >= admirers_needed { admired += 1 }
  }

  admired
}

// The judges look at the ground as it is when it's dry, so the day's weather is no part of it.
table blemish(surface: Surface) -> Size {
  :flattened    => 1
  :thin         => 2
  :bare or :mud => 3
  :grass or :paving or :flowers or :bench or :obstacle => 0
}

pub const lawn_marks = 40
pub const flower_marks = 20
pub const public_marks = 40

pub const blemishes_to_a_mark = 5
pub const beds_for_full_marks = 16
pub const percent_for_no_marks = 60

// The facts that the marks are given for.
pub data Inspection { blemishes: Size, admired_beds: Size, content_percent: Percent }
pub type Percent = Int where 0 <= it <= 100

// The lawn is judged as it is today, the flowers over the past year, and the public's opinion over
// the keeper's whole time.
pub fn inspect(grounds: Park) -> Inspection {
  // There's nothing to judge until the park has been open.
  proved require not grounds.diary.is_empty()

  past_year = grounds.diary.last_items(365)
  visits = grounds.diary.sum(day => day.visits.size)
  content = grounds.diary.sum(day => day.visits.count(visit => is_content(day, visit)))
  Inspection {
    blemishes: grounds.ground(:dry).surfaces.sum(surface => Int(blemish(surface))),
    admired_beds: past_year.sum(admired_beds) / past_year.size,
    content_percent: 100 * content / visits,
  }
}

pub fn Inspection.lawn(self) -> Int { max(lawn_marks - @blemishes / blemishes_to_a_mark, 0) }

pub fn Inspection.flowers(self) -> Int {
  flower_marks * min(@admired_beds, beds_for_full_marks) / beds_for_full_marks
}

pub fn Inspection.public(self) -> Int { max(@content_percent - percent_for_no_marks, 0) }

pub fn Inspection.total(self) -> Int {
  claim 0 <= result <= 100

  @lawn() + @flowers() + @public()
}

pub table Medal | marks: Int {
  gold          | 80
  silver        | 65
  bronze        | 45
}

pub fn medal_for(total: Int) -> Medal? { Medal.all.first_where(medal => total >= medal.marks) }
