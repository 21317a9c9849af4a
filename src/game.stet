// Five years in the park, a month at a time.
import random { Rng }
import ./calendar { Month, Weather }
import ./errands
import ./grid { Square }
import ./layout { Layout }
import ./park { Day, Park }
import ./plan { Features }
import ./town { Development, Numbered, Town }
import ./works { Item, Job, Stock }

pub const years = 5
pub const months = 12 * years

// How many months have passed.
pub type Turn = Int where 0 <= it <= months

pub fn month_of(turn: Turn) -> Month { Month.all[turn % 12] }
pub fn year_of(turn: Turn) -> Int { turn / 12 + 1 }

// How many of an item the council has sent. It sends nothing after the last month.
spec fn delivered(item: Item, turn: Turn) -> Int {
  claim 0 <= result <= turn

  if turn == 0 { return 0 }
  is_due = turn < months and works.delivery(month_of(turn)) == item
  delivered(item, turn - 1) + if is_due { 1 } else { 0 }
}

spec fn days_before(turn: Turn) -> Int {
  365 * (turn / 12) + Month.all[..turn % 12].sum(month => month.days)
}

proof fn month_adds_its_days(turn: Turn) {
  require turn < months
  claim days_before(turn + 1) == days_before(turn) + month_of(turn).days
}

// Gates, landmarks, trees and the pond are where they were drawn.
spec fn keeps_fixtures(laid_out: Layout) -> Bool {
  every square, drawn in plan.original {
    if drawn is :tree | :pond | :place(_) { laid_out.features[square] == drawn }
  }
}

pub type Game {
  pub readonly park: Park,
  // The wear was the same then as it is now, so this is all that an undo has to put back.
  pub readonly layout_as_month_began: Layout,
  pub readonly turn: Turn,
  pub readonly weather: Weather,
  pub readonly town: Town,
  stock: Stock,
  rng: Rng,
}
  // The park never holds more of anything than the keeper has been given.
  claim @stock.covers(@park.layout.features)
  // The keeper owns what was in the park and the shed on the first day, and what's been sent since.
  claim every item in Item.all {
    @stock.owns(item)
      == works.count_placed(plan.original, item) + item.spare + delivered(item, @turn)
  }
  claim keeps_fixtures(@park.layout)
  // The layout that the month began with still keeps those rules, so the keeper can go back to it.
  claim @stock.covers(@layout_as_month_began.features) and keeps_fixtures(@layout_as_month_began)
  // The diary has every day of every month so far.
  claim @park.diary.size == days_before(@turn)

pub fn Game.new(seed: u64) -> Game {
  claim result.layout_as_month_began == result.park.layout

  weather = Weather { is_raining: false, wetness: :dry }
  fresh = Park()
  var rng = random.new(seed)
  planned = Town(edit rng, years)
  stock = Stock(fresh.layout.features)
  Game {
    park: fresh,
    layout_as_month_began: fresh.layout,
    turn: 0,
    weather,
    town: planned,
    stock,
    rng,
  }
}

pub fn Game.is_over(self) -> Bool {
  // The competition comes after exactly five years.
  claim if result { @park.diary.size == 5 * 365 } else { @park.diary.size < 5 * 365 }

  @turn == months
}

pub fn Game.pass_month(edit self) {
  require not @is_over()
  claim never panics
  claim terminates
  claim @turn == old @turn + 1
  claim @layout_as_month_began == @park.layout
  claim @park.diary.size == old @park.diary.size + month_of(old @turn).days
  claim @park.layout == old @park.layout and (old @park.diary).is_prefix_of(@park.diary)

  month = month_of(@turn)
  to_run = @town.errands_in(year_of(@turn))
  for done in 0..month.days {
    invariant @park.diary.size == old @park.diary.size + done

    is_weekend = @park.diary.size % 7 >= 5
    @weather = @weather.next_day(month, edit @rng)
    outings = errands.outings_of_day(to_run, @park.layout, @weather, is_weekend, edit @rng)
    @park.pass_day(month, @weather, outings)
  }

  proof month_adds_its_days(@turn)
  @turn += 1
  @layout_as_month_began = @park.layout
  if @turn < months { @stock.receive(works.delivery(month_of(@turn))) }
}

// The errands that people run this month, or after the competition, those of the last month.
pub fn Game.open_errands(self) -> List<Numbered> { @town.numbered_errands_in(year_of(@turn)) }

// What the town opens next July, and the errands that it will bring.
pub fn Game.planned(self) -> Development? { @town.opening_in(year_of(@turn) + 1) }
pub fn Game.planned_errands(self) -> List<Numbered> { @town.errands_added_in(year_of(@turn) + 1) }

pub fn Game.in_shed(self, item: Item) -> Int {
  claim result >= 0
  claim result + works.count_placed(@park.layout.features, item) == @stock.owns(item)

  @stock.in_shed(@park.layout.features, item)
}

// These are the features that the park would have with the whole of the work done.
spec fn Game.would_leave(self, job: Job, squares: [Square], wanted: Features) -> Bool {
  works.is_as_ordered(@park.layout.features, wanted, job, squares, @layout_as_month_began.features)
}

// The keeper owns enough for this work, and it cuts no place off.
spec fn Game.allows(self, job: Job, squares: [Square]) -> Bool {
  any wanted: Features {
    @would_leave(job, squares, wanted) and @stock.covers(wanted) and layout.is_connected(wanted)
  }
}

spec fn Game.differs_only_in_layout(self, other: Game) -> Bool {
  identical(self, Game { ..other, park: @park })
    and @park.turf == other.park.turf
    and identical(@park.diary, other.park.diary)
}

// Work is done whole or refused whole. Only the layout changes, so undoing it leaves no trace.
pub spec fn Game.is_outcome_of(self, job: Job, squares: [Square], before: Game) -> Bool {
  if before.allows(job, squares) {
    before.would_leave(job, squares, @park.layout.features) and @differs_only_in_layout(before)
  } else {
    identical(self, before)
  }
}

pub fn Game.carry_out(edit self, job: Job, squares: [Square]) {
  require not @is_over()
  claim succeeds == (old self).allows(job, squares)
  claim @is_outcome_of(job, squares, old self)

  // Undoing everything is never refused.
  claim if job == :undo and every square in 0..grid.area { squares.has(square) } {
    succeeds and @park.layout == @layout_as_month_began
  }

  wanted = works.as_ordered(@park.layout.features, job, squares, @layout_as_month_began.features)
  @park.layout = works.checked_layout(wanted, @stock)
}

// The days of the month that has just ended. There are none at the start of the game.
pub fn Game.last_month(self) -> [Day] {
  claim identical(result, @park.diary[days_before(max(@turn - 1, 0))..])

  @park.diary.last_items(if @turn == 0 { 0 } else { month_of(@turn - 1).days })
}
