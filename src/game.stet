// Five years in the park, a month at a time.
import random { Rng }
import ./calendar { Month, Weather }
import ./errands
import ./grid { Square }
import ./park { Day, Park }
import ./town { Town }
import ./works { Item, Stock }

pub const years = 5
pub const months = 12 * years

// How many months have passed.
pub type Turn = Int where 0 <= it <= months

pub fn month_of(turn: Turn) -> Month { Month.all[turn % 12] }
pub fn year_of(turn: Turn) -> Int { turn / 12 + 1 }

pub type Game {
  pub readonly park: Park,
  pub readonly turn: Turn,
  pub readonly weather: Weather,
  pub readonly town: Town,
  stock: Stock,
  rng: Rng,
}
  // The park never holds more of anything than the keeper has been given.
  claim @stock.covers(@park.layout.features)

pub fn Game.new(seed: u64) -> Game {
  weather = Weather { is_raining: false, wetness: :dry }
  fresh = Park()
  var rng = random.new(seed)
  planned = Town(edit rng)
  Game { park: fresh, turn: 0, weather, town: planned, stock: Stock(fresh.layout.features), rng }
}

pub fn Game.is_over(self) -> Bool { @turn == months }

pub fn Game.pass_month(edit self) {
  require not @is_over()
  claim never panics except [Stock.receive]
  claim terminates
  claim @turn == old @turn + 1
  claim @park.diary.size == old @park.diary.size + month_of(old @turn).days

  month = month_of(@turn)
  to_run = @town.errands_in(year_of(@turn))
  for _ in 0..month.days {
    is_weekend = @park.diary.size % 7 >= 5
    @weather = @weather.next_day(month, edit @rng)
    outings = errands.outings_of_day(to_run, @park.layout, @weather, is_weekend, edit @rng)
    @park.pass_day(month, @weather, outings)
  }

  @turn += 1
  if @turn < months { @stock.receive(works.delivery(month_of(@turn))) }
}

pub fn Game.in_shed(self, item: Item) -> Int { @stock.in_shed(@park.layout.features, item) }

// Puts an item on each square, or with none, puts the lawn back.
pub fn Game.rearrange(edit self, squares: [Square], item: Item?) {
  require not @is_over()

  // An order that's refused changes nothing, and no order wears or mends the ground.
  claim if fails { identical(self, old self) }
  claim @park.turf == old @park.turf and @stock == old @stock and @turn == old @turn

  @park.layout = works.rearranged(@park.layout, @stock, squares, item)
}

// The days of the month that has just ended. There are none at the start of the game.
pub fn Game.last_month(self) -> [Day] {
  @park.diary.last_items(if @turn == 0 { 0 } else { month_of(@turn - 1).days })
}
