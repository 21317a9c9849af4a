// The town changes each July, and brings new errands through the park.
import random { Rng }
import ./errands { Errand, errand, lunch }

pub table Development | title: Str {
  offices             | "an office block by Canal Gate"
  flats               | "a block of flats behind Chapel Gate"
  running_club        | "a running club at Market Gate"
  baths               | "a swimming pool by Canal Gate"
  bus_stop            | "a bus stop outside School Gate"
}

pub fn Development.errands(self) -> List<Errand> {
  match self {
    :offices => [
      errand(:commuter, [:station, :canal], weekday: 5, weekend: 0),
      lunch(:canal, weekday: 2, weekend: 0),
    ]
    :flats => [
      errand(:commuter, [:chapel, :station], weekday: 3, weekend: 1),
      errand(:child, [:school, :chapel], weekday: 3, weekend: 0),
    ]
    :running_club => [
      errand(:jogger, [:market, :playground, :bandstand, :kiosk, :market], weekday: 2, weekend: 6),
    ]
    :baths => [errand(:child, [:school, :canal], weekday: 3, weekend: 4)]
    :bus_stop => [
      errand(:commuter, [:school, :market], weekday: 3, weekend: 2),
      errand(:commuter, [:school, :terrace], weekday: 2, weekend: 1),
    ]
  }
}

// The developments in the order that they open, one a year from the second year on.
pub type Town { developments: List<Development> }

// The town only plans for the years of the game, so nothing is announced for after the competition.
pub fn Town.new(edit rng: Rng, years: Int) -> Town {
  var developments = copy Development.all[..]
  rng.shuffle(edit developments)
  Town { developments: developments.first_items(years - 1) }
}

pub fn Town.opening_in(self, year: Int) -> Development? { @developments.get(year - 2) }

pub fn Town.errands_in(self, year: Int) -> List<Errand> {
  errands.everyday + @developments.first_items(year - 1).flat_map(opened => opened.errands())
}

pub data Numbered { number: Int, errand: Errand }

fn numbered(listed: [Errand], first: Int) -> List<Numbered> {
  List.filled_by(listed.size, i => Numbered { number: first + i, errand: listed[i] })
}

// Each year's errands begin with the last year's, so an errand keeps its number all game.
pub fn Town.numbered_errands_in(self, year: Int) -> List<Numbered> {
  numbered(@errands_in(year), first: 1)
}

// The errands that this year's development brings, which are numbered on from the last year's.
pub fn Town.errands_added_in(self, year: Int) -> List<Numbered> {
  opened = @opening_in(year) else return []
  numbered(opened.errands(), first: @errands_in(year - 1).size + 1)
}
