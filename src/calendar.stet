// The keeper's year, and its weather.
import random { Rng }

// The year runs from July to June, when the judges come. `rain` is the chance in 100 that a day is
// rainy, and `drying` that the ground dries a stage on a day that isn't. `growth` is how much wear
// the grass mends in a day.
pub table Month | title: Str  | days: Int | rain: Int | drying: Int | growth: Size {
  july          | "July"      | 31        | 8         | 95          | 3
  august        | "August"    | 31        | 10        | 90          | 3
  september     | "September" | 30        | 16        | 75          | 4
  october       | "October"   | 31        | 26        | 55          | 2
  november      | "November"  | 30        | 34        | 40          | 1
  december      | "December"  | 31        | 32        | 30          | 0
  january       | "January"   | 31        | 30        | 30          | 0
  february      | "February"  | 28        | 26        | 35          | 1
  march         | "March"     | 31        | 22        | 55          | 3
  april         | "April"     | 30        | 22        | 70          | 5
  may           | "May"       | 31        | 16        | 85          | 6
  june          | "June"      | 30        | 12        | 90          | 5
}

// The ground is soaked on just those days when it rains, or hasn't begun to dry since.
pub type Wetness = dry | damp | soaked

table drier(wetness: Wetness) -> Wetness {
  :soaked       => :damp
  :damp or :dry => :dry
}

pub data Weather { is_raining: Bool, wetness: Wetness }

pub fn Weather.next_day(self, month: Month, edit rng: Rng) -> Weather {
  if rng.below(100) < month.rain { return Weather { is_raining: true, wetness: :soaked } }
  wetness = if rng.below(100) < month.drying { drier(@wetness) } else { @wetness }
  Weather { is_raining: false, wetness }
}
