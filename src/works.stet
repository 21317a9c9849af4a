// What the keeper has to work with, and the changes that can be made with it.
import ./calendar { Month }
import ./grid { Square }
import ./layout { Layout }
import ./plan { Feature, Features }

// `spare` is how many are in the shed on the first day.
pub table Item | feature: Feature | spare: Size | one: Str | many: Str {
  slab         | :paving          | 6           | "slab"   | "slabs"
  hedge        | :hedge           | 6           | "hedge"  | "hedges"
  bench        | :bench           | 1           | "bench"  | "benches"
  bed          | :bed             | 4           | "bed"    | "beds"
}

// The council sends one thing at the start of each month but the keeper's first.
pub table delivery(month: Month) -> Item {
  :august or :october or :december or :february or :april or :june => :slab
  :september or :march or :may => :bed
  :november or :january        => :hedge
  :july                        => :bench
}

pub table can_change(feature: Feature) -> Bool {
  :lawn or :paving or :hedge or :bench or :bed => true
  :tree or :pond or :place(_)                  => false
}

pub fn count_placed(features: Features, item: Item) -> Int {
  claim (result == 0) == not features.has(item.feature)

  features.count(feature => feature == item.feature)
}

// No square is free. Wherever an item is put, it adds one to its own count and none to any other.
pub proof fn every_square_counts(before: Features, after: Features, changed: Square, item: Item) {
  require every square in 0..grid.area { square == changed or after[square] == before[square] }
  require before[changed] != item.feature
  claim count_placed(after, item)
    == count_placed(before, item) + if after[changed] == item.feature { 1 } else { 0 }
}

// All that the keeper owns, whether it's in the park or the shed. What's in the shed is worked out
// from this, so nothing can be lost or counted twice by moving it.
pub type Stock { owned: [Int; 4] }

pub fn Stock.new(features: Features) -> Stock {
  claim result.covers(features)
  claim every item in Item.all {
    result.owns(item) == count_placed(features, item) + item.spare
  }

  var owned = [0; 4]
  for item in Item.all { owned[Int(item)] = count_placed(features, item) + item.spare }
  Stock { owned }
}

pub spec fn Stock.owns(self, item: Item) -> Int { @owned[Int(item)] }

pub fn Stock.in_shed(self, features: Features, item: Item) -> Int {
  @owned[Int(item)] - count_placed(features, item)
}

pub spec fn Stock.covers(self, features: Features) -> Bool {
  every item in Item.all { count_placed(features, item) <= @owned[Int(item)] }
}

pub fn Stock.receive(edit self, item: Item) { @owned[Int(item)] += 1 }

pub data Shortage { item: Item, missing: Int }

// What an order does to each of its squares. Whatever that replaces goes back to the shed.
pub type Job = put(Item) | lift | undo

// `after` is `before` with the job done on all of these squares, and nothing else changed.
pub spec fn is_as_ordered(
  before: Features,
  after: Features,
  job: Job,
  squares: [Square],
  month_began: Features,
) -> Bool {
  every square in 0..grid.area {
    after[square] == match job {
      _ if not squares.has(square) => before[square]
      :put(_) | :lift if before[square] is :tree | :pond | :place(_) => before[square]
      :put(item) => item.feature
      :lift => :lawn
      :undo => month_began[square]
    }
  }
}

// What the park would be like after an order, whether or not that's allowed.
pub fn as_ordered(
  before: Features,
  job: Job,
  squares: [Square],
  month_began: Features,
) -> Features {
  claim is_as_ordered(before, result, job, squares, month_began)

  var features = before
  for square in squares {
    features[square] = match job {
      :put(_) | :lift if not can_change(before[square]) => before[square]
      :put(item) => item.feature
      :lift => :lawn
      :undo => month_began[square]
    }
  }

  features
}

// Refuses work that takes more than the keeper owns, or cuts a place off. Even an undo can, since
// what stood on a square may now be in use elsewhere, and an old hedge may join up with new ones.
pub fn checked_layout(features: Features, stock: Stock) -> Layout {
  claim succeeds == (stock.covers(features) and layout.is_connected(features))
  claim if succeeds { result.features == features }

  for needed in Item.all {
    left = stock.in_shed(features, needed)
    if left < 0 { fail Shortage { item: needed, missing: -left } }
  }

  Layout.of(features)
}
