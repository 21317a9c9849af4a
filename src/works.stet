// What the keeper has to work with, and the changes that can be made with it.
import ./calendar { Month }
import ./grid { Square }
import ./layout { Layout }
import ./plan { Feature, Features }

// `spare` is how many are in the shed on the first day.
pub table Item | feature: Feature | spare: Size | one: Str | many: Str {
  slab         | :paving          | 6           | "slab"   | "slabs"
  hedge        | :hedge           | 6           | "hedge"  | "hedges"
  bench        | :bench           | 1           | "bench"  | "benches"
  bed          | :bed             | 4           | "bed"    | "beds"
}

// The council sends one thing at the start of each month but the keeper's first.
pub table delivery(month: Month) -> Item {
  :august or :october or :december or :february or :april or :june => :slab
  :september or :march or :may => :bed
  :november or :january        => :hedge
  :july                        => :bench
}

pub table can_change(feature: Feature) -> Bool {
  :lawn or :paving or :hedge or :bench or :bed => true
  :tree or :pond or :place(_)                  => false
}

pub fn count_placed(features: Features, item: Item) -> Int {
  claim (result == 0) == not features.has(item.feature)

  features.count(feature => feature == item.feature)
}

// No square is free. Wherever an item is put, it adds one to its own count and none to any other.
pub proof fn every_square_counts(before: Features, after: Features, changed: Square, item: Item) {
  require every square in 0..grid.area { square == changed or after[square] == before[square] }
  require before[changed] != item.feature
  claim count_placed(after, item)
    == count_placed(before, item) + if after[changed] == item.feature { 1 } else { 0 }
}

// All that the keeper owns, whether it's in the park or the shed. What's in the shed is worked out
// from this, so nothing can be lost or counted twice by moving it.
pub type Stock { owned: [Int; 4] }

pub fn Stock.new(features: Features) -> Stock {
  claim result.covers(features)
  claim every item in Item.all {
    result.owns(item) == count_placed(features, item) + item.spare
  }

  var owned = [0; 4]
  for item in Item.all { owned[Int(item)] = count_placed(features, item) + item.spare }
  Stock { owned }
}

pub spec fn Stock.owns(self, item: Item) -> Int { @owned[Int(item)] }

pub fn Stock.in_shed(self, features: Features, item: Item) -> Int {
  @owned[Int(item)] - count_placed(features, item)
}

pub spec fn Stock.covers(self, features: Features) -> Bool {
  every item in Item.all { count_placed(features, item) <= @owned[Int(item)] }
}

pub fn Stock.receive(edit self, item: Item) { @owned[Int(item)] += 1 }

pub data Shortage { item: Item, missing: Int }

// `after` is `before` with the whole of an order carried out, and nothing else changed.
pub spec fn is_as_ordered(
  before: Features,
  after: Features,
  squares: [Square],
  item: Item?,
) -> Bool {
  every square in 0..grid.area {
    after[square]
      == if squares.has(square) and before[square] is not :tree | :pond | :place(_) {
        item?.feature else :lawn
      } else {
        before[square]
      }
  }
}

// Puts an item on each square, or with none, puts the lawn back. Whatever it replaces goes back to
// the shed, and squares that can't be changed are passed over.
pub fn rearranged(before: Layout, stock: Stock, squares: [Square], item: Item?) -> Layout {
  claim if succeeds { stock.covers(result.features) }
  claim if succeeds {
    is_as_ordered(before.features, result.features, squares, item)
  }

  // An order is only refused for a shortage, or for cutting a place off.
  claim every wanted: Features {
    if is_as_ordered(before.features, wanted, squares, item) {
      succeeds == (stock.covers(wanted) and layout.is_connected(wanted))
    }
  }

  var features = before.features
  for square in squares {
    if can_change(features[square]) { features[square] = item?.feature else :lawn }
  }

  checked_layout(features, stock)
}

// `after` is `before` with these squares as they were earlier, and nothing else changed.
pub spec fn is_put_back(
  before: Features,
  after: Features,
  squares: [Square],
  earlier: Features,
) -> Bool {
  every square in 0..grid.area {
    after[square] == if squares.has(square) { earlier[square] } else { before[square] }
  }
}

// Gives each square what it had earlier. That can be refused like any other work, since what stood
// there may now be in use elsewhere, and an old hedge may join up with new ones.
pub fn restored(before: Layout, stock: Stock, squares: [Square], earlier: Layout) -> Layout {
  claim if succeeds { stock.covers(result.features) }
  claim if succeeds {
    is_put_back(before.features, result.features, squares, earlier.features)
  }

  claim every wanted: Features {
    if is_put_back(before.features, wanted, squares, earlier.features) {
      succeeds == (stock.covers(wanted) and layout.is_connected(wanted))
    }
  }

  var features = before.features
  for square in squares { features[square] = earlier.features[square] }
  checked_layout(features, stock)
}

// Refuses work that takes more than the keeper owns, or cuts a place off.
fn checked_layout(features: Features, stock: Stock) -> Layout {
  claim succeeds == (stock.covers(features) and layout.is_connected(features))
  claim if succeeds { result.features == features }

  for needed in Item.all {
    left = stock.in_shed(features, needed)
    if left < 0 { fail Shortage { item: needed, missing: -left } }
  }

  Layout.of(features)
}
