import ./helpers { squares }

fn first_stock() -> Stock { Stock(plan.original) }

fn shed(after: Layout) -> List<Int> {
  Item.all.map(item => first_stock().in_shed(after.features, item))
}

fn work(before: Layout, names: Str, item: Item?) -> Layout {
  rearranged(before, first_stock(), squares(names), item)
}

test "the last slab can be laid, but not one more" {
  expect shed(work(Layout.original(), "e3 f3 g3 h3 i3 j3", :slab)) == [0, 6, 1, 4]
  expect work(Layout.original(), "e3 f3 g3 h3 i3 j3 k3", :slab) fails Shortage {
    item: :slab,
    missing: 1,
  }
}

test "with none left in the shed, there's no square where one more can be placed" {
  item = each(Item.all)
  emptied =
    rearranged(Layout.original(), first_stock(), squares("e3 f3 g3 h3 i3 j3")[..item.spare], item)
  for square, feature in emptied.features {
    if feature == item.feature or feature is :tree | :pond | :place(_) { continue }
    expect rearranged(emptied, first_stock(), [square], item) fails Shortage { missing: 1, .. }
  }
}

test "a square costs nothing if it's named twice, or is already so" {
  expect shed(work(Layout.original(), "e3 e3 b7", :slab)) == [5, 6, 1, 4]
}

test "what's lifted or replaced goes back to the shed" {
  expect shed(work(Layout.original(), "b7 c7 e3", none)) == [8, 6, 1, 4]
  expect shed(work(Layout.original(), "b7", :bench)) == [7, 6, 0, 4]
}

test "gates, landmarks, trees and the pond stay as they are" (item: Item?) {
  expect work(Layout.original(), "e1 m7 a1 e10", item) == Layout.original()
}

test "hedges that would shut a gate in are refused" {
  expect work(Layout.original(), "d1 e2 f1", :hedge) fails layout.CutOff { from: :school, .. }
}

test "a year brings 6 slabs, 2 hedges, a bench and 3 beds" {
  expect Item.all.map(item => Month.all.count(month => delivery(month) == item)) == [6, 2, 1, 3]
}

fn put_back(before: Layout, names: Str, earlier: Layout) -> Layout {
  restored(before, first_stock(), squares(names), earlier)
}

test "what's been moved can only be put back along with the square that it went to" {
  item = each(Item.all)
  earlier =
    rearranged(Layout.original(), first_stock(), squares("e3 f3 g3 h3 i3 j3")[..item.spare], item)
  moved = work(work(earlier, "e3", none), "e5", item)
  expect put_back(moved, "e3", earlier) fails Shortage { missing: 1, .. }
  expect put_back(moved, each("e3 e5", "e5 e3"), earlier) == earlier
}

test "an old hedge isn't put back where it would shut a gate in with new ones" {
  earlier = work(Layout.original(), "d1 e2", :hedge)
  moved = work(work(earlier, "d1", none), "f1", :hedge)
  expect put_back(moved, "d1", earlier) fails layout.CutOff { from: :school, .. }
  expect put_back(moved, "d1 f1", earlier) == earlier
}
