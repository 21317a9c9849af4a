import ./helpers { squares }

fn first_stock() -> Stock { Stock(plan.original) }

fn shed(after: Layout) -> List<Int> {
  Item.all.map(item => first_stock().in_shed(after.features, item))
}

fn work_on(before: Layout, job: Job, chosen: [Square], month_began: Layout) -> Layout {
  checked_layout(as_ordered(before.features, job, chosen, month_began.features), first_stock())
}

fn work(before: Layout, job: Job, names: Str) -> Layout {
  work_on(before, job, squares(names), before)
}

// The original park, with all of the shed's spares of this item placed, from e3 onward.
fn with_no_spare(item: Item) -> Layout {
  original = Layout.original()
  work_on(original, :put(item), squares("e3 f3 g3 h3 i3 j3")[..item.spare], original)
}

test "the last slab can be laid, but not one more" {
  expect shed(work(Layout.original(), :put(:slab), "e3 f3 g3 h3 i3 j3")) == [0, 6, 1, 4]
  expect work(Layout.original(), :put(:slab), "e3 f3 g3 h3 i3 j3 k3") fails Shortage {
    item: :slab,
    missing: 1,
  }
}

test "with none left in the shed, there's no square where one more can be placed" {
  item = each(Item.all)
  emptied = with_no_spare(item)
  for square, feature in emptied.features {
    if feature == item.feature or feature is :tree | :pond | :place(_) { continue }
    expect work_on(emptied, :put(item), [square], emptied) fails Shortage { missing: 1, .. }
  }
}

test "a square costs nothing if it's named twice, or is already so" {
  expect shed(work(Layout.original(), :put(:slab), "e3 e3 b7")) == [5, 6, 1, 4]
}

test "what's lifted or replaced goes back to the shed" {
  expect shed(work(Layout.original(), :lift, "b7 c7 e3")) == [8, 6, 1, 4]
  expect shed(work(Layout.original(), :put(:bench), "b7")) == [7, 6, 0, 4]
}

test "gates, landmarks, trees and the pond stay as they are" (job: Job) {
  expect work(Layout.original(), job, "e1 m7 a1 e10") == Layout.original()
}

test "hedges that would shut a gate in are refused" {
  expect work(Layout.original(), :put(:hedge), "d1 e2 f1") fails layout.CutOff { from: :school, .. }
}

test "a year brings 6 slabs, 2 hedges, a bench and 3 beds" {
  expect Item.all.map(item => Month.all.count(month => delivery(month) == item)) == [6, 2, 1, 3]
}

fn put_back(before: Layout, names: Str, earlier: Layout) -> Layout {
  work_on(before, :undo, squares(names), earlier)
}

test "what's been moved can only be put back along with the square that it went to" {
  item = each(Item.all)
  earlier = with_no_spare(item)
  moved = work(work(earlier, :lift, "e3"), :put(item), "e5")
  expect put_back(moved, "e3", earlier) fails Shortage { missing: 1, .. }
  expect put_back(moved, each("e3 e5", "e5 e3"), earlier) == earlier
}

test "an old hedge isn't put back where it would shut a gate in with new ones" {
  earlier = work(Layout.original(), :put(:hedge), "d1 e2")
  moved = work(work(earlier, :lift, "d1"), :put(:hedge), "f1")
  expect put_back(moved, "d1", earlier) fails layout.CutOff { from: :school, .. }
  expect put_back(moved, "d1 f1", earlier) == earlier
}
