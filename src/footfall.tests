import ./calendar { Weather }
import ./helpers { outing, squares }
import ./park { Park }

test "each person counts once on each square that they crossed" {
  var grounds = Park()
  fine = Weather { is_raining: false, wetness: :dry }
  grounds.pass_day(:july, fine, [
    outing(:jogger, "e3 g3 e3", :careless),
    outing(:child, "g3 h3", :careless),
  ])
  grounds.pass_day(:july, fine, [outing(:child, "e3 f3", :careless)])

  (kind, expected) = each((none, [2, 2, 2, 1, 0]), (some(Kind.child), [1, 1, 1, 1, 0]))
  counts = count(grounds.diary, kind)
  expect squares("e3 f3 g3 h3 i3").map(square => counts[square]) == expected
  expect counts.sum() == expected.sum()
}
