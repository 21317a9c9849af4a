test "a month is so many days, and only walked squares are more worn after it" (seed: u64) {
  var game = Game(seed)
  expect game.last_month().is_empty()

  game.pass_month()
  before = game.park.turf
  game.pass_month()
  expect game.park.diary.size == 62 and game.last_month().size == 31
  for square, wear in game.park.turf.wear {
    if wear > before.wear[square] {
      expect game.last_month().any(day => day.visits.any(visit => visit.crosses(square)))
    }
  }
}

test "a month brings one delivery" {
  var game = Game(1)
  expect Item.all.map(item => game.in_shed(item)) == [6, 6, 1, 4]
  game.pass_month()
  expect Item.all.map(item => game.in_shed(item)) == [7, 6, 1, 4]
  game.pass_month()
  expect Item.all.map(item => game.in_shed(item)) == [7, 6, 1, 5]
}
