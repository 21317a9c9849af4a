test "a year has 365 days" { expect Month.all.sum(month => month.days) == 365 }

test "only rain makes the ground wetter" (today: Weather, month: Month, seed: u32) {
  var rng = random.new(seed)
  tomorrow = today.next_day(month, edit rng)
  if tomorrow.is_raining {
    expect tomorrow.wetness == :soaked
  } else {
    expect Int(today.wetness) - 1 <= Int(tomorrow.wetness) <= Int(today.wetness)
  }
}

test "it rains, and the ground dries, about as often as the month says" {
  month = each(Month.all)
  var rng = random.new(1)
  wet = Weather { is_raining: true, wetness: :soaked }
  days = List.filled_by(10_000, _ => wet.next_day(month, edit rng))
  rainy = days.count(day => day.is_raining)
  dried = days.count(day => day.wetness == :damp)
  expect (100 * rainy / days.size - month.rain).abs() <= 2
  expect (100 * dried / (days.size - rainy) - month.drying).abs() <= 2
}
