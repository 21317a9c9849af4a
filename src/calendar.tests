test "a year has 365 days" { expect Month.all.sum(month => month.days) == 365 }

test "only rain makes the ground wetter" (today: Weather, month: Month, seed: u32) {
  var rng = random.new(seed)
  tomorrow = today.next_day(month, edit rng)
  if tomorrow.is_raining {
    expect tomorrow.wetness == :soaked
  } else {
    expect Int(today.wetness) - 1 <= Int(tomorrow.wetness) <= Int(today.wetness)
  }
}
