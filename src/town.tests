test "each year after the first adds the errands of a new development" (seed: u32) {
  var rng = random.new(seed), opened = List<Development>()
  town = Town(edit rng)
  expect town.opening_in(1) is none and town.errands_in(1) == errands.everyday
  for year in 2..=5 {
    development = town.opening_in(year) else panic("something opens each year")
    expect not opened.has(development)
    expect town.errands_in(year) == town.errands_in(year - 1) + development.errands()
    opened.push(development)
  }
}
