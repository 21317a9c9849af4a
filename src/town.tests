test "each year after the first adds the errands of a new development" (seed: u32) {
  var rng = random.new(seed), opened = List<Development>()
  town = Town(edit rng, years: 5)
  expect town.opening_in(1) is none and town.errands_in(1) == errands.everyday
  for year in 2..=5 {
    development = town.opening_in(year) else panic("something opens each year")
    expect not opened.has(development)
    expect town.errands_in(year) == town.errands_in(year - 1) + development.errands()
    expect town.numbered_errands_in(year)
      == town.numbered_errands_in(year - 1) + town.errands_added_in(year)
    opened.push(development)
  }

  // Nothing opens after the last year.
  expect town.opening_in(6) is none and town.errands_added_in(6).is_empty()
  expect town.errands_in(6) == town.errands_in(5)
}
