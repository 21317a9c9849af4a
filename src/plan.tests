test "each place is drawn once, where it says it is" {
  for place in Place.all {
    expect original.count(feature => feature == :place(place)) == 1
    expect original[place.square()] == :place(place)
  }
}
