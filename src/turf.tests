import ./helpers { at, park_with, squares }

test surface_of {
  :lawn, 99, :soaked     => :grass
  :lawn, 100, :soaked    => :flattened
  :lawn, 299, :soaked    => :flattened
  :lawn, 300, :damp      => :thin
  :lawn, 300, :soaked    => :mud
  :lawn, 599, :damp      => :thin
  :lawn, 600, :dry       => :bare
  :lawn, 600, :damp      => :mud
  :bed, 299, :soaked     => :flowers
  :bed, 300, :dry        => :thin
  :paving, 1000, :soaked => :paving
}

test wear_from_a_step {
  :lawn, :dry             => 3
  :lawn, :damp            => 4
  :lawn, :soaked          => 6
  :bed, :dry              => 15
  :bed, :soaked           => 15
  :paving, :soaked        => 0
  :bench, :soaked         => 0
  :place(:kiosk), :soaked => 0
}

test "feet wear wet lawn faster than dry, flowers fastest, and paving not at all" {
  features = park_with(:bed, "c3")
  var turf = Turf()
  turf.tread(squares("a3 c3 c7"), features, :dry)
  turf.tread(squares("b3"), features, :soaked)
  expect squares("a3 b3 c3 c7 d3").map(square => turf.wear[square]) == [3, 6, 15, 0, 0]
}

test "grass grows back in spring, but not in winter or under a slab" {
  var turf = Turf()
  for _ in 0..400 { turf.tread(squares("a3 b3"), plan.original, :dry) }
  turf.regrow(plan.original, :january)
  expect turf.wear[at("a3")] == 1000

  turf.regrow(park_with(:paving, "b3"), :may)
  expect turf.wear[at("a3")] == 994 and turf.wear[at("b3")] == 1000
}
