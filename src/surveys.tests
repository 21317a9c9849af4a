import random
import ./game { Game }
import ./helpers { at, park_with, squares }
import ./plan

fn sent_on(errand: Errand, layout: Layout, wetness: Wetness) -> List<Outing> {
  survey = Survey.of(layout, Turf(), wetness, [Numbered { number: 1, errand }])
  survey.trials[0].walks.map(walk => walk.outing)
}

test "one walker of each manners is sent, however many really come and whatever the ground" {
  weekend_run = errands.errand(:jogger, [:school, :kiosk, :canal], weekday: 0, weekend: 9)
  sent = sent_on(weekend_run, Layout.original(), each(:dry, :soaked))
  expect sent.map(outing => outing.visitor.manners) == [:careless, :hurried, :polite, :scrupulous]
  expect sent.all(outing => outing.visitor.kind == :jogger and outing.stops == squares("e1 j12 z7"))
}

test "a lunch sends four to each bench within reach and back, and none when it's wet" {
  var features = park_with(:hedge, "c2 b3 a4")
  for bench in squares("b2 g3 p12") { features[bench] = :bench }
  lunch = errands.lunch(:market, weekday: 1, weekend: 0)
  expect sent_on(lunch, Layout.of(features), :dry).map(outing => outing.stops)
    == List.filled(4, squares("m14 g3 m14")) + List.filled(4, squares("m14 p12 m14"))
  expect sent_on(lunch, Layout.of(features), :soaked).is_empty()
  expect sent_on(lunch, Layout.original(), :dry).is_empty()
}

// The first day of a month finds the ground as the survey did. Fresh lawn is full of ties.
test "the next day's real visitors walk just where the survey said" (seed: u32) {
  set_time_limit(120s)
  var state = Game(seed), rng = random.new(seed)
  for _ in 0..rng.below(2) { state.pass_month() }
  helpers.place_at_random(edit state, edit rng)

  listed = state.town.numbered_errands_in(game.years)
  layout = state.park.layout
  for wetness in [Wetness.dry, Wetness.soaked] {
    surveyed =
      Survey.of(layout, state.park.turf, wetness, listed).trials.flat_map(trial => trial.walks)
    weather = calendar.Weather { is_raining: false, wetness }
    outings = errands.outings_of_day(
      listed.map(row => row.errand),
      layout,
      weather,
      rng.below(2) == 0,
      edit rng,
    )
    var grounds = copy state.park
    grounds.pass_day(:april, weather, outings)
    for visit in grounds.diary[state.park.diary.size].visits {
      is_picnic = visit.outing.seat is some(seat) and layout.features[seat] != :bench
      expect surveyed.has(visit) == not is_picnic
    }
  }
}

fn dry_survey(layout: Layout, listed: [Errand]) -> Survey {
  numbered = List.filled_by(listed.size, i => Numbered { number: i + 1, errand: listed[i] })
  Survey.of(layout, Turf(), :dry, numbered)
}

test "lunches are added up for a weekday or a weekend day, whichever is more" {
  (weekend, most) = each((1, 5), (6, 7))
  listed = [errands.lunch(:market, 4, 1), errands.lunch(:canal, 1, weekend), errands.everyday[0]]
  expect dry_survey(Layout.original(), listed).most_lunches() == most
}

test "a bed needs three weekday people, and an errand that passes it twice counts once" {
  layout = Layout.of(park_with(:bed, "f5 f6"))
  there_and_back =
    errands.errand(:commuter, [:terrace, :fountain, :terrace], weekday: 2, weekend: 9)
  one_more = errands.errand(:commuter, [:terrace, :canal], weekday: 1, weekend: 0)
  expect dry_survey(layout, [there_and_back]).unadmired_beds() == squares("f5 f6")
  expect dry_survey(layout, [there_and_back, one_more]).unadmired_beds() == squares("f5")
}

test "a bed that's only crossed at weekends is both trodden and passed by too few" {
  weekend_trip = errands.errand(:child, [:terrace, :fountain], weekday: 0, weekend: 4)
  survey = dry_survey(Layout.of(park_with(:bed, "f6 f7 f8")), [weekend_trip])
  expect survey.trodden_beds() == [at("f7")] and survey.unadmired_beds() == squares("f6 f7 f8")
}

test "people at lunch tread beds, but never count as passing them" {
  var features = park_with(:bed, "n13 n14 o13")
  features[at("o14")] = :bench
  survey = dry_survey(Layout.of(features), [errands.lunch(:market, weekday: 40, weekend: 40)])
  expect survey.trodden_beds() == [at("n14")]
  expect survey.unadmired_beds() == squares("n13 o13 n14")
}

// This knows nothing of how a survey counts. A bed at the limit is admired on about half such days.
test "a bed that isn't named is admired on at least a quarter of real dry weekdays" (seed: u32) {
  set_time_limit(120s)
  var rng = random.new(seed), features = plan.original
  lawn = grid.squares_where(square => features[square] == :lawn)
  plots = rng.sample(lawn, 60)
  benches = rng.below(3)
  for i, square in plots {
    features[square] = if i < benches { :bench } else { :bed }
  }

  layout = Layout.of(features)
  listed = town.Town(edit rng, game.years).errands_in(rng.between(1, game.years))
  survey = dry_survey(layout, listed)
  named = survey.unadmired_beds()
  trusted = plots[benches..].filter(bed => not named.has(bed))
  expect not trusted.is_empty()

  weather = calendar.Weather { is_raining: false, wetness: :dry }
  days = List.filled_by(120, _ => {
    outings = errands.outings_of_day(listed, layout, weather, false, edit rng)
    park.visits_of(outings, layout, survey.ground)
  })

  for bed in trusted {
    admirers = days.map(visits => visits.count(visit => visit.passes(bed)))
    expect admirers.count(people => people >= judging.admirers_needed) >= days.size / 4
  }
}
