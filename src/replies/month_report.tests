import ../helpers { after }
import ../session { Session }

test "each month's complaints are told" {
  var play = Session(1)
  expect play.answer("next").contains("\n  Complaints: the long way round ")
}

test "a month's summary counts that month's rain, visitors and complaints" {
  var play = after(["next 3"])
  summary = play.answer("next")
  lines = summary.lines()
  days = play.game.park.diary[92..]
  visits = days.flat_map(day => day.visits)
  came = Kind.all.map(kind => visits.count(visit => visit.outing.visitor.kind == kind))
  heard = Complaint.all.map(
    complaint => days.sum(
      day => day.visits.count(visit => judging.complains(day.ground, visit, complaint))
    )
  )
  rainy = days.count(day => day.weather.is_raining)
  expect lines[0]
    == "October, year 1: {rainy} rainy days, {came[0]} commuters, {came[1]} joggers, {came[2]} children."
  expect lines[1]
    == "  Complaints: muddy shoes {heard[0]}, the long way round {heard[1]}, no bench {heard[2]}."
}

test "the judges give their trial marks even in a June that the keeper hurries past" {
  var patient = Session(1), hurried = Session(1)
  in_june = patient.answer("next 12")
  marks = judges_report.verdict(patient.game)
  expect in_june.count(marks) == 1
  expect hurried.answer("next 14").count(marks) == 1
  expect hurried.prompt().starts_with("-- September, year 2 of 5")
}

test "the town's news is told even in a month that the keeper hurries past" {
  var play = Session(1)
  first = play.game.town.opening_in(2) else panic("something opens in the second year")
  told = play.answer("next 13")
  expect told.count("In July, the town opens {first.title}.") == 1
  expect told.count("The town has opened {first.title}.") == 1
  expect told.count("The council has sent another ") == 13
  expect told.count("The ground is ") == 1 and told.contains(play.answer("map"))
}
