import ../session { Session }

test "the errands are listed, with those that next July will bring" {
  var play = Session(1)
  expect play.answer("errands") == """
    The most people a day, on weekdays/at weekends:
    1.   7/1 commuters  terrace a7 > station v1
    2.   5/2 commuters  market m14 > station v1
    3.   2/1 commuters  chapel d14 > canal z7
    4.   2/3 commuters  terrace a7 > market m14
    5.   2/2 commuters  market m14 > lunch on a bench, or the lawn > market m14
    6.   2/1 commuters  station v1 > lunch on a bench, or the lawn > station v1
    7.   2/4 joggers    canal z7 > bandstand q4 > terrace a7 > kiosk j12 > canal z7
    8.   4/0 children   school e1 > playground t10 > market m14
    9.   2/0 children   school e1 > kiosk j12 > chapel d14
    10.  0/4 children   terrace a7 > playground t10 > kiosk j12 > terrace a7

    Next July, the town opens a bus stop outside School Gate:
    11.  3/2 commuters  school e1 > market m14
    12.  2/1 commuters  school e1 > terrace a7
    """
}

fn errand_rows(listed: Str) -> List<Str> { listed.lines().filter(line => line.contains(" > ")) }

test "what the town plans is what it opens, and its errands join the list" {
  var play = Session(1)
  first = play.game.town.opening_in(2) else panic("something opens in the second year")
  plans = play.answer("errands")
  expect plans.contains("Next July, the town opens {first.title}:")
  expect play.answer("next 9").contains("In July, the town opens {first.title}.")
  expect play.answer("next 3").contains("The town has opened {first.title}.")

  listed = play.answer("errands")
  current = listed.cut_text("Next July").0
  expect errand_rows(current) == errand_rows(plans)
  expect errand_rows(listed)[6].starts_with("7.   2/4 joggers ")
  expect errand_rows(listed)[12] == "13.  5/0 commuters  station v1 > canal z7"
}
