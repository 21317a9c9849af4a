import ./helpers { after }
import ./judging { Complaint }
import ./visitors { Kind }

test "any line gets an answer" (verb: u8, rest: Text) {
  verbs = ["", "pave ", "hedge a1-", "lift ", "map ", "survey ", "s wet 1", "undo ", "u a1-"]
  var play = Session(1)
  expect not play.answer(verbs[Int(verb) % verbs.size] + rest).is_empty()
}

test "an unclear line gets just its reply, and changes nothing" {
  needs_a_number = "That needs a number from 1 up, as in: next 3, or follow child 20"
  (line, reply) = each(
    ("follow", "Say who, as in: follow jogger"),
    ("next 0", needs_a_number),
    ("next 99999999999999999999", needs_a_number),
    ("paths dogs", "The visitors are commuters, joggers and children."),
    ("survey 0", "That needs an errand's number, from 1 up, as in: survey 3"),
    ("survey 0013", "There's no errand 13. Type errands for the list."),
    ("pave", "Say which squares, as in f7 or f7-k7."),
  )
  var play = Session(1), fresh = Session(1)
  expect play.answer(line) == reply and not play.has_quit
  expect play.prompt() == fresh.prompt() and play.answer("next") == fresh.answer("next")
}

test "the errands are listed, with those that next July will bring" {
  var play = Session(1)
  expect play.answer("errands") == """
    The most people a day, on weekdays/at weekends:
    1.   7/1 commuters  terrace a7 > station v1
    2.   5/2 commuters  market m14 > station v1
    3.   2/1 commuters  chapel d14 > canal z7
    4.   2/3 commuters  terrace a7 > market m14
    5.   2/2 commuters  market m14 > lunch on a bench, or the lawn > market m14
    6.   2/1 commuters  station v1 > lunch on a bench, or the lawn > station v1
    7.   2/4 joggers    canal z7 > bandstand q4 > terrace a7 > kiosk j12 > canal z7
    8.   4/0 children   school e1 > playground t10 > market m14
    9.   2/0 children   school e1 > kiosk j12 > chapel d14
    10.  0/4 children   terrace a7 > playground t10 > kiosk j12 > terrace a7

    Next July, the town opens a bus stop outside School Gate:
    11.  3/2 commuters  school e1 > market m14
    12.  2/1 commuters  school e1 > terrace a7
    """
}

fn errand_rows(listed: Str) -> List<Str> { listed.lines().filter(line => line.contains(" > ")) }

test "each month's complaints are told" {
  var play = Session(1)
  expect play.answer("next").contains("\n  Complaints: the long way round ")
}

test "a month's summary counts that month's rain, visitors and complaints" {
  var play = after(["next 3"])
  summary = play.answer("next")
  lines = summary.lines()
  days = play.game.park.diary[92..]
  visits = days.flat_map(day => day.visits)
  came = Kind.all.map(kind => visits.count(visit => visit.outing.visitor.kind == kind))
  heard = Complaint.all.map(
    complaint => days.sum(
      day => day.visits.count(visit => judging.complains(day.ground, visit, complaint))
    )
  )
  rainy = days.count(day => day.weather.is_raining)
  expect lines[0]
    == "October, year 1: {rainy} rainy days, {came[0]} commuters, {came[1]} joggers, {came[2]} children."
  expect lines[1]
    == "  Complaints: muddy shoes {heard[0]}, the long way round {heard[1]}, no bench {heard[2]}."
}

test "the judges give their trial marks even in a June that the keeper hurries past" {
  var patient = Session(1), hurried = Session(1)
  in_june = patient.answer("next 12")
  marks = judges_report.verdict(patient.game)
  expect in_june.count(marks) == 1
  expect hurried.answer("next 14").count(marks) == 1
  expect hurried.prompt().starts_with("-- September, year 2 of 5")
}

test "the README's sample is printed just as it's shown there" {
  var play = after(["next 3", "pave q6-u2", "bed b6-e6"])
  sample = """
    October, year 1: 5 rainy days, 423 commuters, 62 joggers, 134 children.
      Complaints: muddy shoes 1, the long way round 7, no bench 49.

        a b c d e f g h i j k l m n o p q r s t u v w x y z
       +----------------------------------------------------+
     1 |&&&&. . Sc. . . . . . . . . . . . . . ::::St. . &&&&|  .  grass
     2 |&&. . . . ==. . . . . &&&&. . . . . ::. [],,. . . &&|  ,, flattened
     3 |. . . . . . ==. . . . . &&. . . . ::. [],,. . . . . |  :: thin
     4 |. . . . . . . ==. . . . . . . . Ba. [],,. . . . . . |  == bare
     5 |. . &&. . . . . ==. . . . . . ==,,[],,. . . . . . . |  %% mud
     6 |. ********. . . . ==. . . . ==,,[],,::. . . . &&. . |
     7 |Te[][][][][][][][][][][]Fo[][][][][][][][][][][][]Ca|  [] paving
     8 |. . . . . . . ==,,. . . []. . . . ==. . . . . . . . |  ## hedge
     9 |. . . . ~~~~~~. ==. . . []. . . . . ==. . . . . . . |  TT bench
    10 |. . . ~~~~~~~~~~==,,. ==[]. . . . . . Pl. . . . . . |  ** flowers
    11 |. . . . ~~~~~~. ==,,==,,[]. . . . . ==. . . . . . . |  xx trampled bed
    12 |. . . . . . . . . Ki::. []. . . . ==. . . . . &&. . |
    13 |&&. . . ==========. . . []========. . . . . . . . &&|  && tree
    14 |&&&&. Ch. . . . . . . . Ma. . . . . &&. . . . . &&&&|  ~~ pond
       +----------------------------------------------------+
        a b c d e f g h i j k l m n o p q r s t u v w x y z
    The ground is dry.
    """
  expect play.answer("next") == "{sample}\nThe council has sent another hedge."
}

test "what the town plans is what it opens, and its errands join the list" {
  var play = Session(1)
  first = play.game.town.opening_in(2) else panic("something opens in the second year")
  plans = play.answer("errands")
  expect plans.contains("Next July, the town opens {first.title}:")
  expect play.answer("next 9").contains("In July, the town opens {first.title}.")
  expect play.answer("next 3").contains("The town has opened {first.title}.")

  listed = play.answer("errands")
  current = listed.cut_text("Next July").0
  expect errand_rows(current) == errand_rows(plans)
  expect errand_rows(listed)[6].starts_with("7.   2/4 joggers ")
  expect errand_rows(listed)[12] == "13.  5/0 commuters  station v1 > canal z7"
}

test "the town's news is told even in a month that the keeper hurries past" {
  var play = Session(1)
  first = play.game.town.opening_in(2) else panic("something opens in the second year")
  told = play.answer("next 13")
  expect told.count("In July, the town opens {first.title}.") == 1
  expect told.count("The town has opened {first.title}.") == 1
  expect told.count("The council has sent another ") == 13
  expect told.count("The ground is ") == 1 and told.contains(play.answer("map"))
}

const quit_in_full = "Type quit in full to end the game. Nothing is saved."

test "a stray q changes nothing, and says how to quit" {
  var play = after(["next 3", "pave b2"])
  for line in ["q", "Q"] {
    expect play.answer(line) == quit_in_full and not play.has_quit
  }

  expect play.prompt().starts_with("-- October, year 1 of 5")
  expect play.answer("undo") == "Put back 1 square."
  expect play.answer("q 6") == "I don't follow that. Type help for the orders."
}
