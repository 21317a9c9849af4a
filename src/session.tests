test "an order is carried out, and shows on the map and in the shed" {
  var play = Session(1)
  expect play.answer("pave e1-h4")
    == "Changed 3 squares. Passed over e1: gates, landmarks, trees and the pond stay."
  expect play.answer("hedge a3") == "Changed 1 square."
  expect play.answer("bench b3") == "Changed 1 square."
  expect play.answer("bed c3 d3") == "Changed 2 squares."
  expect play.answer("lift d3") == "Changed 1 square."
  expect play.answer("map").contains(" 3 |##TT**. . . []. ")
  expect play.prompt() == "-- July, year 1 of 5 -- Shed: 3 slabs, 5 hedges, 0 benches, 3 beds --"
}

test "an order that's refused says why, and none of it is done" {
  var play = Session(1)
  before = (play.answer("map"), play.prompt())
  expect play.answer("pave a3-h3") == "Refused: you're 2 slabs short."
  expect play.answer("hedge d1 e2 f1")
    == "Refused: there would be no way from School Gate to Station Gate."
  expect play.answer("bed a3 a3-c4") == "a3-c4 isn't along a row, a column or a diagonal."
  expect (play.answer("map"), play.prompt()) == before
}

test "any line gets an answer" (verb: u8, rest: Text) {
  verbs = ["", "pave ", "hedge a1-", "lift ", "map "]
  var play = Session(1)
  expect not play.answer(verbs[Int(verb) % verbs.size] + rest).is_empty()
}

test "there are paths to see once a month has gone by" {
  var play = Session(1)
  expect play.answer("paths all").starts_with("Nobody has come yet.")
  _ = play.answer("next")
  expect play.answer("paths children").starts_with("Where children walked in July, year 1:")
  expect play.answer("paths").cut('\n').1 == play.answer("paths all").cut('\n').1
}

test "a visitor is followed over the ground as they found it" {
  var play = Session(1)
  expect play.answer("follow child").starts_with("Nobody has come yet.")
  summary = play.answer("next")
  followed = play.answer("follow commuter")
  expect followed.starts_with("1 July, year 1: a ")
  expect followed.contains("\nTerrace Gate > Station Gate\n") and followed.contains(" 7 |Te@]@]")

  joggers = summary.cut_text(" joggers").0.words().last() else panic("joggers are counted")
  expect play.answer("follow jogger {joggers}").contains(" jogger (@) on ")
  expect play.answer("follow jogger 999") == "Only {joggers} joggers came last month."

  _ = play.answer("hedge b7")
  expect play.answer("follow commuter") == followed
}

test "the errands are listed, with those that next July will bring" {
  var play = Session(1)
  listed = play.answer("errands")
  expect listed.contains("  7/1 commuters  terrace a7 > station v1\n")
  expect listed.contains("Next July, the town opens ")
}

test "each month's complaints are told, and the judges can be asked at any time" {
  var play = Session(1)
  expect play.answer("judges").contains("\n  Lawn     40/40   0 blemishes\n")
  expect play.answer("next").contains("\n  Complaints: the long way round ")
  expect play.answer("judges").starts_with("If the competition were today:")
}
