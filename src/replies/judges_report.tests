import ../helpers { after }
import ../session { Session }

test "the scorecard puts each mark beside its reason" {
  expect scorecard(Inspection { blemishes: 50, admired_beds: 8, content_percent: 85 }).lines() == [
    "  Lawn     30/40   50 blemishes",
    "  Flowers  10/20   8 beds admired a day",
    "  Public   25/40   85% content",
    "  Total    65/100",
  ]
}

test "the judges give no marks until a month has passed" {
  var play = Session(1)
  unopened = """
    Nobody has come yet. Type next to open the gates.
    Medals: gold 80, silver 65, bronze 45.

    {criteria}
    """
  expect play.answer("judges") == unopened
  _ = play.answer("next 12")
  expect play.answer("judges").contains("\n  Total    13/100\nMedals: ")

  var busy = after(["bed c6"])
  expect busy.answer("judges") == unopened
}

test "the judges can be asked after the first month" {
  var play = after(["next"])
  expect play.answer("judges").starts_with("If the competition were today:")
}
