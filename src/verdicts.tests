test "the scorecard puts each mark beside its reason" {
  expect scorecard(Inspection { blemishes: 50, admired_beds: 8, content_percent: 85 }).lines() == [
    "  Lawn     30/40   50 blemishes",
    "  Flowers  10/20   8 beds admired a day",
    "  Public   25/40   85% content",
    "  Total    65/100",
  ]
}
