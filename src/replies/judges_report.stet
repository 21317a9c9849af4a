// Answers `judges`, and gives the judges' marks each June.
import ../game { Game }
import ../judging { Inspection, Medal }
import ./timing

// The result once the five years are up, and until then how the park would do today.
pub fn verdict(state: Game) -> Text {
  if state.turn == 0 { return "{timing.nobody_yet}\n{medals()}" }
  inspection = judging.inspect(state.park)
  medal = judging.medal_for(inspection.total())
  if state.is_over() {
    return "THE GARDEN COMPETITION\n{scorecard(inspection)}\n{citation(medal)}"
  }

  "If the competition were today:\n{scorecard(inspection)}\n{medals()}"
}

fn medals() -> Text {
  needed = Medal.all.map(prize => "{prize.name} {prize.marks}").join(", ")
  "Medals: {needed}."
}

fn scorecard(inspection: Inspection) -> Text {
  blemishes = inspection.blemishes.with_noun("blemish", "blemishes")
  beds = inspection.admired_beds.with_noun("bed", "beds")
  [
    row("Lawn", inspection.lawn(), judging.lawn_marks, blemishes),
    row("Flowers", inspection.flowers(), judging.flower_marks, "{beds} admired a day"),
    row(
      "Public",
      inspection.public(),
      judging.public_marks,
      "{inspection.content_percent}% content",
    ),
    row("Total", inspection.total(), 100, ""),
  ].join("\n")
}

fn row(title: Str, marks: Int, out_of: Int, reason: Str) -> Text {
  fraction = "{"{marks}".pad_start(3)}/{out_of}"
  "  {title.pad_end(8)}{fraction.pad_end(9)}{reason}".trim_end()
}

table citation(medal: Medal?) -> Str {
  some(:gold)   => "A gold medal! The judges find the paths just where they were going to walk."
  some(:silver) => "A silver medal. The judges admire a park that has listened to its public."
  some(:bronze) => "A bronze medal. The judges see promise, between the bald patches."
  none          => "No medal. The judges scrape their shoes, and suggest a sign."
}

pub const criteria = """
  Lawn: a mark is lost for every {judging.blemishes_to_a_mark} blemishes on the day. A flattened square is
    1 blemish, a thin one 2 and a bare one 3.
  Flowers: full marks for {judging.beds_for_full_marks} beds admired a day, over the past year. A bed is
    admired if it's in flower and {judging.admirers_needed} people pass right beside it.
  Public: a mark for each 1% above {judging.percent_for_no_marks}% of visitors with no complaint, over your
    whole time as keeper.
  """
