import ../helpers { after }
import ../session { Session }

fn unwrapped(text: Str) -> Text { text.words().list().join(" ") }

test "help lists the survey and undo, and says when beds turn grown-ups aside" {
  var play = Session(1)
  shown = play.answer("help")
  expect shown.contains("\nundo [SQUARES] ")
  expect unwrapped(shown).contains(" survey [wet] [WHO or N] ")
  expect unwrapped(shown).contains(" which grown-ups walk around only while they're in flower ")
}

test "help says how people pick a bench, and they do pass a nearer one" {
  var play = after(["next 12", "bench n14 u1", "next"])
  expect play.answer("follow commuter 106").lines()[1]
    == "Market Gate > the bench at u1 > Market Gate"
  expect unwrapped(play.answer("help")).contains(
    " A bench seats one person a day, and people pick any free one within reach, however far off. "
  )
}

test "a question mark asks for help" {
  var play = Session(1)
  expect play.answer("?") == play.answer("help")
}
