// These test what's true of any line. The tests of each order are beside its reply, in replies/.
import ./helpers { after }

test "any line gets an answer" (verb: u8, rest: Text) {
  verbs = ["", "pave ", "hedge a1-", "lift ", "map ", "survey ", "s wet 1", "undo ", "u a1-"]
  var play = Session(1)
  expect not play.answer(verbs[Int(verb) % verbs.size] + rest).is_empty()
}

test "an unclear line gets just its reply, and changes nothing" {
  needs_a_number = "That needs a number from 1 up, as in: next 3, or follow child 20"
  (line, reply) = each(
    ("follow", "Say who, as in: follow jogger"),
    ("next 0", needs_a_number),
    ("next 99999999999999999999", needs_a_number),
    ("paths dogs", "The visitors are commuters, joggers and children."),
    ("survey 0", "That needs an errand's number, from 1 up, as in: survey 3"),
    ("survey 0013", "There's no errand 13. Type errands for the list."),
    ("pave", "Say which squares, as in f7 or f7-k7."),
  )
  var play = Session(1), fresh = Session(1)
  expect play.answer(line) == reply and not play.has_quit
  expect play.prompt() == fresh.prompt() and play.answer("next") == fresh.answer("next")
}

const quit_in_full = "Type quit in full to end the game. Nothing is saved."

test "a stray q changes nothing, and says how to quit" {
  var play = after(["next 3", "pave b2"])
  for line in ["q", "Q"] {
    expect play.answer(line) == quit_in_full and not play.has_quit
  }

  expect play.prompt().starts_with("-- October, year 1 of 5")
  expect play.answer("undo") == "Put back 1 square."
  expect play.answer("q 6") == "I don't follow that. Type help for the orders."
}

test "the README's sample is printed just as it's shown there" {
  var play = after(["next 3", "pave q6-u2", "bed b6-e6"])
  sample = """
    October, year 1: 5 rainy days, 423 commuters, 62 joggers, 134 children.
      Complaints: muddy shoes 1, the long way round 7, no bench 49.

        a b c d e f g h i j k l m n o p q r s t u v w x y z
       +----------------------------------------------------+
     1 |&&&&. . Sc. . . . . . . . . . . . . . ::::St. . &&&&|  .  grass
     2 |&&. . . . ==. . . . . &&&&. . . . . ::. [],,. . . &&|  ,, flattened
     3 |. . . . . . ==. . . . . &&. . . . ::. [],,. . . . . |  :: thin
     4 |. . . . . . . ==. . . . . . . . Ba. [],,. . . . . . |  == bare
     5 |. . &&. . . . . ==. . . . . . ==,,[],,. . . . . . . |  %% mud
     6 |. ********. . . . ==. . . . ==,,[],,::. . . . &&. . |
     7 |Te[][][][][][][][][][][]Fo[][][][][][][][][][][][]Ca|  [] paving
     8 |. . . . . . . ==,,. . . []. . . . ==. . . . . . . . |  ## hedge
     9 |. . . . ~~~~~~. ==. . . []. . . . . ==. . . . . . . |  TT bench
    10 |. . . ~~~~~~~~~~==,,. ==[]. . . . . . Pl. . . . . . |  ** flowers
    11 |. . . . ~~~~~~. ==,,==,,[]. . . . . ==. . . . . . . |  xx trampled bed
    12 |. . . . . . . . . Ki::. []. . . . ==. . . . . &&. . |
    13 |&&. . . ==========. . . []========. . . . . . . . &&|  && tree
    14 |&&&&. Ch. . . . . . . . Ma. . . . . &&. . . . . &&&&|  ~~ pond
       +----------------------------------------------------+
        a b c d e f g h i j k l m n o p q r s t u v w x y z
    The ground is dry.
    The council has sent another hedge.

    -- November, year 1 of 5 -- Shed: 3 slabs, 7 hedges, 1 bench, 1 bed --
    """
  reply = play.answer("next")
  expect "{reply}\n\n{play.prompt()}" == sample
}
