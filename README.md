# Keep Off the Grass

Tend a public park where every shortcut wears the lawn, and every worn patch invites more people to
follow. You have a little paving, a few hedges and a garden competition in five years.

    stet build -o tmp/grass
    tmp/grass

The game reads one order to a line. `--seed N` plays the same weather and visitors again, so a list
of orders replays a game:

    printf 'next 3\npave q6-u2\nbed b6-e6\nnext\n' | tmp/grass --seed 1

That game's fourth month goes like this:

    October, year 1: 5 rainy days, 423 commuters, 62 joggers, 134 children.
      Complaints: muddy shoes 1, the long way round 7, no bench 49.

        a b c d e f g h i j k l m n o p q r s t u v w x y z
       +----------------------------------------------------+
     1 |&&&&. . Sc. . . . . . . . . . . . . . ::::St. . &&&&|  .  grass
     2 |&&. . . . ==. . . . . &&&&. . . . . ::. [],,. . . &&|  ,, flattened
     3 |. . . . . . ==. . . . . &&. . . . ::. [],,. . . . . |  :: thin
     4 |. . . . . . . ==. . . . . . . . Ba. [],,. . . . . . |  == bare
     5 |. . &&. . . . . ==. . . . . . ==,,[],,. . . . . . . |  %% mud
     6 |. ********. . . . ==. . . . ==,,[],,::. . . . &&. . |
     7 |Te[][][][][][][][][][][]Fo[][][][][][][][][][][][]Ca|  [] paving
     8 |. . . . . . . ==,,. . . []. . . . ==. . . . . . . . |  ## hedge
     9 |. . . . ~~~~~~. ==. . . []. . . . . ==. . . . . . . |  TT bench
    10 |. . . ~~~~~~~~~~==,,. ==[]. . . . . . Pl. . . . . . |  ** flowers
    11 |. . . . ~~~~~~. ==,,==,,[]. . . . . ==. . . . . . . |  xx trampled bed
    12 |. . . . . . . . . Ki::. []. . . . ==. . . . . &&. . |
    13 |&&. . . ==========. . . []========. . . . . . . . &&|  && tree
    14 |&&&&. Ch. . . . . . . . Ma. . . . . &&. . . . . &&&&|  ~~ pond
       +----------------------------------------------------+
        a b c d e f g h i j k l m n o p q r s t u v w x y z
    The ground is dry.

## How to play
| Order | What it does |
|-|-|
| `pave`, `hedge`, `bench` or `bed`, then squares | Places things, on squares such as `f7` or lines such as `f7-k7-m9` |
| `lift`, then squares | Puts things back in the shed, to use again |
| `next`, `next 3` | Lets a month go by, or several |
| `map`, `map wet` | Shows the park today, or as it would be after rain |
| `paths`, `paths children`, `paths all` | Maps where people walked last month, or in all your time |
| `follow jogger`, `follow child 20` | Shows one of last month's visitors: their errand, route and preferences |
| `errands` | Lists who is going where, and what the town opens next July |
| `judges` | Gives today's marks, and says what they're for |
| `help`, `quit` | Lists the orders, or ends the game |

Commuters like paving, joggers like bare earth, and children like mud and hardly notice flowers.
Some of each mind the sign more than others. Watch where they go before you spend your slabs, and
remember that the last keeper's paths can be lifted. The judges give 40 marks for the lawn, 20 for
flowers that people pass, and 40 for a public with nothing to complain of. Gold takes 80.

## What's proved
- A square is only ever worn if somebody's route crossed it, and it only gets more worn on a day
  when one did. Placing or lifting things never changes the wear.
- From each stop of an errand to the next, no route is easier for that visitor than the one they
  take, on the ground as it was that morning. Nobody steps into a hedge, a tree or the pond.
- Every gate and landmark can always be reached from every other.
- The more worn the lawn, the easier everyone finds it, until it's mud. Grown-ups find mud harder
  than fresh grass, and there's only mud where the ground is both worn and wet.
- The park never holds more of anything than you own, and a refused order changes nothing.
- The counts behind the `paths` map are exactly the number of people who crossed each square.

## What's only tested
- What counts as a step, and its effort, which the proofs above take as given. Routes are compared
  with a slow model.
- That an order is refused only when it should be, which is also compared with a model.
- Reading orders, drawing maps, the weather, the errands, deliveries, complaints and marks.
- That trails draw people in and mud widens them.
- That a seed replays, the competition comes after 60 months, doing nothing wins nothing and gold
  can be won. Scripts play whole games for these.

That a visitor's stops can be reached is checked on every walk.
