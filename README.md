# Keep Off the Grass

Tend a public park where every shortcut wears the lawn, and every worn patch invites more people to
follow. You have a little paving, a few hedges and a garden competition in five years.

    stet build -o tmp/grass
    tmp/grass

The game reads one order to a line. Nothing is saved, so quitting loses the game. `--seed N` plays
the same weather and visitors again, so a list of orders replays a game:

    printf 'next 3\npave q6-u2\nbed b6-e6\nnext\n' | tmp/grass --seed 1

That game's fourth month goes like this:

    October, year 1: 5 rainy days, 423 commuters, 62 joggers, 134 children.
      Complaints: muddy shoes 1, the long way round 7, no bench 49.

        a b c d e f g h i j k l m n o p q r s t u v w x y z
       +----------------------------------------------------+
     1 |&&&&. . Sc. . . . . . . . . . . . . . ::::St. . &&&&|  .  grass
     2 |&&. . . . ==. . . . . &&&&. . . . . ::. [],,. . . &&|  ,, flattened
     3 |. . . . . . ==. . . . . &&. . . . ::. [],,. . . . . |  :: thin
     4 |. . . . . . . ==. . . . . . . . Ba. [],,. . . . . . |  == bare
     5 |. . &&. . . . . ==. . . . . . ==,,[],,. . . . . . . |  %% mud
     6 |. ********. . . . ==. . . . ==,,[],,::. . . . &&. . |
     7 |Te[][][][][][][][][][][]Fo[][][][][][][][][][][][]Ca|  [] paving
     8 |. . . . . . . ==,,. . . []. . . . ==. . . . . . . . |  ## hedge
     9 |. . . . ~~~~~~. ==. . . []. . . . . ==. . . . . . . |  TT bench
    10 |. . . ~~~~~~~~~~==,,. ==[]. . . . . . Pl. . . . . . |  ** flowers
    11 |. . . . ~~~~~~. ==,,==,,[]. . . . . ==. . . . . . . |  xx trampled bed
    12 |. . . . . . . . . Ki::. []. . . . ==. . . . . &&. . |
    13 |&&. . . ==========. . . []========. . . . . . . . &&|  && tree
    14 |&&&&. Ch. . . . . . . . Ma. . . . . &&. . . . . &&&&|  ~~ pond
       +----------------------------------------------------+
        a b c d e f g h i j k l m n o p q r s t u v w x y z
    The ground is dry.

## How to play
| Order | What it does |
|-|-|
| `pave`, `hedge`, `bench` or `bed`, then squares | Places things, on squares such as `f7` or lines such as `f7-k7-m9` |
| `lift`, then squares | Puts things back in the shed, to use again |
| `undo`, or `undo` and then squares | Puts every square, or just those, back as it was when this month began |
| `next`, `next 3` | Lets a month go by, or several |
| `map`, `map wet` | Shows the park today, or as it would be after rain |
| `paths`, `paths children`, `paths all` | Maps where people walked last month, or in all your time |
| `follow jogger`, `follow child 20` | Shows one of last month's visitors: their errand, route and preferences |
| `survey`, `survey wet joggers`, `survey 4` | Maps where people would walk on dry or soaked ground: everyone, one kind or one errand |
| `errands` | Lists by number who is going where, and what the town opens next July |
| `judges` | Gives today's marks, once a month has passed, and says what they're for |
| `help`, `quit` | Lists the orders, or ends the game |

Commuters like paving, joggers like bare earth, and children like mud and hardly notice flowers.
Some of each mind the sign more than others. Watch where they go before you spend your slabs, and
remember that the last keeper's paths can be lifted. A bed on thin or bare lawn is trampled from the
start and turns nobody aside, so the game warns you when you plant one.

`survey`, or `s`, tries a plan before you spend a month on it. It sends four imagined walkers, one of
each manners, on each of this month's errands, or on the one whose number you give, which may be next
July's. Its map has `+` where they only walk since this month's orders, `-` where they only walked
before them, and `@` where they walk either way. Under it are the errands that would meet mud, and
where, or go the long way round. Plain `survey` also counts the benches within reach, and names the
beds that would be trodden, or that too few would pass on a weekday. Picnics on the lawn are left out.
A survey is of the park as it stands, so real walks drift from it as the month wears the ground.

`undo`, or `u`, drops a plan, and `undo m13` drops just that part of it. It never reaches back past a
`next`, and can't itself be undone. Plain `undo` is never refused before the competition. Undoing only
some squares is refused if what they had is now in use elsewhere and the shed has too few, or if an
old hedge would cut a place off. Name the squares that are in the way too, or lift them first.

The judges give 40 marks for the lawn, 20 for flowers that people pass, and 40 for a public with
nothing to complain of. Gold takes 80.

## What's proved
- **Wear.** A square is only ever worn if somebody's route crossed it, and it only gets more worn on
  a day when one did. Each day, its wear changes by exactly the day's growth and then every step of
  every errand, so nobody crosses lawn or a bed without leaving a mark, until it's worn right out.
  Ground with no wear is never flattened, thin or bare. Placing or lifting things never changes the
  wear. The rates of wear and growth are only tested.
- **Routes.** From each stop of an errand to the next, no route is easier for that visitor than the
  one they take, on the ground as it was that morning. A step can go to any of the eight neighbors,
  unless it would enter a hedge, a tree or the pond, or cut its corner. A step's effort is its length,
  5 or diagonally 7, times the sum of what the visitor minds its two squares, however hard they are.
  How much each visitor minds each surface is only tested.
- **Gates.** Every gate and landmark can always be reached from every other. They stay where they
  were drawn, as do the trees and the pond.
- **Seats.** The search for benches and lawn finds just those that can be reached, and every visitor
  has a way to each of their stops. That all of those seats are offered, and which is picked, are
  only tested.
- **No month gets stuck.** However you lay out the park, working out a month's weather, walks and
  wear always ends without a panic, unless memory runs out. This stops short of judging and printing.
- **Trails.** Everyone finds each stage of worn lawn easier than the one before, and more wear never
  makes it harder until it's mud. Grown-ups find mud harder than fresh grass, and there's only mud
  where the ground is both worn and wet. A patch that's worn right out is mud whenever it's soaked.
  How much wear each stage takes is only tested.
- **Orders.** You own just what you began with and what's been delivered, and the park never holds
  more. Every item counts, on whichever square it stands, and the shed holds exactly the rest. Until
  the competition, an order to place or lift is refused just when it would leave you short or cut a
  place off. It's then not done at all, and otherwise it's done whole, and changes only the layout.
  Looking at maps or reports changes nothing. Reading the order, wording the reply and what each
  month delivers are only tested.
- **Undo.** Given the squares, an undo gives each just what it had as the month began, and changes no
  other square, nor the wear, the date or anything else. Until the competition, it's refused just when
  that would leave you short or cut a place off, and then nothing changes. An undo of every square is
  never refused, and leaves the game exactly as the month began, whatever orders came in between.
  Reading the order, that plain `undo` names every square, and the reply and its count are only tested.
- **Warnings.** Given the park before and after an order, the squares picked for "Too worn to flower"
  are just the order's new beds whose symbol is `xx`, in any weather. Printing that line, with each
  square once and in order, is only tested, against the map.
- **Time.** The game ends after exactly five years of 365 days. `next N` passes N months, or as many
  as are left, and nothing changes the park after that. The judges never inspect a park that hasn't
  opened.
- **Maps.** Given the days and the kind of visitor, the counts behind `paths` are exactly the number
  of people who crossed each square. A square's symbol has a mark just when its count isn't zero, or
  in `follow`, just when some leg of the errand crossed it. Gates and landmarks keep their names.
  `'` means under one person a day, `+` ten or more, and a digit is less than one from the true rate.
  Choosing the days and the people, and putting the symbols on the page, are only tested.
- **Surveys.** A surveyed walk is, square for square, the one that any real visitor of that kind and
  manners takes between the same stops on the same ground, even where routes tie. Surveying changes
  nothing in the game. Given a layout, its wear, the wetness and the errands, the ground is what a real
  morning's would be, and each errand but a lunch sends one walker of each manners. The layout "as the
  month began" is the one from before that month's orders. Given the two surveys, a square's symbol
  has `@`, `+` or `-` just when it's walked in both, only now or only then, unless it's a gate or a
  landmark. Choosing what to survey, the walkers' stops, lunches and all that's under the map are only
  tested.

The compiler also checks that the code that answers orders can't read a clock, a file or anything
else outside it, so a game depends only on its seed and its orders.

## What's only tested
- What's printed for `map`, `map wet`, each form of `paths`, and `follow` for each of a month's
  visitors. The maps are read back, and every square is compared with a model.
- What's printed for `survey`. Through two and a half years of random orders, its map and the lines
  under it are compared with a model that really sends the walkers.
- What's printed for `undo`. Through three months of random work, its reply and the shed are compared
  with a model.
- That an errand keeps its number all game.
- That each day gets its own season's growth, and the errands of its year and its day of the week. A
  year's wear is replayed from the diary with a model.
- The weather, who comes, the town's plans, complaints, marks and the wording of reports.
- That `next N` tells all that single months do, and the keeper's work never changes who comes.
- That trails draw people in and mud widens them.
- That the judges call each June and give their result once, doing nothing wins nothing, and gold
  can be won. Scripts play whole games for these.

## What's checked at run time
That the park as it's first drawn is connected is checked as each game starts. The code that reads
orders, surveys, judges and prints keeps its checks on sums and indexes, on what a lawn can look like,
and that a surveyed lunch has a bench.
