# Keep Off the Grass

Tend a public park where every shortcut wears the lawn, and every worn patch invites more people to
follow. You have a little paving, a few hedges and a garden competition in five years.

    stet build -o tmp/grass
    tmp/grass

The game reads one order to a line. Nothing is saved, so quitting loses the game. `--seed N` plays
the same weather and visitors again, so a list of orders replays a game:

    printf 'next 3\npave q6-u2\nbed b6-e6\nnext\n' | tmp/grass --seed 1

That game's fourth month goes like this:

    October, year 1: 5 rainy days, 423 commuters, 62 joggers, 134 children.
      Complaints: muddy shoes 1, the long way round 7, no bench 49.

        a b c d e f g h i j k l m n o p q r s t u v w x y z
       +----------------------------------------------------+
     1 |&&&&. . Sc. . . . . . . . . . . . . . ::::St. . &&&&|  .  grass
     2 |&&. . . . ==. . . . . &&&&. . . . . ::. [],,. . . &&|  ,, flattened
     3 |. . . . . . ==. . . . . &&. . . . ::. [],,. . . . . |  :: thin
     4 |. . . . . . . ==. . . . . . . . Ba. [],,. . . . . . |  == bare
     5 |. . &&. . . . . ==. . . . . . ==,,[],,. . . . . . . |  %% mud
     6 |. ********. . . . ==. . . . ==,,[],,::. . . . &&. . |
     7 |Te[][][][][][][][][][][]Fo[][][][][][][][][][][][]Ca|  [] paving
     8 |. . . . . . . ==,,. . . []. . . . ==. . . . . . . . |  ## hedge
     9 |. . . . ~~~~~~. ==. . . []. . . . . ==. . . . . . . |  TT bench
    10 |. . . ~~~~~~~~~~==,,. ==[]. . . . . . Pl. . . . . . |  ** flowers
    11 |. . . . ~~~~~~. ==,,==,,[]. . . . . ==. . . . . . . |  xx trampled bed
    12 |. . . . . . . . . Ki::. []. . . . ==. . . . . &&. . |
    13 |&&. . . ==========. . . []========. . . . . . . . &&|  && tree
    14 |&&&&. Ch. . . . . . . . Ma. . . . . &&. . . . . &&&&|  ~~ pond
       +----------------------------------------------------+
        a b c d e f g h i j k l m n o p q r s t u v w x y z
    The ground is dry.

## How to play
| Order | What it does |
|-|-|
| `pave`, `hedge`, `bench` or `bed`, then squares | Places things, on squares such as `f7` or lines such as `f7-k7-m9` |
| `lift`, then squares | Puts things back in the shed, to use again |
| `undo`, or `undo` and then squares | Puts every square, or just those, back as it was when this month began |
| `next`, `next 3` | Lets a month go by, or several |
| `map`, `map wet` | Shows the park today, or as it would be after rain |
| `paths`, `paths children`, `paths all` | Maps where people walked last month, or in all your time |
| `follow jogger`, `follow child 20` | Shows one of last month's visitors: their errand, route and preferences |
| `survey`, `survey wet joggers`, `survey 4` | Maps where people would walk on dry or soaked ground: everyone, one kind or one errand |
| `errands` | Lists by number who is going where, and what the town opens next July |
| `judges` | Gives today's marks, once a month has passed, and says what they're for |
| `help`, `quit` | Lists the orders, or ends the game. `quit` has to be typed in full |

Commuters like paving, joggers like bare earth, and children like mud and hardly notice flowers.
Some of each mind the sign more than others. Watch where they go before you spend your slabs, and
remember that the last keeper's paths can be lifted. A bed on thin or bare lawn is trampled from the
start and turns nobody aside, so the game warns you when you plant one.

A bench seats one person a day, and people pick any free one within reach, however far off. So they
may pass an empty bench at their own gate, and cross the park to another.

`survey`, or `s`, tries a plan before you spend a month on it. It sends four imagined walkers, one of
each manners, on each of this month's errands, or on the one whose number you give, which may be next
July's. Its map has `+` where they only walk since this month's orders, `-` where they only walked
before them, and `@` where they walk either way. Under it is a list of complaints: the errands whose
walkers would complain of mud, and where, or of the long way round. Children never mind mud, nor
joggers a long way round, so the map can show either without a line under it. A survey is of the park
as it stands, so real walks drift from it as the month wears the ground. Picnics on the lawn are left
out.

Plain `survey` also counts the benches within reach, and names the beds that would be trodden, or that
too few would pass. That last line is an estimate for a dry weekday without lunches, so a bed near the
limit of three people can do better or worse with the judges.

`undo`, or `u`, drops a plan, and `undo m13` drops just that part of it. It never reaches back past a
`next`, and can't itself be undone. Plain `undo` is never refused before the competition. Undoing only
some squares is refused if what they had is now in use elsewhere and the shed has too few, or if an
old hedge would cut a place off. Name the squares that are in the way too, or lift them first.

The judges give 40 marks for the lawn, 20 for flowers that people pass, and 40 for a public with
nothing to complain of. Gold takes 80.

## What's proved
The rules below are proved, with one gap that they all share. Reading what you type, beyond what
Quitting says, is only tested. So are picking the days, people or errands to show, and printing the
answer.

- **Wear.** A square only gets more worn on a day when somebody's route crosses it, and unworn ground
  never looks worn. Each day the grass grows, and then every step on lawn or a bed adds wear, until the
  square is worn right out. Nothing else changes the wear, not even placing or lifting things. The
  rates of wear and growth are only tested.
- **Routes.** From each stop to the next, every visitor takes a route that's easiest for them, on the
  ground as it was that morning. They can step to any of the eight neighbors, but not into a hedge, a
  tree or the pond, or across its corner. A step's effort is its length (5, or 7 diagonally) times how
  much they mind its two squares together. Which surface a square counts as, and how much each visitor
  minds it, are only tested, beyond what Trails says.
- **Trails.** Everyone finds flattened lawn easier than fresh grass, thin easier still and bare easiest.
  More wear never makes lawn harder until it's mud, which grown-ups find harder than fresh grass.
  There's only mud where the ground is both worn and wet, and lawn that's worn right out is always mud
  when it's soaked. How much wear each stage takes is only tested.
- **Gates.** Every gate and landmark can always be reached from every other. They never move, and nor
  do the trees or the pond.
- **Seats.** Nobody sets out for a seat, or any other stop, that they can't reach. That every bench and
  patch of lawn within reach is on offer, and which one is picked, are only tested.
- **Orders.** You own just what you began with and what's been delivered, and whatever isn't in the park
  is in the shed. Until the competition, placing or lifting is refused exactly when it would leave you
  short or cut a place off. A refused order changes nothing. Any other is done whole, and changes only
  what stands on its squares. Maps, reports and surveys change nothing. What each month delivers is
  only tested.
- **Undo.** An undo gives its squares what they had as the month began, and changes nothing else: no
  other square, nor the wear or the date. It's refused on the same terms as placing or lifting. Until
  the competition, undoing every square is never refused, and leaves the game exactly as the month
  began. That plain `undo` means every square is only tested.
- **Warnings.** The beds picked for "Too worn to flower" are exactly the order's new beds that the map
  shows as `xx`, in any weather.
- **Time.** The game ends after exactly five years of 365 days, and nothing changes the park after
  that. `next N` passes N months, or as many as are left. The judges never inspect a park that hasn't
  opened.
- **Quitting.** Unless the program crashes or its input or output fails, a game only stops at the end
  of the input, or on a line whose only word is `quit`, in either case. `q` alone changes nothing.
  Making sense of a line never crashes, unless memory runs out. That answering it never does is only
  tested.
- **No month gets stuck.** However you lay out the park, working out a month's weather, walks and wear
  always finishes without a crash, unless memory runs out. This doesn't cover judging or printing.
- **Maps.** `paths` counts exactly how many people crossed each square, and marks just the squares that
  somebody crossed. `'` means under one person a day, `+` ten or more, and a digit is out by less than
  one. `follow` marks just the squares on the visitor's route. No map marks a gate or a landmark.
- **Surveys.** A surveyed walker takes the very route that a real visitor of that kind and manners
  would, between the same stops on the same ground, even where routes tie. A survey's ground is what
  real visitors would find with that layout, wear and wetness. Each errand but a lunch sends one walker
  of each manners. The map compares two surveys, and has `@` just where both walk, `+` where only the
  later does, and `-` where only the earlier does. That the earlier one is of the park as the month
  began is only tested, as are the walkers' stops, lunches, and all that's under the map but the next
  rule.
- **Beds that too few would pass.** The beds picked for that line are exactly those in flower with a
  count under 3. Each surveyed errand but a lunch adds a quarter of its weekday people for each walker
  who steps on any of the bed's eight neighbors, rounded down errand by errand.

The compiler also checks that the code that answers orders can't read a clock, a file or anything
else outside it, so a game depends only on its seed and its orders.

## What's only tested
- What's printed for `map`, `map wet`, each form of `paths`, and `follow` for each of a month's
  visitors. The maps are read back, and every square is compared with a model.
- What's printed for `survey`. Through two and a half years of random orders, its map and the lines
  under it are compared with a model that really sends the walkers.
- That a bed which a survey passes is admired on at least a quarter of dry weekdays, while the ground
  stays as it was surveyed. Real crowds are sent through random parks for this.
- What's printed for `undo`. Through three months of random work, its reply and the shed are compared
  with a model.
- That an errand keeps its number all game.
- That each day gets its own season's growth, and the errands of its year and its day of the week. A
  year's wear is replayed from the diary with a model.
- The weather, who comes, the town's plans, complaints, marks and the wording of reports.
- That `next N` tells all that single months do, and the keeper's work never changes who comes.
- That trails draw people in and mud widens them.
- That the judges call each June and give their result once, doing nothing wins nothing, and gold
  can be won. Scripts play whole games for these.

## What's checked at run time
That the park as it's first drawn is connected is checked as each game starts. The code that
surveys, judges and prints keeps its checks on sums and indexes, on what a lawn can look like,
and that a surveyed lunch has a bench.
