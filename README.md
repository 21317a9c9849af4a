# Keep Off the Grass

Keep Off the Grass is a game for the terminal. You tend a public park where every shortcut wears the
lawn, and every worn patch invites more people to follow. Rain turns their trails to mud, and people
step around the mud and widen it.

You have a little paving, a few hedges and five years until the garden competition. Each month you
place paths, hedges, benches and flower beds, and then commuters, joggers and children cross the park
on their own errands. The judges give 40 marks for the lawn, 20 for flowers that people pass, and 40
for a public with nothing to complain of. A gold medal takes 80.

## How to play
Build the game and start it:

    stet build -o tmp/grass
    tmp/grass

Type one order to a line. Nothing is saved, so quitting loses the game. With `--seed N` you get the
same weather and visitors again, so a list of orders replays a game. This example watches for three
months, paves the trail to Station Gate, plants four beds and lets one more month go by:

    printf 'next 3\npave q6-u2\nbed b6-e6\nnext\n' | tmp/grass --seed 1 | tail -n 25

It prints the end of that game:

    October, year 1: 5 rainy days, 423 commuters, 62 joggers, 134 children.
      Complaints: muddy shoes 1, the long way round 7, no bench 49.

        a b c d e f g h i j k l m n o p q r s t u v w x y z
       +----------------------------------------------------+
     1 |&&&&. . Sc. . . . . . . . . . . . . . ::::St. . &&&&|  .  grass
     2 |&&. . . . ==. . . . . &&&&. . . . . ::. [],,. . . &&|  ,, flattened
     3 |. . . . . . ==. . . . . &&. . . . ::. [],,. . . . . |  :: thin
     4 |. . . . . . . ==. . . . . . . . Ba. [],,. . . . . . |  == bare
     5 |. . &&. . . . . ==. . . . . . ==,,[],,. . . . . . . |  %% mud
     6 |. ********. . . . ==. . . . ==,,[],,::. . . . &&. . |
     7 |Te[][][][][][][][][][][]Fo[][][][][][][][][][][][]Ca|  [] paving
     8 |. . . . . . . ==,,. . . []. . . . ==. . . . . . . . |  ## hedge
     9 |. . . . ~~~~~~. ==. . . []. . . . . ==. . . . . . . |  TT bench
    10 |. . . ~~~~~~~~~~==,,. ==[]. . . . . . Pl. . . . . . |  ** flowers
    11 |. . . . ~~~~~~. ==,,==,,[]. . . . . ==. . . . . . . |  xx trampled bed
    12 |. . . . . . . . . Ki::. []. . . . ==. . . . . &&. . |
    13 |&&. . . ==========. . . []========. . . . . . . . &&|  && tree
    14 |&&&&. Ch. . . . . . . . Ma. . . . . &&. . . . . &&&&|  ~~ pond
       +----------------------------------------------------+
        a b c d e f g h i j k l m n o p q r s t u v w x y z
    The ground is dry.
    The council has sent another hedge.

    -- November, year 1 of 5 -- Shed: 3 slabs, 7 hedges, 1 bench, 1 bed --

Each square is two characters wide, and is named by its column and row. Pairs of letters such as `St`
and `Fo` are the gates and landmarks, which `help` lists. The last line is the prompt, which gives
the month and what's in your shed. A year runs from July to June, and the judges give trial marks
each June before the last.

| Order | What it does |
|-|-|
| `pave`, `hedge`, `bench` or `bed`, then squares | Places things, on squares such as `f7` or lines such as `f7-k7-m9` |
| `lift`, then squares | Puts things back in the shed, to use again |
| `undo`, or `undo` and then squares | Puts every square, or just those, back as it was when this month began |
| `next`, `next 3` | Lets a month go by, or several. It tells of every month, but draws only the last map |
| `map`, `map wet` | Shows the park today, or as it would be after rain |
| `paths`, `paths children`, `paths all` | Maps where people walked last month, or in all your time |
| `follow jogger`, `follow child 20` | Shows one of last month's visitors: their errand, route and preferences |
| `survey`, `survey wet joggers`, `survey 4` | Maps where people would walk on dry or soaked ground: everyone, one kind or one errand |
| `errands` | Lists by number who is going where, and what the town opens next July |
| `judges` | Gives today's marks, once a month has passed, and says what they're for |
| `help` or `?` | Lists the orders |
| `quit` | Ends the game, as the end of the input does |

Orders may be in either case, and those from `undo` to `judges` may be cut to their first letter.
`quit` has to be typed in full, and `q` alone only says so.

### The visitors
Commuters like paving, joggers like bare earth, and children like mud and hardly notice flowers. Their
manners differ too: each is careless, hurried, polite or scrupulous about the sign that says to keep
off the grass. Watch where they go before you spend your slabs, and remember that the last keeper's
paths can be lifted. A bed on thin or bare lawn is trampled from the start and turns nobody aside, so
the game warns you when you plant one.

A bench seats one person a day, and people pick any free one within reach, however far off. So they
may pass an empty bench at their own gate, and cross the park to another.

### Trying a plan
`survey` tries a plan before you spend a month on it. It sends four imagined walkers, one of each
manners, on each of this month's errands, or on the one whose number you give, which may be next
July's. Its map has `+` where they only walk since this month's orders, `-` where they only walked
before them, and `@` where they walk either way. A survey is of the park as it stands, so real walks
drift from it as the month wears the ground. Picnics on the lawn are left out.

Under the map is a list of complaints: the errands whose walkers would complain of mud, and where, or
of the long way round. Children never mind mud, nor joggers a long way round, so the map can show
either without a line under it.

Plain `survey` also counts the benches within reach, and names the beds that would be trodden, or that
too few would pass. That last line is an estimate for a dry weekday without lunches, so a bed near the
limit of three people can do better or worse with the judges.

`undo` drops a plan, and `undo m13` drops just that part of it. It never reaches back past a `next`,
and can't itself be undone. Plain `undo` is never refused before the competition. Undoing only some
squares is refused if what they had is now in use elsewhere and the shed has too few, or if an old
hedge would cut a place off. Name the squares that are in the way too, or lift them first.

## What's proved
`stet prove` shows that the rules in this section hold for every seed and every list of orders. They
say what the game works out once it has understood an order. The section after this one lists what
they leave to tests.

The brief in SPEC.md sets three rules:
1. **Wear appears only where someone walked.** A square only gets more worn on a day when somebody's
   route crosses it, and unworn ground never looks worn. Each day the grass grows, and then every step
   on lawn or a bed adds wear, until the square is worn right out. Nothing else changes the wear, not
   even placing or lifting things.
2. **Each visitor takes the easiest route.** From each stop to the next, no route takes that visitor
   less effort, on the ground as it was that morning. They can step to any of the eight neighboring
   squares, but not into a hedge, a tree or the pond, or across its corner. A step's effort is its
   length (5, or 7 diagonally) times how much they mind its two squares together.
3. **Every gate can be reached from every other.** The same goes for the landmarks. Gates and landmarks
   never move, and nor do the trees or the pond.

These are proved too:
- **Trails.** Everyone finds flattened lawn easier than fresh grass, thin easier still and bare easiest.
  More wear never makes lawn harder until it's mud, which grown-ups find harder than fresh grass.
  There's only mud where the ground is both worn and wet, and lawn that's worn right out is always mud
  when it's soaked.
- **Seats.** Nobody sets out for a seat, or any other stop, that they can't reach.
- **The shed.** You own just what you began with and what's been delivered, and whatever isn't in the
  park is in the shed.
- **Work.** Until the competition, placing, lifting or undoing is refused exactly when it would leave
  you short or cut a place off. Work that's refused changes nothing. Any other is done whole, and
  changes only what stands on its squares, so never the wear or the date.
- **Undo.** An undo gives its squares what they had as the month began. Until the competition, undoing
  every square is never refused, and leaves the game exactly as the month began.
- **Looking.** Maps, reports and surveys change nothing.
- **Warnings.** The beds picked for "Too worn to flower" are exactly the order's new beds that the map
  shows as `xx`, in any weather.
- **Time.** The game ends after exactly five years of 365 days, and nothing changes the park after
  that. `next N` passes N months, or as many as are left. The judges never inspect a park that hasn't
  opened.
- **Quitting.** Unless the program crashes or its input or output fails, a game only stops at the end
  of the input, or on a line whose only word is `quit`, in either case. `q` alone changes nothing.
- **Crashes.** Unless memory runs out, making sense of a line never crashes, and working out a month's
  weather, walks and wear always finishes without a crash, however you lay out the park.
- **Maps.** For the days that it's given, `paths` counts exactly how many people crossed each square,
  and gives a mark to just the squares that somebody crossed. `'` means under one person a day, `+` ten
  or more, and a digit is out by less than one. For the visitor that it's given, `follow` gives a mark
  to just the squares on their route. No map gives a mark to a gate or a landmark.
- **Surveys.** A surveyed walker takes the very route that a real visitor of that kind and manners
  would, between the same stops on the same ground, even where routes tie. A survey's ground is what
  real visitors would find with that layout, wear and wetness. Each surveyed errand but a lunch sends
  one walker of each manners. The map compares two surveys, and has `@` just where both walk, `+` where
  only the later does, and `-` where only the earlier does.
- **Beds that too few would pass.** The beds picked for that line of a survey are exactly those in
  flower with a count under 3. Each surveyed errand but a lunch adds a quarter of its weekday people
  for each walker who steps on any of the bed's eight neighbors, rounded down errand by errand.

The compiler also checks that the code that answers orders can't read a clock, a file or anything
else outside it, so a game depends only on its seed and its orders.

## What's only tested
`stet test --scripts` checks the rest on examples, on random input and by playing whole games.
- **Reading orders.** Apart from `quit` and `q`, what a line means is only tested. That includes which
  squares it names, and that plain `undo` means every square.
- **Printing answers.** The wording of every reply is only tested, and so is picking the days, people
  or errands to show. The maps of `map`, `paths`, `follow` and `survey` are read back, and every square
  is compared with a model. The replies to `undo` are compared with a model through three months of
  random work, and `next N` with single months.
- **Other crashes.** That the rest of answering a line never crashes is only tested. That takes in
  placing, undoing, surveying, judging and printing.
- **The ground.** Tests cover the rates of wear and growth, how much wear each stage takes, which
  surface a square counts as, and how much each visitor minds it. They show that trails draw people in
  and that mud widens them. A year's wear is replayed with a model, to see that each day gets its own
  season's growth.
- **Who comes.** Tests cover the weather, the town's plans, and which errands are run in each year and
  on each day of the week. They show that an errand keeps its number all game, that the keeper's work
  never changes who comes, and that any bench or patch of lawn within reach may be picked as a seat.
- **Deliveries.** What each month brings to the shed is only tested.
- **The rest of a survey.** Its walkers' stops, its lunches, its other lines under the map, and that it
  compares with the park as the month began are checked against a model that really sends the walkers,
  through two and a half years of random orders. Real crowds are also sent through random parks, to see
  that a bed which a survey passes is admired on at least a quarter of dry weekdays, while the ground
  stays as it was surveyed.
- **Judging.** Complaints and marks are only tested. Whole games show that the judges call each June
  and give their result once, that doing nothing wins nothing, and that each medal can be won.

## What's checked as the game runs
Each game starts by checking that the park as it's first drawn is connected. The code that surveys,
judges and prints checks its sums and indexes, what a lawn can look like, and that a surveyed lunch
has a bench. If one of those checks ever failed, the game would stop with an error.
