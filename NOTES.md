# Notes

## Open questions
None.

## Rules that must always hold
1. The lawn only wears where someone really walked, and every step on it wears it.
2. Every visitor takes the easiest route by their own preferences, given the ground that day,
   however hard it is.
3. Every gate and landmark can be reached from every other, whatever I plant.
4. A worn patch is easier to walk than fresh grass, until rain turns it to mud.
5. I can't place what I haven't got, anywhere in the park, and a refused order costs me nothing.
6. The maps show where people really went.
7. The competition is judged after exactly five years, and the same seed and orders give the same game.
8. I'm warned of every bed that's trampled as I plant it, and of no other.
9. A surveyed walk is, square for square, the one that such a visitor would really take on that
   ground, even where two routes are equally easy.
10. Surveying changes nothing. It wears no lawn, never shows in `paths` or `follow`, and the game goes
    on just as it would have without it.
11. After a plain `undo`, the game goes on exactly as if I'd placed and lifted nothing since the month
    began.
12. `undo` never changes the wear or the date, and `undo SQUARES` changes no square that I didn't name.
13. Plain `survey` says that too few would pass exactly those beds in flower whose count of passers-by,
    as below, is under 3.
14. No line that I type makes the program quit, except `quit` in full.

## Other rules that a player would notice
- A year runs from July to June, and the judges give trial marks each June before the last.
- `next N` tells all that N single months would, news and trial marks included, but draws only the
  last map.
- People step in eight directions, but not diagonally past the corner of a hedge, a tree or the pond.
- Beds and benches put people off but don't block them, so they never count as a fence.
- Lawn and benches may be hedged off.
- A picnic spot, like any stop partway through an errand, is trodden twice, since people linger there.
- Everyone finds the ground as it was in the morning. The day's wear shows the next day.
- Wet lawn wears faster than dry, and a flower bed faster still. A bed that's worn thin is trampled,
  and is walked like worn lawn until it recovers. The map shows it as `xx` even when it's mud.
- Planting clears no wear, even wear that a slab, a bench or a hedge was hiding. The order is still
  done, and a line under the reply names its new beds that show as `xx`, once each, in the order
  given. The weather makes no difference, and a refused order has no such line.
- Bare lawn is mud when the ground is damp or soaked, and thin lawn when it's soaked.
- Grass mends fastest in spring, and not at all in December or January, or under a slab or a bench.
  Covering a worn patch hides it, but the wear is still there when the cover is lifted.
- The shed starts with 6 slabs, 6 hedges, 1 bench and 4 beds. One more thing comes each month: in a
  year, 6 slabs, 3 beds, 2 hedges and a bench.
- An order is done whole or refused whole. Whatever it replaces goes back to the shed, and it passes
  over gates, landmarks, trees and the pond. No work can be done after the competition.
- `undo` counts each square that it changes, once, and says nothing of the others. With none to put
  back, it says "Nothing to undo." This month's delivery stays in the shed.
- `undo SQUARES` is judged by the park that it would leave, so one named square can supply another.
  It's refused whole if that would leave the shed short or cut a place off. If it's short of several
  things, the reply names the first in the shed's order.
- Putting back a trampled bed gives no warning, since it isn't being planted.
- `undo` works before the first month. After the last it gets "The competition is over.", unless its
  squares are badly written, which is told first, as for `lift`.
- People only eat out when the ground is dry. Each picks any free bench within reach, however far off,
  or else a spot on the lawn. A bench seats one person a day.
- Rain keeps about half the joggers and children at home. The keeper's work never changes who comes.
- Each July after the first, the town opens something that adds errands. The seed decides the order.
- Grown-ups complain of stepping in mud, and of finding no bench. Commuters and children complain of
  a walk that's over a quarter longer than it would be in an empty field.
- The lawn is judged as it looks on the day, so dressing it up in the last June is fair.
- The judges round averages down, so 15.9 beds admired a day count as 15.
- Until a month has passed, `judges` says that nobody has come in place of giving marks. It still
  lists the medals, and says what the marks are for.
- `paths` draws past walks over today's layout, so a new hedge can carry a mark. From one person a
  day to just under ten, the mark is the nearest digit.
- `errands` lists its rows by number: the ten everyday ones, and then the town's as they're announced.
  An errand keeps its number all game.
- A survey sends one walker of each manners on every errand that's open this month, weekday or
  weekend, on dry or soaked ground whatever today's weather. A lunch errand sends four to each bench
  within reach and back, none when it's wet, and none to the lawn.
- Next July's errands are only surveyed by number. Any number higher than `errands` shows gets just
  "There's no errand N. Type errands for the list." Surveys work before the first month. After the
  last, a survey gets "The competition is over.", however high its number.
- A survey of errand 0, or of both a kind and a number, is refused as unclear.
- A survey's map compares its walks with the same survey of the park as the month began, with the
  benches that were within reach then. Gates and landmarks keep their names. All that's under the map
  is about the park as it stands, so a map with `-` on it can still have "No walks to survey."
- Surveyed walkers mind mud and detours as real visitors do. Each errand with a complaint gets a line
  that counts them and names every muddy square that they cross, including a muddy `xx`.
- Only plain `survey` tells of benches and beds. Lunches are the open lunch errands' people on a
  weekday or a weekend day, whichever is more. Only beds in flower are named. One is trodden if any
  walk crosses it, even a lunch walk. A bed can be on both lists.
- To count a bed's passers-by, a survey takes each open errand but a lunch. It multiplies the errand's
  weekday people by how many of its four walkers step on any of the bed's eight neighbors, divides by
  4 and rounds down. Then it adds those up. A walker counts once, however often they pass.
- A survey's lists name each square once, row by row from the top, left to right.
- Orders may be in either case, and `undo`, `next`, `map`, `paths`, `follow`, `survey`, `errands`
  and `judges` may be cut to their first letter. Blank lines are ignored, and the end of input ends
  the game.
- `q` alone, at any time, changes nothing and gets just "Type quit in full to end the game. Nothing is
  saved."
