# Notes

## Open questions
None.

## Rules that must always hold
1. The lawn only wears where someone really walked, and every step on it wears it.
2. Every visitor takes the easiest route by their own preferences, given the ground that day,
   however hard it is.
3. Every gate and landmark can be reached from every other, whatever I plant.
4. A worn patch is easier to walk than fresh grass, until rain turns it to mud.
5. I can't place what I haven't got, anywhere in the park, and a refused order costs me nothing.
6. The maps show where people really went.
7. The competition is judged after exactly five years, and the same seed and orders give the same game.
8. I'm warned of every bed that's trampled as I plant it, and of no other.
9. A surveyed walk is, square for square, the one that such a visitor would really take on that
   ground, even where two routes are equally easy.
10. Surveying changes nothing. It wears no lawn, never shows in `paths` or `follow`, and the game goes
    on just as it would have without it.
11. After a plain `undo`, the game goes on exactly as if I'd placed and lifted nothing since the month
    began.
12. `undo` never changes the wear or the date, and `undo SQUARES` changes no square that I didn't name.
13. Plain `survey` says that too few would pass exactly those beds in flower whose count of passers-by,
    as README.md gives it, is under 3.
14. No line that I type makes the program quit, except `quit` in full.

## Other rules that a player would notice
These are the ones that neither SPEC.md nor README.md gives.

### The ground
- Wet lawn wears faster than dry, and a flower bed faster still. A picnic spot, like any stop partway
  through an errand, is trodden twice, since people linger there.
- Bare lawn is mud when the ground is damp or soaked, and thin lawn when it's soaked.
- Grass mends fastest in spring, and not at all in December or January, or under a slab or a bench.
  Covering a worn patch only hides it.
- A bed that's worn thin is trampled, and is walked like worn lawn until it recovers. The map shows it
  as `xx` even when it's mud.

### The keeper's work
- The shed starts with 6 slabs, 6 hedges, 1 bench and 4 beds. One more thing comes each month: in a
  year, 6 slabs, 3 beds, 2 hedges and a bench. An undo leaves this month's delivery in the shed.
- Placing and lifting pass over gates, landmarks, trees and the pond.
- Beds and benches put people off but don't block them, so they never count as a fence. Lawn and
  benches may be hedged off.
- The warning about trampled beds is a line under the reply, which names each once, in the order given.
  The beds are still planted. A refused order has no warning, and nor does putting a bed back.
- `undo` counts each square that it changes, once, and says nothing of the others. With none to put
  back, it says "Nothing to undo."
- `undo SQUARES` is judged by the park that it would leave, so one named square can supply another. If
  it's short of several things, the reply names the first in the shed's order.

### The visitors and the judges
- People only eat out when the ground is dry, and with no free bench they pick a spot on the lawn.
- Rain keeps about half the joggers and children at home.
- Each July after the first, the town opens something that adds errands, in an order that the seed
  decides. They're numbered on from the ten everyday ones, as they're announced.
- Grown-ups complain of stepping in mud, and of finding no bench. Commuters and children complain of
  a walk that's over a quarter longer than it would be in an empty field.
- The lawn is judged as it looks on the day, so dressing it up in the last June is fair. The judges
  round averages down, so 15.9 beds admired a day count as 15.
- `paths` draws past walks over today's layout, so a new hedge can carry a mark. From one person a
  day to just under ten, the mark is the nearest digit.

### Surveys
- A survey takes weekday and weekend errands alike, and ignores today's weather. A lunch errand sends
  four walkers to each bench within reach and back, and none when it's wet.
- Next July's errands are only surveyed by number. Any number higher than `errands` shows gets just
  "There's no errand N. Type errands for the list." A survey of errand 0, or of both a kind and a
  number, is refused as unclear.
- The earlier walks on a survey's map go to the benches that were within reach as the month began. All
  that's under the map is about the park as it stands, so a map with `-` on it can still have
  "No walks to survey."
- Each errand with a complaint gets a line that counts its walkers who would complain, as real visitors
  do, and names every muddy square that they cross, including a muddy `xx`. A survey's lists name each
  square once, row by row from the top, left to right.
- Only plain `survey` tells of benches and beds. Lunches are the open lunch errands' people on a
  weekday or a weekend day, whichever is more. Only beds in flower are named. One is trodden if any
  walk crosses it, even a lunch walk, and it can be on both lists.

### Too early, too late and blank
- `undo` and `survey` work before the first month. `judges` then says that nobody has come in place of
  giving marks, but still lists the medals and says what the marks are for.
- After the last month, work, `undo` and `survey` get "The competition is over.", however high the
  survey's number. Badly written squares are told of first.
- A blank line gets no reply.
