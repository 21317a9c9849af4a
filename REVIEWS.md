# Reviews

## 2027-01-08, after undo (275ae6e)
No bug found.

What I tried, with the built program:
- Forty whole games of random placing, lifting and undoing, about 29,000 orders, against a model of my
  own. The replies, the shed, the maps and the bed warnings all agreed, as did which orders were refused
  for a shortage or for cutting a place off. Each game's months printed the same when it was replayed
  with only the work that was kept.
- In those games, about 1,100 routes from `follow`, against a search of my own. Each was an easiest
  one. I skipped days with a trampled bed, since the map doesn't show how worn it is. Lawn only looked
  more worn where `paths` had a mark, and neither `paths` nor `survey` put anyone out of reach.
- Odd lines: CR LF, tabs, capitals, bad UTF-8, a NUL, half-written squares, 0 and numbers around 2^63,
  no last newline, a 10 MB order (under a second), and the game's own output as its input. Also the
  smallest and largest seeds, a hedged-off bench, and orders after the competition. Nothing panicked.
- A whole game takes about 3 s. Twenty each of `judges`, `survey` or `paths all` in its last month add
  under a quarter of a second.

For the owner to decide. Each is as NOTES.md or README.md says, but could catch a player out. All are
with `--seed 1`.
1. `survey` can pass a bed that hardly anyone admires. After `bed v5`, `survey` names no bed, yet three
   people pass it on only 3 of July's 31 days, and the judges count 0 beds. A survey counts all of an
   errand's people if just one of its four walkers goes by.
2. `undo SQUARES` can be refused, though the ticket gives each square whatever it had. `lift m8`,
   `pave b3-h3`, `undo m8` says "Refused: you're 1 slab short." `hedge d1 e2`, `next`, `lift e2`,
   `hedge f1`, `undo e2` is refused for shutting School Gate in. Plain `undo` works in both. This is
   already an open question in NOTES.md.
3. `q` ends the game at once, and nothing is saved. It's also a column's letter, so a slip can lose
   years of play, unless the player kept the seed and every order.
4. A survey never lists the mud that children cross, since they don't mind it. After `next 6`,
   `survey wet children` draws them through mud, over "No muddy shoes or long ways round." README.md
   says that it lists "the errands that would meet mud".
