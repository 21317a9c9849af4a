# Reviews

## 2027-01-08, after undo (275ae6e)
No bug found.

What I tried, with the built program:
- Forty whole games of random placing, lifting and undoing, about 29,000 orders, against a model of my
  own. The replies, the shed, the maps and the bed warnings all agreed, as did which orders were refused
  for a shortage or for cutting a place off. Each game's months printed the same when it was replayed
  with only the work that was kept.
- In those games, about 1,100 routes from `follow`, against a search of my own. Each was an easiest
  one. I skipped days with a trampled bed, since the map doesn't show how worn it is. Lawn only looked
  more worn where `paths` had a mark, and neither `paths` nor `survey` put anyone out of reach.
- Odd lines: CR LF, tabs, capitals, bad UTF-8, a NUL, half-written squares, 0 and numbers around 2^63,
  no last newline, a 10 MB order (under a second), and the game's own output as its input. Also the
  smallest and largest seeds, a hedged-off bench, and orders after the competition. Nothing panicked.
- A whole game takes about 3 s. Twenty each of `judges`, `survey` or `paths all` in its last month add
  under a quarter of a second.

For the owner to decide. Each is as NOTES.md or README.md says, but could catch a player out. All are
with `--seed 1`.
1. `survey` can pass a bed that hardly anyone admires. After `bed v5`, `survey` names no bed, yet three
   people pass it on only 3 of July's 31 days, and the judges count 0 beds. A survey counts all of an
   errand's people if just one of its four walkers goes by.
2. `undo SQUARES` can be refused, though the ticket gives each square whatever it had. `lift m8`,
   `pave b3-h3`, `undo m8` says "Refused: you're 1 slab short." `hedge d1 e2`, `next`, `lift e2`,
   `hedge f1`, `undo e2` is refused for shutting School Gate in. Plain `undo` works in both. This is
   already an open question in NOTES.md.
3. `q` ends the game at once, and nothing is saved. It's also a column's letter, so a slip can lose
   years of play, unless the player kept the seed and every order.
4. A survey never lists the mud that children cross, since they don't mind it. After `next 6`,
   `survey wet children` draws them through mud, over "No muddy shoes or long ways round." README.md
   says that it lists "the errands that would meet mud".

## 2027-01-08, second look: what happens during a month (b6bb3d6)
No bug found.

What I tried, with the built program, where the review above didn't look:
- Six whole games, four with random work and two with test/gold.sh's wish list. I read every visitor
  back with `follow`, about 290,000 of them, and kept the wear of every square in a model of my own,
  with the code's rates. It agreed with every day's ground, and with every bed warning in the random
  games. It did disagree when I gave it a wrong rate of wear or a wrong number of admirers.
- Every one of those routes was an easiest one by the efforts that `follow` prints. About 230,000 were
  on days with a trampled bed, which the last review skipped.
- Each month's complaints, marks and `paths` maps, for each kind and for all time, matched my own
  counts. Nobody ran an errand that wasn't open, or beyond its weekday or weekend number. Lunches were
  only on dry days, one to a bench, and on the lawn only when every bench within reach was taken.
- About 7,600 real walks on the first day of a month all lay on their errand's survey, dry or wet.
  Where they met mud, went the long way round or trod a bed on dry ground, the survey had said so.
- One bed on each fresh or flattened square in turn, in July, October and November of the first year.
  None was left trampled after its month. The wish list wins silver or gold on each of seeds 1 to 24.
- Good and bad `--seed` options, replaying an unseeded game from its printed number, a real terminal
  with Ctrl-D, a byte order mark, pasted dashes and spaces, input that's closed or a folder, and output
  to a full disk. The README's sample is still what the game prints.

For the owner to decide, besides the four points above:
1. People pick a free bench at random, however far off it is. With `--seed 1`, type `next 12`,
   `bench n14 u1`, `next` and `follow commuter 106`. They come in at Market Gate, pass the empty bench
   beside it, and cross the whole park to u1 and back. The day's first lunch went to the far bench on
   13 of that month's 29 days with lunches. NOTES.md allows it, and `survey` draws those walks, but
   neither `help` nor README.md tells a player who puts a bench by each gate to expect it.
