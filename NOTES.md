# Notes

## Open questions
The spec is a short brief, so these are decisions that the owner may want to change.
- Is a game meant to be saved? The spec doesn't say so, and the program touches no files.
- Must only the gates stay reachable? Here the places that errands lead to, such as the playground,
  must too. Lawn and benches may be hedged off.

## Rules that must always hold
1. The lawn only wears where someone really walked.
2. Every visitor takes the easiest route by their own preferences, given the ground that day.
3. Every gate can be reached from every other, whatever I plant.
4. A worn patch is easier to walk than fresh grass, until rain turns it to mud.
5. I can't place what I haven't got, and an order that's refused costs me nothing.
6. The maps show where people really went.
7. The competition is judged after exactly five years, and the same seed and orders give the same game.
