# Notes

## Rules that always hold
1. Every proportion is the one that my analyses and molecular weights give. My glaze passes only if
   every one of my limits is met, and what's called high or low really is.
2. Scaling the whole batch never changes the verdict.
3. If a material has no analysis, or one whose oxides and LOI add up to under 95 or over 105, I get no
   verdict, range, suggestion or rework for a recipe that lists it, even at a weight of 0. Otherwise I
   get a verdict exactly when there's some flux, a limit, and a molecular weight for every supplied or
   limited oxide.
4. Every weight in an ingredient's range passes, and no weight outside it does.
5. The weights of a tile, a rework or a bucket add up exactly to its size, and still pass after they're
   rounded for my scale.
6. No result ever tells me that a glaze is food safe.
7. A tile with "more" of an ingredient has a larger share of it, and one with "less" a smaller share.
8. I'm told that no mixture, no batch or no rounding of a bucket passes only if none does.
9. A missing or extra space, stray punctuation or an unseen character in one row's name never silently
   drops a limit or an ingredient. A plus sign, or a point between digits, isn't stray.
10. A rework has none of the old material, and exactly the kept weights. Unless I'm told that a closer
    batch may exist, no batch that could be the rework beats its difference by more than 0.005. If the
    swap, scaled to my batch, could be the rework, then the rework's difference is no greater.
11. Asking for a bucket changes nothing else in a report, nor its exit code.
12. Rounding never loses an ingredient without my being told.

## Other rules
These are the ones that neither SPEC.md nor README.md gives.

### Files and options
- Files are UTF-8, with commas between cells and a point in numbers. A number with more than six decimal
  places, or above about 9.2 trillion, is refused and never rounded. So is a swap whose added weights
  come to more than that.
- A mistake in any row stops the whole run, whichever firing or recipe I ask about. Among the limits or
  recipes, I'm given the line where the row begins, even if a later quote reveals the mistake. A cell
  among the materials or oxides may run over several lines.
- A blank cell in an analysis is 0. A row with no oxide above 0 is no analysis, unless its LOI is 100,
  as a gum's is.
- An oxide or a material that's listed twice is refused. The files can't repeat a material in one
  recipe or an oxide in one analysis either, but a library caller can, and the amounts are added.
- Names match whatever the kind or number of spaces between their words, and a control character that
  isn't a space counts as unseen. A mark on a letter is part of that letter, but the apostrophes and
  primes U+02B9 to U+02FF are punctuation. "1. 5" or "1..5" is too like both "1.5" and "15". For two
  names that are too alike, I'm given the file, the first line with the later one, and both spellings.
- A `--with` that has only spaces or unseen characters is a mistake.
- If I repeat `--batch` or `--step`, the last one counts.

### Verdicts and ranges
- A proportion that lies exactly on a limit passes, and an oxide with no limit isn't judged.
- A refusal gives one reason. A missing analysis comes first, and then an analysis that doesn't add
  up. That one names each such material once, in the recipe's order, with its exact total.
- The formula lists just the oxides that the recipe's materials supply.
- Two ingredients that both move within their ranges may take the glaze outside its limits.
- A printed range is rounded inward to four digits, unless that would empty it or shut out the
  present weight. A proportion that misses a limit is never rounded onto it in the table of limits.

### Tiles
- Colorants and other additions are ordinary ingredients. They count toward the batch size, and a tile
  may change them or leave them out.
- The search counts the weight that it moves from the recipe as rounded to the step. The first tile is
  the search's batch, or an adjustment if one is closer to the exact recipe.
- Of the batches that move the least, the closest uses as little as it can of what's listed at 0. Then
  the largest gain for an ingredient's weight is as small as it can be, then the next largest, and so
  on. But an ingredient gets only its plain share if the glaze passes without its gain. Any choice
  that's left takes the least from the lightest ingredient.
- Unless a search stops early, the order of the rows settles only two kinds of tie. One is for the last
  step of an adjustment, or of a plain rounding that passes. The other is between equal weights that
  count alike toward every limit.

### Reworks
- A rework's report spells a material as its recipe does, or else as materials.csv does. "Kept" names
  materials in the swap's order, including any that are kept at 0.
- Its table lists an oxide that's above 0 in some column, and shows 0.000 where a column lacks it.
  "Nothing on offer supplies" names only oxides that are above 0 in the old glaze.
- The kept weights are blamed when they rule out every batch, unless the search shows that none would
  pass without them either.

### Buckets and rounding
- A bucket's column with no weights keeps its place, with "-" for each. One line under the table names
  those that no rounding passes, and another those whose search stopped early. Each advises a larger
  bucket or a finer bucket step. Rules 7 and 10 are about a tile or a rework itself, and not its bucket.
- Warnings about rounding go by column and then by row. A share is rounded to three significant digits,
  with halves up. A search that leaves out a step or more of an ingredient, to mend a failing recipe or
  in a rework, gets no warning, since that isn't rounding.

### When a search finds nothing, or stops early
- A limit whose min equals its max is taken exactly. If one is above 0, a report that would advise a
  larger batch or bucket, or a finer step, instead names the first such limit and advises widening it.
- Every search has a fixed amount of work, and then gives the best that it has. If it has nothing, or
  its solver stalls, I'm told that an answer may exist. They differ in these ways:
  - The closest tile's has up to 2,000 tries at rounding a first answer and 2,000 at a closer one, and
    fewer with a long list of materials.
  - Sharing out that tile's weight stops without saying so, as it may with narrow limits or dozens of
    materials. The tile moves no more weight, but may be less even.
  - An adjustment is just left out if 1,000 further steps give no rounding that passes.
  - A rework's also stops where floating point is too coarse, as with a mere trace of flux.
  - A bucket's tries every way with up to twelve weights to round. A weight whose share is a whole
    number of bucket steps is never changed, and isn't counted.
