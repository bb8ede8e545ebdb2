# Notes

## Rules that always hold
1. My glaze passes only if every one of my limits is met, and what's called high or low really is.
2. Scaling the whole batch never changes the verdict.
3. If a material has no analysis, or one whose oxides and LOI add up to under 95 or over 105, I get
   no verdict, range, suggestion or rework for a recipe that lists it.
4. Every weight in an ingredient's range passes, and no weight outside it does.
5. Suggested weights add up exactly to my batch size, and a bucket's to the bucket's size.
6. Suggested weights still pass after they're rounded for my scale. That includes a bucket's.
7. No result ever tells me that a glaze is food safe.
8. Every proportion is the one that my analyses and molecular weights give.
9. If each of my recipe's materials has an analysis that adds up to between 95 and 105, and I've
   supplied every molecular weight, some flux and a limit, I get a verdict.
10. A tile with "more" of an ingredient has a larger share of it, and one with "less" a smaller share.
11. I'm told that no mixture or no batch passes only if none does.
12. A missing or extra space, stray punctuation or an unseen character in one row's name never
    silently drops a limit or an ingredient. A plus sign, or a point between digits, isn't stray.
13. Unless I'm told that a closer batch may exist, no batch that could be the rework beats its
    difference by more than 0.005.
14. A rework has none of the old material, and exactly the kept weights. Rules 3, 5 to 9 and 11 hold
    for it as they do for a suggestion.
15. If the swap, scaled to my batch, could be the rework, then the rework's difference is no greater.
16. Asking for a bucket changes nothing else in a report, nor its exit code.
17. Rounding never loses an ingredient without my being told.
18. A tile or a rework is refused a bucket only if no rounding of it passes.

## Other rules
- I say which oxides are fluxes, beside their molecular weights. No chemistry is built in.
- An ingredient's range holds the other weights fixed. Two ingredients that both move within their
  ranges may take the glaze outside its limits.
- Suggestions use only the materials that the recipe lists.
- A proportion that lies exactly on a limit passes. An oxide with no limit isn't judged, and one
  that no material supplies counts as 0.
- A blank cell in an analysis is 0. A row with no oxide above 0 is no analysis, unless its LOI is
  100, as a gum's is.
- A material without an analysis prevents a verdict even at a weight of 0. So do a recipe with no
  flux, an empty list of limits, and a supplied or limited oxide with no molecular weight.
- A refusal gives one reason. A missing analysis comes first, and then an analysis that doesn't add
  up. That one names each such material once, in the recipe's order, with its exact total.
- Colorants and other additions are ordinary ingredients. They count toward the batch size, and a
  suggestion may change them or leave them out. So may a rework, unless they're kept.
- Names match whatever their case, the kind or number of spaces between their words, and any
  characters that can't be seen, which include control characters that aren't spaces.
- Two firings, or two recipes, that are too alike to tell apart are a mistake, whichever I ask about.
  I'm given the file, the first line with the later spelling, and both spellings.
- An accent or another mark on a letter is part of that letter. The apostrophes and primes that Unicode
  counts as letters (U+02B9 to U+02FF) are taken for punctuation.
- A point with a space or more punctuation beside it, as in "1. 5" or "1..5", could be a slip for
  "1.5" or for "15". So it's a mistake beside either.
- A mistake in a row of limits or recipes gives the line where the row begins, even if a later quote
  reveals it. A heading may still run over several lines, as may a cell among the materials or oxides.
- A `--with` that has only spaces or unseen characters is a mistake.
- An oxide or a material that's listed twice is refused. The files can't repeat a material in one
  recipe or an oxide in one analysis either, but a library caller can, and the amounts are added.
- Files are UTF-8, with commas between cells and a point in numbers. A number with more than six
  decimal places, or above about 9.2 trillion, is refused and never rounded. A mistake in any row
  stops the whole run.
- A printed range is rounded inward to four digits, unless that would empty it or shut out the
  present weight. A proportion that misses a limit is never rounded onto it in the table of limits.
- Suggestions change as little as they can, so they tend to lie just inside a limit. The search counts
  that from the recipe as rounded to the step. The report's first tile is the search's batch, or an
  adjustment if one is closer to the exact recipe.
- Of the batches that move the least, the closest uses as little as it can of what's listed at 0. Then
  the largest gain for an ingredient's weight is as small as it can be, then the next largest, and so
  on. But an ingredient gets only its plain share if the glaze passes without its gain. Any choice
  that's left takes the least from the lightest ingredient.
- The order of the rows settles only two kinds of tie in a tile. One is for the last step of an
  adjustment, or of a plain rounding that passes. The other is between equal weights that count alike
  toward every limit.
- Sharing the weight out has its own fixed amount of arithmetic. With narrow limits or dozens of
  materials it may stop early, without saying so. The tile still passes and moves no more weight, but
  may be less even, and may depend on the order of the rows.
- The search for the closest batch makes up to 2,000 tries at rounding a first answer and 2,000 at a
  closer one, and then gives the best that it has. With a long list of materials it stops sooner,
  after a fixed amount of arithmetic. Where the limits are about as narrow as one step's effect it
  may have none, and says that one may exist. It says the same if its solver ever stalls.
- A limit whose min equals its max is taken exactly. If one is above 0, a report that would advise a
  larger batch or a finer step instead names the first such limit, and advises widening it.
- An adjustment of one ingredient is left out if 1,000 further steps give no rounding that passes.
- A rework's report spells a material as its recipe does, or else as materials.csv does.
- Its table lists an oxide that's above 0 in some column, and shows 0.000 where a column lacks it.
  "Nothing on offer supplies" names only oxides that are above 0 in the old glaze.
- "Kept" names materials in the swap's order, including any that are kept at 0.
- The kept weights are blamed when they rule out every batch, unless the search shows that none would
  pass without them either.
- A swap whose added weights come to more than about 9.2 trillion is a mistake in the input.
- A rework's search stops after a fixed amount of arithmetic, or where floating point is too coarse to
  settle a part of it, as with a mere trace of flux. Either way I'm told that a closer batch may exist.
  If it has no batch by then, I'm told only that one may exist.
- A bucket rounds a kept material like any other. Rules 10 and 13 to 15 are about the tile or the rework
  itself, and not its bucket.
- Warnings about rounding come last in their section, by column and then by row. A share is rounded to
  three significant digits, with halves up. A search that leaves out a step or more of an ingredient,
  to mend a failing recipe or in a rework, gets no warning, since that isn't rounding.
- A bucket's column with no weights keeps its place, with "-" for each. One line under the table names
  those that no rounding passes, and another those whose search stopped early. Each advises a larger
  bucket or a finer bucket step. If a limit above 0 has no width, it gives the advice about that instead.
- A weight whose share is a whole number of bucket steps is never changed, and isn't counted as one to round.
  The search would also stop early if its solver ever stalled.
