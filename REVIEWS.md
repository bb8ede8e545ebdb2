# Reviews

## 2027-01-08, at 4192f52
One bug was found. Each case starts from a fresh copy of examples/studio, at Cone 10.

### Bug: an invisible control character in a name drops limits, and a failing glaze passes
    cp -r examples/studio tmp/studio
    sed -i '8,9s/Cone 10/&\x1f/' tmp/studio/limits.csv
    tmp/main tmp/studio "Cone 10" "New Clear"

- **Input:** two rows have U+001F after "Cone 10". It prints as nothing, and such characters can come
  with pasted text.
- **Right answer:** outside the limits, with Al2O3 low and SiO2 high, and exit code 1. NOTES.md says
  that names match whatever "characters that can't be seen" they have, and rule 1 that a glaze passes
  only if every limit is met.
- **What it did:** printed `New Clear at Cone 10: within the limits`, with exit code 0. Both limits
  were left out, with no warning.
- U+0000, 0002, 0007, 007F, 0081 and 009D do the same, as do U+2800 and FFFC, which may show as blanks.
  U+00AD, 200B, 3164 and FEFF match rightly.
- **A recipe loses an ingredient in the same way.** Add the row `Clear,Boron Frit,40`, and Clear is
  outside the limits. With U+007F after that row's "Clear", it's within them, with exit code 0.

### For the owner to decide
These aren't counted as bugs, but each could hurt.
1. **Names that only look alike still pass a glaze.** Rename Clear to `Val's Clear`, and add
   `Val’s Clear,Boron Frit,40`, with the curly apostrophe that autocorrect gives. Asked for by name,
   Val's Clear passes without its frit. Two kinds of hyphen in "Cone 9-10" lose limits likewise. So
   does a ditto mark (`"`) for the firing on lines 8 and 9 of limits.csv, with which New Clear passes.
   README.md warns of typos, but the first two are very hard to see.
2. **A kept colorant can vanish or multiply, with no warning.** Add 0.2 of Cobalt (CoO 63, LOI 37) to
   Clear, and rework it with New Feldspar and `--keep Cobalt`. With `--bucket 2000 --bucket-step 10`,
   the report says "Kept: Cobalt", and the bucket has 0 where its share is 4. With
   `--step 1 --bucket 5000`, the bucket has 50 where the recipe's share is 10. With those two options
   and no rework, Clear passes, and both its tile and its bucket have no cobalt.
3. **A tile often gets no bucket.** For 5,000 random recipes of Clear's materials, with
   `--bucket 2500 --bucket-step 5`, 63% of the reports had a column with no weights, and in steps of 1,
   21%. She may learn that only after the tile is fired. Another rounding won't always help: for New
   Clear at 5000 in steps of 10, both ways of rounding fail.
4. **A file that's cut short can pass a glaze.** If limits.csv ends after line 7, New Clear passes. If
   it ends at its last comma, SiO2 has no maximum. Only the table of limits shows it.
5. **With narrow limits, the search can miss a batch that a coarser step finds.** One drawn recipe of
   11 materials, with B2O3 from 0.022 to 0.023, got only "one may exist" in steps of 0.1. It got a tile
   in steps of 1, 0.5 and 0.01.

### What was tried
- About 75 odd files and options: line endings, encodings, quotes, repeated columns and rows, cut
  files, forms of numbers, look-alike names and the largest sizes.
- 3,000 drawn recipes and reworks from 30 realistic materials, and 8,000 with extreme weights, limits,
  batches and kept materials. Verdicts, the ends of ranges, tiles' and reworks' totals and passing, and
  every bucket weight agreed with a separate calculation in exact fractions. Nothing panicked.
- The first tile at three step sizes, on some thousands of recipes, which turned up only item 5.
- Time: 5,000 recipes took 3 seconds, and a rework from 200 materials took 1. The slowest run took 30
  seconds, with 30 materials, 30 oxides and nine limits.
- The library, with repeated materials and oxides, an empty recipe, and zero and huge tiles.
