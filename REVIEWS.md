# Reviews

## 2027-01-08, at 4192f52
One bug was found. Each case starts from a fresh copy of examples/studio, at Cone 10.

### Bug: an invisible control character in a name drops limits, and a failing glaze passes
    cp -r examples/studio tmp/studio
    sed -i '8,9s/Cone 10/&\x1f/' tmp/studio/limits.csv
    tmp/main tmp/studio "Cone 10" "New Clear"

- **Input:** two rows have U+001F after "Cone 10". It prints as nothing, and such characters can come
  with pasted text.
- **Right answer:** outside the limits, with Al2O3 low and SiO2 high, and exit code 1. NOTES.md says
  that names match whatever "characters that can't be seen" they have, and rule 1 that a glaze passes
  only if every limit is met.
- **What it did:** printed `New Clear at Cone 10: within the limits`, with exit code 0. Both limits
  were left out, with no warning.
- U+0000, 0002, 0007, 007F, 0081 and 009D do the same, as do U+2800 and FFFC, which may show as blanks.
  U+00AD, 200B, 3164 and FEFF match rightly.
- **A recipe loses an ingredient in the same way.** Add the row `Clear,Boron Frit,40`, and Clear is
  outside the limits. With U+007F after that row's "Clear", it's within them, with exit code 0.

### For the owner to decide
These aren't counted as bugs, but each could hurt.
1. **Names that only look alike still pass a glaze.** Rename Clear to `Val's Clear`, and add
   `Val’s Clear,Boron Frit,40`, with the curly apostrophe that autocorrect gives. Asked for by name,
   Val's Clear passes without its frit. Two kinds of hyphen in "Cone 9-10" lose limits likewise. So
   does a ditto mark (`"`) for the firing on lines 8 and 9 of limits.csv, with which New Clear passes.
   README.md warns of typos, but the first two are very hard to see.
2. **A kept colorant can vanish or multiply, with no warning.** Add 0.2 of Cobalt (CoO 63, LOI 37) to
   Clear, and rework it with New Feldspar and `--keep Cobalt`. With `--bucket 2000 --bucket-step 10`,
   the report says "Kept: Cobalt", and the bucket has 0 where its share is 4. With
   `--step 1 --bucket 5000`, the bucket has 50 where the recipe's share is 10. With those two options
   and no rework, Clear passes, and both its tile and its bucket have no cobalt.
3. **A tile often gets no bucket.** For 5,000 random recipes of Clear's materials, with
   `--bucket 2500 --bucket-step 5`, 63% of the reports had a column with no weights, and in steps of 1,
   21%. She may learn that only after the tile is fired. Another rounding won't always help: for New
   Clear at 5000 in steps of 10, both ways of rounding fail.
4. **A file that's cut short can pass a glaze.** If limits.csv ends after line 7, New Clear passes. If
   it ends at its last comma, SiO2 has no maximum. Only the table of limits shows it.
5. **With narrow limits, the search can miss a batch that a coarser step finds.** One drawn recipe of
   11 materials, with B2O3 from 0.022 to 0.023, got only "one may exist" in steps of 0.1. It got a tile
   in steps of 1, 0.5 and 0.01.

### What was tried
- About 75 odd files and options: line endings, encodings, quotes, repeated columns and rows, cut
  files, forms of numbers, look-alike names and the largest sizes.
- 3,000 drawn recipes and reworks from 30 realistic materials, and 8,000 with extreme weights, limits,
  batches and kept materials. Verdicts, the ends of ranges, tiles' and reworks' totals and passing, and
  every bucket weight agreed with a separate calculation in exact fractions. Nothing panicked.
- The first tile at three step sizes, on some thousands of recipes, which turned up only item 5.
- Time: 5,000 recipes took 3 seconds, and a rework from 200 materials took 1. The slowest run took 30
  seconds, with 30 materials, 30 oxides and nine limits.
- The library, with repeated materials and oxides, an empty recipe, and zero and huge tiles.

## 2027-01-08, a second review, at f9b3b00
One more bug was found. The code hasn't changed, so the one above still stands. Each case starts from
a fresh copy of examples/studio, at Cone 10.

### Bug: the closest tile gives a banned material's weight to a colorant that's listed first
    cp -r examples/studio tmp/studio
    echo 'Cone 10,B2O3,,0' >> tmp/studio/limits.csv
    echo 'Iron,,,,,,,,100,,' >> tmp/studio/materials.csv
    printf 'Celadon,%s\n' Iron,1 Feldspar,32 Silica,22 Whiting,16 Kaolin,9 'Boron Frit,20' \
      >> tmp/studio/recipes.csv
    tmp/main tmp/studio "Cone 10" Celadon

- **Input:** a celadon with 1% of iron, whose frit has to go because an oxide is banned.
- **Right answer:** a first tile that's still that glaze, with about 1 of Iron. No limit asks for more.
  The report's own #2 just leaves the frit out, has Iron 1.3, and passes.
- **What it did:** "#1: the closest found to the recipe" has **Iron 18.9**, Feldspar 32.0, Silica 22.0,
  Whiting 18.1 and Kaolin 9.0, with no warning. With Iron's row moved to the end, #1 has Iron 1.0.
- With Gum (LOI 100) in Iron's place, the tile is 18.9% gum. With Silica 26 and Kaolin 5 in the recipe,
  the only tile has Iron 18.9.
- **It's common in a sorted sheet.** Of 1,013 drawn recipes that had banned lead or barium and got a
  tile, 85 had a colorant, opacifier or gum more than doubled, and raised by over 2 in 100, when their
  rows were in alphabetical order. One went from Cobalt 0.2 to 16.4. With those rows last, none did.
- **Why it counts:** the tile passes, it moves no more weight than #2, and NOTES.md lets a suggestion
  change a colorant. But no potter would take 19 times the colorant, which no limit needs, for the
  closest glaze to hers. She can't prevent it with `--keep`, which is only for reworks.

### For the owner to decide
1. **Two wide limits can act as a narrow one.** Set K2O+Na2O from 0.1 to 0.3 and CaO's max to 0.7.
   The fluxes add up to 1, so that leaves almost no room. With `--step 0.5`, Kaolin 9, Feldspar 37,
   Iron 1, Silica 30 and Whiting 22 gets only "one may exist", but gets a tile if Iron is listed first.
   One drawn rework under such limits was told to try a larger batch or a finer step at all seven sizes
   tried, up to 5000 in steps of 0.01. Nothing points to the two limits.
2. **Ditto marks in a column of notes swallow a row.** Add a notes column to limits.csv, and type `"`
   in it on lines 7 and 8. The limit on Al2O3 becomes part of line 7's note, and Gloss passes though
   it's low. That's valid CSV, and every name is right.
3. **A linked file is refused in a programmer's words.** If materials.csv is a link to a shared copy
   outside the folder, she's told to edit package.stet, and "access is denied". README.md doesn't say so.
4. **The library takes a bucket made for the wrong recipe.** Give the report of Clear's rework a bucket
   made from the old recipe, and it judges the weights as other materials. It says that 5000 in steps
   of 1 "wouldn't pass after rounding", though nothing is rounded.

### What was tried
- 3,000 drawn recipes and 3,000 reworks, with colorants, gum, bans and 11 limits, each also with its
  rows reversed, and each recipe scaled by 37. With CaO's max at 0.8, no search gave up, and the order
  moved no rework's difference by more than is allowed. At 0.7, four of each gave up, as in item 1.
- 360,000 recipes of the example's materials in shuffled order, some with iron and gum, at three step
  sizes. None gave up, and nothing panicked.
- Shelves of 33 to 200 materials, with 21 oxides and up to 14 limits, some with no width. The slowest
  verdict took 47 seconds, and the slowest rework 16, with four running at once.
- Links, odd folder names, options before the folder, a full or closed output, each file pasted in
  twice, rows and columns of totals, and a column of prices.
