# Notes

## Rules that must always hold
1. Each kit has exactly one part from every required tray.
2. No part is used twice, however its serial is spelled (see Reading the files).
3. A kit passes only if it meets every tolerance.
4. The new matching never yields fewer passing lenses than the old one.
5. Both matchings are judged by the old module's prediction, for the very parts and rotations that
   they chose.
6. A measurement that matters is never guessed.
7. Having shims on hand never gives fewer passing lenses than having none, which means the same files
   with every shim's row deleted.
8. No card calls for a shim unless the batch passes more lenses than it does without shims. If it
   passes no more, its cards are exactly those of the batch without shims.
9. A built kit never changes, and none of its parts goes into another kit or is listed as left over.
10. Along a chain of saves and resumes, a kit number never comes to mean other parts or rotations.
11. A carried kit says PASS only if today's measurements meet today's tolerances.
12. Skipping turns never costs a passing lens.
13. A card's errors and verdict are those of the rotations printed on it.
14. A card gives the angle of every part whose angle affects its prediction.
15. A save never erases what the bench wrote in its own columns. But a note or a mark that's written in the
    instant before the file is replaced can be lost.

In a resumed run, rules 4, 7 and 8 and those under Matching cover only the parts that are in no carried kit.

## Matching
- There are as many kits as the shortest required tray has parts, so an empty one means no kits.
- The old pairing sorts from low to high, keeps ties in the file's order, and leaves the highest parts
  of a longer tray unused. It rotates nothing and adds no shims.
- The search aims first at the number of passing lenses, then at few shims, and then at small errors.
  So it may put the worst parts together in one failing kit. Rules 7 and 8 and saving shims come before speed.
- A failing kit has no shims, and a passing kit has no one or two shims that it would pass without, at
  the rotations that the search chose.
- No leftover part would make a failing kit pass, at any rotation. This rule and the one above may miss
  a kit whose error would be within 0.001 nm of rounding up to a failure.
- Moving a tray of shims, even past another, changes only where its rows are printed. The exception is a
  kit whose error is so near a rounding edge that the order of adding decides it. A design with an empty
  tray of shims may get other cards than one with no such tray.
- With `--skip-turns`, a kit whose errors at 0° are too large to predict keeps its turns, and doesn't
  refuse the run.

## The report
- The same files always give the same cards.
- Predictions are rounded to the nearest nanometer before they're judged, so a card's numbers always
  agree with its verdict. A lens that's exactly on a tolerance passes, and so does 8.0004 µm at ±8.
- In the list of leftover parts, a serial that has a comma or a quote is quoted as in CSV.

## Reading the files
- A design needs a tray of elements, and an unknown field in it is refused. No two of its trays can have the
  same name, and a name can't be the same as an empty one, or begin or end with ASCII whitespace.
- A parts file needs a header with `tray` and `serial`, even if it lists no parts. Other columns are
  ignored, but no two columns can have the same name. Names and serials are case-sensitive.
- Plain spaces and tabs around a cell or a column's name are ignored, but can't be outside its quotes.
- A cleared row still counts in messages' line numbers.
- A *space* is any Unicode space, tab or line break (LF, VT, FF, CR, U+0085, U+2028 and U+2029). Every other
  control character is *invisible*, and so is all that Unicode ignores by default, such as direction marks.
  A cell that has only spaces can be part of a cleared row, and isn't a note. One that has an invisible
  character has something in it.
- Two serials are the same if they differ only in invisible characters, in the kind or number of spaces
  between or around their words, or in how an accent is encoded. A resume finds either by the other, and
  prints and saves it as today's parts file spells it. A serial that's the same as an empty one or as
  "(leave out)" is refused. Trays' names are compared in this way too, in the design and in a row's `tray` cell.

## Saving and resuming
- In a kits file, 007 and 7 are the same kit.
- A spacer's or a shim's rotation is saved as a blank, even if its card says `rotate 0°`. A resume takes 0
  or a blank. With any other, its kit isn't whole.
- A row like `7,withdrawn,,,` may be repeated, and withdraws kit 7 even if it has other rows. Those are
  checked like any others, so a serial can't be in a withdrawn kit and another.
- If several built kits aren't whole, the refusal names the lowest.
- `--save` may replace the file that `--resume` read under any name, such as `./kits.csv` or a link.
- A save drops a column of the bench's that has no notes, along with its name. A refusal gives the number
  and any name of each column that has notes.
- If the disk fails just after the new file has taken the old one's place, the exit code is 3 though the
  file is the new one. It can be resumed as usual.
- The kits are saved before the cards are printed, so they stay saved if the output is then lost.
- A saved file's lines end in LF.
