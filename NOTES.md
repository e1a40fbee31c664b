# Notes

## Rules that must always hold
1. Each kit has exactly one part from every required tray.
2. No part is used twice, whatever invisible characters its serial has.
3. A kit passes only if it meets every tolerance.
4. The new matching never yields fewer passing lenses than the old one.
5. Both matchings are judged by the old module's prediction, for the very parts and rotations that
   they chose.
6. A measurement that matters is never guessed.
7. Having shims on hand never gives fewer passing lenses than having none, which means the same files
   with every shim's row deleted.
8. No card calls for a shim unless the batch passes more lenses than it does without shims. If it
   passes no more, its cards are exactly those of the batch without shims.
9. A built kit never changes, and none of its parts goes into another kit or is listed as left over.
10. Along a chain of saves and resumes, a kit number never comes to mean other parts or rotations.
11. A carried kit says PASS only if today's measurements meet today's tolerances.
12. Skipping turns never costs a passing lens.
13. A card's errors and verdict are those of the rotations printed on it.
14. A card gives the angle of every part whose angle affects its prediction.
15. A save never erases what the bench wrote in its own columns, or a mark that it made during the run. The
    exception is a note or a mark that's written in the instant before the file is replaced, which can be lost.

In a resumed run, the parts in no carried kit are matched exactly as if they were the whole parts file.
Rules 4, 7 and 8, and those below about the number of kits, shims and leftovers, cover only those parts.

## Other rules
- The stand-in in legacy/ is accepted as the old module.
- Trays of shims are optional, and trays of elements and spacers are required.
- Serials are unique across all trays.
- There are as many kits as the shortest required tray has parts, so an empty one means no kits.
- The old pairing sorts from low to high, keeps ties in the file's order, and leaves the highest parts
  of a longer tray unused. It rotates nothing and adds no shims.
- Predictions are rounded to the nearest nanometer before they're judged, so a card's numbers always
  agree with its verdict. A lens that's exactly on a tolerance passes, and so does 8.0004 µm at ±8.
- Kits that fail get cards too, marked FAIL and printed after those that pass. Unused parts come next.
- In the list of unused parts, a serial that has a comma or a quote is quoted as in CSV.
- The search aims first at the number of passing lenses, then at few shims, and then at small errors.
  So it may put the worst parts together in one failing kit.
- A failing kit has no shims, and a passing kit has no one or two shims that it would pass without, at
  the rotations that the search chose. `--skip-turns` takes out no shim, even one that's needless at 0°.
- No leftover part would make a failing kit pass, at any rotation. This rule and the one above may miss
  a kit whose error would be within 0.001 nm of rounding up to a failure.
- Rules 7 and 8 and saving shims come before speed, so a run with shims may be several times slower.
- The same files always give the same cards.
- Moving a tray of shims, even past another, changes only where its rows are printed. The exception is a
  kit whose error is so near a rounding edge that the order of adding decides it.
- A design with an empty tray of shims may get other cards than one with no such tray.
- Measurements and sensitivities are within ±1,000,000, so that the arithmetic stays finite. A wedge
  isn't negative, and its angle is within ±360.
- A design needs a tray of elements. Its trays' names must look different, by the rule for serials
  below, and can't be invisible or begin or end with a space. An unknown field in it is refused.
- In either file, a row's `tray` cell is compared like any tray's name.
- A parts file needs a header with `tray` and `serial`, even if it lists no parts.
- Other columns in the parts file are ignored, but no two columns can have the same name. Spaces around
  a cell are ignored too, but can't be outside its quotes. Names and serials are case-sensitive.
- In either file, a cleared row's cells may have spaces of any kind, tabs or line breaks, but no invisible
  characters. The row still counts in messages' line numbers.
- A serial may have any characters, and letters that merely resemble each other are different.
- Serials that differ only in invisible characters, in the kind or number of spaces between words or
  around them, or in how an accent is encoded are the same serial, so a file can't list both, and a
  resume finds either by the other. A serial that's the same as an empty one or "(leave out)" is refused.
- Tabs and line breaks of any kind (LF, VT, FF, CR, U+0085, U+2028 and U+2029) are spaces. Every other
  control character is invisible, and so is all that Unicode ignores by default, such as direction marks.
- A card prints a tab, a line break or another control character as �. So two different serials can
  print alike, as when one has a tab where the other has U+0001.

## Skipping turns
- `--skip-turns` reaches only new kits, and a carried kit keeps its rotations.
- Giving `--skip-turns` twice is the same as giving it once.
- With `--skip-turns`, a new kit that passes, and would also pass with every element at 0°, gets 0° for
  each of them. Every other kit keeps all of its rotations, and no kit's parts, number or verdict change.
- A kit whose errors at 0° are too large to predict would fail unturned, and doesn't refuse the run.

## Saving and resuming
- A kit number is at most 9,223,372,036,854,775,807. A file with a higher one is refused, and so is a run
  whose new kits would need one. 007 and 7 are the same kit.
- A spacer's or a shim's rotation is saved as a blank, even if its card says `rotate 0°`. A resume takes 0
  or a blank. With any other, its kit isn't whole.
- A row like `7,withdrawn,,,` may be repeated, and withdraws kit 7 even if it has other rows.
- The rows of a withdrawn kit are checked like any others, so a serial can't be in it and another kit.
- If several built kits aren't whole, the refusal names the lowest.
- A carried part's serial is printed and saved as today's parts file spells it.
- `--save` may replace the file that `--resume` read under any name, such as `./kits.csv` or a link.
- If that file changes during the run, as when the bench marks a kit, it's left alone and the exit code
  is 3.
- If the disk fails just after the new file has taken its place, the exit code is 3 though the file is
  the new one. It can be resumed as usual.
- The kits are saved before the cards are printed, so they stay saved if the output is then lost.
- A saved file's lines end in LF.
- A cell with only spaces of any kind, tabs or line breaks isn't a note. A column with no notes is dropped
  by a save, along with its name. A refusal gives the number and any name of each column that has notes.
