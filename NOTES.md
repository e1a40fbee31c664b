# Notes

## Open questions
- **May some runs with shims take more than twice as long as when there was only one search?** The
  ticket's own batches don't, but two kinds do. Rules 7 and 8 and saving shims were put first.
  - Shims save a few lenses, and only a whole search without them can show it. With the example's
    elements 0.7 units high in power, at ±2 and 0.5, 1,000 kits take 1 s, against 0.4 s with the shim
    tray last. The ratio can be higher at looser tolerances.
  - The shim tray is first, the tolerances are loose and the parts are far off. One search ended almost
    at once there, by shimming most kits. With the power 6 units high, at ±8 and 3, 1,000 kits take
    0.5 s against 0.05 s, and get half as many shims.

## Rules that must always hold
1. Each kit has exactly one part from every required tray.
2. No part is used twice.
3. A kit passes only if it meets every tolerance.
4. The new matching never yields fewer passing lenses than the old one.
5. Both matchings are judged by the old module's prediction, for the very parts and rotations that
   they chose.
6. A measurement that matters is never guessed.
7. Having shims on hand never gives fewer passing lenses than having none, which means the same files
   with every shim's row deleted.
8. No card calls for a shim unless the batch passes more lenses than it does without shims. If it
   passes no more, its cards are exactly those of the batch without shims.

## Other rules
- The stand-in in legacy/ is accepted as the old module.
- Trays of shims are optional, and trays of elements and spacers are required.
- Serials are unique across all trays.
- There are as many kits as the shortest required tray has parts, so an empty one means no kits.
- The old pairing sorts from low to high, keeps ties in the file's order, and leaves the highest parts
  of a longer tray unused. It rotates nothing and adds no shims.
- Predictions are rounded to the nearest nanometer before they're judged, so a card's numbers always
  agree with its verdict. A lens that's exactly on a tolerance passes, and so does 8.0004 µm at ±8.
- Kits that fail get cards too, marked FAIL and printed after those that pass. Unused parts come next.
- In the list of unused parts, a serial that has a comma or a quote is quoted as in CSV.
- The search aims first at the number of passing lenses, then at few shims, and then at small errors.
  So it may put the worst parts together in one failing kit.
- A failing kit has no shims, and a passing kit has no one or two shims that it would pass without.
- No leftover part would make a failing kit pass, at any rotation. This rule and the one above may miss
  a kit whose error would be within 0.001 nm of rounding up to a failure.
- The same files always give the same cards.
- Moving a tray of shims, even past another, changes only where its rows are printed. The exception is a
  kit whose error is so near a rounding edge that the order of adding decides it.
- A design with an empty tray of shims may get other cards than one with no such tray.
- Measurements and sensitivities are within ±1,000,000, so that the arithmetic stays finite. A wedge
  isn't negative, and its angle is within ±360.
- A design needs a tray of elements. Its trays' names must look different, by the rule for serials
  below, and can't be invisible or begin or end with a space. An unknown field in it is refused.
- A parts file needs a header with `tray` and `serial`, even if it lists no parts.
- Other columns in the parts file are ignored, but no two columns can have the same name. Spaces around
  a cell are ignored too, but can't be outside its quotes. Names and serials are case-sensitive.
- A serial may have any characters, and letters that merely resemble each other are different.
- Serials that differ only in invisible characters, in the kind or number of spaces between words or
  around them, or in how an accent is encoded are the same serial, so a file can't list both. A serial
  that a card would show as nothing, or as "(leave out)", is refused.
