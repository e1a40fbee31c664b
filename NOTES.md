# Notes

## Open questions
- **Where is the old C module?** SPEC.md speaks of one, but none was given. The one in legacy/ is a
  stand-in, written from SPEC.md's words. Its formulas are ordinary first-order optics, and haven't
  been compared with the factory's module or with a real lens. The search assumes that parts' errors
  add up, so with a module where they don't, it would save fewer lenses.
- **May a lens that's under half a nanometer outside a tolerance pass?** Here it does, because errors
  are rounded first: 8.0004 µm passes at ±8. Judging the unrounded error would be stricter, but noise
  in the arithmetic could then fail a lens that's exactly on a tolerance.
- **Which characters can a serial have?** Here, any. So serials that only resemble each other, such as
  A1 with a Latin and with a Cyrillic A, are two parts, and one part that's listed both ways could go
  into two kits. Allowing only the factory's own format would stop that.
- **How much does saving shims matter?** Here a kit that passes with a shim may keep it, even if
  trading other parts between kits would do without it. That's likelier when a tray of shims is listed
  before the others. Matching without shims first would use fewer, and take longer.
- **Which trays aren't required?** SPEC.md doesn't say. Here a tray of shims is optional, and trays
  of elements and spacers are required.
- **Can two trays use the same serial number?** Here they can't, because a spacer that was listed
  under two trays could otherwise end up in two kits.

## Rules that must always hold
1. Each kit has exactly one part from every required tray.
2. No part is used twice.
3. A kit passes only if it meets every tolerance.
4. The new matching never yields fewer passing lenses than the old one.
5. Both matchings are judged by the old module's prediction, for the very parts and rotations that
   they chose.
6. A measurement that matters is never guessed.

## Other rules
- There are as many kits as the shortest required tray has parts, so an empty one means no kits.
- The old pairing sorts from low to high, keeps ties in the file's order, and leaves the highest parts
  of a longer tray unused. It rotates nothing and adds no shims.
- Predictions are rounded to the nearest nanometer before they're judged, so a card's numbers always
  agree with its verdict. A lens that's exactly on a tolerance passes.
- Kits that fail get cards too, marked FAIL and printed after those that pass. Unused parts come next.
- In the list of unused parts, a serial that has a comma or a quote is quoted as in CSV.
- The search aims first at the number of passing lenses, then at few shims, and then at small errors.
  So it may put the worst parts together in one failing kit.
- A failing kit has no shims, and a passing kit has no one or two shims that it would pass without.
- No leftover part would make a failing kit pass, at any rotation. This rule and the one above may miss
  a kit whose error would be within 0.001 nm of rounding up to a failure.
- The same files always give the same cards.
- Measurements and sensitivities are within ±1,000,000, so that the arithmetic stays finite. A wedge
  isn't negative, and its angle is within ±360.
- A design needs a tray of elements. Its trays' names must look different, by the rule for serials
  below, and can't be invisible or begin or end with a space. An unknown field in it is refused.
- A parts file needs a header with `tray` and `serial`, even if it lists no parts.
- Other columns in the parts file are ignored, but no two columns can have the same name. Spaces around
  a cell are ignored too, but can't be outside its quotes. Names and serials are case-sensitive.
- Serials that differ only in invisible characters, in the kind or number of spaces between words or
  around them, or in how an accent is encoded are the same serial, so a file can't list both. A serial
  that a card would show as nothing, or as "(leave out)", is refused.
