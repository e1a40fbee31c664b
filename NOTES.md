# Notes

## Open questions
- **Where is the old C module?** SPEC.md speaks of one, but none was given. The one in legacy/ is a
  stand-in, written from SPEC.md's words. Its formulas are ordinary first-order optics, and haven't
  been compared with the factory's module or with a real lens.
- **Which trays aren't required?** SPEC.md doesn't say. Here a tray of shims is optional, and trays
  of elements and spacers are required.
- **Can two trays use the same serial number?** Here they can't, because a spacer that was listed
  under two trays could otherwise end up in two kits.

## Rules that must always hold
1. Each kit has exactly one part from every required tray.
2. No part is used twice.
3. A kit passes only if it meets every tolerance.
4. The new matching never yields fewer passing lenses than the old one.
5. Both matchings are judged by the old module's prediction, for the very parts and rotations that
   they chose.
6. A measurement that matters is never guessed.
