# Reviews

## 2027-01-09, of bc98abd

One bug was found, and it's a small one. The commands below use the files in examples/.

### Bug: some invisible characters make one part into two
**Input.** List F09 a second time in place of F07, with a line break at the end of its cell, as a
spreadsheet keeps it after a paste:

    (grep -v F07 triplet.csv; printf 'front,"F09\n",0.69,-14.6,-0.00023,0.49,220\n') > parts.csv
    lensmatch triplet.json parts.csv

The same happens with F09 between the invisible direction marks U+202D and U+202C (in printf,
`\342\200\255F09\342\200\254`). A pair of serials is also accepted if one is between U+202A and U+202C or
U+2066 and U+2069, or has a tab where the other has a space.

**Right answer.** Exit 2, "listed twice", as for F09 with a zero-width space or U+200E. NOTES.md says that
serials which differ only in invisible characters, or in the kind or number of spaces, are the same
serial. SPEC.md says that no part is used twice.

**What it did.** It exits with 0 and says that 12 of 12 lenses pass, though there are only 11 front elements.
One card asks for `F09`, and another for `F09�`. That mark is the only hint.
- With `--resume`, and kit 1 (which has F09) marked built, the new kit 13 asks for `F09�`. That breaks rule 9.
- If F07's only row gains such a character after a save, the resume withdraws its kit, 2, though the kit
  is whole and passes.

### For the owner to decide
These look deliberate, or fall in a gap that README.md or NOTES.md names, but could hurt a user.
1. **A kits file that has lost rows is trusted.** Save the example, mark kit 12 built, cut off its five
   rows, delete F07 from the parts and resume. With no warning, a new "Kit 12" asks for the built kit's
   parts at other rotations. The program's own save doesn't cut a file short, but a bad copy or an edit can.
2. **One mistaken resume withdraws every unmarked kit for good.** With `"focus": 0.008` in the design (mm
   for µm), or a parts file with only its header, `--resume kits.csv --save kits.csv` exits with 0 and leaves
   12 rows like `1,withdrawn,,,`. The output says so, but the kits are by then gone from the file, and some
   may be on the bench.
3. **The bench's own columns are lost.** A `note` column in the kits file is accepted, and is then dropped
   without a word when `--save` replaces the file.
4. **The search can scrap lenses that are easy to save,** when a tolerance is tight. Take two trays of
   10,000 elements with a thickness sensitivity of 1, one with thicknesses from -20 in steps of 0.004, and
   the other with their negatives. All can pass, but at ±0.1 it stops after 1.4 s with 9,668. At ±0.5 all do.
   In the example's design at ±1 and 0.1, with steps of 15°, 1 of 31 failing kits needed only other rotations.
5. **`--skip-turns` does nothing for kits that were already saved.** The resumed example keeps all 34 turns.
   This is the open question in NOTES.md.
6. **A hard link goes stale.** After `--resume a.csv --save b.csv`, where the two are one file, only b.csv
   has the new kits, so a later resume from a.csv wouldn't know of them. A symbolic link works.

### Tried, with nothing else found
- Some 650 drawn batches, of up to 11 trays and 103 kits, with ties, zero tolerances, steps from 1° to 360°
  and wedged spacers and shims. A separate checker looked at verdicts, counts, reuse, leftovers, needless
  shims, rules 7 and 8, `--skip-turns` and a resume.
- Parts, designs and kits files with a byte-order mark, CRLF, other encodings, short and long rows, odd
  numbers, repeated keys, the same content twice, and one kind of file given as another.
- About 45 odd serials, most of them through a save and a resume.
- Saving onto links, inputs, folders and /dev, a full output, and 30 pairs of runs racing to replace one file.
- Speed: 100,000 kits took 36 s, 100 kits with 50,000 spacers in each tray 27 s, and 100 kits with 10,000
  equal shims 2 s.
