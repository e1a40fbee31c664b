# Reviews

Each review describes the program as it was then. The bug below, and items 3, 7 and 9, have since been
mended, and the owner has decided that item 5 stays as it is.

## 2027-01-09, of bc98abd

One bug was found, and it's a small one. The commands below use the files in examples/.

### Bug: some invisible characters make one part into two
**Input.** List F09 a second time in place of F07, with a line break at the end of its cell, as a
spreadsheet keeps it after a paste:

    (grep -v F07 triplet.csv; printf 'front,"F09\n",0.69,-14.6,-0.00023,0.49,220\n') > parts.csv
    lensmatch triplet.json parts.csv

The same happens with F09 between the invisible direction marks U+202D and U+202C (in printf,
`\342\200\255F09\342\200\254`). A pair of serials is also accepted if one is between U+202A and U+202C or
U+2066 and U+2069, or has a tab where the other has a space.

**Right answer.** Exit 2, "listed twice", as for F09 with a zero-width space or U+200E. NOTES.md says that
serials which differ only in invisible characters, or in the kind or number of spaces, are the same
serial. SPEC.md says that no part is used twice.

**What it did.** It exits with 0 and says that 12 of 12 lenses pass, though there are only 11 front elements.
One card asks for `F09`, and another for `F09�`. That mark is the only hint.
- With `--resume`, and kit 1 (which has F09) marked built, the new kit 13 asks for `F09�`. That breaks rule 9.
- If F07's only row gains such a character after a save, the resume withdraws its kit, 2, though the kit
  is whole and passes.

### For the owner to decide
These look deliberate, or fall in a gap that README.md or NOTES.md names, but could hurt a user.
1. **A kits file that has lost rows is trusted.** Save the example, mark kit 12 built, cut off its five
   rows, delete F07 from the parts and resume. With no warning, a new "Kit 12" asks for the built kit's
   parts at other rotations. The program's own save doesn't cut a file short, but a bad copy or an edit can.
2. **One mistaken resume withdraws every unmarked kit for good.** With `"focus": 0.008` in the design (mm
   for µm), or a parts file with only its header, `--resume kits.csv --save kits.csv` exits with 0 and leaves
   12 rows like `1,withdrawn,,,`. The output says so, but the kits are by then gone from the file, and some
   may be on the bench.
3. **The bench's own columns are lost.** A `note` column in the kits file is accepted, and is then dropped
   without a word when `--save` replaces the file.
4. **The search can scrap lenses that are easy to save,** when a tolerance is tight. Take two trays of
   10,000 elements with a thickness sensitivity of 1, one with thicknesses from -20 in steps of 0.004, and
   the other with their negatives. All can pass, but at ±0.1 it stops after 1.4 s with 9,668. At ±0.5 all do.
   In the example's design at ±1 and 0.1, with steps of 15°, 1 of 31 failing kits needed only other rotations.
5. **`--skip-turns` does nothing for kits that were already saved.** The resumed example keeps all 34 turns.
   This is the open question in NOTES.md.
6. **A hard link goes stale.** After `--resume a.csv --save b.csv`, where the two are one file, only b.csv
   has the new kits, so a later resume from a.csv wouldn't know of them. A symbolic link works.

### Tried, with nothing else found
- Some 650 drawn batches, of up to 11 trays and 103 kits, with ties, zero tolerances, steps from 1° to 360°
  and wedged spacers and shims. A separate checker looked at verdicts, counts, reuse, leftovers, needless
  shims, rules 7 and 8, `--skip-turns` and a resume.
- Parts, designs and kits files with a byte-order mark, CRLF, other encodings, short and long rows, odd
  numbers, repeated keys, the same content twice, and one kind of file given as another.
- About 45 odd serials, most of them through a save and a resume.
- Saving onto links, inputs, folders and /dev, a full output, and 30 pairs of runs racing to replace one file.
- Speed: 100,000 kits took 36 s, 100 kits with 50,000 spacers in each tray 27 s, and 100 kits with 10,000
  equal shims 2 s.

## 2027-01-09, of f1d3717

This review looked where the one above didn't, and found no new bug. The bug above is still there.

### For the owner to decide
No rule forbids these, but they could hurt a user. The worst is first, and the numbers go on from above.

7. **A wedged spacer has to be fitted one way round, and nothing tells the bench.** Take one element and one
   spacer, each with a wedge of 1 at 0° and a wedge sensitivity of 4. The card says PASS, with 0.000 µm of
   lopsidedness, `rotate 180°` for the element and no angle for the spacer. That holds only if the spacer's
   mark is on the barrel's. A quarter turn away it's 5.657 µm, where 3 is allowed. README.md doesn't say to
   line the marks up, and a shim's row has no angle either. The example's spacers have no wedge.
8. **A kit that the bench marks `fail` goes back to `pass`.** Save the example, change `pass` to `fail` on kit
   1's rows, as for a lens that failed a real test, and resume and save. The card says `Kit 1: PASS (kept)`,
   and the file says `pass` again, with no warning. Only `built` and `withdrawn` count as marks.
9. **A second `--resume` silently replaces the first.** With `--resume a.csv --resume b.csv`, as from someone
   who has two benches' files, only b.csv counts. F09, which was in a built kit in a.csv, was on another
   kit's card. Of two `--save` options, too, only the last is written.
10. **Ditto marks in an extra column swallow rows.** A lone `"` in the `note` cells of two rows reads as one
    quoted cell. With one on kit 1's last row, and one on `2,built,front,F07,270`, the mark was lost: kit 2
    was withdrawn, and F07 went into kit 13. In a parts file, a part vanished from the cards and leftovers
    without a word. It's valid CSV, so this is a risk for files that are edited as plain text.
11. **A spreadsheet that turns serials into numbers can swap two parts.** Rename F09 to `7.10`, save, and add a
    spare front element `7.1`. If the kits file comes back with `1,built,front,7.1,330`, the built kit is
    carried with the wrong part, and `7.10` is listed as left over. I made that edit by hand. README.md
    doesn't say to open the serials as text.
12. **The search also scraps lenses in tiny batches** (see 4). Take four trays of elements with a thickness
    sensitivity of 1, at ±1, and thicknesses of (16, -5, 2), (-9, 9, -10), (-16, -1, 12) and (9, -3, -4). In the
    order listed, all three kits have no error at all, but the program passes 1 of 3. It fell short in 16 of
    300 such batches. With wedges too, five kits that could all pass lost 1% of their lenses at the example's
    tolerances, and 10% at ±2 and 1.
13. **Two refusals that README.md doesn't lead one to expect.** A `rotation_step` of 22.5 is refused, though it
    divides 360. A tray of shims that's sensitive only to wedge still needs thicknesses, because of the
    default `sort_by`, though shims are never sorted.

### Tried, with nothing else found
- 1,000 drawn batches with near ties, sensitivities from 1e-300 to 1e6, tolerances from 0 to 9e15, and sizes on
  both sides of a group's 100 kits. None panicked, took over 2 s or broke rule 7 or 8.
- 900 batches that were built from a known perfect matching (see 12).
- Lines that end in CR alone, unnamed and nearly repeated columns, stray quotes, odd statuses and rotations,
  and a tray that changes its kind between a save and a resume.
- The build that `stet release` makes, through a link, on the PATH and with no environment. A batch of 10,000
  kits got the same cards on one, three and four cores.
- Input from pipes, closed and non-blocking output, output sent to the kits file, odd and longest file names,
  and a kits file that another program has locked. A replaced file keeps its owner, mode and attributes.
- 30 runs killed in the middle of a save. Each left the old file whole, and the next run saved as usual.
- Speed: 10,000 kits that nearly all fail took 9 s, and 1,000 kits of 100 trays 1 s. 500,000 kits at loose
  tolerances took 20 s and 1.1 GB to match and save, and 13 s to resume.
