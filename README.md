# lensmatch

No two pieces of glass leave a lens factory exactly alike. lensmatch reads the measurements of a batch of
glass elements and spacers, and sorts them into kits whose errors cancel, so that more of the finished
lenses pass. A kit is the parts for one lens, and the program prints an assembly card for each.

It replaces an old C module that paired the parts in sorted order. That module still predicts each lens's
focus error and lopsidedness, but the copy in legacy/ is a stand-in, so read [Limits](#limits) before you
build real lenses.

## Matching a batch

Build the program with `stet release -o out/lensmatch`, which needs a C compiler. To install it somewhere
else, copy the whole out/ folder. Then give it a design and a list of parts:

```sh
out/lensmatch examples/triplet.json examples/triplet.csv
```

```text
Kit 1: PASS
  front   F09          rotate 330°
  gap1    A08
  middle  M01          rotate 180°
  gap2    B14
  rear    R08          rotate 270°
  shim    (leave out)
  focus error   2.250 µm  within ±8.000
  lopsidedness  0.065 µm  within 3.000

…

Old sorted pairing: 2 of 12 lenses pass
New matching:       12 of 12 lenses pass
```

A card names the part to take from each tray, and gives the errors that are predicted for the lens. Kits
that pass come first, then any that are marked FAIL, and then the parts that are left over. The last two
lines compare the old pairing with the new matching.

A rotation is clockwise, from the barrel's mark to the mark on the part's rim, so **0° means lining up the
marks.** Spacers and shims are never turned, but one says `rotate 0°` if it has a wedge and its tray is
sensitive to wedge. A part with no angle may lie any way round.

The exit code is 0 even if some kits fail. It's 2 if the input is refused, and then no cards are printed and
nothing is saved. It's 3 if the output or the kits couldn't be written.

## The input files

The **design** is a JSON file like examples/triplet.json, with these fields.

| Field | Meaning |
|-|-|
| `tolerances` | These are the largest `focus` error, either way, and the largest `lopsidedness`, in µm with up to three decimals. |
| `rotation_step` | Elements are rotated by multiples of this many degrees. It has to divide 360, and 360 means no rotation. |
| `trays` | There's one tray for each place in the barrel, and each has the fields below. |
| `name` | The parts file and the cards call the tray by this name. |
| `kind` | An `element` is required and can be rotated, a `spacer` is required, and a `shim` is optional. |
| `sensitivity` | This gives the µm of error for each unit of `power`, `thickness`, `index` and `wedge`. One that's left out is 0. |
| `sort_by` | The old module sorts the tray on this measurement. The default is `thickness`. |

The **parts** are a CSV file like examples/triplet.csv, with the columns `tray`, `serial`, `power`,
`thickness`, `index`, `wedge` and `wedge_angle`. Measurements are deviations from the drawing, in the
units that the sensitivities assume. The drawing has no shim, so give a shim's whole thickness.
`wedge_angle` is in degrees clockwise from the part's mark.

A measurement may be blank, or its column missing, only if neither the prediction nor the sorting needs it.
A row that a spreadsheet has cleared, like `,,,,,,`, is skipped if it has as many cells as the header.

A serial may have any characters, but a file that lists one twice is refused, even in two trays. That
includes F09 and F09 with a stray line break after it. NOTES.md says just which serials count as the same.

## Carrying a batch on

A batch may take days to build, while parts break and new ones arrive. `--save` writes the kits to a CSV
file, with a row for each fitted part, so that a later run can carry on from them.

```sh
cp examples/triplet.csv parts.csv
out/lensmatch examples/triplet.json parts.csv --save kits.csv
```

The bench marks a kit by putting `built` or `withdrawn` in the `status` of any of its rows. Any editor will
do, and these commands mark kit 1 as built:

```sh
sed 's/^1,pass,front/1,built,front/' kits.csv > marked.csv
mv marked.csv kits.csv
head -n 7 kits.csv
```

```text
kit,status,tray,serial,rotation
1,built,front,F09,330
1,pass,gap1,A08,
1,pass,middle,M01,180
1,pass,gap2,B14,
1,pass,rear,R08,270
2,pass,front,F07,270
```

Say that F07 now breaks. Delete its row from the parts file, and carry on with `--resume`:

```sh
grep -v ',F07,' examples/triplet.csv > parts.csv
out/lensmatch examples/triplet.json parts.csv --resume kits.csv --save kits.csv
```

```text
Withdrawn kits: 2

Kit 1: PASS (built)
  front   F09          rotate 330°
  …

Kit 3: PASS (kept)
  …

Carried over:       11 of 11 lenses pass
Old sorted pairing: 0 of 0 lenses pass
New matching:       0 of 0 lenses pass
```

A kit is *whole* if it has a part from every required tray, the parts file lists each of its parts in
that tray, and the design allows its rotations. So keep a built kit's parts in the parts file.
- A built kit is carried over, even if it now fails. If it isn't whole, the run is refused.
- An unmarked kit is carried over if it's whole and passes now.
- Every other kit is withdrawn, which frees its parts. It's saved as one row, like `2,withdrawn,,,`.
  Don't delete that row, since it keeps the number from being used again.

If a built kit's part breaks, withdraw the kit, by changing each `built` on its rows to `withdrawn`.
Then delete from the parts file the rows of any parts that can't be recovered from it, or they'll be
matched into new kits.

A carried kit keeps its number, parts and rotations, and is predicted again from today's files. The
other parts are matched as if they were the whole parts file, and the last two counts cover only those.
New kits are numbered on from the file's highest number. A run without `--save` records nothing, so the
next run may give its new kits' numbers to other parts. **Only build from cards that were saved.**

The kits file's columns, cells, cleared rows and serials are read as in the parts file. The bench may add
columns of its own for notes, and the file can still be resumed, but **a saved file has only the five
columns.** So `--save` refuses to replace a file that has notes. Save to a new file instead, which won't have
them, and resume from that one next time.

`--save` also refuses any file that already exists, unless it's the one being resumed. If that file changes
during the run, it's left alone. Then, or if the save fails, the exit code is 3 and no cards are printed.
A run that gives `--save` or `--resume` twice is refused, even with the same file, though `--skip-turns` may
be repeated.

## Skipping turns

Turning elements takes time at the bench, and many lenses pass without it.

```sh
out/lensmatch examples/triplet.json examples/triplet.csv --skip-turns
```

```text
Kit 1: PASS
  front   F09          rotate 0°
  …
  lopsidedness  2.302 µm  within 3.000

…
```

With `--skip-turns`, a passing kit that would also pass with all of its elements at 0° gets `rotate 0°`
for each of them, and its card shows the errors predicted for it unturned. In the example that's 7 of
the 12 kits, and 14 turns are left of 34. **An unturned lens is usually nearer its limit for
lopsidedness,** as kit 1 shows, which had only 0.065 µm with its turns.

A kit that would fail unturned keeps all of its rotations, and so does a failing kit. The parts and
shims, the kits' numbers and order, the leftovers and the counts are the same as without the option.
`--save` writes the rotations that the cards show.

Only new kits lose their turns. One that `--resume` carries over keeps its saved rotations, whether or
not it's built, so give the option on the run that first saves a kit.

## How it works

The C module predicts each lens. Focus error is the sum of sensitivity × measurement for power,
thickness and index. Each wedge is an arrow of length sensitivity × wedge, pointing at `wedge_angle`
plus the rotation, and lopsidedness is the length of the arrows' sum.

The search starts from the old kits, in random groups of up to 100 that change in each round. In a
group, it holds all but one tray still, deals that tray out in the best way, with each part at its
best rotation, and moves on to the next tray. At the end it trades parts to save shims, takes out
needless ones, and offers every leftover part to every failing kit. After each round and each of those
steps the C module judges the kits, and they're kept only if no fewer pass.

A batch with shims is first searched without them. If some kits still fail, the search goes on with
shims, and its kits are used only if more lenses pass. The first search is skipped when it couldn't
win. Adding up the parts' focus errors gives a ceiling on the lenses that can pass without shims, and
a short trial with shims may already beat that.

## Limits

**The prediction and the search**
- The C module in legacy/ is a stand-in, because the factory's own wasn't supplied. Its formulas are
  ordinary first-order optics, and haven't been compared with a real lens. The search assumes that parts'
  errors add up, as they do there.
- The search can miss the best matching, and so lose lenses at tight tolerances. Where all could pass, it lost
  3% of a 10,000-kit doublet at ±0.1 µm, and about 10% in batches of five kits from four trays at ±1 µm. It
  may also use more shims than it has to.
- With six trays, 1,000 kits take about 0.5 s and 100,000 about 50 s on four cores, or 90 s if a fifth of them
  fail. The last step's time can grow with the failing kits times the leftover parts, and a run with shims
  may be several times slower than one without. Carrying over 100,000 kits takes about 2 s.

**The input**
- `rotation_step` is a whole number, so 22.5 is refused.
- A shim needs a value for its tray's `sort_by`, even though shims are never sorted.
- Measurements and sensitivities have to be within ±1,000,000. A wedge can't be negative, and its angle has
  to be within ±360.
- A spreadsheet must open serials as text. Otherwise 7.10 becomes 7.1, which may be another part.
- Lone quotes that are used as ditto marks swallow rows, since CSV reads all that's between two of them as one
  cell. A part or a mark in those rows is lost without a warning.
- Letters that merely resemble each other are different. So A1 with a Latin A and with a Cyrillic A are two
  parts, and one part that's listed both ways could go into two kits. A card prints a tab, a line break or
  another control character as �, which can also make two serials print alike.

**Saving and resuming**
- Resuming and saving with the wrong design or parts file can withdraw every unmarked kit for good. A run
  without `--save` shows that first.
- Only `built` and `withdrawn` are marks, so a `fail` that the bench writes can go back to `pass`.
- A kits file that has lost rows is trusted, so a lost kit's parts and number can go to a new kit.
- A hard link to a kits file goes stale after a save, and keeps the old kits. A symbolic link works.
- A note or a mark that's written in the instant before a save replaces the file can be lost. One that's
  written earlier in the run stops the save.
- A kit's number is at most 9,223,372,036,854,775,807. A file with a higher one is refused, and so is a run
  whose new kits would need one.

## How far it's checked

These are the rules that you rely on. What's *proved* holds for every input, whatever the search and the C
code return. What's *checked on every run* can't be skipped, and a breach would stop the program before it
printed a card. What's *only tested* has held on the inputs that were tried.

**Each kit has exactly one part from every required tray, and no part is used twice.** This is checked on
every run, among the new kits and among the carried ones, as is that only elements are rotated, and only by
whole steps. The check is proved to refuse exactly the kits that break those rules, and it's proved to follow
that no serial is used twice in the new kits. Telling which serials or trays' names look alike is only tested,
with every character in Unicode.

**A kit passes only if it meets every tolerance.** It's proved that a card says PASS, and a lens is counted,
exactly when both of its predicted errors are within tolerance, and that "within" is true of each error. The
C code's arithmetic and rounding are only tested, and so is the glue that hands it the parts.

**The new matching never has fewer passing lenses than the old pairing.** This is proved, and so is that the
report ends with both counts, which come from the C module's predictions. That the two have as many kits is
checked on every run. The old pairing's sorting and number of kits are only tested, and so are how many
lenses the search saves, and that its kits get past the checks.

**A card describes the lens that you build from it.** It's proved that a card has one kit's serials and
rotations, and that kit's predicted errors. It's also proved to give an angle for each element, and for each
other part that has a wedge in a tray that's sensitive to wedge. That no other angle matters is only tested.
So are the cards' order and layout, the limits printed on them, the list of leftovers, and that each kit gets
just one card, under its own number.

**No measurement is guessed, and no part is dropped.** It's proved that a blank is refused exactly when its
tray is sensitive to that measurement or is sorted on it, or it's the angle of a wedge that counts. In a file
that's accepted, each row that wasn't found to be cleared is proved to give one part, in the tray that it
names and with every value that it gave. Decoding JSON and CSV, telling which rows are cleared, keeping the
file's order and accepting every valid file are only tested.

**Shims are used only if they save lenses.** It's proved that a matching with shims passes more lenses than
the search without them did, or than the ceiling in How it works. That this search gives what deleting the
shims' rows would, and that the ceiling is right, are only tested. So are the rules in NOTES.md about needless
shims, leftover parts and moving a tray of shims, and how few shims are used.

**A built kit never changes, and its parts go into no other kit.** Once the kits file has been read, it's
proved that a built kit is carried over unless the run is refused, and that a withdrawn one isn't. A carried
kit is proved to keep its number, parts and rotations, and to be predicted from today's files. New kits and
leftovers are proved to come only from parts that are in no carried kit. Reading the kits file is only
tested. So are which unmarked kits are carried over, that all the other parts are matched, and the report's
lines about withdrawn and carried kits.

**A kit's number keeps its meaning.** It's proved that new kits all get different numbers, above any that was
read from the resumed file. That this holds along a chain of saves and resumes is only tested.

**Skipping turns costs no lens.** It's proved that `--skip-turns` changes no kit's parts, that a kit either
stays as it was or has every rotation at 0°, and that its errors are those of the rotations that it ends up
with. That no kit's verdict changes is checked on every run. That it finds every kit that can lose its turns,
and leaves the kits' numbers alone, is only tested.

**A save keeps what the bench wrote,** apart from the instant that's described in Limits. It's proved that a
file is replaced only if no notes were found in it when it was read, and that with `--save` no card is printed
until the save has succeeded. Finding notes, noticing a change during the run, and refusing other files or a
repeated option are only tested. So is that the saved file holds the kits on the cards, and that a crash, a
failing disk or a second run can't leave part of one.

To run all of the checks, use `stet prove --thorough` and then `stet test --thorough --scripts`. The tests in
src/ try each module, and the whole command on a simulated machine. The scripts in test/ run the built
program, and compare it with a model that shares no code with it.
- audit.py works out every card and both counts again, for some 900 made-up batches of up to 20,000 kits.
- shims.py runs some 300 batches again with the shims' rows deleted, and with their trays moved.
- resume.py takes 200 batches through up to five resumes each, while kits are marked, parts break and the
  design changes. It also carries over 100,000 kits.
- turns.py runs some 300 batches with and without `--skip-turns`.
- readme.py runs the examples on this page, and run.sh tries the exit codes.
