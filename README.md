# lensmatch

Matches measured glass elements and spacers into kits whose errors cancel. It prints an assembly
card for each kit, and how many lenses pass under the old sorted pairing and under the new matching.

    stet release -o out/lensmatch     # needs a C compiler; ship the whole out/ folder
    out/lensmatch examples/triplet.json examples/triplet.csv

```text
Kit 1: PASS
  front   F09          rotate 330°
  gap1    A08
  middle  M01          rotate 180°
  gap2    B14
  rear    R08          rotate 270°
  shim    (leave out)
  focus error   2.250 µm  within ±8.000
  lopsidedness  0.065 µm  within 3.000

…

Old sorted pairing: 2 of 12 lenses pass
New matching:       12 of 12 lenses pass
```

A rotation is clockwise, from the barrel's mark to the mark on the part's rim, so **0° means lining up the
marks.** Spacers and shims are never turned, but one says `rotate 0°` if it has a wedge and its tray is
sensitive to wedge. A part with no angle may lie any way round.

The exit code is 0 even if some kits fail, 2 for bad input, and 3 if the output or the kits couldn't be
written.

**The C module in legacy/ is a stand-in,** because the factory's own wasn't supplied. Its
formulas are ordinary first-order optics, and haven't been compared with a real lens. The search
assumes that parts' errors add up, as they do there.

## Input

The **design** is JSON, like examples/triplet.json.

| Field | Meaning |
|-|-|
| `tolerances` | The largest `focus` error, either way, and `lopsidedness`, in µm with up to three decimals |
| `rotation_step` | Elements are rotated by multiples of this many degrees. It divides 360, and 360 means no rotation |
| `trays` | One for each place in the barrel, with the fields below |
| `name` | What the parts file and the cards call the tray |
| `kind` | `element` (required, can be rotated), `spacer` (required) or `shim` (optional) |
| `sensitivity` | The µm of error for each unit of `power`, `thickness`, `index` and `wedge`. One that's left out is 0 |
| `sort_by` | The measurement that the old module sorts the tray on. The default is `thickness` |

The **parts** are CSV, like examples/triplet.csv, with the columns `tray`, `serial`, `power`,
`thickness`, `index`, `wedge` and `wedge_angle`. Measurements are deviations from the drawing, in the
units that the sensitivities assume. The drawing has no shim, so give a shim's whole thickness.
`wedge_angle` is in degrees clockwise from the part's mark. A cell may be blank, or its column
missing, only if neither the prediction nor the sorting needs it. A row that a spreadsheet has cleared, like
`,,,,,,`, is skipped if it has as many cells as the header.

A serial may have any characters, and letters that merely resemble each other are different. So A1
with a Latin A and with a Cyrillic A are two parts, and one part that's listed both ways could go
into two kits.

Invisible characters, such as control characters and direction marks, don't count when serials or trays'
names are compared. Nor does the kind or number of spaces, and tabs and line breaks are spaces. So F09 and
F09 with a line break after it are one part, and a file that lists both is refused.

## Skipping turns

    out/lensmatch examples/triplet.json examples/triplet.csv --skip-turns

With `--skip-turns`, a passing kit that would also pass with all of its elements at 0° gets `rotate 0°`
for each of them, and its card shows the errors predicted for it unturned. In the example that's 7 of
the 12 kits, and 14 turns are left of 34. **An unturned lens is usually nearer its limit for
lopsidedness:** kit 1 goes from 0.065 µm to 2.302 µm, where 3.000 is allowed.

A kit that would fail unturned keeps all of its rotations, and so does a failing kit. The parts and
shims, the kits' numbers and order, the leftovers and the counts are the same as without the option.
`--save` writes the rotations that the cards show.

Only new kits lose their turns. One that `--resume` carries over keeps its saved rotations, whether or
not it's built, so give the option on the run that first saves a kit.

## Carrying a batch on

`--save` also writes the kits as CSV, with a row for each fitted part. It refuses a file that already
exists, unless that's the one being resumed. A run that gives `--save` or `--resume` twice is refused,
even with the same file.

    cp examples/triplet.csv parts.csv
    out/lensmatch examples/triplet.json parts.csv --save kits.csv

The bench marks a kit by putting `built` or `withdrawn` on any of its rows. Here kit 1 is built:

```text
kit,status,tray,serial,rotation
1,built,front,F09,330
1,pass,gap1,A08,
1,pass,middle,M01,180
1,pass,gap2,B14,
1,pass,rear,R08,270
2,pass,front,F07,270
…
```

Say that F07 breaks. Delete its row from parts.csv, and carry on:

    out/lensmatch examples/triplet.json parts.csv --resume kits.csv --save kits.csv

```text
Withdrawn kits: 2

Kit 1: PASS (built)
  front   F09          rotate 330°
  …

Kit 3: PASS (kept)
  …

Carried over:       11 of 11 lenses pass
Old sorted pairing: 0 of 0 lenses pass
New matching:       0 of 0 lenses pass
```

A kit is *whole* if it has a part from every required tray, the parts file lists each of its parts in
that tray, and the design allows its rotations. So keep a built kit's parts in the parts file.
- A built kit is carried over, even if it now fails. If it isn't whole, the run is refused.
- An unmarked kit is carried over if it's whole and passes now.
- Every other kit is withdrawn, which frees its parts. It's saved as one row, like `2,withdrawn,,,`.
  Don't delete that row, since it keeps the number from being used again.

If a built kit's part breaks, withdraw the kit, by changing each `built` on its rows to `withdrawn`.
Then delete from the parts file the rows of any parts that can't be recovered from it, or they'll be
matched into new kits.

A carried kit keeps its number, parts and rotations, and is predicted again from today's files. The
other parts are matched as if they were the whole parts file, and the last two counts cover only those.
New kits are numbered on from the file's highest number. A run without `--save` records nothing, so the
next run may give its new kits' numbers to other parts: only build from cards that were saved.

**A saved file has only the five columns.** The bench may add its own, and the file can still be resumed. But
if one has anything but spaces below the header, a run whose `--save` would replace that file is refused.
Save to a new file instead, which won't have the notes, and resume from that one next time.

Columns, cells, cleared rows and serials are read as in the parts file. A refusal exits with 2, prints no
cards and saves nothing. If the save fails, or the file that it would replace has changed during the run, the exit
code is 3 and no cards are printed. A note or a mark that's written in the instant before the file is
replaced can still be lost. Carrying over 100,000 kits takes about 2 s.

## How it works

The C module predicts each lens. Focus error is the sum of sensitivity × measurement for power,
thickness and index. Each wedge is an arrow of length sensitivity × wedge, pointing at `wedge_angle`
plus the rotation, and lopsidedness is the length of the arrows' sum.

The search starts from the old kits, in random groups of up to 100 that change in each round. In a
group, it holds all but one tray still, deals that tray out in the best way, with each part at its
best rotation, and moves on to the next tray. At the end it trades parts to save shims, takes out
needless ones, and offers every leftover part to every failing kit. After each round and each of those
steps the C module judges the kits, and they're kept only if no fewer pass. It can miss the best
possible matching, and may use more shims than it has to.

A batch with shims is first searched without them. If some kits still fail, the search goes on with
shims, and its kits are used only if more lenses pass. The first search is skipped when it couldn't
win: adding up the parts' focus errors gives a ceiling on the lenses that can pass without shims, and
a short trial with shims may already beat that. Where the design lists a tray of shims doesn't matter.

With six trays, 1,000 kits take about 0.5 s and 100,000 about 50 s on four cores, or 90 s if a fifth
of them fail. The last step's time can grow with the failing kits times the leftover parts.

## How far it's checked

**Proved,** whatever the search and the C code return:
- The new matching never has fewer passing lenses than the old pairing. The C module chose the old kits,
  and both counts come from its predictions.
- A lens counts as passing exactly when its predicted focus error and lopsidedness, as rounded to the
  nanometer, are both within tolerance.
- A card has one kit's serials and rotations, and that kit's predicted errors. It says PASS exactly
  when the kit passes, and "within" exactly for an error that is.
- A fitted part's row has an angle exactly when it's an element, or neither its wedge nor its tray's
  sensitivity to wedge is zero. That no other part's angle changes the prediction is only tested.
- Apart from help, standard output has only the report on the files that were read. Any cards in it are
  for carried or new kits, and any leftovers are the new matching's. It ends with both counts, each under
  its own name.
- Shims are used only if that passes more lenses than the search without them did, or than the ceiling
  (see How it works). Otherwise the kits are that search's. That this search gives what deleting the
  shims' rows would, and that the ceiling is right, are only tested.
- `--skip-turns` changes no kit's parts. A kit either stays as it was, or passes and has every rotation
  at 0°. Its errors are predicted for the rotations that it ends up with. Without the option, the kits
  are just as the search left them.
- A blank is refused exactly when the tray is sensitive to that measurement or is sorted on it. A
  wedge's angle is needed exactly when the tray is sensitive to wedge and the wedge isn't zero.
- If a parts file is accepted, its header names `tray` and `serial`, and only rows that were found to be
  cleared are skipped. Each other row gives one part, in the tray that it names and with every value that
  it gave. No two parts have exactly the same serial.
- In a resumed run that isn't refused, each saved kit is either carried over or withdrawn. One marked
  built is carried over, and one marked withdrawn isn't. A carried kit keeps its number, parts and
  rotations, and is predicted from today's files.
- New kits and leftovers come only from parts that are in no carried kit, with today's measurements and
  design. New kits all get different numbers, above any in the resumed file.
- With `--save`, no card is printed until a save has succeeded. That the saved file holds the kits on the
  cards is only tested.
- `--save` replaces a file only if no notes were found in it when it was read. Finding them is only tested,
  and so is noticing one that's written during the run (see NOTES.md).

These proofs start once a file's rows have been decoded, and stop at what one card says. So it's only
tested that the kits file is read correctly, and that each kit gets just one card, under its own number.

**Checked on every run,** by a check that's proved to refuse exactly the kits that break these rules,
and can't be skipped. A breach would stop the program before it printed a card.
- Each kit has exactly one part from every required tray.
- No two carried kits, and no two new ones, take the same part from a tray. It's proved to follow that
  the new matching uses no serial twice, in one kit or in two.
- Only elements are rotated, and only by whole steps.

A second check that can't be skipped sees that the new matching has as many kits as the old. A third
sees that skipping turns changes no kit's verdict, and it's proved to follow that as many lenses pass.

**Only tested:**
- The C code's arithmetic, rounding and sorting, and the glue that hands it the parts.
- Decoding JSON and CSV, accepting every valid file, keeping the file's order, telling which rows are
  cleared, and refusing an option that's given twice.
- Telling which serials or trays' names look alike, which is tried with every character in Unicode.
- That the old pairing makes as many kits as the trays allow, that the search's kits pass the checks,
  and how many lenses it saves.
- That no card has needless shims, and no leftover part would save a failing kit (see NOTES.md).
- That moving a tray of shims changes only where its rows are printed, and how few shims are used.
- That `--skip-turns` finds every kit that can lose its turns, and leaves the kits' numbers as they were.
- The cards' order and layout, the limits printed on them, and the list of leftover parts.
- Which unmarked kits are carried over, that all the other parts are matched, and the lines about
  withdrawn and carried kits.
- That a number keeps its meaning from one run to the next, which relies on the kits file's rows.
- Which files `--save` refuses, and that a crash, a failing disk or a second run can't leave part of one.

test/audit.py works out every card and both counts again from the input files. It tries the example's
trays with up to 20,000 kits, some 400 made-up designs with any kinds, order, sensitivities and sorting
of trays, whose rows and columns are shuffled, and 300 with several trays of shims. It also expects a
needed blank or a repeated serial to be refused.

test/shims.py runs some 300 batches again with the shims' rows deleted, and with their trays moved,
and compares the reports. Four of them have 1,000 parts in each tray.

test/resume.py takes 200 batches through up to five resumes each, with kits marked, parts broken, added
and remeasured, and the design changed. It compares every report and saved file with a model, checks that
no number changes its meaning and no part is in two places, and carries over 100,000 kits. In 50 of the
chains, some runs skip turns.

test/turns.py runs some 300 batches, of up to 10,000 kits, with and without `--skip-turns`. It works out
from the input files which kits should lose their turns, and expects nothing else to change.
