# lensmatch

Matches measured glass elements and spacers into kits whose errors cancel. It prints an assembly
card for each kit, and how many lenses pass under the old sorted pairing and under the new matching.

    stet release -o out/lensmatch     # needs a C compiler; ship the whole out/ folder
    out/lensmatch examples/triplet.json examples/triplet.csv

```text
Kit 1: PASS
  front   F12          rotate 60°
  gap1    A07
  middle  M05          rotate 300°
  gap2    B02
  rear    R09          rotate 210°
  shim    (leave out)
  focus error   1.195 µm  within ±8.000
  lopsidedness  0.164 µm  within 3.000

…

Old sorted pairing: 2 of 12 lenses pass
New matching:       12 of 12 lenses pass
```

A rotation is clockwise, from the barrel's mark to the mark on the part's rim. The exit code is 0
even if some kits fail, 2 for bad input, and 3 if the output couldn't be written.

**The C module in legacy/ is a stand-in,** because the factory's own wasn't supplied. See NOTES.md.

## Input

The **design** is JSON, like examples/triplet.json.

| Field | Meaning |
|-|-|
| `tolerances` | The largest `focus` error, either way, and `lopsidedness`, in µm with up to three decimals |
| `rotation_step` | Elements are rotated by multiples of this many degrees. It divides 360, and 360 means no rotation |
| `trays` | One for each place in the barrel, with the fields below |
| `name` | What the parts file and the cards call the tray |
| `kind` | `element` (required, can be rotated), `spacer` (required) or `shim` (optional) |
| `sensitivity` | The µm of error for each unit of `power`, `thickness`, `index` and `wedge`. One that's left out is 0 |
| `sort_by` | The measurement that the old module sorts the tray on. The default is `thickness` |

The **parts** are CSV, like examples/triplet.csv, with the columns `tray`, `serial`, `power`,
`thickness`, `index`, `wedge` and `wedge_angle`. Measurements are deviations from the drawing, in the
units that the sensitivities assume. The drawing has no shim, so give a shim's whole thickness.
`wedge_angle` is in degrees clockwise from the part's mark. A cell may be blank, or its column
missing, only if neither the prediction nor the sorting needs it.

## How it works

The C module predicts each lens. Focus error is the sum of sensitivity × measurement for power,
thickness and index. Each wedge is an arrow of length sensitivity × wedge, pointing at `wedge_angle`
plus the rotation, and lopsidedness is the length of the arrows' sum.

The search starts from the old kits. It holds all but one tray still, deals that tray out in the
best way, with each part at its best rotation, and moves on to the next tray. After each round the C
module judges the kits, and they're kept only if no fewer pass. It can miss the best possible
matching. With six trays, 1,000 kits take about 0.2 s and 100,000 about 20 s on four cores.

## How far it's checked

**Proved,** whatever the search and the C code return:
- The new matching never has fewer passing lenses than the old pairing. Both are counted from the C
  module's predictions for their own kits.
- A lens counts as passing exactly when its predicted focus error and lopsidedness are both within
  tolerance.
- A row's blank measurement is accepted only if the tray's sensitivity to it is zero, or if it's the
  angle of a wedge of zero.

**Checked on every run,** by a check that's proved to let no breach through and can't be skipped. A
breach would stop the program before it printed a card.
- Each kit has exactly one part from every required tray.
- No two kits take the same part from a tray.

**Only tested:** the C code's arithmetic and sorting, reading the files (including refusing a
repeated serial), that rotations are whole steps (also checked on every run), that as many kits are
made as the trays allow, how many lenses the search saves, and the printed text. test/audit.py works
out every card and both counts again from the input files, for batches of up to 20,000 kits.
