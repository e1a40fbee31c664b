// Input for the tests that run the whole command, and what it prints for them.
import ./fixtures { design_json, tray_json }

pub const front = tray_json("front", :element, `{ "power": 1 }`, sort_by: :power)
pub const rear = tray_json("rear", :element, `{ "power": 1 }`, sort_by: :power)
pub const gap = tray_json("gap", :spacer, `{ "thickness": 1 }`)
pub const shim = tray_json("shim", :shim, `{ "thickness": -1 }`)

pub const wedged_front = tray_json("front", :element, `{ "power": 1, "wedge": 1 }`, sort_by: :power)
pub const wedged_rear = tray_json("rear", :element, `{ "power": 1, "wedge": 1 }`, sort_by: :power)
pub const wedged_gap = tray_json("gap", :spacer, `{ "thickness": 1, "wedge": 1 }`)

pub const two_trays = design_json([front, gap])
pub const three_trays = design_json([front, gap, rear])

pub const in_place = "design parts --resume kits.csv --save kits.csv"

// `measurements` names the columns that come after the tray and the serial.
pub fn parts_csv(measurements: Str, rows: [Text]) -> Text {
  "tray,serial,{measurements}\n{lines_of(rows)}"
}

pub fn kits_csv(rows: [Text]) -> Text { "kit,status,tray,serial,rotation\n{lines_of(rows)}" }

fn lines_of(rows: [Text]) -> Text { rows.map(row => "{row}\n").join("") }

// The parts are for `three_trays`, and make these two kits.
pub const day_1 = parts_csv("power,thickness", [
  "front,F1,2,", "front,F2,50,", "gap,G1,,1", "gap,G2,,20", "rear,R1,-3,", "rear,R2,9,",
])

pub const kit_1: List<Text> = ["1,pass,front,F1,0", "1,pass,gap,G1,", "1,pass,rear,R1,0"]
pub const kit_2: List<Text> = ["2,fail,front,F2,0", "2,fail,gap,G2,", "2,fail,rear,R2,0"]

pub const day_1_report = """
  Kit 1: PASS
    front  F1  rotate 0°
    gap    G1
    rear   R1  rotate 0°
    focus error   0.000 µm  within ±1.000
    lopsidedness  0.000 µm  within 1.000

  Kit 2: FAIL
    front  F2  rotate 0°
    gap    G2
    rear   R2  rotate 0°
    focus error   79.000 µm  OUTSIDE ±1.000
    lopsidedness   0.000 µm  within 1.000

  Old sorted pairing: 1 of 2 lenses pass
  New matching:       1 of 2 lenses pass

  """

// The parts are for `two_trays`. The report is for a resume in which F1 and G1 are built.
pub const two_pairs =
  parts_csv("power,thickness", ["front,F1,2,", "front,F2,10,", "gap,G1,,-2", "gap,G2,,-9.5"])

pub const one_built_one_new = """
  Kit 1: PASS (built)
    front  F1  rotate 0°
    gap    G1
    focus error   0.000 µm  within ±1.000
    lopsidedness  0.000 µm  within 1.000

  Kit 2: PASS
    front  F2  rotate 0°
    gap    G2
    focus error   0.500 µm  within ±1.000
    lopsidedness  0.000 µm  within 1.000

  Carried over:       1 of 1 lenses pass
  Old sorted pairing: 1 of 1 lenses pass
  New matching:       1 of 1 lenses pass

  """
