// Small trays, batches and input files for the tests.
import json
import ./batch { Batch, Part, Tray }
import ./design { Kind, Measurement, RotationStep, Sensitivity, Slot, Tolerance, Tolerances }
import ./kit { Kit, Pick }

// Its sensitivity to thickness and to wedge is 1, so each of those is also its error in microns.
// Power and index don't count. Its parts' serials are the tray's name and 1, 2 and so on.
pub fn tray_of(name: Str, kind: Kind, thicknesses: [F64]) -> Tray {
  Tray {
    slot: Slot { name, kind, sensitivity: Sensitivity { thickness: 1.0, wedge: 1.0 } },
    parts: List.filled_by(thicknesses.size, at => Part {
      serial: "{name}{at + 1}",
      thickness: thicknesses[at],
    }),
  }
}

// The same kind of tray with one part, which is perfect but for its wedge.
pub fn wedged(name: Str, kind: Kind, wedge: F64, wedge_angle: F64) -> Tray {
  Tray { ..tray_of(name, kind, []), parts: [Part { serial: "{name}1", wedge, wedge_angle }] }
}

pub fn batch_of(
  take trays: List<Tray>,
  focus: Tolerance = 1,
  lopsidedness: Tolerance = 1,
  rotation_step: RotationStep = 90,
) -> Batch {
  Batch { tolerances: Tolerances { focus, lopsidedness }, rotation_step, trays }
}

// A kit of these parts, with none rotated.
pub fn kit_of(parts: [Size?]) -> Kit {
  Kit { picks: parts.map(picked => picked.map(part => Pick { part })) }
}

// One tray of a design file. `sensitivity` is a JSON object.
pub fn tray_json(name: Text, kind: Kind, sensitivity: Str, sort_by: Measurement? = none) -> Text {
  sorting = if sort_by is some(measurement) { ", \"sort_by\": \"{measurement.name}\"" } else { "" }
  """
    \{ "name": {json.encode(name)}, "kind": "{kind.name}", "sensitivity": {sensitivity}{sorting} }
    """
}

// A design file. It's written as text, so that a test can make one that has to be refused.
pub fn design_json(
  trays: [Text],
  rotation_step: Int = 360,
  focus: Int = 1,
  lopsidedness: Int = 1,
) -> Text {
  """
    \{
      "tolerances": \{ "focus": {focus}, "lopsidedness": {lopsidedness} },
      "rotation_step": {rotation_step},
      "trays": [{trays.join(", ")}]
    }
    """
}

// What a spreadsheet may write for a cell that's been cleared.
pub table Blank | text: Str {
  empty         | ""
  quoted        | "\"\""
  spaces        | "  "
  tab           | "\t"
  no_break      | "\u{a0}"
}

pub fn row_of(cells: [Blank]) -> Text { cells.map(cell => cell.text).join(",") + "\n" }
