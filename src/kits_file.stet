// The CSV file that carries a batch's kits from one run to the next.
import csv
import ./roster { Entry }

const columns: List<Text> = ["kit", "status", "tray", "serial", "rotation"]

type Status = pass | fail

pub fn text(entries: [Entry]) -> Text {
  var writer = csv.Writer.for_programs(',', line_ending: :lf)
  writer.write_row(columns)
  for entry in entries {
    for row in rows_for(entry) { writer.write_row(row) }
  }

  writer.take_text()
}

// One row for each fitted part, in the order of the design's trays.
fn rows_for(entry: Entry) -> List<List<Text>> {
  status: Status = if entry.is_passing() { :pass } else { :fail }
  var rows = List<List<Text>>()
  for at, tray in entry.plan.batch.trays {
    pick = entry.plan.kits[entry.at].picks[at] else continue
    rotation = if tray.slot.kind.can_rotate { "{pick.rotation}" } else { "" }
    serial = tray.parts[pick.part].serial
    rows.push(["{entry.number}", status.name, tray.slot.name, serial, rotation])
  }

  rows
}
