// The CSV file that has a row for each measured part.
import csv
import ./batch { Batch, Direction, Name, Part, Tray, Wedge, has_unique_serials }
import ./csv_file
import ./design { Design, Number, Slot }
import ./label { appearance }
import ./register { Register, are_positions_in }

pub data Unmeasured { column: Text }

pub Unmeasured is Shown {
  fn text(self) -> LogLine { "parts in this tray need a value for {@column}" }
}

data Row {
  tray: Name,
  serial: Name,
  power: Number?,
  thickness: Number?,
  index: Number?,
  wedge: Wedge?,
  wedge_angle: Direction?,
}

Row is csv.Csv

// A file may lack any of these that none of its parts needs.
const measurement_columns: [Str] = ["power", "thickness", "index", "wedge", "wedge_angle"]

pub fn parse(design: Design, text: Str) -> Batch {
  claim if succeeds { has_unique_serials(result.trays) }

  // What's read is this text, and it's a parts file even if it has no rows.
  claim if succeeds {
    any csv.named_reader(source, _) returned opened {
      source == text and has_column(opened.names, "tray") and has_column(opened.names, "serial")
    }
  }

  // The file is read to its end, and no row is dropped, changed or filled in by a guess.
  claim if succeeds { last csv.Reader.next returned false }
  claim if succeeds {
    every csv.Reader.decode<Row>(_, _) returned row { holds_row(result.trays, row) }
  }

  // Only a cleared row is passed over, and no part is made up. The header and the file's end take a
  // call each.
  claim before csv_file.is_cleared(cells) {
    last csv.Reader.next(source) returned true and cells == source.row
  }

  claim if succeeds {
    csv.Reader.next.calls.size == csv_file.is_cleared.calls.size + 2
      and csv.Reader.decode<Row>.calls.size
        == csv_file.is_cleared.calls.count(call => call.result == false)
  }

  claim if succeeds {
    part_count(result.trays) == csv.Reader.decode<Row>.calls.size
  }

  // The tolerances, sensitivities and kinds of tray that the rules speak of are the design's.
  claim if succeeds {
    result.tolerances == design.tolerances
      and result.rotation_step == design.rotation_step
      and has_slots(result.trays, design.slots)
  }

  var intake = Intake.new(design.slots)
  csv_file.each_row<Row>(text, ["tray", "serial"], measurement_columns, row => intake.add(row))
  Batch {
    tolerances: design.tolerances,
    rotation_step: design.rotation_step,
    trays: take intake.trays,
  }
}

spec fn has_column(names: [Text], column: Str) -> Bool {
  any name in names { name.trim() == column }
}

// The row's part is in the tray that it names, as it was measured, and with all that the tray
// needs.
spec fn holds_row(trays: [Tray], row: Row) -> Bool {
  any tray in trays {
    appearance(tray.slot.name) == appearance(row.tray)
      and not lacks_a_needed_value(row, tray.slot)
      and any part in tray.parts { keeps_every_value(part, row) }
  }
}

spec fn part_count(trays: [Tray]) -> Int { trays.sum(tray => tray.parts.size) }

spec fn has_slots(trays: [Tray], slots: [Slot]) -> Bool {
  trays.size == slots.size and every at, slot in slots { identical(trays[at].slot, slot) }
}

// The trays while they're being filled.
type Intake { trays: List<Tray>, register: Register }
  claim are_positions_in(@register.positions, @trays)
  claim has_unique_serials(@trays)
  claim every tray in @trays {
    every part in tray.parts { @register.serials.has(appearance(part.serial)) }
  }

fn Intake.new(slots: [Slot]) -> Intake {
  trays = slots.map(slot => Tray { slot, parts: [] })
  Intake { register: Register.new(trays), trays }
}

fn Intake.add(edit self, row: Row) {
  claim if succeeds { holds_row(@trays, row) }

  claim if succeeds { part_count(@trays) == part_count(old @trays) + 1 }

  // No earlier row is lost.
  claim every earlier: Row {
    if holds_row(old @trays, earlier) { holds_row(@trays, earlier) }
  }

  edit tray = @trays[@register.tray_position(row.tray)]
  _ = @register.add_serial(row.serial)
  tray.parts.push(row.to_part(tray.slot))
}

fn Row.to_part(self, slot: Slot) -> Part {
  // A row is refused exactly when it lacks something that the prediction or the sorting depends on.
  claim fails == lacks_a_needed_value(self, slot)

  // Whatever was measured is kept, whether or not it's needed.
  claim if succeeds { keeps_every_value(result, self) }

  if @power is none and slot.needs(:power) { fail Unmeasured { column: "power" } }
  if @thickness is none and slot.needs(:thickness) { fail Unmeasured { column: "thickness" } }
  if @index is none and slot.needs(:index) { fail Unmeasured { column: "index" } }
  if @wedge is none and slot.needs(:wedge) { fail Unmeasured { column: "wedge" } }
  if @wedge_angle is none and slot.sensitivity.wedge != 0.0 and @wedge != 0.0 {
    fail Unmeasured { column: "wedge_angle" }
  }

  Part {
    serial: @serial,
    power: @power else 0.0,
    thickness: @thickness else 0.0,
    index: @index else 0.0,
    wedge: @wedge else 0.0,
    wedge_angle: @wedge_angle else 0.0,
  }
}

// This doesn't call `Slot.needs`, so that a slip there can't change the rule too.
spec fn lacks_a_needed_value(row: Row, slot: Slot) -> Bool {
  (row.power is none and (slot.sensitivity.power != 0.0 or slot.sort_by is :power))
    or (row.thickness is none and (slot.sensitivity.thickness != 0.0 or slot.sort_by is :thickness))
    or (row.index is none and (slot.sensitivity.index != 0.0 or slot.sort_by is :index))
    or (row.wedge is none and (slot.sensitivity.wedge != 0.0 or slot.sort_by is :wedge))
    or (row.wedge_angle is none and slot.sensitivity.wedge != 0.0 and row.wedge != 0.0)
}

spec fn keeps_every_value(part: Part, row: Row) -> Bool {
  part.serial == row.serial
    and (row.power is none or row.power == part.power)
    and (row.thickness is none or row.thickness == part.thickness)
    and (row.index is none or row.index == part.index)
    and (row.wedge is none or row.wedge == part.wedge)
    and (row.wedge_angle is none or row.wedge_angle == part.wedge_angle)
}
