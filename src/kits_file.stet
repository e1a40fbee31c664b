// The CSV file that carries a batch's kits from one run to the next.
import csv
import unicode
import ./batch { Tray }
import ./carry { Carryover, Mark, SavedKit, SavedPart }
import ./csv_file { column_name, has_only_spaces }
import ./kit { Degrees, KitNumber }
import ./register { Register }
import ./roster { Entry }

const columns: List<Text> = ["kit", "status", "tray", "serial", "rotation"]

table Status | mark: Mark {
  pass       | :unmarked
  fail       | :unmarked
  built      | :built
  withdrawn  | :withdrawn
}

pub fn text(entries: [Entry], carried: Carryover?) -> Text {
  var kits = entries.map(entry => (entry.number, rows_for(entry)))
  if carried is some(earlier) {
    // The row is all that keeps a withdrawn kit's number from being used again.
    for kit in earlier.withdrawn {
      kits.push((kit.number, [["{kit.number}", Status.withdrawn.name, "", "", ""]]))
    }
  }

  kits.sort_by(((number, _)) => number)
  var writer = csv.Writer.for_programs(',', line_ending: :lf)
  writer.write_row(columns)
  for (_, rows) in kits {
    for row in rows { writer.write_row(row) }
  }

  writer.take_text()
}

// One row for each fitted part, in the order of the design's trays.
fn rows_for(entry: Entry) -> List<List<Text>> {
  status: Status = match entry.origin {
    :built => :built
    :new | :kept => if entry.is_passing() { :pass } else { :fail }
  }

  var rows = List<List<Text>>()
  for at, tray in entry.plan.batch.trays {
    pick = entry.plan.kits[entry.at].picks[at] else continue
    rotation = if tray.slot.kind.can_rotate { "{pick.rotation}" } else { "" }
    serial = tray.parts[pick.part].serial
    rows.push(["{entry.number}", status.name, tray.slot.name, serial, rotation])
  }

  rows
}

pub type Problem = blank_part | no_rotation | second_part(KitNumber, Text) | both_marks(KitNumber)

pub Problem is Shown {
  fn text(self) -> LogLine {
    match self {
      :blank_part => "a row needs a tray and a serial, unless it's like 7,withdrawn,,,"
      :no_rotation => "an element needs a rotation"
      :second_part(number, tray) => "kit {number} already has a part from the tray {tray}"
      :both_marks(number) => "kit {number} is marked both built and withdrawn"
    }
  }
}

data Row { kit: KitNumber, status: Status, tray: Text, serial: Text, rotation: Degrees? }

Row is csv.Csv

// Returns the file's kits by rising number. `trays` are today's.
pub fn parse(trays: [Tray], text: Str) -> List<SavedKit> {
  var intake = Intake { register: Register.new(trays), kits: Map() }
  csv_file.each_row<Row>(text, columns, optional: [], row => intake.add(row, trays))
  intake.kits.values().sorted_by(kit => kit.number)
}

// The columns beyond the five that have anything but spaces below the header, each as a message
// would name it. A saved file wouldn't have them.
pub fn columns_with_notes(text: Str) -> List<Text> {
  var reader = csv.named_reader(text, ',')
  others = List
    .filled_by(reader.names.size, at => Size(at))
    .filter(at => not columns.has(column_name(reader.names[at])))
  if others.is_empty() { return [] }

  var used = Set<Size>()
  while reader.next() {
    used.extend(others.filter(at => not has_only_spaces(reader.row[at])))
  }

  used.keys().sorted().map(at => describe_column(at, reader.names[at]))
}

// This is only for a person to read, so unlike `column_name` it trims every kind of space.
fn describe_column(at: Size, heading: Str) -> Text {
  name = unicode.trim(heading)
  if name == "" { "column {at + 1}" } else { "column {at + 1} ({name})" }
}

// The kits so far.
type Intake { kits: Map<KitNumber, SavedKit>, register: Register }

fn Intake.add(edit self, row: Row, trays: [Tray]) {
  edit kit = @kits.get_or_insert_by(row.kit, () => SavedKit {
    number: row.kit,
    mark: :unmarked,
    parts: List.filled(trays.size, none),
  })

  kit.mark = combined(kit.mark, row.status.mark) else fail Problem.both_marks(row.kit)
  if row.only_withdraws() { return }

  if row.tray == "" or row.serial == "" { fail Problem.blank_part }
  at = @register.tray_position(row.tray)
  if row.rotation is none and trays[at].slot.kind.can_rotate { fail Problem.no_rotation }
  appearance = @register.add_serial(row.serial)
  if kit.parts[at] is not none { fail Problem.second_part(row.kit, row.tray) }

  kit.parts[at] = SavedPart { appearance, rotation: row.rotation else 0 }
}

// Whether the row is like 7,withdrawn,,,
fn Row.only_withdraws(self) -> Bool {
  @status is :withdrawn and @tray == "" and @serial == "" and @rotation is none
}

// A mark on any of a kit's rows marks the kit. Returns none if the two contradict each other.
fn combined(earlier: Mark, later: Mark) -> Mark? {
  if earlier is :unmarked {
    later
  } else if later is :unmarked or later == earlier {
    earlier
  } else {
    none
  }
}
