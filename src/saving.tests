// The whole command with --save.
import csv
import sim
import server/scenarios {
  CommandResult, check_all_or_nothing, check_concurrent, read_file, run_command, set_disk_fault,
  write_file,
}
import ./main { refusal, with_files }
import ./samples {
  day_1, day_1_report, in_place, kit_1, kit_2, kits_csv, one_built_one_new, parts_csv, three_trays,
  two_pairs, two_trays,
}

test "--save writes the kits, and prints the same cards" with scenarios {
  with_files(three_trays, day_1, () => {
    expect run_command("design parts") == CommandResult { stdout: day_1_report }
    expect run_command("design parts --save kits.csv") == CommandResult { stdout: day_1_report }
    expect read_file("kits.csv") == kits_csv(kit_1 + kit_2)
  })
}

test "if the kits can't be saved, no cards are printed" with scenarios {
  with_files(three_trays, day_1, () => {
    set_disk_fault(:full)
    finished = run_command("design parts --save kits.csv")
    expect finished.exit_code == 3 and finished.stdout == ""
    expect finished.stderr.starts_with("lensmatch: the kits couldn't be saved: kits.csv")
    expect read_file("kits.csv") is none
  })
}

test "the kits can't be saved in a folder that doesn't exist" with scenarios {
  with_files(two_trays, two_pairs, () => {
    finished = run_command("design parts --save missing/kits.csv")
    expect finished.exit_code == 3 and finished.stdout == ""
    expect finished.stderr.starts_with("lensmatch: the kits couldn't be saved: missing/kits.csv")
    expect read_file("missing/kits.csv") is none
  })
}

test "--save doesn't replace a file" with scenarios {
  with_files(three_trays, day_1, () => {
    write_file("kits.csv", kits_csv(kit_1).replace("pass", "built"))
    for name in ["kits.csv", "parts", "design"] {
      contents = read_file(name)
      expect run_command("design parts --save {name}") == refusal("{name}: it already exists")
      expect read_file(name) == contents
    }

    write_file("copy.csv", read_file("kits.csv") else "")
    expect run_command("design parts --resume copy.csv --save kits.csv")
      == refusal("kits.csv: it already exists")
  })
}

test "of two runs that save under one new name, only one succeeds" with scenarios {
  with_files(three_trays, day_1, () => {
    write_file("other", day_1.replace("F", "E"))
    check_concurrent("design parts --save kits.csv", "design other --save kits.csv")
  })
}

test "a file that a spreadsheet wrote can be replaced" with scenarios {
  with_files(three_trays, day_1, () => {
    write_file("kits.csv", "\u{feff}" + kits_csv(kit_1).replace("\n", "\r\n"))
    expect run_command(in_place).exit_code == 0
    expect read_file("kits.csv") == kits_csv(kit_1 + kit_2)
  })
}

test "a save that fails leaves the earlier file" with scenarios {
  with_files(three_trays, day_1, () => {
    write_file("kits.csv", kits_csv(kit_1))
    set_disk_fault(each(:full, :error))
    finished = run_command(in_place)
    expect finished.exit_code == 3 and finished.stdout == ""
    expect read_file("kits.csv") == kits_csv(kit_1)
  })
}

// Every kit passes, so a second run saves what the first did.
const twins = parts_csv("power,thickness", [
  "front,F1,2,", "front,F2,50,", "gap,G1,,1", "gap,G2,,20", "rear,R1,-3,", "rear,R2,-70,",
])

test "a crash leaves the earlier file or the new one" with scenarios {
  with_files(three_trays, twins, () => {
    write_file("kits.csv", kits_csv(kit_1))
    check_all_or_nothing(in_place)
  })
}

test "two runs that save in place don't give one number to two kits" with scenarios {
  with_files(three_trays, twins, () => {
    write_file("kits.csv", kits_csv(kit_1))
    write_file("other", twins.replace("F2", "F3"))
    check_concurrent(in_place, in_place.replace("parts", "other"), busy: ["changed"])
  })
}

// What becomes of a mark that the bench makes just before one of a run's file operations.
fn fate_of_mark(operation: Int) -> Text {
  write_file("kits.csv", kits_csv(kit_1 + kit_2))
  marked = kits_csv(kit_1 + kit_2).replace("fail", "built")
  (finished, mark) = sim.pause_at_file_operation(
    operation,
    1m,
    () => run_command(in_place),
    _ => write_file("kits.csv", marked),
  )
  if mark is none { return "run over" }
  if read_file("kits.csv") != marked { return "lost" }
  if finished.stdout.contains("Kit 2: FAIL (built)") { return "read" }
  if finished.exit_code == 0 { return "made after the save" }

  message = "lensmatch: the kits couldn't be saved: kits.csv: it has changed since it was read\n"
  expect finished == CommandResult { exit_code: 3, stderr: message }
  "noticed"
}

test "a mark that's made during a run is only lost in the instant before the rename"
    with scenarios {
  with_files(three_trays, day_1, () => {
    var fates = List<Text>()
    for operation in 1..=40 { fates.push(fate_of_mark(operation)) }

    // replace_if_unchanged takes five quick operations to get from its last check to the rename.
    expect fates.count(fate => fate == "lost") == 5
    fates.dedup()
    expect fates == ["read", "noticed", "lost", "made after the save", "run over"]
  })
}

const with_remark =
  "kit,status,tray,serial,rotation,remark\n1,built,front,F1,0,\n1,pass,gap,G1,,tight fit\n"

test "a file with the bench's notes can be resumed, but not replaced" with scenarios {
  with_files(two_trays, two_pairs, () => {
    write_file("kits.csv", with_remark)
    expect run_command("design parts --resume kits.csv --save {each("", "./")}kits.csv").stderr
      .ends_with(
        "kits.csv: saving would erase the notes in column 6 (remark), so save to a new file\n"
      )
    expect run_command("design parts --resume kits.csv{each("", " --save next.csv")}")
      == CommandResult { stdout: one_built_one_new }
    expect read_file("kits.csv") == with_remark
  })
}

test "a line break makes a column the bench's own, where spaces don't" with scenarios {
  with_files(two_trays, two_pairs, () => {
    kits =
      "kit,status,tray, serial ,rotation,\"serial\n\"\n1,built,front,F1,0,L-204\n1,pass,gap,G1,,\n"
    write_file("kits.csv", kits)
    expect run_command(in_place) == refusal(
      "kits.csv: saving would erase the notes in column 6 (serial), so save to a new file"
    )
    expect read_file("kits.csv") == kits
  })
}

// What the bench may call a column of its own. A line break keeps a name apart from one of the
// five.
table Heading | text: Str  | shown_as: Str {
  unnamed     | ""         | ""
  note        | " note"    | " (note)"
  capital     | "Status"   | " (Status)"
  broken      | "serial\n" | " (serial)"
}

table Cell | text: Str     | is_note: Bool {
  empty    | ""            | false
  spaces   | " \t\u{a0}\n" | false
  zero     | "0"           | true
  words    | " a, \"b\"\n" | true
}

// The column goes in at position `at`, and has `cell` in one row below the header.
data OwnColumn { heading: Heading, at: Int, row: Int, cell: Cell } where 0 <= at <= 5, 1 <= row <= 3

test "a save replaces a file exactly when that erases nothing in the bench's own columns" (
  own: [OwnColumn; 2],
) with scenarios {
  // Two columns can't have the same name, though any number may have none.
  added = if own[0].heading == own[1].heading and own[0].heading is not :unnamed {
    own[..1]
  } else {
    own[..]
  }

  kits = kits_csv(["1,built,front,F1,0", "1,pass,gap,G1,", "2,withdrawn,,,"])
  var rows = csv.rows(kits, ','), notes = List<Text>()
  for earlier, column in added.sorted_by(column => column.at) {
    at = column.at + earlier
    for row_at, edit row in rows {
      row.insert(at, if row_at == column.row { column.cell.text } else { "" })
    }

    rows[0][at] = column.heading.text
    if column.cell.is_note { notes.push("column {at + 1}{column.heading.shown_as}") }
  }

  var writer = csv.Writer.for_programs(',')
  for row in rows { writer.write_row(row) }
  written = writer.take_text()
  with_files(two_trays, two_pairs, () => {
    write_file("kits.csv", written)
    finished = run_command(in_place)
    if notes.is_empty() {
      expect finished == CommandResult { stdout: one_built_one_new.replace("Kit 2", "Kit 3") }
      expect read_file("kits.csv") == kits_csv([
        "1,built,front,F1,0", "1,built,gap,G1,", "2,withdrawn,,,", "3,pass,front,F2,0",
        "3,pass,gap,G2,",
      ])
    } else {
      expect read_file("kits.csv") == written
      expect finished == refusal(
        "kits.csv: saving would erase the notes in {notes.join(" and ")}, so save to a new file"
      )
    }
  })
}
