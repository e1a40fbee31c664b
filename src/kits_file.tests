import ./csv_file { InvalidRow, MissingColumn }
import ./fixtures { Blank, batch_of, kit_of, row_of, tray_of }
import ./kit { Kit, Pick }
import ./plan { Plan }

const header = "kit,status,tray,serial,rotation\n"

test "each fitted part has a row, and only an element has a rotation" {
  batch = batch_of([
    tray_of("lens", :element, [9.0, -3.0]),
    tray_of("shim", :shim, [2.0]),
    tray_of("ring", :spacer, [-3.0, 0.5]),
  ])

  rotated = Kit { picks: [Pick { part: 1, rotation: 270 }, Pick { part: 0 }, Pick { part: 1 }] }
  plan = Plan.judge(batch, [kit_of([0, none, 0]), rotated])
  expect text(roster.of_new(plan), none) == header + """
    1,pass,lens,lens2,270
    1,pass,shim,shim1,
    1,pass,ring,ring2,
    2,fail,lens,lens1,0
    2,fail,ring,ring1,

    """
}

test "a serial can't add a cell or a row" {
  var batch = batch_of([tray_of("lens", :element, [0.0])])
  batch.trays[0].parts[0].serial = "A,\"B\"\n2"
  plan = Plan.judge(batch, [kit_of([0])])
  expect text(roster.of_new(plan), none) == header + "1,pass,lens,\"A,\"\"B\"\"\n2\",0\n"
}

fn parsed(text: Str) -> List<SavedKit> {
  parse([tray_of("lens", :element, []), tray_of("ring", :spacer, [])], text)
}

test "a kit's rows may be in any order, and any of them may have its mark" {
  rows = "9,pass,ring,R2,\n4,fail,ring,R1,\n12,withdrawn,,,\n4,built,lens,L1,90\n9,fail,lens,L2,0\n"
  in_file = each(rows, rows.lines().reversed().join("\n"))
  expect parsed(header + in_file) == [
    SavedKit {
      number: 4,
      mark: :built,
      parts: [SavedPart { appearance: "L1", rotation: 90 }, SavedPart { appearance: "R1" }],
    },
    SavedKit {
      number: 9,
      mark: :unmarked,
      parts: [SavedPart { appearance: "L2" }, SavedPart { appearance: "R2" }],
    },
    SavedKit { number: 12, mark: :withdrawn, parts: [none, none] },
  ]
}

test "columns, cells and serials are read as in the parts file" {
  text = "\u{feff}serial, note ,rotation ,tray,status,\tkit\r\n L\u{200b}1 ,dusty, 90 , lens , built , 007 \r\n"
  expect parsed(text) == parsed(header + "7,built,lens,L1,90")
}

test "the header needs every column, even if there are no rows" {
  expect parsed(header) == []
  expect parsed("") fails MissingColumn { column: "kit" }
  for column in columns {
    expect parsed(header.replace(column, "note")) fails MissingColumn { column }
  }
}

fn problem_in(rows: Str) -> Text {
  _ = parsed(header + rows) catch e { return "{e}" }
  "no problem"
}

test "a cell that makes no sense is refused by its column and line" {
  (column, row) = each(
    ("kit", "{each("0", "-1", "1.5", "", "one", "9223372036854775808")},pass,lens,L1,0"),
    ("status", "1,{each("", "Built", "kept", "0")},lens,L1,0"),
    ("rotation", "1,pass,{each("lens", "ring")},L1,{each("360", "-90", "0.5", "left")}"),
  )

  problem = problem_in("2,pass,ring,R2,\n{row}")
  expect problem.starts_with(column) and problem.contains("line 3")
}

test "only a row like 7,withdrawn,,, may lack a tray or a serial" {
  row = each("pass,,,", "built,,,", "withdrawn,,,0", "withdrawn,ring,,", "withdrawn,,R1,")
  expect problem_in("7,{row}")
    == "line 2: a row needs a tray and a serial, unless it's like 7,withdrawn,,,"
}

test problem_in {
  "1,pass,Lens,L1,0"                                 => "line 2: the design has no tray named Lens"
  "1,withdrawn,lens,L1,"                             => "line 2: an element needs a rotation"
  "1,pass,ring,\u{200b},"                            => "line 2: on a card, this serial would look like no part at all"
  "1,withdrawn,ring,A,\n2,pass,lens,A,0"             => "line 3: the serial A is listed twice"
  "1,pass,ring,A,\n01,pass,ring,B,"                  => "line 3: kit 1 already has a part from the tray ring"
  "1,built,ring,A,\n1,withdrawn,,,"                  => "line 3: kit 1 is marked both built and withdrawn"
  "1,withdrawn,ring,A,\n1,built,lens,B,0"            => "line 3: kit 1 is marked both built and withdrawn"
  "1,withdrawn,,,\n1,withdrawn,,,\n1,pass,ring,A,90" => "no problem"
}

test "two serials that look the same are one serial" {
  expect parsed(header + "1,built,ring,\u{e9},\n2,pass,ring,e\u{301},") fails InvalidRow {
    line: 3,
    problem: :repeated_serial(_),
  }
}

table Glyph       | text: Str {
  letter          | "a"
  space           | " "
  comma           | ","
  quote           | "\""
  line_feed       | "\n"
  carriage_return | "\r"
  equals          | "="
  no_break_space  | "\u{a0}"
  byte_order_mark | "\u{feff}"
}

test "a saved kit is carried over, whatever is in its serial and its tray's name" (
  glyphs: [Glyph; 3],
) {
  odd = glyphs.map(glyph => glyph.text).join("")
  var batch = batch_of([tray_of("x{odd}x", :element, [0.0])])
  batch.trays[0].parts[0].serial = each("{odd}1", "1{odd}").trim()
  plan = Plan.judge(batch, [Kit { picks: [Pick { part: 0, rotation: 90 }] }])
  saved = text(roster.of_new(plan), none)
  expect carry.over(batch, parse(batch.trays, saved)).plan.kits == plan.kits
}

test "cleared rows change nothing but the lines' numbers" (
  is_cleared: [Bool; 4],
  cells: [Blank; 5],
) {
  var rows = "", kept = ""
  for at, cleared in is_cleared {
    row = "{at + 1},built,ring,R{at},\n"
    rows.add(if cleared { row_of(cells) } else { row })
    if not cleared { kept.add(row) }
  }

  expect parsed(header + rows) == parsed(header + kept)
  expect parsed(header + rows + "9,pass,lens,L1,") fails InvalidRow {
    line: 6,
    problem: :no_rotation,
  }
}

test "a row isn't cleared if it has anything in any cell, or the wrong number of cells" {
  var cells: List<Text> = List.filled(6, "")
  cells[each(0..6)] = each("1", "built", "\u{200b}")
  expect parsed(header.replace("\n", ",note\n") + cells.join(",")) fails csv.RecordError {
    line: 2,
    ..,
  }

  expect parsed(header + each(" ", ",,,", ",,,,,")) fails csv.ParseError { line: 2, .. }
}
