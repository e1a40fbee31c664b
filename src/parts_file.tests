import ./csv_file { InvalidRow, MissingColumn }
import ./design { Measurement, Sensitivity, Tolerances }
import ./fixtures { Blank, design_json, row_of, tray_json }
import ./legacy { Legacy }

const lens = Slot {
  name: "lens",
  kind: :element,
  sensitivity: Sensitivity { power: 4.0, index: 900.0, wedge: 2.0 },
}

const ring = Slot { name: "ring", kind: :spacer, sensitivity: Sensitivity { thickness: 1.0 } }

const singlet = Design {
  tolerances: Tolerances { focus: 5, lopsidedness: 2 },
  rotation_step: 90,
  slots: [lens, ring],
}

const header = "tray,serial,power,thickness,index,wedge,wedge_angle\n"

fn problem_in(rows: Str) -> Text {
  _ = parse(singlet, header + rows) catch e { return "{e}" }
  "no problem"
}

test "parts go into their trays, in the order of the file" {
  batch = parse(singlet, header + "ring,R2,,3,,,\nlens, L1 ,1,-2,0.001,0.5,270\nring,R1,,-3,,,\n")
  expect batch.trays == [
    Tray {
      slot: lens,
      parts: [
        Part {
          serial: "L1",
          power: 1.0,
          thickness: -2.0,
          index: 0.001,
          wedge: 0.5,
          wedge_angle: 270.0,
        },
      ],
    },
    Tray {
      slot: ring,
      parts: [Part { serial: "R2", thickness: 3.0 }, Part { serial: "R1", thickness: -3.0 }],
    },
  ]
}

test "a measurement that matters can't be left blank" {
  expect problem_in("lens,L1,,1,1,1,1") == "line 2: parts in this tray need a value for power"
  expect problem_in("lens,L1,1,,1,1,1").ends_with("for thickness")  // The tray is sorted on it.
  expect problem_in("lens,L1,1,1,,1,1").ends_with("for index")
  expect problem_in("lens,L1,1,1,1,,1").ends_with("for wedge")
  expect problem_in("lens,L1,1,1,1,1,").ends_with("for wedge_angle")
  expect problem_in("lens,L1,1,1,1,0,") == "no problem"  // No wedge has no direction.
}

fn design_of(slot: Slot) -> Design { Design { ..singlet, slots: [slot] } }

test "a tray that's only sorted on a measurement still needs it, and is sorted by it" {
  sort_by = each(Measurement.all)
  sorted_only = design_of(Slot { ..lens, sensitivity: Sensitivity {}, sort_by })
  rows = "tray,serial,{sort_by.name}\nlens,L1,3\nlens,L2,1\nlens,L3,2\n"
  kits = Legacy.pair_sorted(parse(sorted_only, rows).trays)
  expect kits.map(kit => kit.picks[0]?.part) == [1, 2, 0]
  expect parse(sorted_only, rows + "lens,L4,\n") fails InvalidRow {
    line: 5,
    problem: Unmeasured { column: sort_by.name },
  }
}

// The old module's order for a tray, and its predictions, if the first part has these cells.
fn old_results(slot: Slot, cells: [Text]) -> Text {
  rows = "lens,L1,{cells.join(",")}\nlens,L2,2,2,2,2,2\n"
  var trays = parse(design_of(slot), header + rows).trays

  // A wedge's angle only shows beside another wedge.
  fixed = Part { serial: "F", wedge: 1.0 }
  trays.push(Tray { slot: lens, parts: [fixed, fixed] })
  kits = Legacy.pair_sorted(trays)
  "{kits} {Legacy.predict(trays, kits)}"
}

test "a blank is refused exactly when its value could change what the old module does" {
  slot = Slot {
    ..lens,
    sensitivity: Sensitivity {
      power: each(0.0, -1.0),
      thickness: each(0.0, -1.0),
      index: each(0.0, -1.0),
      wedge: each(0.0, -1.0),
    },
    sort_by: each(Measurement.all),
  }

  for column in 0..5 {
    var cells: List<Text> = ["1", "1", "1", "1", "1"]
    cells[column] = "0"
    if_low = old_results(slot, cells)
    cells[column] = "90"
    if old_results(slot, cells) == if_low {
      cells[column] = ""
      expect old_results(slot, cells) == if_low
    } else {
      cells[column] = ""
      expect old_results(slot, cells) fails InvalidRow { line: 2, problem: Unmeasured { .. } }
    }
  }
}

test "a column can be left out only if no part needs it" {
  expect parse(singlet, "serial,note,tray,thickness\nR1,dusty,ring,3\n").trays[1].parts.size == 1
  expect parse(singlet, "serial,tray,thikness\nR1,ring,3\n") fails InvalidRow {
    line: 2,
    problem: Unmeasured { column: "thickness" },
  }
}

test "the header needs a tray and a serial, even if there are no rows" {
  expect parse(singlet, "\u{feff} serial ,\ttray\r\n").trays.all(tray => tray.parts.is_empty())
  expect parse(singlet, "tray,thickness\n") fails MissingColumn { column: "serial" }
  expect parse(singlet, "tray;serial\n") fails MissingColumn { column: "tray" }
}

test "a serial can't be listed twice, in one tray or in two" {
  expect problem_in("ring,A,,1,,,\nring, A,,2,,,") == "line 3: the serial A is listed twice"
  expect problem_in("ring,A,,1,,,\nlens,A,1,1,1,1,1") == "line 3: the serial A is listed twice"
}

test "two serials that look the same on a card are one serial" {
  (first, second) = each(
    ("A", "A\u{a0}"),
    ("A", "\u{200e}A"),
    ("AB", "A\u{200b}B"),
    ("A B", "A\u{a0}B"),
    ("A B", "A  B"),
    ("\u{e9}", "e\u{301}"),
    ("A\u{1}", "A\u{2}"),
  )

  expect parse(singlet, header + "ring,{first},,1,,,\nring,{second},,2,,,") fails InvalidRow {
    line: 3,
    problem: :repeated_serial(second),
  }
}

test "serials that can be told apart are accepted" {
  second = each("ae", "A E", "A\u{c9}", "AE.", "0AE")
  expect problem_in("ring,AE,,1,,,\nring,{second},,2,,,") == "no problem"
}

test "a serial can't look like no part at all" {
  expect problem_in("ring,{each("\u{a0}", "\u{a0}\u{200b}")},,1,,,")
    == "serial: can't be blank, on line 2"
  expect problem_in("ring,{each("\u{200e}", "\u{a0}\u{ad}", "(leave out)")},,1,,,")
    == "line 2: on a card, this serial would look like no part at all"
}

data Listing { is_lens: Bool, suffix: Int } where 0 <= suffix < 12

test "a file is refused at its first repeated serial, and otherwise keeps its order" (
  listings: List<Listing>,
) {
  var rows: Text = header, lenses = List<Name>(), rings = List<Name>()
  for at, listing in listings {
    serial = "S{listing.suffix}"
    rows.add("{if listing.is_lens { "lens" } else { "ring" }},{serial},1,1,1,1,1\n")
    if lenses.has(serial) or rings.has(serial) {
      expect parse(singlet, rows) fails InvalidRow {
        line: at + 2,
        problem: :repeated_serial(serial),
      }

      return
    }

    if listing.is_lens { lenses.push(serial) } else { rings.push(serial) }
    expect parse(singlet, rows).trays.map(tray => tray.parts.map(part => part.serial))
      == [lenses, rings]
  }
}

table Glyph      | text: Str  | looks_like: Str {
  a              | "a"        | "a"
  b              | "b"        | "b"
  space          | " "        | " "
  no_break_space | "\u{a0}"   | " "
  zero_width     | "\u{200b}" | ""
  direction_mark | "\u{200e}" | ""
}

test "each tray of an accepted design gets its own rows, and has its own label" (
  spellings: [[Glyph; 3]; 2],
) {
  names = spellings.map(glyphs => glyphs.map(glyph => glyph.text).join(""))
  appearances =
    spellings.map(glyphs => glyphs.map(glyph => glyph.looks_like).join("").words().list().join(" "))
  text = design_json(names.map(name => tray_json(name, :element, `{}`)), rotation_step: 1)
  has_clear_names = appearances[0] != appearances[1] and not appearances.has("")
  accepted = design.parse(text) catch _ {
    expect not has_clear_names or names.any(name => name.starts_with(" ") or name.ends_with(" "))
    return
  }

  expect has_clear_names
  batch = parse(accepted, "tray,serial,thickness\n{names[0]},A,0\n{names[1]},B,0\n")
  expect batch.trays.map(tray => tray.parts.map(part => part.serial)) == [["A"], ["B"]]
}

test "a row that makes no sense is refused" {
  expect problem_in("rign,R1,,1,,,") == "line 2: the design has no tray named rign"
  expect problem_in("ring,,,1,,,").contains("serial")
  expect problem_in("ring,R1,,{each("thick", "NaN", "inf", "1e7")},,,").contains("thickness")
  expect problem_in("lens,L1,1,1,1,-1,0").contains("must be from 0 to 1000000")
  expect problem_in("lens,L1,1,1,1,1,361").contains("must be from -360 to 360")
  expect parse(singlet, header + "ring,R1,,1") fails csv.ParseError { line: 2, .. }
}

test "cleared rows change nothing but the lines' numbers" (
  is_cleared: [Bool; 4],
  cells: [Blank; 7],
) {
  var rows = "", kept = ""
  for at, cleared in is_cleared {
    rows.add(if cleared { row_of(cells) } else { "ring,R{at},,1,,,\n" })
    if not cleared { kept.add("ring,R{at},,1,,,\n") }
  }

  expect parse(singlet, header + rows).trays == parse(singlet, header + kept).trays
  expect problem_in(rows + "rign,R9,,1,,,") == "line 6: the design has no tray named rign"
}

test "a row isn't cleared if it has anything in any cell, or the wrong number of cells" {
  var cells: List<Text> = List.filled(8, "")
  cells[each(0..8)] = each("0", "ring", "\u{200b}")
  expect parse(singlet, header.replace("\n", ",note\n") + cells.join(",")) fails csv.RecordError {
    line: 2,
    ..,
  }

  expect parse(singlet, header + each(" ", ",,,,,", ",,,,,,,")) fails csv.ParseError { line: 2, .. }
}
