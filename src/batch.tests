import ./design { Sensitivity }

const lens = Slot {
  name: "lens",
  kind: :element,
  sensitivity: Sensitivity { power: 4.0, index: 900.0, wedge: 2.0 },
}

const ring = Slot { name: "ring", kind: :spacer, sensitivity: Sensitivity { thickness: 1.0 } }

const singlet = Design {
  tolerances: Tolerances { focus: 5, lopsidedness: 2 },
  rotation_step: 90,
  slots: [lens, ring],
}

const header = "tray,serial,power,thickness,index,wedge,wedge_angle\n"

fn problem_in(rows: Str) -> Text {
  _ = parse(singlet, header + rows) catch e { return "{e}" }
  "no problem"
}

test "parts go into their trays, in the order of the file" {
  batch = parse(singlet, header + "ring,R2,,3,,,\nlens, L1 ,1,-2,0.001,0.5,270\nring,R1,,-3,,,\n")
  expect batch.trays == [
    Tray {
      slot: lens,
      parts: [
        Part {
          serial: "L1",
          power: 1.0,
          thickness: -2.0,
          index: 0.001,
          wedge: 0.5,
          wedge_angle: 270.0,
        },
      ],
    },
    Tray {
      slot: ring,
      parts: [Part { serial: "R2", thickness: 3.0 }, Part { serial: "R1", thickness: -3.0 }],
    },
  ]
}

test "a measurement that matters can't be left blank" {
  expect problem_in("lens,L1,,1,1,1,1") == "line 2: parts in this tray need a value for power"
  expect problem_in("lens,L1,1,,1,1,1").ends_with("for thickness")  // The tray is sorted on it.
  expect problem_in("lens,L1,1,1,,1,1").ends_with("for index")
  expect problem_in("lens,L1,1,1,1,,1").ends_with("for wedge")
  expect problem_in("lens,L1,1,1,1,1,").ends_with("for wedge_angle")
  expect problem_in("lens,L1,1,1,1,0,") == "no problem"  // No wedge has no direction.
}

test "a column can be left out only if no part needs it" {
  expect parse(singlet, "serial,note,tray,thickness\nR1,dusty,ring,3\n").trays[1].parts.size == 1
  expect parse(singlet, "serial,tray,thikness\nR1,ring,3\n") fails InvalidRow {
    line: 2,
    problem: :unmeasured("thickness"),
  }
}

test "a serial can't be listed twice, in one tray or in two" {
  expect problem_in("ring,A,,1,,,\nring, A,,2,,,") == "line 3: the serial A is listed twice"
  expect problem_in("ring,A,,1,,,\nlens,A,1,1,1,1,1") == "line 3: the serial A is listed twice"
}

test "a row that makes no sense is refused" {
  expect problem_in("rign,R1,,1,,,") == "line 2: the design has no tray named rign"
  expect problem_in("ring,,,1,,,").contains("serial")
  expect problem_in("ring,R1,,{each("thick", "NaN", "inf", "1e7")},,,").contains("thickness")
  expect problem_in("lens,L1,1,1,1,-1,0").contains("must be from 0 to 1000000")
  expect problem_in("lens,L1,1,1,1,1,361").contains("must be from -360 to 360")
  expect parse(singlet, header + "ring,R1,,1") fails csv.ParseError { line: 2, .. }
}
