// These tests run the real main, and the real C code, on a simulated machine.
import csv
import sim
import server/scenarios {
  CommandResult, check_all_or_nothing, check_concurrent, read_file, run_command, set_disk_fault,
  start_command, write_file,
}
import ./fixtures { design_json, tray_json }
import ./samples {
  day_1, day_1_report, front, gap, in_place, kit_1, kit_2, kits_csv, one_built_one_new, parts_csv,
  shim, three_trays, two_pairs, two_trays, wedged_front, wedged_rear,
}

// Runs `scene` where the files `design` and `parts` have these texts.
pub fn with_files(design: Str, parts: Str, scene: fn()) {
  scenarios.run(main, autostart: false, files: [("design", design), ("parts", parts)], scene)
}

pub fn refusal(message: Str) -> CommandResult {
  CommandResult { exit_code: 2, stderr: "lensmatch: {message}\n" }
}

const doublet_trays: List<Text> = [
  tray_json("front", :element, `{ "thickness": 1, "wedge": 1 }`),
  tray_json("rear", :element, `{ "thickness": 1, "wedge": 1 }`),
]

const doublet = design_json(doublet_trays, rotation_step: 90)

test "it prints the cards, the leftovers and both counts" with scenarios {
  parts =
    parts_csv("thickness,wedge,wedge_angle", ["front,F1,2,0,0", "rear,R1,-7,0,0", "rear,R2,-2,0,0"])
  with_files(doublet, parts, () => {
    expect run_command("design parts") == CommandResult {
      stdout: """
        Kit 1: PASS
          front  F1  rotate 0°
          rear   R2  rotate 0°
          focus error   0.000 µm  within ±1.000
          lopsidedness  0.000 µm  within 1.000

        Left over
          rear  R1

        Old sorted pairing: 0 of 1 lenses pass
        New matching:       1 of 1 lenses pass

        """,
    }
  })
}

test "an empty required tray makes no kits" with scenarios {
  parts = parts_csv("thickness,wedge,wedge_angle", ["front,F1,2,0,0"])
  with_files(doublet, parts, () => {
    expect run_command("design parts") == CommandResult {
      stdout: "Left over\n  front  F1\n\nOld sorted pairing: 0 of 0 lenses pass\n"
        + "New matching:       0 of 0 lenses pass\n",
    }
  })
}

test "bad input prints no cards, and the message names the file" with scenarios {
  parts = parts_csv("thickness,wedge,wedge_angle", ["front,F1,2,0,0", "rear,F1,2,0,0"])
  with_files(doublet, parts, () => {
    expect run_command("design parts") == refusal("parts: line 3: the serial F1 is listed twice")
    expect run_command("design missing") == refusal("missing: no such file or folder")
    write_file("design", design_json(doublet_trays, rotation_step: 7))
    expect run_command("design parts") == refusal(`design: "rotation_step": must divide 360`)
    expect run_command("design").exit_code == 2
  })
}

test "a file with no header isn't taken for an empty batch" with scenarios {
  parts = parts_csv("thickness,wedge,wedge_angle", [])
  with_files(doublet, parts, () => {
    expect run_command("design parts").exit_code == 0
    for text in ["", "\n", "front,F1,2,1,90\n", "export failed\n"] {
      write_file("parts", text)
      expect run_command("design parts")
        == refusal("parts: the first row must name the columns, and none is named tray")
    }
  })
}

test "an error that's too large to predict prints no cards" with scenarios {
  names = List.filled_by(10_000, at => "t{at}")
  trays = names.map(name => tray_json(name, :element, `{ "thickness": 1e6 }`))
  rows = names.map(name => "{name},{name},1e6,,") + ["front,F1,2,0,0", "rear,R1,-2,0,0"]
  parts = parts_csv("thickness,wedge,wedge_angle", rows)
  with_files(design_json(trays + doublet_trays, rotation_step: 90), parts, () => {
    expect run_command("design parts") == refusal("a kit's errors are too large to predict")
  })
}

test "output that's lost is reported" with scenarios {
  parts = parts_csv("thickness,wedge,wedge_angle", ["front,F1,2,0,0"])
  with_files(doublet, parts, () => {
    process = start_command("design parts")
    process.close_output()
    expect process.wait_for_exit(1m) == 3
  })
}

test "--save writes the kits, and prints the same cards" with scenarios {
  with_files(three_trays, day_1, () => {
    expect run_command("design parts") == CommandResult { stdout: day_1_report }
    expect run_command("design parts --save kits.csv") == CommandResult { stdout: day_1_report }
    expect read_file("kits.csv") == kits_csv(kit_1 + kit_2)
  })
}

test "--save doesn't replace a file" with scenarios {
  with_files(three_trays, day_1, () => {
    write_file("kits.csv", kits_csv(kit_1).replace("pass", "built"))
    for name in ["kits.csv", "parts", "design"] {
      contents = read_file(name)
      expect run_command("design parts --save {name}") == refusal("{name}: it already exists")
      expect read_file(name) == contents
    }

    write_file("copy.csv", read_file("kits.csv") else "")
    expect run_command("design parts --resume copy.csv --save kits.csv")
      == refusal("kits.csv: it already exists")
  })
}

test "if the kits can't be saved, no cards are printed" with scenarios {
  with_files(three_trays, day_1, () => {
    set_disk_fault(:full)
    finished = run_command("design parts --save kits.csv")
    expect finished.exit_code == 3 and finished.stdout == ""
    expect finished.stderr.starts_with("lensmatch: the kits couldn't be saved: kits.csv")
    expect read_file("kits.csv") is none
  })
}

test "of two runs that save under one new name, only one succeeds" with scenarios {
  with_files(three_trays, day_1, () => {
    write_file("other", day_1.replace("F", "E"))
    check_concurrent("design parts --save kits.csv", "design other --save kits.csv")
  })
}

test "a built kit goes on though it fails, and a kept kit keeps its shim" with scenarios {
  lens = design_json([wedged_front, gap, wedged_rear, shim], rotation_step: 90)
  parts = parts_csv("power,thickness,index,wedge,wedge_angle", [
    "front,F1,4,,,2,0", "front,F2,0,,,3,90", "gap,G1,,0,,,", "gap,G2,,0.5,,,", "gap,G3,,-3,,,",
    "rear,R1,-1,,,2,90", "rear,R2,0,,,3,0", "shim,S1,,1,,,", "shim,S2,,3,,,",
  ])

  with_files(lens, parts, () => {
    write_file("kits.csv", kits_csv([
      "9,pass,rear,R2,270", "4,pass,front,F1,0", "4,built,gap,G1,", "9,pass,shim,S1,",
      "9,pass,front,F2,0", "4,pass,rear,R1,90", "9,pass,gap,G2,",
    ]))

    expect run_command("design parts --resume kits.csv --save next.csv") == CommandResult {
      stdout: """
        Kit 9: PASS (kept)
          front  F2  rotate 0°
          gap    G2
          rear   R2  rotate 270°
          shim   S1
          focus error   -0.500 µm  within ±1.000
          lopsidedness   0.000 µm  within 1.000

        Kit 4: FAIL (built)
          front  F1           rotate 0°
          gap    G1
          rear   R1           rotate 90°
          shim   (leave out)
          focus error   3.000 µm  OUTSIDE ±1.000
          lopsidedness  0.000 µm  within 1.000

        Left over
          gap   G3
          shim  S2

        Carried over:       1 of 2 lenses pass
        Old sorted pairing: 0 of 0 lenses pass
        New matching:       0 of 0 lenses pass

        """,
    }

    expect read_file("next.csv") == kits_csv([
      "4,built,front,F1,0", "4,built,gap,G1,", "4,built,rear,R1,90", "9,pass,front,F2,0",
      "9,pass,gap,G2,", "9,pass,rear,R2,270", "9,pass,shim,S1,",
    ])
  })
}

test "withdrawn kits free their parts, but not their numbers" with scenarios {
  parts = parts_csv("power,thickness", [
    "front,F1,0,", "front,F2,10,", "front,F3,100,", "gap,G1,,0", "gap,G2,,5", "gap,G3,,40",
    "rear,R1,0.5,", "rear,R2,-60,", "rear,R3,-105,",
  ])
  with_files(three_trays, parts, () => {
    write_file("kits.csv", kits_csv([
      "2,pass,front,F2,0", "2,pass,gap,G2,", "2,pass,rear,R2,0", "3,fail,front,F1,0",
      "3,fail,gap,G1,", "3,fail,rear,R1,0", "10,withdrawn,front,F3,0", "10,pass,gap,G3,",
      "10,pass,rear,R3,0", "12,withdrawn,,,",
    ]))

    expect run_command("design parts --resume kits.csv --save next.csv") == CommandResult {
      stdout: """
        Withdrawn kits: 2, 10

        Kit 3: PASS (kept)
          front  F1  rotate 0°
          gap    G1
          rear   R1  rotate 0°
          focus error   0.500 µm  within ±1.000
          lopsidedness  0.000 µm  within 1.000

        Kit 13: PASS
          front  F3  rotate 0°
          gap    G2
          rear   R3  rotate 0°
          focus error   0.000 µm  within ±1.000
          lopsidedness  0.000 µm  within 1.000

        Kit 14: FAIL
          front  F2  rotate 0°
          gap    G3
          rear   R2  rotate 0°
          focus error   -10.000 µm  OUTSIDE ±1.000
          lopsidedness    0.000 µm  within 1.000

        Carried over:       1 of 1 lenses pass
        Old sorted pairing: 0 of 2 lenses pass
        New matching:       1 of 2 lenses pass

        """,
    }

    expect read_file("next.csv") == kits_csv([
      "2,withdrawn,,,", "3,pass,front,F1,0", "3,pass,gap,G1,", "3,pass,rear,R1,0",
      "10,withdrawn,,,", "12,withdrawn,,,", "13,pass,front,F3,0", "13,pass,gap,G2,",
      "13,pass,rear,R3,0", "14,fail,front,F2,0", "14,fail,gap,G3,", "14,fail,rear,R2,0",
    ])
  })
}

test "a file of no kits carries over 0 of 0" with scenarios {
  with_files(three_trays, day_1, () => {
    write_file("kits.csv", kits_csv([]))
    expect run_command("design parts --resume kits.csv") == CommandResult {
      stdout: day_1_report.replace("Old", "Carried over:       0 of 0 lenses pass\nOld"),
    }
  })
}

fn expect_resume_refused(rows: [Text], message: Str) {
  write_file("kits.csv", kits_csv(rows))
  expect run_command("design parts --resume kits.csv --save next.csv") == refusal(message)
  expect read_file("next.csv") is none
}

test "a refused resume prints no cards and saves nothing" with scenarios {
  parts = parts_csv("power,thickness", ["front,F1,2,", "front,F2,2,", "gap,G1,,1", "rear,R2,-3,"])
  with_files(three_trays, parts, () => {
    expect run_command("design parts --resume kits.csv")
      == refusal("kits.csv: no such file or folder")
    expect_resume_refused(
      ["7,built,front,F1,0", "7,built,gap,G1,", "7,built,rear,R1,0"],
      "kits.csv: kit 7 is built, but the parts file doesn't list R1 in the tray rear",
    )
    expect_resume_refused(
      [
        "1,built,front,F1,0", "1,built,gap,G1,", "1,built,rear,R1,0", "2,pass,front,F2,0",
        "2,pass,gap,G1,", "2,pass,rear,R2,0",
      ],
      "kits.csv: line 6: the serial G1 is listed twice",
    )
    expect_resume_refused(
      ["{Int.max_value()},withdrawn,,,"],
      "the kit numbers are too high to number the new kits on from them",
    )
  })
}

const kit_1_kept = """
  Kit 1: PASS (kept)
    front  F1  rotate 0°
    gap    G1
    rear   R1  rotate 0°
    focus error   0.000 µm  within ±1.000
    lopsidedness  0.000 µm  within 1.000
  """

test "a batch goes on for three days in one file" with scenarios {
  with_files(three_trays, day_1, () => {
    expect run_command("design parts --save kits.csv").exit_code == 0

    write_file("parts", day_1.replace("front,F2,50,\n", ""))
    expect run_command("design parts --resume kits.csv --save {each("", "./")}kits.csv")
      == CommandResult {
        stdout: "Withdrawn kits: 2\n\n{kit_1_kept}\n\n" + """
          Left over
            gap   G2
            rear  R2

          Carried over:       1 of 1 lenses pass
          Old sorted pairing: 0 of 0 lenses pass
          New matching:       0 of 0 lenses pass

          """,
      }

    write_file("parts", day_1.replace("F2,50", "F3,-29.5"))
    expect run_command("design parts --resume kits.csv") == CommandResult {
      stdout: "{kit_1_kept}\n\n" + """
        Kit 3: PASS
          front  F3  rotate 0°
          gap    G2
          rear   R2  rotate 0°
          focus error   -0.500 µm  within ±1.000
          lopsidedness   0.000 µm  within 1.000

        Carried over:       1 of 1 lenses pass
        Old sorted pairing: 1 of 1 lenses pass
        New matching:       1 of 1 lenses pass

        """,
    }

    expect read_file("kits.csv") == kits_csv(kit_1 + ["2,withdrawn,,,"])
  })
}

test "a file that a spreadsheet wrote can be replaced" with scenarios {
  with_files(three_trays, day_1, () => {
    write_file("kits.csv", "\u{feff}" + kits_csv(kit_1).replace("\n", "\r\n"))
    expect run_command(in_place).exit_code == 0
    expect read_file("kits.csv") == kits_csv(kit_1 + kit_2)
  })
}

test "a save that fails leaves the earlier file" with scenarios {
  with_files(three_trays, day_1, () => {
    write_file("kits.csv", kits_csv(kit_1))
    set_disk_fault(each(:full, :error))
    finished = run_command(in_place)
    expect finished.exit_code == 3 and finished.stdout == ""
    expect read_file("kits.csv") == kits_csv(kit_1)
  })
}

// Every kit passes, so a second run saves what the first did.
const twins = parts_csv("power,thickness", [
  "front,F1,2,", "front,F2,50,", "gap,G1,,1", "gap,G2,,20", "rear,R1,-3,", "rear,R2,-70,",
])

test "a crash leaves the earlier file or the new one" with scenarios {
  with_files(three_trays, twins, () => {
    write_file("kits.csv", kits_csv(kit_1))
    check_all_or_nothing(in_place)
  })
}

test "two runs that save in place don't give one number to two kits" with scenarios {
  with_files(three_trays, twins, () => {
    write_file("kits.csv", kits_csv(kit_1))
    write_file("other", twins.replace("F2", "F3"))
    check_concurrent(in_place, in_place.replace("parts", "other"), busy: ["changed"])
  })
}

// What becomes of a mark that the bench makes just before one of a run's file operations.
fn fate_of_mark(operation: Int) -> Text {
  write_file("kits.csv", kits_csv(kit_1 + kit_2))
  marked = kits_csv(kit_1 + kit_2).replace("fail", "built")
  (finished, mark) = sim.pause_at_file_operation(
    operation,
    1m,
    () => run_command(in_place),
    _ => write_file("kits.csv", marked),
  )
  if mark is none { return "run over" }
  if read_file("kits.csv") != marked { return "lost" }
  if finished.stdout.contains("Kit 2: FAIL (built)") { return "read" }
  if finished.exit_code == 0 { return "made after the save" }

  message = "lensmatch: the kits couldn't be saved: kits.csv: it has changed since it was read\n"
  expect finished == CommandResult { exit_code: 3, stderr: message }
  "noticed"
}

test "a mark that's made during a run is only lost in the instant before the rename"
    with scenarios {
  with_files(three_trays, day_1, () => {
    var fates = List<Text>()
    for operation in 1..=40 { fates.push(fate_of_mark(operation)) }

    // replace_if_unchanged takes five quick operations to get from its last check to the rename.
    expect fates.count(fate => fate == "lost") == 5
    fates.dedup()
    expect fates == ["read", "noticed", "lost", "made after the save", "run over"]
  })
}

test "a part that's listed again with a line break or a direction mark is refused" with scenarios {
  twin = each("F 1\n", "\u{202d}F 1\u{202c}", "F 1\u{2028}", "F 1\u{1}", "F\t1")
  parts = parts_csv("power,thickness", [
    "front,F 1,2,",
    "front,\"{twin}\",2,",
    "gap,G1,,-2",
    "gap,G2,,-2",
  ])
  with_files(two_trays, parts, () => {
    finished = run_command("design parts --save kits.csv")
    expect finished.exit_code == 2 and finished.stdout == "" and read_file("kits.csv") is none
    expect finished.stderr.starts_with("lensmatch: parts: line 3: the serial ")
    expect finished.stderr.ends_with(" is listed twice\n")
  })
}

test "a resume finds parts whose serials have lost line breaks and direction marks" with scenarios {
  with_files(two_trays, two_pairs.replace("G1", "G 1"), () => {
    write_file("kits.csv", kits_csv([
      "1,built,front,\"\u{202d}F1\u{202c}\n\",0",
      "1,pass,gap,\u{2066}G\t1\u{2069},",
    ]))
    expect run_command("design parts --resume kits.csv")
      == CommandResult { stdout: one_built_one_new.replace("F1  ", "F1   ").replace("G1", "G 1") }
  })
}

test "a spacer or a shim whose wedge matters gets an angle, which isn't saved" with scenarios {
  trays: List<Text> = [
    tray_json("front", :element, `{ "power": 1, "wedge": 4 }`, sort_by: :power),
    tray_json("gap", :spacer, `{ "thickness": 1, "wedge": 4 }`),
    tray_json("flat", :spacer, `{ "thickness": 1, "wedge": 4 }`),
    tray_json("ring", :spacer, `{ "thickness": 1 }`),
    tray_json("shim", :shim, `{ "thickness": -1, "wedge": 2 }`),
    tray_json("foil", :shim, `{ "thickness": -1, "wedge": 2 }`),
  ]

  parts = parts_csv("power,thickness,wedge,wedge_angle", [
    "front,F1,5,,1,0", "gap,G1,,0,1,0", "flat,L1,,0,0,", "ring,R1,,0,3,45", "shim,S1,,5,0.25,90",
    "foil,T1,,40,1,0",
  ])

  with_files(design_json(trays, rotation_step: 90), parts, () => {
    expect run_command("design parts --save kits.csv") == CommandResult {
      stdout: """
        Kit 1: PASS
          front  F1           rotate 180°
          gap    G1           rotate 0°
          flat   L1
          ring   R1
          shim   S1           rotate 0°
          foil   (leave out)
          focus error   0.000 µm  within ±1.000
          lopsidedness  0.500 µm  within 1.000

        Left over
          foil  T1

        Old sorted pairing: 0 of 1 lenses pass
        New matching:       1 of 1 lenses pass

        """,
    }

    expect read_file("kits.csv") == kits_csv([
      "1,pass,front,F1,180", "1,pass,gap,G1,", "1,pass,flat,L1,", "1,pass,ring,R1,",
      "1,pass,shim,S1,",
    ])
  })
}

test "--resume and --save can't be given twice, however they're written" with scenarios {
  with_files(two_trays, two_pairs, () => {
    write_file("a.csv", kits_csv(["1,built,front,F1,0", "1,pass,gap,G1,"]))
    write_file("b.csv", kits_csv(["2,built,front,F2,0", "2,pass,gap,G2,"]))
    (option, first, second) = each(
      ("--resume", "a.csv", each("a.csv", "b.csv")),
      ("--save", "c.csv", each("c.csv", "d.csv")),
    )

    earlier = "{option}{each(" ", "=")}{first}"
    later = "{option}{each(" ", "=")}{second}"
    expect run_command(each("design parts {earlier} {later}", "{earlier} design parts {later}"))
      == refusal("{option} was given twice (see --help)")
    expect read_file("c.csv") is none and read_file("d.csv") is none
  })
}

const with_remark =
  "kit,status,tray,serial,rotation,remark\n1,built,front,F1,0,\n1,pass,gap,G1,,tight fit\n"

test "a file with the bench's notes can be resumed, but not replaced" with scenarios {
  with_files(two_trays, two_pairs, () => {
    write_file("kits.csv", with_remark)
    expect run_command("design parts --resume kits.csv --save {each("", "./")}kits.csv").stderr
      .ends_with(
        "kits.csv: saving would erase the notes in column 6 (remark), so save to a new file\n"
      )
    expect run_command("design parts --resume kits.csv{each("", " --save next.csv")}")
      == CommandResult { stdout: one_built_one_new }
    expect read_file("kits.csv") == with_remark
  })
}

// What the bench may call a column of its own. A line break keeps a name apart from one of the
// five.
table Heading | text: Str  | shown_as: Str {
  unnamed     | ""         | ""
  note        | " note"    | " (note)"
  capital     | "Status"   | " (Status)"
  broken      | "serial\n" | " (serial)"
}

table Cell | text: Str     | is_note: Bool {
  empty    | ""            | false
  spaces   | " \t\u{a0}\n" | false
  zero     | "0"           | true
  words    | " a, \"b\"\n" | true
}

// The column goes in at position `at`, and has `cell` in one row below the header.
data OwnColumn { heading: Heading, at: Int, row: Int, cell: Cell } where 0 <= at <= 5, 1 <= row <= 3

test "a save replaces a file exactly when that erases nothing in the bench's own columns" (
  own: [OwnColumn; 2],
) with scenarios {
  // Two columns can't have the same name, though any number may have none.
  added = if own[0].heading == own[1].heading and own[0].heading is not :unnamed {
    own[..1]
  } else {
    own[..]
  }

  kits = kits_csv(["1,built,front,F1,0", "1,pass,gap,G1,", "2,withdrawn,,,"])
  var rows = csv.rows(kits, ','), notes = List<Text>()
  for earlier, column in added.sorted_by(column => column.at) {
    at = column.at + earlier
    for number, edit row in rows {
      row.insert(at, if number == column.row { column.cell.text } else { "" })
    }

    rows[0][at] = column.heading.text
    if column.cell.is_note { notes.push("column {at + 1}{column.heading.shown_as}") }
  }

  var writer = csv.Writer.for_programs(',')
  for row in rows { writer.write_row(row) }
  written = writer.take_text()
  with_files(two_trays, two_pairs, () => {
    write_file("kits.csv", written)
    finished = run_command(in_place)
    if notes.is_empty() {
      expect finished == CommandResult { stdout: one_built_one_new.replace("Kit 2", "Kit 3") }
      expect read_file("kits.csv") == kits_csv([
        "1,built,front,F1,0", "1,built,gap,G1,", "2,withdrawn,,,", "3,pass,front,F2,0",
        "3,pass,gap,G2,",
      ])
    } else {
      expect read_file("kits.csv") == written
      expect finished == refusal(
        "kits.csv: saving would erase the notes in {notes.join(" and ")}, so save to a new file"
      )
    }
  })
}

test "a cleared row is skipped, in the parts file and in the kits file" with scenarios {
  parts = parts_csv("power,thickness", [
    "front,F1,2,",
    ",,,",
    "front,F2,10,",
    "gap,G1,,-2",
    "gap,G2,,-9.5",
    ` , ,"",`,
  ])
  with_files(two_trays, parts, () => {
    write_file(
      "kits.csv",
      "kit,status,tray,serial,rotation,remark\n1,built,front,F1,0,\n,,,,,\n1,pass,gap,G1,, \n",
    )
    expect run_command(in_place) == CommandResult { stdout: one_built_one_new }
    expect read_file("kits.csv")
      == kits_csv(["1,built,front,F1,0", "1,built,gap,G1,", "2,pass,front,F2,0", "2,pass,gap,G2,"])
  })
}

test "an error is rounded to the nanometer before it's judged" with scenarios {
  lens = tray_json("lens", :element, `{ "thickness": 1 }`)
  parts = parts_csv("thickness", ["lens,L1,8.0006", "lens,L2,-8.0004"])
  with_files(design_json([lens], focus: 8, lopsidedness: 3), parts, () => {
    expect run_command("design parts") == CommandResult {
      stdout: """
        Kit 1: PASS
          lens  L2  rotate 0°
          focus error   -8.000 µm  within ±8.000
          lopsidedness   0.000 µm  within 3.000

        Kit 2: FAIL
          lens  L1  rotate 0°
          focus error   8.001 µm  OUTSIDE ±8.000
          lopsidedness  0.000 µm  within 3.000

        Old sorted pairing: 1 of 2 lenses pass
        New matching:       1 of 2 lenses pass

        """,
    }
  })
}

test "a leftover serial with a comma or a quote is quoted" with scenarios {
  parts = parts_csv("power,thickness", [`gap,"G1, G2",,1`, `gap,"G""3",,2`, "gap,G4,,0"])
  with_files(two_trays, parts, () => {
    expect run_command("design parts") == CommandResult {
      stdout: """
        Left over
          gap  "G1, G2", "G""3", G4

        Old sorted pairing: 0 of 0 lenses pass
        New matching:       0 of 0 lenses pass

        """,
    }
  })
}

test "a row's tray is found without its invisible characters, and 007 is kit 7" with scenarios {
  with_files(two_trays, two_pairs.replace("front,F2", "fr\u{200b}ont,F2"), () => {
    write_file("kits.csv", kits_csv(["007,built,front,F1,0", "7,pass,\u{202d}gap\u{202c},G1,0"]))
    expect run_command("design parts --resume kits.csv") == CommandResult {
      stdout: one_built_one_new.replace("Kit 1", "Kit 7").replace("Kit 2", "Kit 8"),
    }
  })
}

test "a wedge needs its angle, and the line's number counts a cleared row" with scenarios {
  lens = tray_json("front", :element, `{ "power": 1, "wedge": 2 }`, sort_by: :power)
  parts = parts_csv("power,wedge,wedge_angle", ["front,F1,0,0,", ",,,,", "front,F2,0,0.5,"])
  with_files(design_json([lens]), parts, () => {
    expect run_command("design parts")
      == refusal("parts: line 4: parts in this tray need a value for wedge_angle")
  })
}

test "a misspelled sensitivity is refused" with scenarios {
  with_files(
    design_json([front, tray_json("gap", :spacer, `{ "thikness": 1 }`)]),
    two_pairs,
    () => {
      finished = run_command("design parts")
      expect finished.exit_code == 2 and finished.stdout == ""
      expect finished.stderr.contains("thikness isn't allowed here")
    },
  )
}

test "a kit that's both built and withdrawn is refused, and its file stays" with scenarios {
  with_files(two_trays, two_pairs, () => {
    kits = kits_csv(["1,built,front,F1,0", "1,withdrawn,gap,G1,"])
    write_file("kits.csv", kits)
    expect run_command(in_place)
      == refusal("kits.csv: line 3: kit 1 is marked both built and withdrawn")
    expect read_file("kits.csv") == kits
  })
}

test "a line break makes a column the bench's own, where spaces don't" with scenarios {
  with_files(two_trays, two_pairs, () => {
    kits =
      "kit,status,tray, serial ,rotation,\"serial\n\"\n1,built,front,F1,0,L-204\n1,pass,gap,G1,,\n"
    write_file("kits.csv", kits)
    expect run_command(in_place) == refusal(
      "kits.csv: saving would erase the notes in column 6 (serial), so save to a new file"
    )
    expect read_file("kits.csv") == kits
  })
}

test "the kits can't be saved in a folder that doesn't exist" with scenarios {
  with_files(two_trays, two_pairs, () => {
    finished = run_command("design parts --save missing/kits.csv")
    expect finished.exit_code == 3 and finished.stdout == ""
    expect finished.stderr.starts_with("lensmatch: the kits couldn't be saved: missing/kits.csv")
    expect read_file("missing/kits.csv") is none
  })
}
