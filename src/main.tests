// These tests run the real main, and the real C code, on a simulated machine.
import server/scenarios {
  CommandResult, check_concurrent, read_file, run_command, set_disk_fault, start_command,
  write_file,
}

const doublet = """
  \{
    "tolerances": \{ "focus": 1, "lopsidedness": 1 },
    "rotation_step": 90,
    "trays": [
      \{ "name": "front", "kind": "element", "sensitivity": \{ "thickness": 1, "wedge": 1 } },
      \{ "name": "rear", "kind": "element", "sensitivity": \{ "thickness": 1, "wedge": 1 } }
    ]
  }
  """

const header = "tray,serial,thickness,wedge,wedge_angle\n"

fn with_parts(rows: Str, scene: fn()) {
  parts = header + rows
  scenarios.run(main, autostart: false, files: [("design", doublet), ("parts", parts)], scene)
}

fn refusal(message: Str) -> CommandResult {
  CommandResult { exit_code: 2, stderr: "lensmatch: {message}\n" }
}

test "it prints the cards, the leftovers and both counts" with scenarios {
  with_parts("front,F1,2,0,0\nrear,R1,-7,0,0\nrear,R2,-2,0,0\n", () => {
    expect run_command("design parts") == CommandResult {
      stdout: """
        Kit 1: PASS
          front  F1  rotate 0°
          rear   R2  rotate 0°
          focus error   0.000 µm  within ±1.000
          lopsidedness  0.000 µm  within 1.000

        Left over
          rear  R1

        Old sorted pairing: 0 of 1 lenses pass
        New matching:       1 of 1 lenses pass

        """,
    }
  })
}

test "an empty required tray makes no kits" with scenarios {
  with_parts("front,F1,2,0,0\n", () => {
    expect run_command("design parts") == CommandResult {
      stdout: "Left over\n  front  F1\n\nOld sorted pairing: 0 of 0 lenses pass\n"
        + "New matching:       0 of 0 lenses pass\n",
    }
  })
}

test "bad input prints no cards, and the message names the file" with scenarios {
  with_parts("front,F1,2,0,0\nrear,F1,2,0,0\n", () => {
    expect run_command("design parts") == refusal("parts: line 3: the serial F1 is listed twice")
    expect run_command("design missing") == refusal("missing: no such file or folder")
    write_file("design", doublet.replace("90", "7"))
    expect run_command("design parts") == refusal(`design: "rotation_step": must divide 360`)
    expect run_command("design").exit_code == 2
  })
}

test "a file with no header isn't taken for an empty batch" with scenarios {
  with_parts("", () => {
    expect run_command("design parts").exit_code == 0
    for text in ["", "\n", "front,F1,2,1,90\n", "export failed\n"] {
      write_file("parts", text)
      expect run_command("design parts")
        == refusal("parts: the first row must name the columns, and none is named tray")
    }
  })
}

test "an error that's too large to predict prints no cards" with scenarios {
  with_parts("", () => {
    names = List.filled_by(10_000, at => "t{at}")
    trays = names.map(name => {
      `{ "name": "NAME", "kind": "element", "sensitivity": { "thickness": 1e6 } },`.replace(
        "NAME",
        name,
      )
    })

    write_file("design", doublet.replace(`"trays": [`, `"trays": [` + trays.join("")))
    rows = names.map(name => "{name},{name},1e6,,\n").join("")
    write_file("parts", header + rows + "front,F1,2,0,0\nrear,R1,-2,0,0\n")
    expect run_command("design parts") == refusal("a kit's errors are too large to predict")
  })
}

test "output that's lost is reported" with scenarios {
  with_parts("front,F1,2,0,0\n", () => {
    process = start_command("design parts")
    process.close_output()
    expect process.wait_for_exit(1m) == 3
  })
}

fn tray_named(name: Str) -> Text {
  fields = match name {
    "front" | "rear" => `"kind": "element", "sort_by": "power", "sensitivity": { "power": 1 }`
    "gap" => `"kind": "spacer", "sensitivity": { "thickness": 1 }`
    else => `"kind": "shim", "sensitivity": { "thickness": -1 }`
  }

  "\{ \"name\": \"{name}\", {fields} }"
}

// The trays' names are separated by spaces. Both tolerances are 1.
fn design_of(names: Str) -> Text {
  trays = names.words().map(name => tray_named(name)).join(", ")
  limits = `"tolerances": { "focus": 1, "lopsidedness": 1 }, "rotation_step": 360`
  "\{ {limits}, \"trays\": [{trays}] }"
}

// The rows are separated by spaces.
fn parts_file(rows: Str) -> Text { "tray,serial,power,thickness\n" + rows.replace(" ", "\n") }

fn expect_report(names: Str, rows: Str, take stdout: Text) {
  lens = design_of(names)
  parts = parts_file(rows)
  scenarios.run(main, autostart: false, files: [("design", lens), ("parts", parts)], () => {
    expect run_command("design parts") == CommandResult { stdout }
  })
}

test "shims in the middle of the barrel don't cost a lens" with scenarios {
  rows = "front,F1,3, shim,S1,,2 shim,S2,,8 gap,G1,,8 gap,G2,,-3 gap,G3,,0 rear,R1,-7, rear,R2,-4,"
  expect_report("front shim gap rear", rows, """
    Kit 1: PASS
      front  F1           rotate 0°
      shim   (leave out)
      gap    G3
      rear   R2           rotate 0°
      focus error   -1.000 µm  within ±1.000
      lopsidedness   0.000 µm  within 1.000

    Left over
      shim  S1, S2
      gap   G1, G2
      rear  R1

    Old sorted pairing: 0 of 1 lenses pass
    New matching:       1 of 1 lenses pass

    """)
}

test "a shim at the top of the barrel doesn't cost a lens" with scenarios {
  rows =
    "shim,S1,,6 front,F1,-1, front,F2,9, front,F3,4, gap,G1,,-8 gap,G2,,8 gap,G3,,4 rear,R1,-9,"
  expect_report("shim front gap rear", rows, """
    Kit 1: PASS
      shim   (leave out)
      front  F3           rotate 0°
      gap    G3
      rear   R1           rotate 0°
      focus error   -1.000 µm  within ±1.000
      lopsidedness   0.000 µm  within 1.000

    Left over
      shim   S1
      front  F1, F2
      gap    G1, G2

    Old sorted pairing: 0 of 1 lenses pass
    New matching:       1 of 1 lenses pass

    """)
}

test "a shim saves the lens that needs it" with scenarios {
  rows = "shim,S1,,4 shim,S2,,10 front,F1,7, front,F2,30, gap,G1,,3 gap,G2,,20"
  expect_report("shim front gap", rows, """
    Kit 1: PASS
      shim   S2
      front  F1  rotate 0°
      gap    G1
      focus error   0.000 µm  within ±1.000
      lopsidedness  0.000 µm  within 1.000

    Kit 2: FAIL
      shim   (leave out)
      front  F2           rotate 0°
      gap    G2
      focus error   50.000 µm  OUTSIDE ±1.000
      lopsidedness   0.000 µm  within 1.000

    Left over
      shim  S1

    Old sorted pairing: 0 of 2 lenses pass
    New matching:       1 of 2 lenses pass

    """)
}

test "shims from two trays save a lens together" with scenarios {
  rows = "shim,S1,,5 front,F1,12, gap,G1,,0 foil,T1,,7"
  expect_report("shim front gap foil", rows, """
    Kit 1: PASS
      shim   S1
      front  F1  rotate 0°
      gap    G1
      foil   T1
      focus error   0.000 µm  within ±1.000
      lopsidedness  0.000 µm  within 1.000

    Old sorted pairing: 0 of 1 lenses pass
    New matching:       1 of 1 lenses pass

    """)
}

test "a lens that other parts can save gets no shim" with scenarios {
  rows = "front,F1,5, shim,S1,,4 gap,G1,,-4 gap,G2,,-7 rear,R1,-5, rear,R2,2,"
  expect_report("front shim gap rear", rows, """
    Kit 1: PASS
      front  F1           rotate 0°
      shim   (leave out)
      gap    G2
      rear   R2           rotate 0°
      focus error   0.000 µm  within ±1.000
      lopsidedness  0.000 µm  within 1.000

    Left over
      shim  S1
      gap   G1
      rear  R1

    Old sorted pairing: 0 of 1 lenses pass
    New matching:       1 of 1 lenses pass

    """)
}

test "a shim isn't fitted just to make a different lens pass" with scenarios {
  rows = "front,F1,0, front,F2,3, gap,G1,,0 gap,G2,,3 shim,S1,,3 shim,S2,,13"
  expect_report("front gap shim", rows, """
    Kit 1: PASS
      front  F1           rotate 0°
      gap    G1
      shim   (leave out)
      focus error   0.000 µm  within ±1.000
      lopsidedness  0.000 µm  within 1.000

    Kit 2: FAIL
      front  F2           rotate 0°
      gap    G2
      shim   (leave out)
      focus error   6.000 µm  OUTSIDE ±1.000
      lopsidedness  0.000 µm  within 1.000

    Left over
      shim  S1, S2

    Old sorted pairing: 1 of 2 lenses pass
    New matching:       1 of 2 lenses pass

    """)
}

// The design has a front, a gap and a rear. The rows are separated by spaces, and follow a header.
fn with_three_trays(rows: Str, scene: fn()) {
  lens = design_of("front gap rear")
  parts = parts_file(rows)
  scenarios.run(main, autostart: false, files: [("design", lens), ("parts", parts)], scene)
}

fn kits_file_of(rows: Str) -> Text {
  "kit,status,tray,serial,rotation\n" + rows.words().map(row => "{row}\n").join("")
}

const day_1 = "front,F1,2, front,F2,50, gap,G1,,1 gap,G2,,20 rear,R1,-3, rear,R2,9,"
const kit_1 = "1,pass,front,F1,0 1,pass,gap,G1, 1,pass,rear,R1,0"
const kit_2 = "2,fail,front,F2,0 2,fail,gap,G2, 2,fail,rear,R2,0"

const day_1_report = """
  Kit 1: PASS
    front  F1  rotate 0°
    gap    G1
    rear   R1  rotate 0°
    focus error   0.000 µm  within ±1.000
    lopsidedness  0.000 µm  within 1.000

  Kit 2: FAIL
    front  F2  rotate 0°
    gap    G2
    rear   R2  rotate 0°
    focus error   79.000 µm  OUTSIDE ±1.000
    lopsidedness   0.000 µm  within 1.000

  Old sorted pairing: 1 of 2 lenses pass
  New matching:       1 of 2 lenses pass

  """

test "--save writes the kits, and prints the same cards" with scenarios {
  with_three_trays(day_1, () => {
    expect run_command("design parts") == CommandResult { stdout: day_1_report }
    expect run_command("design parts --save kits.csv") == CommandResult { stdout: day_1_report }
    expect read_file("kits.csv") == kits_file_of("{kit_1} {kit_2}")
  })
}

test "--save doesn't replace a file" with scenarios {
  with_three_trays(day_1, () => {
    write_file("kits.csv", kits_file_of(kit_1.replace("pass", "built")))
    for name in ["kits.csv", "parts", "design"] {
      contents = read_file(name)
      expect run_command("design parts --save {name}") == refusal("{name}: it already exists")
      expect read_file(name) == contents
    }
  })
}

test "if the kits can't be saved, no cards are printed" with scenarios {
  with_three_trays(day_1, () => {
    set_disk_fault(:full)
    finished = run_command("design parts --save kits.csv")
    expect finished.exit_code == 3 and finished.stdout == ""
    expect finished.stderr.starts_with("lensmatch: the kits couldn't be saved: kits.csv")
    expect read_file("kits.csv") is none
  })
}

test "of two runs that save under one new name, only one succeeds" with scenarios {
  with_three_trays(day_1, () => {
    write_file("other", parts_file(day_1.replace("F", "E")))
    check_concurrent("design parts --save kits.csv", "design other --save kits.csv")
  })
}
