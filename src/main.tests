// These tests run the real main, and the real C code, on a simulated machine. They cover the report
// and bad input. Shims, --skip-turns, --save and --resume each have a file of their own.
import server/scenarios { CommandResult, read_file, run_command, start_command, write_file }
import ./fixtures { design_json, tray_json }
import ./samples { front, kits_csv, parts_csv, two_pairs, two_trays }

// Runs `scene` where the files `design` and `parts` have these texts.
pub fn with_files(design: Str, parts: Str, scene: fn()) {
  scenarios.run(main, autostart: false, files: [("design", design), ("parts", parts)], scene)
}

pub fn refusal(message: Str) -> CommandResult {
  CommandResult { exit_code: 2, stderr: "lensmatch: {message}\n" }
}

const doublet_trays: List<Text> = [
  tray_json("front", :element, `{ "thickness": 1, "wedge": 1 }`),
  tray_json("rear", :element, `{ "thickness": 1, "wedge": 1 }`),
]

const doublet = design_json(doublet_trays, rotation_step: 90)

test "it prints the cards, the leftovers and both counts" with scenarios {
  parts =
    parts_csv("thickness,wedge,wedge_angle", ["front,F1,2,0,0", "rear,R1,-7,0,0", "rear,R2,-2,0,0"])
  with_files(doublet, parts, () => {
    expect run_command("design parts") == CommandResult {
      stdout: """
        Kit 1: PASS
          front  F1  rotate 0°
          rear   R2  rotate 0°
          focus error   0.000 µm  within ±1.000
          lopsidedness  0.000 µm  within 1.000

        Left over
          rear  R1

        Old sorted pairing: 0 of 1 lenses pass
        New matching:       1 of 1 lenses pass

        """,
    }
  })
}

test "an error is rounded to the nanometer before it's judged" with scenarios {
  lens = tray_json("lens", :element, `{ "thickness": 1 }`)
  parts = parts_csv("thickness", ["lens,L1,8.0006", "lens,L2,-8.0004"])
  with_files(design_json([lens], focus: 8, lopsidedness: 3), parts, () => {
    expect run_command("design parts") == CommandResult {
      stdout: """
        Kit 1: PASS
          lens  L2  rotate 0°
          focus error   -8.000 µm  within ±8.000
          lopsidedness   0.000 µm  within 3.000

        Kit 2: FAIL
          lens  L1  rotate 0°
          focus error   8.001 µm  OUTSIDE ±8.000
          lopsidedness  0.000 µm  within 3.000

        Old sorted pairing: 1 of 2 lenses pass
        New matching:       1 of 2 lenses pass

        """,
    }
  })
}

test "a spacer or a shim whose wedge matters gets an angle, which isn't saved" with scenarios {
  trays: List<Text> = [
    tray_json("front", :element, `{ "power": 1, "wedge": 4 }`, sort_by: :power),
    tray_json("gap", :spacer, `{ "thickness": 1, "wedge": 4 }`),
    tray_json("flat", :spacer, `{ "thickness": 1, "wedge": 4 }`),
    tray_json("ring", :spacer, `{ "thickness": 1 }`),
    tray_json("shim", :shim, `{ "thickness": -1, "wedge": 2 }`),
    tray_json("foil", :shim, `{ "thickness": -1, "wedge": 2 }`),
  ]

  parts = parts_csv("power,thickness,wedge,wedge_angle", [
    "front,F1,5,,1,0", "gap,G1,,0,1,0", "flat,L1,,0,0,", "ring,R1,,0,3,45", "shim,S1,,5,0.25,90",
    "foil,T1,,40,1,0",
  ])

  with_files(design_json(trays, rotation_step: 90), parts, () => {
    expect run_command("design parts --save kits.csv") == CommandResult {
      stdout: """
        Kit 1: PASS
          front  F1           rotate 180°
          gap    G1           rotate 0°
          flat   L1
          ring   R1
          shim   S1           rotate 0°
          foil   (leave out)
          focus error   0.000 µm  within ±1.000
          lopsidedness  0.500 µm  within 1.000

        Left over
          foil  T1

        Old sorted pairing: 0 of 1 lenses pass
        New matching:       1 of 1 lenses pass

        """,
    }

    expect read_file("kits.csv") == kits_csv([
      "1,pass,front,F1,180", "1,pass,gap,G1,", "1,pass,flat,L1,", "1,pass,ring,R1,",
      "1,pass,shim,S1,",
    ])
  })
}

test "an empty required tray makes no kits" with scenarios {
  parts = parts_csv("thickness,wedge,wedge_angle", ["front,F1,2,0,0"])
  with_files(doublet, parts, () => {
    expect run_command("design parts") == CommandResult {
      stdout: "Left over\n  front  F1\n\nOld sorted pairing: 0 of 0 lenses pass\n"
        + "New matching:       0 of 0 lenses pass\n",
    }
  })
}

test "a leftover serial with a comma or a quote is quoted" with scenarios {
  parts = parts_csv("power,thickness", [`gap,"G1, G2",,1`, `gap,"G""3",,2`, "gap,G4,,0"])
  with_files(two_trays, parts, () => {
    expect run_command("design parts") == CommandResult {
      stdout: """
        Left over
          gap  "G1, G2", "G""3", G4

        Old sorted pairing: 0 of 0 lenses pass
        New matching:       0 of 0 lenses pass

        """,
    }
  })
}

test "output that's lost is reported" with scenarios {
  parts = parts_csv("thickness,wedge,wedge_angle", ["front,F1,2,0,0"])
  with_files(doublet, parts, () => {
    process = start_command("design parts")
    process.close_output()
    expect process.wait_for_exit(1m) == 3
  })
}

test "bad input prints no cards, and the message names the file" with scenarios {
  parts = parts_csv("thickness,wedge,wedge_angle", ["front,F1,2,0,0", "rear,F1,2,0,0"])
  with_files(doublet, parts, () => {
    expect run_command("design parts") == refusal("parts: line 3: the serial F1 is listed twice")
    expect run_command("design missing") == refusal("missing: no such file or folder")
    write_file("design", design_json(doublet_trays, rotation_step: 7))
    expect run_command("design parts") == refusal(`design: "rotation_step": must divide 360`)
    expect run_command("design").exit_code == 2
  })
}

test "a misspelled sensitivity is refused" with scenarios {
  with_files(
    design_json([front, tray_json("gap", :spacer, `{ "thikness": 1 }`)]),
    two_pairs,
    () => {
      finished = run_command("design parts")
      expect finished.exit_code == 2 and finished.stdout == ""
      expect finished.stderr.contains("thikness isn't allowed here")
    },
  )
}

test "a file with no header isn't taken for an empty batch" with scenarios {
  parts = parts_csv("thickness,wedge,wedge_angle", [])
  with_files(doublet, parts, () => {
    expect run_command("design parts").exit_code == 0
    for text in ["", "\n", "front,F1,2,1,90\n", "export failed\n"] {
      write_file("parts", text)
      expect run_command("design parts")
        == refusal("parts: the first row must name the columns, and none is named tray")
    }
  })
}

test "a wedge needs its angle, and the line's number counts a cleared row" with scenarios {
  lens = tray_json("front", :element, `{ "power": 1, "wedge": 2 }`, sort_by: :power)
  parts = parts_csv("power,wedge,wedge_angle", ["front,F1,0,0,", ",,,,", "front,F2,0,0.5,"])
  with_files(design_json([lens]), parts, () => {
    expect run_command("design parts")
      == refusal("parts: line 4: parts in this tray need a value for wedge_angle")
  })
}

test "a part that's listed again with a line break or a direction mark is refused" with scenarios {
  twin = each("F 1\n", "\u{202d}F 1\u{202c}", "F 1\u{2028}", "F 1\u{1}", "F\t1")
  parts = parts_csv("power,thickness", [
    "front,F 1,2,",
    "front,\"{twin}\",2,",
    "gap,G1,,-2",
    "gap,G2,,-2",
  ])
  with_files(two_trays, parts, () => {
    finished = run_command("design parts --save kits.csv")
    expect finished.exit_code == 2 and finished.stdout == "" and read_file("kits.csv") is none
    expect finished.stderr.starts_with("lensmatch: parts: line 3: the serial ")
    expect finished.stderr.ends_with(" is listed twice\n")
  })
}

test "an error that's too large to predict prints no cards" with scenarios {
  names = List.filled_by(10_000, at => "t{at}")
  trays = names.map(name => tray_json(name, :element, `{ "thickness": 1e6 }`))
  rows = names.map(name => "{name},{name},1e6,,") + ["front,F1,2,0,0", "rear,R1,-2,0,0"]
  parts = parts_csv("thickness,wedge,wedge_angle", rows)
  with_files(design_json(trays + doublet_trays, rotation_step: 90), parts, () => {
    expect run_command("design parts") == refusal("a kit's errors are too large to predict")
  })
}

test "--resume and --save can't be given twice, however they're written" with scenarios {
  with_files(two_trays, two_pairs, () => {
    write_file("a.csv", kits_csv(["1,built,front,F1,0", "1,pass,gap,G1,"]))
    write_file("b.csv", kits_csv(["2,built,front,F2,0", "2,pass,gap,G2,"]))
    (option, first, second) = each(
      ("--resume", "a.csv", each("a.csv", "b.csv")),
      ("--save", "c.csv", each("c.csv", "d.csv")),
    )

    earlier = "{option}{each(" ", "=")}{first}"
    later = "{option}{each(" ", "=")}{second}"
    expect run_command(each("design parts {earlier} {later}", "{earlier} design parts {later}"))
      == refusal("{option} was given twice (see --help)")
    expect read_file("c.csv") is none and read_file("d.csv") is none
  })
}
