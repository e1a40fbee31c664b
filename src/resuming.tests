// The whole command with --resume.
import server/scenarios { CommandResult, read_file, run_command, write_file }
import ./fixtures { design_json }
import ./main { refusal, with_files }
import ./samples {
  day_1, day_1_report, gap, in_place, kit_1, kits_csv, one_built_one_new, parts_csv, shim,
  three_trays, two_pairs, two_trays, wedged_front, wedged_rear,
}

test "a file of no kits carries over 0 of 0" with scenarios {
  with_files(three_trays, day_1, () => {
    write_file("kits.csv", kits_csv([]))
    expect run_command("design parts --resume kits.csv") == CommandResult {
      stdout: day_1_report.replace("Old", "Carried over:       0 of 0 lenses pass\nOld"),
    }
  })
}

test "a built kit goes on though it fails, and a kept kit keeps its shim" with scenarios {
  lens = design_json([wedged_front, gap, wedged_rear, shim], rotation_step: 90)
  parts = parts_csv("power,thickness,index,wedge,wedge_angle", [
    "front,F1,4,,,2,0", "front,F2,0,,,3,90", "gap,G1,,0,,,", "gap,G2,,0.5,,,", "gap,G3,,-3,,,",
    "rear,R1,-1,,,2,90", "rear,R2,0,,,3,0", "shim,S1,,1,,,", "shim,S2,,3,,,",
  ])

  with_files(lens, parts, () => {
    write_file("kits.csv", kits_csv([
      "9,pass,rear,R2,270", "4,pass,front,F1,0", "4,built,gap,G1,", "9,pass,shim,S1,",
      "9,pass,front,F2,0", "4,pass,rear,R1,90", "9,pass,gap,G2,",
    ]))

    expect run_command("design parts --resume kits.csv --save next.csv") == CommandResult {
      stdout: """
        Kit 9: PASS (kept)
          front  F2  rotate 0°
          gap    G2
          rear   R2  rotate 270°
          shim   S1
          focus error   -0.500 µm  within ±1.000
          lopsidedness   0.000 µm  within 1.000

        Kit 4: FAIL (built)
          front  F1           rotate 0°
          gap    G1
          rear   R1           rotate 90°
          shim   (leave out)
          focus error   3.000 µm  OUTSIDE ±1.000
          lopsidedness  0.000 µm  within 1.000

        Left over
          gap   G3
          shim  S2

        Carried over:       1 of 2 lenses pass
        Old sorted pairing: 0 of 0 lenses pass
        New matching:       0 of 0 lenses pass

        """,
    }

    expect read_file("next.csv") == kits_csv([
      "4,built,front,F1,0", "4,built,gap,G1,", "4,built,rear,R1,90", "9,pass,front,F2,0",
      "9,pass,gap,G2,", "9,pass,rear,R2,270", "9,pass,shim,S1,",
    ])
  })
}

test "withdrawn kits free their parts, but not their numbers" with scenarios {
  parts = parts_csv("power,thickness", [
    "front,F1,0,", "front,F2,10,", "front,F3,100,", "gap,G1,,0", "gap,G2,,5", "gap,G3,,40",
    "rear,R1,0.5,", "rear,R2,-60,", "rear,R3,-105,",
  ])
  with_files(three_trays, parts, () => {
    write_file("kits.csv", kits_csv([
      "2,pass,front,F2,0", "2,pass,gap,G2,", "2,pass,rear,R2,0", "3,fail,front,F1,0",
      "3,fail,gap,G1,", "3,fail,rear,R1,0", "10,withdrawn,front,F3,0", "10,pass,gap,G3,",
      "10,pass,rear,R3,0", "12,withdrawn,,,",
    ]))

    expect run_command("design parts --resume kits.csv --save next.csv") == CommandResult {
      stdout: """
        Withdrawn kits: 2, 10

        Kit 3: PASS (kept)
          front  F1  rotate 0°
          gap    G1
          rear   R1  rotate 0°
          focus error   0.500 µm  within ±1.000
          lopsidedness  0.000 µm  within 1.000

        Kit 13: PASS
          front  F3  rotate 0°
          gap    G2
          rear   R3  rotate 0°
          focus error   0.000 µm  within ±1.000
          lopsidedness  0.000 µm  within 1.000

        Kit 14: FAIL
          front  F2  rotate 0°
          gap    G3
          rear   R2  rotate 0°
          focus error   -10.000 µm  OUTSIDE ±1.000
          lopsidedness    0.000 µm  within 1.000

        Carried over:       1 of 1 lenses pass
        Old sorted pairing: 0 of 2 lenses pass
        New matching:       1 of 2 lenses pass

        """,
    }

    expect read_file("next.csv") == kits_csv([
      "2,withdrawn,,,", "3,pass,front,F1,0", "3,pass,gap,G1,", "3,pass,rear,R1,0",
      "10,withdrawn,,,", "12,withdrawn,,,", "13,pass,front,F3,0", "13,pass,gap,G2,",
      "13,pass,rear,R3,0", "14,fail,front,F2,0", "14,fail,gap,G3,", "14,fail,rear,R2,0",
    ])
  })
}

const kit_1_kept = """
  Kit 1: PASS (kept)
    front  F1  rotate 0°
    gap    G1
    rear   R1  rotate 0°
    focus error   0.000 µm  within ±1.000
    lopsidedness  0.000 µm  within 1.000
  """

test "a batch goes on for three days in one file" with scenarios {
  with_files(three_trays, day_1, () => {
    expect run_command("design parts --save kits.csv").exit_code == 0

    write_file("parts", day_1.replace("front,F2,50,\n", ""))
    expect run_command("design parts --resume kits.csv --save {each("", "./")}kits.csv")
      == CommandResult {
        stdout: "Withdrawn kits: 2\n\n{kit_1_kept}\n\n" + """
          Left over
            gap   G2
            rear  R2

          Carried over:       1 of 1 lenses pass
          Old sorted pairing: 0 of 0 lenses pass
          New matching:       0 of 0 lenses pass

          """,
      }

    write_file("parts", day_1.replace("F2,50", "F3,-29.5"))
    expect run_command("design parts --resume kits.csv") == CommandResult {
      stdout: "{kit_1_kept}\n\n" + """
        Kit 3: PASS
          front  F3  rotate 0°
          gap    G2
          rear   R2  rotate 0°
          focus error   -0.500 µm  within ±1.000
          lopsidedness   0.000 µm  within 1.000

        Carried over:       1 of 1 lenses pass
        Old sorted pairing: 1 of 1 lenses pass
        New matching:       1 of 1 lenses pass

        """,
    }

    expect read_file("kits.csv") == kits_csv(kit_1 + ["2,withdrawn,,,"])
  })
}

test "a resume finds parts whose serials have lost line breaks and direction marks" with scenarios {
  with_files(two_trays, two_pairs.replace("G1", "G 1"), () => {
    write_file("kits.csv", kits_csv([
      "1,built,front,\"\u{202d}F1\u{202c}\n\",0",
      "1,pass,gap,\u{2066}G\t1\u{2069},",
    ]))
    expect run_command("design parts --resume kits.csv")
      == CommandResult { stdout: one_built_one_new.replace("F1  ", "F1   ").replace("G1", "G 1") }
  })
}

test "a row's tray is found without its invisible characters, and 007 is kit 7" with scenarios {
  with_files(two_trays, two_pairs.replace("front,F2", "fr\u{200b}ont,F2"), () => {
    write_file("kits.csv", kits_csv(["007,built,front,F1,0", "7,pass,\u{202d}gap\u{202c},G1,0"]))
    expect run_command("design parts --resume kits.csv") == CommandResult {
      stdout: one_built_one_new.replace("Kit 1", "Kit 7").replace("Kit 2", "Kit 8"),
    }
  })
}

test "a cleared row is skipped, in the parts file and in the kits file" with scenarios {
  parts = parts_csv("power,thickness", [
    "front,F1,2,",
    ",,,",
    "front,F2,10,",
    "gap,G1,,-2",
    "gap,G2,,-9.5",
    ` , ,"",`,
  ])
  with_files(two_trays, parts, () => {
    write_file(
      "kits.csv",
      "kit,status,tray,serial,rotation,remark\n1,built,front,F1,0,\n,,,,,\n1,pass,gap,G1,, \n",
    )
    expect run_command(in_place) == CommandResult { stdout: one_built_one_new }
    expect read_file("kits.csv")
      == kits_csv(["1,built,front,F1,0", "1,built,gap,G1,", "2,pass,front,F2,0", "2,pass,gap,G2,"])
  })
}

fn expect_resume_refused(rows: [Text], message: Str) {
  write_file("kits.csv", kits_csv(rows))
  expect run_command("design parts --resume kits.csv --save next.csv") == refusal(message)
  expect read_file("next.csv") is none
}

test "a refused resume prints no cards and saves nothing" with scenarios {
  parts = parts_csv("power,thickness", ["front,F1,2,", "front,F2,2,", "gap,G1,,1", "rear,R2,-3,"])
  with_files(three_trays, parts, () => {
    expect run_command("design parts --resume kits.csv")
      == refusal("kits.csv: no such file or folder")
    expect_resume_refused(
      ["7,built,front,F1,0", "7,built,gap,G1,", "7,built,rear,R1,0"],
      "kits.csv: kit 7 is built, but the parts file doesn't list R1 in the tray rear",
    )
    expect_resume_refused(
      [
        "1,built,front,F1,0", "1,built,gap,G1,", "1,built,rear,R1,0", "2,pass,front,F2,0",
        "2,pass,gap,G1,", "2,pass,rear,R2,0",
      ],
      "kits.csv: line 6: the serial G1 is listed twice",
    )
    expect_resume_refused(
      ["{Int.max_value()},withdrawn,,,"],
      "the kit numbers are too high to number the new kits on from them",
    )
  })
}

test "a kit that's both built and withdrawn is refused, and its file stays" with scenarios {
  with_files(two_trays, two_pairs, () => {
    kits = kits_csv(["1,built,front,F1,0", "1,withdrawn,gap,G1,"])
    write_file("kits.csv", kits)
    expect run_command(in_place)
      == refusal("kits.csv: line 3: kit 1 is marked both built and withdrawn")
    expect read_file("kits.csv") == kits
  })
}
