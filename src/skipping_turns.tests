// The whole command with --skip-turns.
import server/scenarios { CommandResult, read_file, run_command, write_file }
import ./fixtures { design_json, tray_json }
import ./main { with_files }
import ./samples {
  day_1, in_place, kits_csv, parts_csv, three_trays, wedged_front, wedged_gap, wedged_rear,
}

const skipping = "design parts --skip-turns"
const wedged_pair = design_json([wedged_front, wedged_gap], rotation_step: 90)

test "--skip-turns leaves a lens unturned if it passes so" with scenarios {
  parts =
    parts_csv("power,thickness,wedge,wedge_angle", ["front,F1,2,,0.3,0", "rear,R1,-1.5,,0.4,90"])
  with_files(design_json([wedged_front, wedged_rear], rotation_step: 90), parts, () => {
    expect run_command(skipping) == CommandResult {
      stdout: """
        Kit 1: PASS
          front  F1  rotate 0°
          rear   R1  rotate 0°
          focus error   0.500 µm  within ±1.000
          lopsidedness  0.500 µm  within 1.000

        Old sorted pairing: 1 of 1 lenses pass
        New matching:       1 of 1 lenses pass

        """,
    }
  })
}

test "--skip-turns changes only the kit that's on its tolerance unturned" with scenarios {
  parts = parts_csv("power,thickness,wedge,wedge_angle", [
    "front,F1,10,,0.6,0", "front,F2,20,,0.601,0", "front,F3,90,,0.3,0", "gap,G1,,-10,0.8,90",
    "gap,G2,,-20,0.4,0", "gap,G3,,-30,0.1,0",
  ])
  skipped = """
    Kit 1: PASS
      front  F2  rotate 180°
      gap    G2  rotate 0°
      focus error   0.000 µm  within ±1.000
      lopsidedness  0.201 µm  within 1.000

    Kit 2: PASS
      front  F1  rotate 0°
      gap    G1  rotate 0°
      focus error   0.000 µm  within ±1.000
      lopsidedness  1.000 µm  within 1.000

    Kit 3: FAIL
      front  F3  rotate 180°
      gap    G3  rotate 0°
      focus error   60.000 µm  OUTSIDE ±1.000
      lopsidedness   0.200 µm  within 1.000

    Old sorted pairing: 0 of 3 lenses pass
    New matching:       2 of 3 lenses pass

    """

  with_files(wedged_pair, parts, () => {
    expect run_command(skipping) == CommandResult { stdout: skipped }
    expect run_command("design parts") == CommandResult {
      stdout: skipped.replace("F1  rotate 0°", "F1  rotate 270°").replace("1.000 µm", "0.200 µm"),
    }
  })
}

test "an unturned kit keeps its shim" with scenarios {
  parts = parts_csv("power,thickness,wedge,wedge_angle", [
    "front,F1,-5,,0.3,0", "gap,G1,,0,0.2,0", "shim,S1,,5,,", "shim,S2,,30,,",
  ])
  adding_shim = tray_json("shim", :shim, `{ "thickness": 1 }`)
  with_files(design_json([wedged_front, wedged_gap, adding_shim], rotation_step: 90), parts, () => {
    expect run_command(skipping) == CommandResult {
      stdout: """
        Kit 1: PASS
          front  F1  rotate 0°
          gap    G1  rotate 0°
          shim   S1
          focus error   0.000 µm  within ±1.000
          lopsidedness  0.500 µm  within 1.000

        Left over
          shim  S2

        Old sorted pairing: 0 of 1 lenses pass
        New matching:       1 of 1 lenses pass

        """,
    }
  })
}

test "--skip-turns keeps every turn of a kit that needs one" with scenarios {
  parts = parts_csv("power,thickness,wedge,wedge_angle", [
    "front,F1,0,,1,0", "gap,G1,,0,1.2,0", "rear,R1,0,,0.2,0",
  ])
  with_files(
    design_json([wedged_front, wedged_gap, wedged_rear], rotation_step: 180),
    parts,
    () => {
      expect run_command(skipping) == CommandResult {
        stdout: """
          Kit 1: PASS
            front  F1  rotate 180°
            gap    G1  rotate 0°
            rear   R1  rotate 180°
            focus error   0.000 µm  within ±1.000
            lopsidedness  0.000 µm  within 1.000

          Old sorted pairing: 0 of 1 lenses pass
          New matching:       1 of 1 lenses pass

          """,
      }
    },
  )
}

const two_wedged_kits = parts_csv("power,thickness,wedge,wedge_angle", [
  "front,F1,10,,0.3,0", "front,F2,20,,0.9,0", "gap,G1,,-10,0.4,0", "gap,G2,,-20,0.7,0",
])

const first_unturned = """
  Kit 1: PASS
    front  F1  rotate 0°
    gap    G1  rotate 0°
    focus error   0.000 µm  within ±1.000
    lopsidedness  0.700 µm  within 1.000

  Kit 2: PASS
    front  F2  rotate 180°
    gap    G2  rotate 0°
    focus error   0.000 µm  within ±1.000
    lopsidedness  0.200 µm  within 1.000
  """

const both_kept = """
  Carried over:       2 of 2 lenses pass
  Old sorted pairing: 0 of 0 lenses pass
  New matching:       0 of 0 lenses pass

  """

test "--save writes the rotations that the cards show" with scenarios {
  with_files(wedged_pair, two_wedged_kits, () => {
    expect run_command("{skipping} --save kits.csv") == CommandResult {
      stdout: "{first_unturned}\n\nOld sorted pairing: 0 of 2 lenses pass\n"
        + "New matching:       2 of 2 lenses pass\n",
    }

    expect read_file("kits.csv")
      == kits_csv(["1,pass,front,F1,0", "1,pass,gap,G1,", "2,pass,front,F2,180", "2,pass,gap,G2,"])
    expect run_command("design parts --resume kits.csv")
      == CommandResult { stdout: "{first_unturned.replace("PASS", "PASS (kept)")}\n\n{both_kept}" }
  })
}

test "a carried kit keeps turns that it doesn't need, while a new one loses them" with scenarios {
  parts = parts_csv("power,thickness,wedge,wedge_angle", [
    "front,F1,10,,0.3,0", "front,F2,20,,0.3,0", "gap,G1,,-10,0.4,0", "gap,G2,,-20,0.4,0",
  ])
  with_files(wedged_pair, parts, () => {
    (status, origin) = each(("pass", "kept"), ("built", "built"))
    earlier: List<Text> = ["1,{status},front,F1,180", "1,{status},gap,G1,"]
    write_file("kits.csv", kits_csv(earlier))
    expect run_command("{in_place} --skip-turns") == CommandResult {
      stdout: """
        Kit 1: PASS ({origin})
          front  F1  rotate 180°
          gap    G1  rotate 0°
          focus error   0.000 µm  within ±1.000
          lopsidedness  0.100 µm  within 1.000

        Kit 2: PASS
          front  F2  rotate 0°
          gap    G2  rotate 0°
          focus error   0.000 µm  within ±1.000
          lopsidedness  0.700 µm  within 1.000

        Carried over:       1 of 1 lenses pass
        Old sorted pairing: 1 of 1 lenses pass
        New matching:       1 of 1 lenses pass

        """,
    }

    expect read_file("kits.csv") == kits_csv(earlier + ["2,pass,front,F2,0", "2,pass,gap,G2,"])
  })
}

test "--skip-turns is in the help, and takes no value" with scenarios {
  with_files(three_trays, day_1, () => {
    expect run_command("--help").stdout.contains("--skip-turns   don't rotate")
    expect run_command("{skipping}=yes").exit_code == 2
  })
}

test "--skip-turns may be given twice" with scenarios {
  with_files(wedged_pair, two_wedged_kits, () => {
    finished = run_command("{skipping} --skip-turns")
    expect finished.exit_code == 0 and finished == run_command(skipping)
  })
}
