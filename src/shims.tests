// What the whole command does with shims.
import server/scenarios { CommandResult, run_command }
import ./fixtures { design_json, tray_json }
import ./main { with_files }
import ./samples { front, gap, parts_csv, rear, shim }

const foil = tray_json("foil", :shim, `{ "thickness": -1 }`)

test "a shim saves the lens that needs it" with scenarios {
  parts = parts_csv("power,thickness", [
    "shim,S1,,4", "shim,S2,,10", "front,F1,7,", "front,F2,30,", "gap,G1,,3", "gap,G2,,20",
  ])
  with_files(design_json([shim, front, gap]), parts, () => {
    expect run_command("design parts") == CommandResult {
      stdout: """
        Kit 1: PASS
          shim   S2
          front  F1  rotate 0°
          gap    G1
          focus error   0.000 µm  within ±1.000
          lopsidedness  0.000 µm  within 1.000

        Kit 2: FAIL
          shim   (leave out)
          front  F2           rotate 0°
          gap    G2
          focus error   50.000 µm  OUTSIDE ±1.000
          lopsidedness   0.000 µm  within 1.000

        Left over
          shim  S1

        Old sorted pairing: 0 of 2 lenses pass
        New matching:       1 of 2 lenses pass

        """,
    }
  })
}

test "shims from two trays save a lens together" with scenarios {
  parts = parts_csv("power,thickness", ["shim,S1,,5", "front,F1,12,", "gap,G1,,0", "foil,T1,,7"])
  with_files(design_json([shim, front, gap, foil]), parts, () => {
    expect run_command("design parts") == CommandResult {
      stdout: """
        Kit 1: PASS
          shim   S1
          front  F1  rotate 0°
          gap    G1
          foil   T1
          focus error   0.000 µm  within ±1.000
          lopsidedness  0.000 µm  within 1.000

        Old sorted pairing: 0 of 1 lenses pass
        New matching:       1 of 1 lenses pass

        """,
    }
  })
}

test "a lens that other parts can save gets no shim" with scenarios {
  parts = parts_csv("power,thickness", [
    "front,F1,5,", "shim,S1,,4", "gap,G1,,-4", "gap,G2,,-7", "rear,R1,-5,", "rear,R2,2,",
  ])
  with_files(design_json([front, shim, gap, rear]), parts, () => {
    expect run_command("design parts") == CommandResult {
      stdout: """
        Kit 1: PASS
          front  F1           rotate 0°
          shim   (leave out)
          gap    G2
          rear   R2           rotate 0°
          focus error   0.000 µm  within ±1.000
          lopsidedness  0.000 µm  within 1.000

        Left over
          shim  S1
          gap   G1
          rear  R1

        Old sorted pairing: 0 of 1 lenses pass
        New matching:       1 of 1 lenses pass

        """,
    }
  })
}

test "a shim isn't fitted just to make a different lens pass" with scenarios {
  parts = parts_csv("power,thickness", [
    "front,F1,0,", "front,F2,3,", "gap,G1,,0", "gap,G2,,3", "shim,S1,,3", "shim,S2,,13",
  ])
  with_files(design_json([front, gap, shim]), parts, () => {
    expect run_command("design parts") == CommandResult {
      stdout: """
        Kit 1: PASS
          front  F1           rotate 0°
          gap    G1
          shim   (leave out)
          focus error   0.000 µm  within ±1.000
          lopsidedness  0.000 µm  within 1.000

        Kit 2: FAIL
          front  F2           rotate 0°
          gap    G2
          shim   (leave out)
          focus error   6.000 µm  OUTSIDE ±1.000
          lopsidedness  0.000 µm  within 1.000

        Left over
          shim  S1, S2

        Old sorted pairing: 1 of 2 lenses pass
        New matching:       1 of 2 lenses pass

        """,
    }
  })
}

test "shims in the middle of the barrel don't cost a lens" with scenarios {
  parts = parts_csv("power,thickness", [
    "front,F1,3,", "shim,S1,,2", "shim,S2,,8", "gap,G1,,8", "gap,G2,,-3", "gap,G3,,0",
    "rear,R1,-7,", "rear,R2,-4,",
  ])
  with_files(design_json([front, shim, gap, rear]), parts, () => {
    expect run_command("design parts") == CommandResult {
      stdout: """
        Kit 1: PASS
          front  F1           rotate 0°
          shim   (leave out)
          gap    G3
          rear   R2           rotate 0°
          focus error   -1.000 µm  within ±1.000
          lopsidedness   0.000 µm  within 1.000

        Left over
          shim  S1, S2
          gap   G1, G2
          rear  R1

        Old sorted pairing: 0 of 1 lenses pass
        New matching:       1 of 1 lenses pass

        """,
    }
  })
}

test "a shim at the top of the barrel doesn't cost a lens" with scenarios {
  parts = parts_csv("power,thickness", [
    "shim,S1,,6", "front,F1,-1,", "front,F2,9,", "front,F3,4,", "gap,G1,,-8", "gap,G2,,8",
    "gap,G3,,4", "rear,R1,-9,",
  ])
  with_files(design_json([shim, front, gap, rear]), parts, () => {
    expect run_command("design parts") == CommandResult {
      stdout: """
        Kit 1: PASS
          shim   (leave out)
          front  F3           rotate 0°
          gap    G3
          rear   R1           rotate 0°
          focus error   -1.000 µm  within ±1.000
          lopsidedness   0.000 µm  within 1.000

        Left over
          shim   S1
          front  F1, F2
          gap    G1, G2

        Old sorted pairing: 0 of 1 lenses pass
        New matching:       1 of 1 lenses pass

        """,
    }
  })
}
