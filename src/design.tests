const singlet = """
  \{
    "tolerances": \{ "focus": 5, "lopsidedness": 2.5 },
    "rotation_step": 90,
    "trays": [
      \{ "name": "lens", "kind": "element", "sort_by": "power", "sensitivity": \{ "power": -4 } },
      \{ "name": "ring", "kind": "spacer", "sensitivity": \{ "thickness": 0.5 } }
    ]
  }
  """

// Returns the message for the design above, once `from` is replaced by `to`.
fn problem_with(from: Str, to: Str) -> Text {
  _ = parse(singlet.replace(from, to)) catch e { return "{e}" }
  "no problem"
}

test "a design is read" {
  expect parse(singlet) == Design {
    tolerances: Tolerances { focus: 5, lopsidedness: 2.5 },
    rotation_step: 90,
    slots: [
      Slot {
        name: "lens",
        kind: :element,
        sensitivity: Sensitivity { power: -4.0 },
        sort_by: :power,
      },
      Slot { name: "ring", kind: :spacer, sensitivity: Sensitivity { thickness: 0.5 } },
    ],
  }
}

test "a mistake in a design is refused, and the message says where it is" {
  expect problem_with("thickness", "thikness").contains("thikness isn't allowed here")
  expect problem_with("2.5", "-1") == `"tolerances.lopsidedness": can't be negative`
  expect problem_with("2.5", "2.5001").contains("must have at most 3 digits after the point")
  expect problem_with("90", "100") == `"rotation_step": must divide 360`
  expect problem_with("90", "0") == `"rotation_step": must divide 360`
  expect problem_with("-4", "1e999") == `"trays[0].sensitivity.power": is out of range`
  expect problem_with("-4", `"NaN"`).contains("must be from -1000000 to 1000000")
  expect problem_with("ring", " ") == `"trays[1].name": can't be blank`
  expect problem_with("ring", "lens") == "has two trays with the same name"
  expect problem_with("element", "spacer") == "needs a tray of elements"
}

test "a tray's name can't be mistaken for another's, in the parts file or on a card" {
  expect problem_with("ring", each("lens ", " ring", "ring\\t"))
    == `"trays[1].name": can't begin or end with a space`
  expect problem_with("ring", "lens\u{200b}") == "has two trays with the same name"
  expect problem_with("ring", "\u{200e}") == `"trays[1].name": can't be blank`
}
