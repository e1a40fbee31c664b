// These tests call the real C code. The expected numbers were worked out by hand.
import ./batch { Part }
import ./design { Kind, Measurement, Sensitivity, Slot }
import ./kit { Degrees, Pick }

fn tray_with(take parts: List<Part>, sensitivity: Sensitivity) -> Tray {
  Tray { slot: Slot { name: "lens", kind: :element, sensitivity }, parts }
}

// Predicts the kit that has the first part of each tray, at these rotations.
fn predict_first(trays: [Tray], rotations: [Degrees]) -> Prediction {
  kit = Kit { picks: rotations.map(rotation => some(Pick { part: 0, rotation })) }
  Legacy.predict(trays, [kit])[0]
}

fn one_wedge(wedge: F64, wedge_angle: F64, sensitivity: F64 = 1.0) -> Tray {
  tray_with([Part { serial: "W", wedge, wedge_angle }], Sensitivity { wedge: sensitivity })
}

test "focus errors add up, each weighted by its sensitivity" {
  front = tray_with(
    [Part { serial: "F", power: 2.0, thickness: -10.0, index: 0.0002 }],
    Sensitivity { power: 3.0, thickness: 0.25, index: -5000.0 },
  )

  rear = tray_with([Part { serial: "R", power: -4.0 }], Sensitivity { power: 1.5 })
  expect predict_first([front], [0]) == Prediction { focus: 2.5, lopsidedness: 0 }
  expect predict_first([front, rear], [0, 90]) == Prediction { focus: -3.5, lopsidedness: 0 }
}

test "wedges add up as arrows, which turn with their parts" {
  trays = [one_wedge(3.0, 30.0), one_wedge(2.0, 120.0, sensitivity: 2.0)]
  expect predict_first(trays, [0, 0]).lopsidedness == 5
  expect predict_first(trays, [90, 0]).lopsidedness == 7
  expect predict_first(trays, [0, 90]).lopsidedness == 1
  expect predict_first([one_wedge(3.0, 45.0), one_wedge(3.0, 45.0, -1.0)], [0, 0]).lopsidedness == 0
}

test "each kit is predicted from its own parts, and a tray that it skips adds nothing" {
  shims = tray_with(
    [Part { serial: "A", thickness: 10.0 }, Part { serial: "B", thickness: 20.0 }],
    Sensitivity { thickness: 1.0 },
  )
  kits = [
    Kit { picks: [Pick { part: 1 }] },
    Kit { picks: [none] },
    Kit { picks: [Pick { part: 0 }] },
  ]
  expect Legacy.predict([shims], kits).map(prediction => prediction.focus) == [20, 0, 10]
}

test "a prediction is rounded to the nearest nanometer" {
  tray = tray_with([Part { serial: "A", power: 0.1, thickness: 0.2 }], Sensitivity {
    power: 1.0,
    thickness: 1.0,
  })

  expect predict_first([tray], [0]).focus == 0.3
  expect predict_first([one_wedge(1.0004, 0.0)], [0]).lopsidedness == 1
  expect predict_first([one_wedge(1.0006, 0.0)], [0]).lopsidedness == 1.001
}

test "an error that's too large to hold is reported" {
  trays = List.filled(10_000, one_wedge(1e6, 0.0, sensitivity: 1e6))
  expect predict_first(trays, List.filled(trays.size, Degrees(0))) fails Overflow {}
}

// A tray whose parts have these values for `sort_by`, and the opposite order in everything else.
fn sorted_on(sort_by: Measurement, kind: Kind, values: [u8]) -> Tray {
  parts = values.map(value => {
    var measured = [255.0 - F64(value); 4]
    measured[Int(sort_by)] = F64(value)
    Part {
      serial: "P",
      power: measured[0],
      thickness: measured[1],
      index: measured[2],
      wedge: measured[3],
    }
  })

  Tray { slot: Slot { name: "tray", kind, sensitivity: Sensitivity {}, sort_by }, parts }
}

test "the old matching pairs low with low, until a required tray runs out" {
  trays = [
    sorted_on(each(Measurement.all), :element, [30, 10, 20, 40]),
    sorted_on(:thickness, :shim, [1]),
    sorted_on(:thickness, :spacer, [7, 7, 5]),
  ]

  expect Legacy.pair_sorted(trays) == [
    Kit { picks: [Pick { part: 1 }, none, Pick { part: 2 }] },
    Kit { picks: [Pick { part: 2 }, none, Pick { part: 0 }] },
    Kit { picks: [Pick { part: 0 }, none, Pick { part: 1 }] },
  ]
}

test "the old matching agrees with a stable sort" (front: List<u8>, rear: List<u8>) {
  kits = Legacy.pair_sorted([sorted_on(:power, :element, front), sorted_on(:index, :element, rear)])
  expect kits.size == min(front.size, rear.size)
  for at, values in [front, rear] {
    order = List.filled_by(values.size, part => part).sorted_by(part => values[part])
    for place, kit in kits { expect kit.picks[at] == Pick { part: order[place] } }
  }
}
