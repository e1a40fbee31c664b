import ./batch { Batch }
import ./fixtures { batch_of, kit_of, tray_of, wedged }

fn with_leftovers(batch: Batch, kits: [Kit]) -> List<Kit> {
  use_leftovers(Plan.judge(batch, kits), Estimator.new(batch))
}

test "the part that a saved kit gives up can save another" {
  batch =
    batch_of([tray_of("lens", :element, [5.0, 10.0]), tray_of("ring", :spacer, [-10.0, 0.0, -5.0])])
  expect with_leftovers(batch, [kit_of([0, 0]), kit_of([1, 1])]) == [kit_of([0, 2]), kit_of([1, 0])]
}

test "a leftover spacer is tried before a shim" {
  batch = batch_of([
    tray_of("shim", :shim, [-5.0]),
    tray_of("lens", :element, [5.0]),
    tray_of("ring", :spacer, [0.0, each(-4.0, -6.0)]),
  ])

  expect with_leftovers(batch, [kit_of([none, 0, 0])]) == [kit_of([none, 0, 1])]
}

test "a leftover element is rotated to fit" {
  var lenses = wedged("lens", :element, 5.5, 100.0)
  lenses.parts.push(tray_of("flat", :element, [0.0]).parts[0])
  batch = batch_of([wedged("ring", :spacer, 5.0, 10.0), lenses])
  expect with_leftovers(batch, [kit_of([0, 1])])[0].picks[1] == Pick { part: 0, rotation: 90 }
}
