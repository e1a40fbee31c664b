import ./batch { Part }
import ./fixtures { batch_of, kit_of, wedged }

// A kit of the same position in every tray.
fn turned_kit(part: Size, rotations: [Int]) -> Kit {
  Kit { picks: rotations.map(rotation => Pick { part, rotation }) }
}

// Each element has one of the wedges, and at 0° they all point the same way.
fn elements(wedges: [F64]) -> Batch {
  batch_of(List.filled_by(wedges.size, at => wedged("lens{at}", :element, wedges[at], 0.0)))
}

// The kit's rotations once turns are skipped, and the lopsidedness that's then predicted.
fn outcome(wedges: [F64], rotations: [Int]) -> Text {
  batch = elements(wedges)
  skipped = skip(Plan.judge(batch, [turned_kit(0, rotations)]))
  turns = skipped.kits[0].picks.filter_map(picked => picked.map(pick => "{pick.rotation}°"))
  "{turns.join(" ")} {skipped.predictions[0].lopsidedness}"
}

test "a kit that passes unturned loses its turns, and is predicted again" {
  expect outcome([0.3, 0.4], [270, 90]) == "0° 0° 0.700"
}

test "an unturned kit is judged to the nanometer, and passes on the tolerance" {
  expect outcome([0.6, each(0.4, 0.4004)], [180, 0]) == "0° 0° 1.000"
  expect outcome([0.6, 0.4006], [180, 0]) == "180° 0° 0.199"
}

test "a kit that needs one turn keeps them all" {
  expect outcome([1.0, 1.2, 0.2], [180, 0, 180]) == "180° 0° 180° 0.000"
}

test "a failing kit keeps its turns, even if it would pass without them" {
  batch = batch_of([wedged("a", :element, 1.0, 0.0), wedged("b", :element, 1.0, 180.0)])
  kits = [turned_kit(0, [180, 0])]
  expect Plan.judge(batch, [kit_of([0, 0])]).passing_count() == 1
  expect skip(Plan.judge(batch, kits)).kits == kits
}

test "a batch of no kits has no turns to skip" {
  batch = elements([1.0])
  expect skip(Plan.judge(batch, [])).kits.is_empty()
}

test "a kit whose unturned error is too large to predict keeps its turns, and others lose theirs" {
  var batch = elements(List.filled(10_000, 1e6))
  batch.tolerances.lopsidedness = 1_000
  for edit tray in batch.trays {
    tray.slot.sensitivity.wedge = 1e6
    tray.parts.push(Part { serial: "flat {tray.slot.name}" })
  }

  opposed = List.filled_by(10_000, at => at % 2 * 180)
  plan = Plan.judge(batch, [turned_kit(0, opposed), turned_kit(1, opposed)])
  expect plan.passing_count() == 2
  expect skip(plan).kits == [turned_kit(0, opposed), turned_kit(1, List.filled(10_000, 0))]
}
