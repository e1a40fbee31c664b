import ./fixtures { batch_of, kit_of, tray_of }

fn two_of_each() -> Batch {
  batch_of([
    tray_of("lens", :element, [3.0, -3.0]),
    tray_of("ring", :spacer, [-3.0, 1.0]),
    tray_of("shim", :shim, [2.0, 5.0]),
  ])
}

test "a plan has a prediction for each kit, and counts those that pass" {
  batch = two_of_each()
  plan = Plan.judge(batch, [kit_of([0, 0, none]), kit_of([1, 1, none])])
  expect plan.predictions.map(prediction => prediction.focus) == [0, -2]
  expect plan.passing_count() == 1
  expect Plan.judge(batch, [kit_of([0, 0, none]), kit_of([1, 1, 0])]).passing_count() == 2
  expect Plan.judge(batch, []).passing_count() == 0
}

test "a kit can't lack a required part, or name one that doesn't exist" {
  expect not can_build(two_of_each(), [kit_of([none, 0, 0])])
  expect not can_build(two_of_each(), [kit_of([0, none, 0])])
  expect not can_build(two_of_each(), [kit_of([0, 0])])
  expect not can_build(two_of_each(), [kit_of([0, 0, 0, 0])])
  expect not can_build(two_of_each(), [kit_of([0, 0, 2])])
}

test "two kits can't share a part, even at different rotations" {
  expect can_build(two_of_each(), [kit_of([0, 0, 0]), kit_of([1, 1, 1])])
  expect not can_build(two_of_each(), [kit_of([0, 0, 0]), kit_of([1, 0, 1])])
  expect not can_build(two_of_each(), [kit_of([0, 0, 0]), kit_of([1, 1, 0])])
  rotated = Kit { picks: [Pick { part: 0, rotation: 90 }, Pick { part: 1 }, none] }
  expect not can_build(two_of_each(), [kit_of([0, 0, none]), rotated])
}

test "only an element can be rotated, and only by whole steps" {
  unturned = Pick { part: 0 }
  expect can_build(two_of_each(), [
    Kit { picks: [Pick { part: 0, rotation: 270 }, unturned, none] },
  ])
  expect not can_build(two_of_each(), [
    Kit { picks: [Pick { part: 0, rotation: 45 }, unturned, none] },
  ])
  expect not can_build(two_of_each(), [
    Kit { picks: [unturned, Pick { part: 0, rotation: 90 }, none] },
  ])
}

test "a lens that's exactly on a tolerance passes, and one that's a nanometer over fails" {
  tolerances = Tolerances { focus: 5, lopsidedness: 2 }
  expect passes(Prediction { focus: each(-5, 0, 5), lopsidedness: each(0, 2) }, tolerances)
  expect not passes(Prediction { focus: each(-5.001, 5.001), lopsidedness: 0 }, tolerances)
  expect not passes(Prediction { focus: 0, lopsidedness: 2.001 }, tolerances)
}
