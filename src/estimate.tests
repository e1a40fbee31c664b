import ./batch { Direction }
import ./fixtures { batch_of, wedged }

data Glass { thickness: i8, wedge: u8, wedge_angle: Direction, rotation: Degrees }

test "the estimate agrees with the old module" (stack: List<Glass>) {
  batch = batch_of(stack.map(glass => {
    var tray = wedged("lens", :element, F64(glass.wedge), glass.wedge_angle)
    tray.parts[0].thickness = F64(glass.thickness) / 7.0
    tray
  }))

  kit = Kit { picks: stack.map(glass => some(Pick { part: 0, rotation: glass.rotation })) }
  total = Estimator.new(batch).total(kit)
  predicted = Legacy.predict(batch.trays, [kit])[0]
  expect (total.focus * 1000.0 - F64(predicted.focus.units)).abs() < 0.501
  expect (total.x.hypot(total.y) * 1000.0 - F64(predicted.lopsidedness.units)).abs() < 0.501
}

test "no other rotation leaves a lens less lopsided" (glass: Glass, other: Glass) {
  step = each(1, 30, 45, 120, 180, 360)
  estimator = Estimator.new(batch_of([
    wedged("a", :element, F64(glass.wedge), glass.wedge_angle),
    wedged("b", :element, F64(other.wedge), other.wedge_angle),
  ]))

  rest = estimator.effect_of(1, Pick { part: 0, rotation: other.rotation })
  lengths = List.filled_by(360, rotation => {
    total = add(rest, estimator.effect_of(0, Pick { part: 0, rotation }))
    total.x.hypot(total.y)
  })

  unrotated = estimator.effect_of(0, Pick { part: 0 })
  chosen = opposing_rotation(direction(unrotated), direction(rest), step)
  expect chosen % step == 0
  for rotation in 0..360 by step { expect lengths[chosen] <= lengths[rotation] + 1e-9 }
}
