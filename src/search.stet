// Improves kits one tray at a time. With the other trays held still, each pairing of a kit with a
// part has a cost of its own, so the best way to deal out the tray is an assignment problem.
import graph
import ./batch { Batch }
import ./design { RotationStep }
import ./estimate { Estimator, Strain, add, direction, opposing_rotation }
import ./kit { Kit, Pick }

// Rematches each required tray once.
pub fn sweep(edit kits: [Kit], batch: Batch, estimator: Estimator) {
  for at, tray in batch.trays {
    if not tray.slot.kind.is_required { continue }
    step = if tray.slot.kind.can_rotate { batch.rotation_step } else { 360 }
    rematch_tray(edit kits, at, tray.parts.size, step, estimator)
  }
}

fn rematch_tray(
  edit kits: [Kit],
  tray: Size,
  part_count: Size,
  step: RotationStep,
  estimator: Estimator,
) {
  directions =
    List.filled_by(part_count, part => direction(estimator.effect_of(tray, Pick { part })))

  // Both have a row for each kit, and a column for each part at its best rotation in that kit.
  var picks = List<Pick>(), costs = List<u32>()
  for kit in kits {
    rest = estimator.total(kit, skipped_tray: tray)
    rest_direction = direction(rest)
    for part in 0..part_count {
      pick = Pick { part, rotation: opposing_rotation(directions[part], rest_direction, step) }
      picks.push(pick)
      costs.push(cost(estimator.strain(add(rest, estimator.effect_of(tray, pick)))))
    }
  }

  for row, assigned in graph.min_cost_assignment(kits.size, part_count, costs) {
    column = assigned else panic("a required tray has a part for every kit")
    kits[row].picks[tray] = picks[row * part_count + column]
  }
}

const failure_cost = 100.0
const cost_units = 100_000.0

// Failing costs far more than anything else. The rest draws every kit toward no error at all, and
// is a logarithm so that a hopeless kit doesn't take the parts that would save a near miss.
fn cost(strain: Strain) -> u32 {
  penalty = if strain.passes() { 0.0 } else { failure_cost }
  total = penalty + (1.0 + strain.focus + strain.lopsidedness).ln()
  u32((total * cost_units).to_int() else panic("measurements are bounded, so a strain is finite"))
}
