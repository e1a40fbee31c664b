// Improves kits one tray at a time. With the other trays held still, each pairing of a kit with a
// part has a cost of its own, so the best way to deal out the tray is an assignment problem.
import graph
import ./batch { Batch }
import ./design { RotationStep }
import ./estimate { Estimator, Strain, add, direction, opposing_rotation }
import ./kit { Kit, Pick }

// Rematches each tray once.
pub fn sweep(edit kits: [Kit], batch: Batch, estimator: Estimator) {
  for tray in 0..batch.trays.size { rematch_tray(edit kits, tray, batch, estimator) }
}

fn rematch_tray(edit kits: [Kit], tray: Size, batch: Batch, estimator: Estimator) {
  kind = batch.trays[tray].slot.kind
  step: RotationStep = if kind.can_rotate { batch.rotation_step } else { 360 }
  part_count = batch.trays[tray].parts.size
  directions =
    List.filled_by(part_count, part => direction(estimator.effect_of(tray, Pick { part })))

  // There's a row for each kit, and a column for each part at its best rotation in that kit. In an
  // optional tray, there are also enough columns for every kit to take nothing.
  blank_count = if kind.is_required { 0 } else { kits.size }
  var picks = List<Pick?>(), costs = List<u32>()
  for kit in kits {
    rest = estimator.total(kit, skipped_tray: tray)
    rest_direction = direction(rest)
    for part in 0..part_count {
      pick = Pick { part, rotation: opposing_rotation(directions[part], rest_direction, step) }
      strain = estimator.strain(add(rest, estimator.effect_of(tray, pick)))
      picks.push(pick)
      costs.push(cost(strain, adds_shim: not kind.is_required))
    }

    picks.grow_by(blank_count, none)
    costs.grow_by(blank_count, cost(estimator.strain(rest), adds_shim: false))
  }

  columns = part_count + blank_count
  for row, assigned in graph.min_cost_assignment(kits.size, columns, costs) {
    column = assigned else panic("there's a column for every kit")
    kits[row].picks[tray] = picks[row * columns + column]
  }
}

const failure_cost = 100.0
const shim_cost = 2.0  // This is more than a kit that already passes could gain.
const cost_units = 100_000.0

// Failing costs far more than anything else. The rest draws every kit toward no error at all, and
// is a logarithm so that a hopeless kit doesn't take the parts that would save a near miss.
fn cost(strain: Strain, adds_shim: Bool) -> u32 {
  penalty = if strain.passes() { 0.0 } else { failure_cost }
  surcharge = if adds_shim { shim_cost } else { 0.0 }
  total = penalty + surcharge + (1.0 + strain.focus + strain.lopsidedness).ln()
  u32((total * cost_units).to_int() else panic("measurements are bounded, so a strain is finite"))
}
