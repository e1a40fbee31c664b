// Improves kits one tray at a time. With the other trays held still, each pairing of a kit with a
// part has a cost of its own, so the best way to deal out the tray is an assignment problem.
import graph
import ./batch { Batch }
import ./estimate { Estimator, Strain, add }
import ./kit { Kit, Pick }

// Rematches each required tray once.
pub fn sweep(edit kits: [Kit], batch: Batch, estimator: Estimator) {
  for at, tray in batch.trays {
    if tray.slot.kind.is_required { rematch_tray(edit kits, at, tray.parts.size, estimator) }
  }
}

fn rematch_tray(edit kits: [Kit], tray: Size, part_count: Size, estimator: Estimator) {
  var costs = List<u32>()
  for kit in kits {
    rest = estimator.total(kit, skipped_tray: tray)
    for part in 0..part_count {
      costs.push(cost(estimator.strain(add(rest, estimator.effect_of(tray, part)))))
    }
  }

  for at, column in graph.min_cost_assignment(kits.size, part_count, costs) {
    part = column else panic("a required tray has a part for every kit")
    kits[at].picks[tray] = Pick { part: Size(part) }
  }
}

const failure_cost = 100.0
const cost_units = 100_000.0

// Failing costs far more than anything else. The rest draws every kit toward no error at all, and
// is a logarithm so that a hopeless kit doesn't take the parts that would save a near miss.
fn cost(strain: Strain) -> u32 {
  penalty = if strain.passes() { 0.0 } else { failure_cost }
  total = penalty + (1.0 + strain.focus + strain.lopsidedness).ln()
  u32((total * cost_units).to_int() else panic("measurements are bounded, so a strain is finite"))
}
