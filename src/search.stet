// Improves kits one tray at a time. With the other trays held still, each pairing of a kit with a
// part has a cost of its own, so the best way to deal out the tray is an assignment problem.
import graph
import random
import ./batch { Batch }
import ./estimate { Estimator, Strain, add, direction, opposing_rotation }
import ./groups { Group }
import ./kit { Kit, Pick }

// While kits are being rescued, one that passes gives up its margin to help the others, and shims
// are nearly free. Polishing wins the margins back, and takes out the shims that aren't needed.
// A whole group's shims and margins cost less than one failure, so it never gives up a lens for
// them.
table Goal | margin_weight: F64 | shim_cost: F64 {
  rescue   | 0.01               | 0.01
  polish   | 1.0                | 8.0
}

const sweeps_per_round = 2
const max_group_kits = 100

// Dealing soon reaches kits that no single tray can improve. So a round first scrambles the kits
// that fail, which have nothing to lose. Dealing shims first saves some lenses, and dealing them
// last saves others, so the rounds take turns.
pub fn rescue(
  edit kits: List<Kit>,
  round: Int,
  batch: Batch,
  estimator: Estimator,
  edit rng: random.Rng,
) {
  scramble_failures(edit kits, batch, estimator, edit rng)
  order = batch.tray_order(shims_first: round % 2 == 1)
  deal_round(edit kits, :rescue, order, batch, estimator, edit rng)
}

pub fn polish(edit kits: List<Kit>, batch: Batch, estimator: Estimator, edit rng: random.Rng) {
  deal_round(edit kits, :polish, batch.tray_order(), batch, estimator, edit rng)
}

// Deals the failing kits' parts out among them at random, and at random rotations.
fn scramble_failures(edit kits: [Kit], batch: Batch, estimator: Estimator, edit rng: random.Rng) {
  failing = List.filled_by(kits.size, at => at).filter(at => not estimator.passes(kits[at]))

  for tray in batch.tray_order() {
    step = batch.step_for(tray)
    var picks = failing.map(at => kits[at].picks[tray])
    rng.shuffle(edit picks)
    for dealt, at in failing {
      rotation = rng.below(360 / step) * step
      kits[at].picks[tray] = picks[dealt].map(pick => Pick { ..pick, rotation })
    }
  }
}

fn deal_round(
  edit kits: List<Kit>,
  goal: Goal,
  order: [Size],
  batch: Batch,
  estimator: Estimator,
  edit rng: random.Rng,
) {
  var dealt = groups.split(replace(edit kits, []), batch, max_group_kits, edit rng)
  dealt.parallel_each((_, edit group) => {
    for _ in 0..sweeps_per_round {
      if goal is :rescue and group.kits.all(kit => estimator.passes(kit)) { break }
      for tray in order { deal_tray(edit group, tray, goal, batch, estimator) }
    }
  })

  for group in take dealt { kits.append(group.kits) }
}

fn deal_tray(edit group: Group, tray: Size, goal: Goal, batch: Batch, estimator: Estimator) {
  kind = batch.trays[tray].slot.kind
  step = batch.step_for(tray)
  parts = group.parts[tray]
  if parts.is_empty() { return }
  directions = parts.map(part => direction(estimator.effect_of(tray, Pick { part })))

  // While polishing, a kit can also give up its shims for a part that it passes with alone.
  can_save_shims = goal is :polish and kind.is_required and batch.has_shims()

  // There's a row for each kit, and a column for each part at its best rotation in that kit. In an
  // optional tray, there are also enough columns for every kit to take nothing.
  blank_count = if kind.is_required { 0 } else { group.kits.size }
  var picks = List<Pick?>(), costs = List<u32>()
  for kit in group.kits {
    rest = estimator.total(kit, skipped_tray: tray)
    rest_direction = direction(rest)
    lighter = if can_save_shims { kit.without_shims(batch.trays) } else { none }
    lighter_rest = lighter.map(each => estimator.total(each, skipped_tray: tray))
    has_shim = not kind.is_required or lighter is not none
    for column, part in parts {
      pick = Pick { part, rotation: opposing_rotation(directions[column], rest_direction, step) }
      effect = estimator.effect_of(tray, pick)
      var cost = goal.cost(estimator.strain(add(rest, effect)), has_shim)
      if lighter_rest is some(others) {
        cost = min(cost, goal.cost(estimator.strain(add(others, effect)), has_shim: false))
      }

      picks.push(pick)
      costs.push(cost)
    }

    picks.grow_by(blank_count, none)
    costs.grow_by(blank_count, goal.cost(estimator.strain(rest), has_shim: false))
  }

  columns = parts.size + blank_count
  for row, assigned in graph.min_cost_assignment(group.kits.size, columns, costs) {
    column = assigned else panic("there's a column for every kit")
    edit kit = group.kits[row]
    kit.picks[tray] = picks[row * columns + column]
    if can_save_shims
        and kit.without_shims(batch.trays) is some(lighter)
        and estimator.passes(lighter) {
      kit = lighter
    }
  }
}

const failure_cost = 1000.0
const cost_units = 1e6

// Failing costs far more than anything else. The rest draws every kit toward no error at all, and
// is a logarithm so that a hopeless kit doesn't take the parts that would save a near miss.
fn Goal.cost(self, strain: Strain, has_shim: Bool) -> u32 {
  error = (1.0 + strain.focus + strain.lopsidedness).ln()
  var total = if strain.passes() { error * @margin_weight } else { error + failure_cost }
  if has_shim { total += @shim_cost }
  u32((total * cost_units).to_int() else panic("measurements are bounded, so a strain is finite"))
}
