// The last steps of a matching. The search works on one tray of one group of kits at a time, so it
// can leave a kit that anyone could improve by reading its card. These go over each kit by itself.
import ./batch { Tray }
import ./estimate { Estimator }
import ./kit { Kit }
import ./plan { Plan, passes }

// A failing kit loses all of its shims, and a passing kit any one or two that it passes without.
pub fn drop_needless_shims(plan: Plan, estimator: Estimator) -> List<Kit> {
  var kits = copy plan.kits
  for at, edit kit in kits {
    if passes(plan.predictions[at], plan.batch.tolerances) {
      while with_fewer_shims(kit, plan.batch.trays, estimator) is some(lighter) { kit = lighter }
    } else {
      for tray in shims_in(kit, plan.batch.trays) { kit.picks[tray] = none }
    }
  }

  kits
}

// Two shims may only cancel each other, and then neither can come out alone.
fn with_fewer_shims(kit: Kit, trays: [Tray], estimator: Estimator) -> Kit? {
  shims = shims_in(kit, trays)
  for at, first in shims {
    for second in shims[at..] {
      var lighter = copy kit
      lighter.picks[first] = none
      lighter.picks[second] = none
      if estimator.passes(lighter) { return lighter }
    }
  }

  none
}

// The optional trays that the kit has a part from.
fn shims_in(kit: Kit, trays: [Tray]) -> List<Int> {
  List
    .filled_by(trays.size, at => at)
    .filter(at => not trays[at].slot.kind.is_required and kit.picks[at] is not none)
}
