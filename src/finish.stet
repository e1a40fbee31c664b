// The last steps of a matching. The search works on one tray of one group of kits at a time, so it
// can leave a kit that anyone could improve by reading its card. These see the whole batch.
import ./design { RotationStep }
import ./estimate { Estimator, add, direction, opposing_rotation }
import ./kit { Kit, Pick, unused_parts }
import ./legacy { Effect }
import ./plan { Plan }

// A failing kit loses all of its shims, and a passing kit any one or two that it passes without.
pub fn drop_needless_shims(plan: Plan, estimator: Estimator) -> List<Kit> {
  shim_trays = plan.batch.tray_order().filter(at => not plan.batch.trays[at].slot.kind.is_required)
  var kits = copy plan.kits
  for at, edit kit in kits {
    if plan.kit_passes(at) {
      while with_fewer_shims(kit, shim_trays, estimator) is some(lighter) { kit = lighter }
    } else {
      for tray in shim_trays { kit.picks[tray] = none }
    }
  }

  kits
}

// Two shims may only cancel each other, and then neither can come out alone.
fn with_fewer_shims(kit: Kit, shim_trays: [Size], estimator: Estimator) -> Kit? {
  shims = shim_trays.filter(tray => kit.picks[tray] is not none)
  for at, first in shims {
    for second in shims[at..] {
      var lighter = copy kit
      lighter.picks[first] = none
      lighter.picks[second] = none
      if estimator.passes(lighter) { return lighter }
    }
  }

  none
}

// Offers each leftover part to every failing kit, until none would save one. Shims come last.
pub fn use_leftovers(plan: Plan, estimator: Estimator) -> List<Kit> {
  trays = plan.batch.trays
  var kits = copy plan.kits
  var failing = List.filled_by(kits.size, at => at).filter(at => not plan.kit_passes(at))

  for tray in plan.batch.tray_order() {
    var vacancies = failing
      .map(at => Vacancy.new(at, estimator.total(kits[at], skipped_tray: tray)))
      .sorted_by(vacancy => vacancy.rest.focus)

    var spares = unused_parts(kits, tray, trays[tray].parts.size)
    while spares.pop() is some(part) {
      (at, pick) =
        find_fit(vacancies, tray, part, plan.batch.step_for(tray), estimator) else continue
      saved = vacancies.remove(at).kit
      if replace(edit kits[saved].picks[tray], pick) is some(freed) { spares.push(freed.part) }
    }

    failing = vacancies.map(vacancy => vacancy.kit)
  }

  kits
}

// A failing kit, and the errors of the rest of it once its part from one tray is taken out.
type Vacancy { kit: Size, rest: Effect, lopsidedness: F64, direction: F64? }

fn Vacancy.new(kit: Size, rest: Effect) -> Vacancy {
  Vacancy { kit, rest, lopsidedness: rest.x.hypot(rest.y), direction: direction(rest) }
}

// The position of a vacancy where the part would pass, and how to rotate it there. The vacancies
// are in order of focus error, so that only those which the part brings into focus are tried.
fn find_fit(
  vacancies: [Vacancy],
  tray: Size,
  part: Size,
  step: RotationStep,
  estimator: Estimator,
) -> (Size, Pick)? {
  effect = estimator.effect_of(tray, Pick { part })
  (lopsidedness, facing) = (effect.x.hypot(effect.y), direction(effect))
  first = vacancies.partition_point(each => each.rest.focus + effect.focus < -estimator.focus_limit)
  end = vacancies.partition_point(each => each.rest.focus + effect.focus <= estimator.focus_limit)
  for at in first..end {
    vacancy = vacancies[at]

    // No rotation can cancel a wedge with one of quite another size.
    if (vacancy.lopsidedness - lopsidedness).abs() > estimator.lopsidedness_limit { continue }
    pick = Pick { part, rotation: opposing_rotation(facing, vacancy.direction, step) }
    if estimator.strain(add(vacancy.rest, estimator.effect_of(tray, pick))).passes() {
      return (at, pick)
    }
  }

  none
}
