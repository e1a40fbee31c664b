// The most lenses that any kits without shims could pass, found without searching for them.
import ./batch { Batch }
import ./estimate { Estimator }
import ./kit { Pick }

// Each part's error is given this share of leeway, which is far more than a sum's rounding needs.
const leeway = 1e-6

// If n kits pass, their focus errors add up to within n tolerances. So the n lowest parts of every
// required tray can't add up to more than that, nor the n highest to less.
pub fn without_shims(batch: Batch, estimator: Estimator, kit_count: Size) -> Size {
  var sorted_trays = List<List<F64>>()
  for at, tray in batch.trays {
    if not tray.slot.kind.is_required { continue }
    errors = List.filled_by(tray.parts.size, part => estimator.effect_of(at, Pick { part }).focus)
    sorted_trays.push(errors.sorted_by(error => error))
  }

  // The estimator's limit stops just short of the rounding edge, and this one has to be past it.
  limit = estimator.focus_limit + 0.001
  var lowest = 0.0, highest = 0.0, most: Size = 0
  for count in 1..=kit_count {
    for errors in sorted_trays {
      (low, high) = (errors[count - 1], errors[errors.size - count])
      lowest += low - low.abs() * leeway
      highest += high + high.abs() * leeway
    }

    if lowest <= F64(count) * limit and highest >= -F64(count) * limit { most = count }
  }

  most
}
