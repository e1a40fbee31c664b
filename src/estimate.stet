// A quick estimate of a kit's errors, for the search, which tries millions of kits. It adds up the
// effects that the old module gives for single parts. It never decides whether a lens passes.
import ./batch { Batch }
import ./design { RotationStep, Tolerance }
import ./kit { Degrees, Kit, Pick }
import ./legacy { Effect, Legacy }

pub type Estimator {
  effects: List<List<Effect>>,  // by tray, and then by part
  order: List<Size>,            // the order of adding, which can change a sum's last bits
  pub readonly focus_limit: F64,
  pub readonly lopsidedness_limit: F64,
}

pub fn Estimator.new(batch: Batch) -> Estimator {
  Estimator {
    effects: batch.trays.map(tray => Legacy.effects(tray)),
    order: batch.tray_order(),
    focus_limit: unrounded_limit(batch.tolerances.focus),
    lopsidedness_limit: unrounded_limit(batch.tolerances.lopsidedness),
  }
}

// Predictions are rounded, so an error of up to half a nanometer more still passes. That also makes
// the limit safe to divide by when the tolerance is zero.
fn unrounded_limit(tolerance: Tolerance) -> F64 { (F64(tolerance.units) + 0.499) / 1000.0 }

pub fn add(a: Effect, b: Effect) -> Effect {
  Effect { focus: a.focus + b.focus, x: a.x + b.x, y: a.y + b.y }
}

// The cosine and sine of each whole degree.
const unit_circle: List<(F64, F64)> = List.filled_by(360, degrees => {
  radians = F64(degrees).to_radians()
  (radians.cos(), radians.sin())
})

pub fn Estimator.effect_of(self, tray: Size, pick: Pick) -> Effect {
  Effect { focus, x, y } = @effects[tray][pick.part]
  (cos, sin) = unit_circle[pick.rotation]
  Effect { focus, x: x * cos - y * sin, y: x * sin + y * cos }
}

// Which way an effect is lopsided, in degrees from -180 to 180, or none if it isn't.
pub fn direction(effect: Effect) -> F64? {
  if effect.x == 0.0 and effect.y == 0.0 { none } else { effect.y.atan2(effect.x).to_degrees() }
}

// The rotation that turns a part's lopsidedness most nearly against that of the rest of its kit.
// Both are given by their directions.
pub fn opposing_rotation(part: F64?, rest: F64?, step: RotationStep) -> Degrees {
  (some(from), some(against)) = (part, rest) else return 0
  steps =
    ((against + 180.0 - from) / F64(step)).round().to_int() else panic("a direction is finite")
  (steps * step).floor_mod(360)
}

// The sum of a kit's effects, apart from that of its part from `skipped_tray`.
pub fn Estimator.total(self, kit: Kit, skipped_tray: Size? = none) -> Effect {
  var total = Effect {}
  for tray in @order {
    if kit.picks[tray] is some(pick) and tray != skipped_tray {
      total = add(total, @effect_of(tray, pick))
    }
  }

  total
}

// Each error as a share of its tolerance, squared.
pub data Strain { focus: F64, lopsidedness: F64 }

pub fn Estimator.strain(self, total: Effect) -> Strain {
  Strain {
    focus: (total.focus / @focus_limit).powi(2),
    lopsidedness: (total.x.powi(2) + total.y.powi(2)) / @lopsidedness_limit.powi(2),
  }
}

pub fn Strain.passes(self) -> Bool { @focus <= 1.0 and @lopsidedness <= 1.0 }

pub fn Estimator.passes(self, kit: Kit) -> Bool { @strain(@total(kit)).passes() }
