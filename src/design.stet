// A lens design: the trays that a kit is drawn from, how much each measurement matters, and the
// tolerances that a finished lens has to meet.
import json { Json }
import ./label { appearance }

pub type Microns = Decimal(3)
pub type Tolerance = Microns where it >= 0, "can't be negative"

// The range is far beyond any real lens. It keeps infinities and NaN out of the prediction.
pub type Number = F64 where -1e6 <= it <= 1e6, "must be from -1000000 to 1000000"

// Cells are trimmed, so a space at either end of a name wouldn't be read back from a file.
pub type TrayName = Text
  where appearance(it) != "", "can't be blank", it == it.trim(), "can't begin or end with a space"

pub type RotationStep = Int where 1 <= it <= 360 and 360 % it == 0, "must divide 360"

pub table Kind | is_required: Bool | can_rotate: Bool {
  element      | true              | true
  spacer       | true              | false
  shim         | false             | false
}

// The microns of error that one unit of each measurement causes. Wedge makes a lens lopsided, and
// the others move its focus.
pub data Sensitivity {
  power: Number = 0.0,
  thickness: Number = 0.0,
  index: Number = 0.0,
  wedge: Number = 0.0,
}

pub type Measurement = power | thickness | index | wedge

// One place in the barrel, which is filled from the tray of the same name. The old module
// sorts that tray on `sort_by`.
pub data Slot {
  name: TrayName,
  kind: Kind,
  sensitivity: Sensitivity,
  sort_by: Measurement = :thickness,
}

// Whether the prediction or the sorting depends on this measurement of the tray's parts.
pub fn Slot.needs(self, measurement: Measurement) -> Bool {
  sensitivity = match measurement {
    :power => @sensitivity.power
    :thickness => @sensitivity.thickness
    :index => @sensitivity.index
    :wedge => @sensitivity.wedge
  }

  sensitivity != 0.0 or @sort_by == measurement
}

pub data Tolerances { focus: Tolerance, lopsidedness: Tolerance }

pub data Design { tolerances: Tolerances, rotation_step: RotationStep, slots: List<Slot> }
  where slots.any(slot => slot.kind is :element), "needs a tray of elements",
    Set.of(slots.map(slot => appearance(slot.name))).size == slots.size,
    "has two trays with the same name"

Design is Json { slots as "trays" }

// This is strict, because a misspelled sensitivity would otherwise count as zero.
pub fn parse(text: Str) -> Design { json.decode_strict<Design>(text) }
