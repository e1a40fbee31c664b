// A batch is a design together with the measured parts in each of its trays.
import ./design { Number, RotationStep, Slot, Tolerances }

pub type Name = Text where not it.is_blank(), "can't be blank"
pub type Wedge = F64 where 0.0 <= it <= 1e6, "must be from 0 to 1000000"
pub type Direction = F64 where -360.0 <= it <= 360.0, "must be from -360 to 360"

// Each measurement is a deviation from the drawing. `wedge_angle` is the direction of the wedge, in
// degrees clockwise from the mark on the part's rim.
pub data Part {
  serial: Name,
  power: Number = 0.0,
  thickness: Number = 0.0,
  index: Number = 0.0,
  wedge: Wedge = 0.0,
  wedge_angle: Direction = 0.0,
}

pub data Tray { slot: Slot, parts: List<Part> }
pub data Batch { tolerances: Tolerances, rotation_step: RotationStep, trays: List<Tray> }

// The step that a tray's parts are rotated by. A full turn leaves only the rotation 0.
pub fn Batch.step_for(self, tray: Size) -> RotationStep {
  if @trays[tray].slot.kind.can_rotate { @rotation_step } else { 360 }
}

// The trays' positions, in the order that a search must take them so that it doesn't matter where
// the design lists its shims. Required trays keep their order, and trays of shims go by name.
pub fn Batch.tray_order(self, shims_first: Bool = false) -> List<Size> {
  positions = List.filled_by(@trays.size, at => Size(at))
  required = positions.filter(at => @trays[at].slot.kind.is_required)
  shims = positions
    .filter(at => not @trays[at].slot.kind.is_required)
    .sorted_by(at => @trays[at].slot.name[..])

  if shims_first { shims + required } else { required + shims }
}

pub fn Batch.has_shims(self) -> Bool {
  claim result == any tray in @trays { tray.slot.kind is :shim and tray.parts.size > 0 }

  @trays.any(tray => not tray.slot.kind.is_required and not tray.parts.is_empty())
}

// The batch that the same files would give with every shim's row deleted.
pub fn Batch.without_shims(self) -> Batch {
  claim result.tolerances == @tolerances and result.rotation_step == @rotation_step
  claim result.trays.size == @trays.size and every at, tray in @trays {
    identical(
      result.trays[at],
      if tray.slot.kind is :shim { Tray { ..tray, parts: [] } } else { tray },
    )
  }

  trays =
    @trays.map(tray => if tray.slot.kind.is_required { tray } else { Tray { ..tray, parts: [] } })
  Batch { tolerances: @tolerances, rotation_step: @rotation_step, trays }
}

// No two positions hold the same serial, in one tray or in two.
pub spec fn has_unique_serials(trays: [Tray]) -> Bool {
  every a in 0..trays.size {
    every b in 0..trays.size {
      every i in 0..trays[a].parts.size {
        every j in 0..trays[b].parts.size {
          trays[a].parts[i].serial != trays[b].parts[j].serial or (a == b and i == j)
        }
      }
    }
  }
}
