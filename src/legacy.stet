// The old C module, which is in legacy/. The glue in legacy.c answers this port.
import ./batch { Tray }
import ./design { Microns }
import ./kit { Kit }

pub type Distance = Microns where it >= 0

// The errors of an assembled lens, to the nearest nanometer.
pub data Prediction { focus: Microns, lopsidedness: Distance }

// What one part adds to a lens's errors, in microns. Lopsidedness is the length of (x, y).
pub data Effect { focus: F64 = 0.0, x: F64 = 0.0, y: F64 = 0.0 }

// An error is too large to be held in Microns.
pub data Overflow {}

pub port Legacy {
  // Returns one prediction for each kit. The C code indexes by the picks without testing them.
  predict(trays: [Tray], kits: [Kit]) readonly -> List<Prediction> fails Overflow
    require kits.all(kit => kit.is_drawn_from(trays))
    guarded claim if succeeds { result.size == kits.size }

  // Returns the prediction for each of the tray's parts by itself, unrotated and unrounded.
  effects(tray: Tray) readonly -> List<Effect>
    guarded claim result.size == tray.parts.size

  // The old matching. It sorts each required tray, and doesn't rotate a part or add a shim.
  pair_sorted(trays: [Tray]) readonly -> List<Kit>
}
