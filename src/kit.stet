// A kit is the parts for one lens.
import ./batch { Tray }

pub type Degrees = Int where 0 <= it < 360, "must be from 0 to 359"
pub type KitNumber = Int where it > 0, "must be a positive whole number"

// A part, by its position in its tray, and how far clockwise to rotate it.
pub data Pick { part: Size, rotation: Degrees = 0 }

// `picks` has one item for each tray, which is none if the kit takes nothing from it.
pub data Kit { picks: List<Pick?> }

// Whether the kit has an item for each tray, and every part that it names exists.
pub fn Kit.is_drawn_from(self, trays: [Tray]) -> Bool {
  @picks.size == trays.size and every at, picked in @picks {
    if picked is some(pick) { pick.part < trays[at].parts.size } else { true }
  }
}

// The kit with all of its shims taken out, or none if it has none.
pub fn Kit.without_shims(self, trays: [Tray]) -> Kit? {
  picks = List.filled_by(trays.size, at => if trays[at].slot.kind.is_required {
    @picks[at]
  } else {
    none
  })

  if picks == @picks { none } else { Kit { picks } }
}

// The positions of a tray's parts that none of the kits has, in order.
pub fn unused_parts(kits: [Kit], tray: Size, part_count: Size) -> List<Size> {
  claim every part in result { part < part_count and not is_taken(kits, tray, part) }
  claim every later in 0..result.size {
    every earlier in 0..later { result[earlier] < result[later] }
  }

  var is_used = List.filled(part_count, false)
  for at, kit in kits {
    invariant every part in 0..part_count { is_used[part] == is_taken(kits[..at], tray, part) }

    if kit.picks[tray] is some(pick) { is_used[pick.part] = true }
  }

  List.filled_by(part_count, part => Size(part)).filter(part => not is_used[part])
}

pub spec fn is_taken(kits: [Kit], tray: Int, part: Int) -> Bool {
  any kit in kits {
    kit.picks.get(tray) is some(some(pick)) and pick.part == part
  }
}
