// Dealing out a tray takes time that grows with the cube of the number of kits. So a large batch is
// split into groups that share no parts, and is split a different way in each round.
import random
import ./batch { Batch }
import ./kit { Kit, unused_parts }

pub data Group {
  kits: List<Kit>,
  parts: List<List<Size>>,  // by tray: the kits' own parts, and a share of the unused ones
}

pub fn split(
  take kits: List<Kit>,
  batch: Batch,
  max_kits: Int,
  edit rng: random.Rng,
) -> List<Group> {
  require max_kits >= 1

  if kits.is_empty() { return [] }
  empty = Group { kits: [], parts: List.filled(batch.trays.size, []) }
  var groups = List.filled(kits.size.ceil_div(max_kits), empty)
  for at in batch.tray_order() {
    var spares = unused_parts(kits, at, batch.trays[at].parts.size)
    rng.shuffle(edit spares)
    for dealt, part in spares { groups[dealt % groups.size].parts[at].push(part) }
  }

  rng.shuffle(edit kits)
  for dealt, kit in take kits {
    edit group = groups[dealt % groups.size]
    for at, picked in kit.picks {
      if picked is some(pick) { group.parts[at].push(pick.part) }
    }

    group.kits.push(kit)
  }

  groups
}
