import ./fixtures { batch_of, kit_of, tray_of }

test "each kit and each part goes to exactly one group" (kit_count: u8, spare_count: u8, seed: u8) {
  part_count = Int(kit_count) + spare_count
  batch = batch_of([
    tray_of("lens", :element, List.filled(part_count, 0.0)),
    tray_of("shim", :shim, List.filled(part_count, 0.0)),
  ])

  kits =
    List.filled_by(kit_count, at => kit_of([at + spare_count, if at % 2 == 0 { at } else { none }]))
  var rng = random.new(seed)
  groups = split(kits, batch, 10, edit rng)
  expect groups.flat_map(group => group.kits).sorted_by(kit => kit.picks[0]?.part else -1) == kits
  for group in groups {
    expect 1 <= group.kits.size <= 10
    for kit in group.kits {
      for tray, picked in kit.picks {
        if picked is some(pick) { expect group.parts[tray].has(pick.part) }
      }
    }
  }

  if kits.is_empty() { return }
  every_part = List.filled_by(part_count, part => Size(part))
  for tray in 0..2 {
    expect groups.flat_map(group => group.parts[tray]).sorted() == every_part
  }
}
