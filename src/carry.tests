import ./fixtures { batch_of, tray_of }

// A kit passes with lens1, and fails with lens2.
fn today() -> Batch {
  batch_of([
    tray_of("lens", :element, [0.0, 9.0]),
    tray_of("ring", :spacer, [0.0, 0.0, 0.0]),
    tray_of("shim", :shim, [0.5]),
  ])
}

// Each word of `seats` is a serial, perhaps with @ and a rotation, or - for no part.
fn saved_kit(number: KitNumber, mark: Mark, seats: Str) -> SavedKit {
  parts = seats.words().map(seat => {
    (serial, rotation) = seat.cut('@')
    if serial == "-" {
      none
    } else {
      SavedPart { appearance: serial, rotation: rotation?.to_int() else 0 }
    }
  })

  SavedKit { number, mark, parts }
}

fn fate(mark: Mark, seats: Str) -> Text {
  batch = today()
  carried = over(batch, [saved_kit(7, mark, seats)]) catch e { return "{e}" }
  match (carried.kits.size, carried.withdrawn.size) {
    (1, 0) => if carried.kits[0].is_built { "built" } else { "kept" }
    (0, 1) => "withdrawn"
    else => "lost or doubled"
  }
}

test fate {
  :unmarked, "lens1 ring1 -"         => "kept"
  :unmarked, "lens1@270 ring1 shim1" => "kept"
  :unmarked, "lens2 ring1 -"         => "withdrawn"
  :unmarked, "lens1 - -"             => "withdrawn"
  :unmarked, "lens1 ring9 -"         => "withdrawn"
  :unmarked, "lens1 ring1 shim9"     => "withdrawn"
  :unmarked, "ring1 lens1 -"         => "withdrawn"
  :unmarked, "lens1@45 ring1 -"      => "withdrawn"
  :unmarked, "lens1 ring1@90 -"      => "withdrawn"
  :withdrawn, "lens1 ring1 -"        => "withdrawn"
  :withdrawn, "- - -"                => "withdrawn"
  :built, "lens1 ring1 -"            => "built"
  :built, "lens2 ring1 shim1"        => "built"
}

test "a built kit that isn't whole is refused" {
  expect fate(:built, "lens1 - -") == "kit 7 is built, but has no part from the tray ring"
  expect fate(:built, "lens1 ring1 ring2")
    == "kit 7 is built, but the parts file doesn't list ring2 in the tray shim"
  expect fate(:built, "lens1@45 ring1 -")
    == "kit 7 is built, but the design doesn't allow 45° in the tray lens"
}

test "a carried kit keeps its parts and rotations, and gets today's prediction" {
  batch = today()
  carried = over(batch, [saved_kit(3, :built, "lens2@90 ring3 shim1")])
  expect carried.plan.kits
    == [Kit { picks: [Pick { part: 1, rotation: 90 }, Pick { part: 2 }, Pick { part: 0 }] }]
  expect carried.plan.predictions[0].focus == 9.5
}

test "a part is found however the parts file spells its serial" {
  var batch = today()
  batch.trays[0].parts[0].serial = "lens\u{200b}1"
  expect over(batch, [saved_kit(1, :built, "lens1 ring1 -")]).kits.size == 1
}

test "a withdrawn kit's parts are free, in the order of the parts file" {
  batch = today()
  carried = over(batch, [
    saved_kit(1, :unmarked, "lens1 ring2 -"),
    saved_kit(2, :unmarked, "lens2 ring3 shim1"),
    saved_kit(5, :withdrawn, "- - -"),
  ])

  expect carried.free_parts().trays.map(tray => tray.parts.map(part => part.serial))
    == [["lens2"], ["ring1", "ring3"], ["shim1"]]
  expect carried.withdrawn
    == [WithdrawnKit { number: 2, had_parts: true }, WithdrawnKit { number: 5, had_parts: false }]
}
