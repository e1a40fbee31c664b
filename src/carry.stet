// Which of an earlier run's kits go on as they are, and which parts that leaves to be matched.
import ./batch { Batch, Tray, has_unique_serials }
import ./kit { Degrees, Kit, KitNumber, Pick, unused_parts }
import ./label
import ./plan { Plan, serial_in, was_predicted }

// What the bench wrote against a kit.
pub type Mark = unmarked | built | withdrawn

// A part is known by its serial's appearance, since the two files may spell the serial differently.
pub data SavedPart { appearance: Text, rotation: Degrees = 0 }

// `parts` has one item for each of today's trays.
pub data SavedKit { number: KitNumber, mark: Mark, parts: List<SavedPart?> }

// Why a kit isn't whole.
pub type Flaw = no_part | unlisted(Text) | bad_rotation(Degrees)
pub data NotWhole { number: KitNumber, tray: Text, flaw: Flaw }

pub NotWhole is Shown {
  fn text(self) -> LogLine {
    match @flaw {
      :no_part => "kit {@number} is built, but has no part from the tray {@tray}"
      :unlisted(serial) =>
        "kit {@number} is built, but the parts file doesn't list {serial} in the tray {@tray}"
      :bad_rotation(degrees) =>
        "kit {@number} is built, but the design doesn't allow {degrees}° in the tray {@tray}"
    }
  }
}

pub data CarriedKit { number: KitNumber, is_built: Bool, kit: Kit }
pub data WithdrawnKit { number: KitNumber, had_parts: Bool }

// The lists are in the saved kits' order, and `plan` has today's prediction for each of `kits`.
pub type Carryover {
  pub readonly kits: List<CarriedKit>,
  pub readonly plan: Plan,
  pub readonly withdrawn: List<WithdrawnKit>,
  pub readonly highest_number: Int,  // This is 0 if no kit was saved.
}
  claim @plan.kits.size == @kits.size and every at, each in @kits { @plan.kits[at] == each.kit }

// The kit has the saved kit's number, and just its parts, from the same trays and at the same
// rotations.
spec fn is_unchanged(carried: CarriedKit, saved: SavedKit, trays: [Tray]) -> Bool {
  carried.number == saved.number
    and carried.is_built == (saved.mark is :built)
    and has_saved_parts(carried.kit, saved, trays)
}

spec fn has_saved_parts(kit: Kit, saved: SavedKit, trays: [Tray]) -> Bool {
  kit.picks.size == trays.size and every at, tray in trays {
    saved.parts.get(at) is some(listed) and is_saved_part(kit.picks[at], listed, tray)
  }
}

spec fn is_saved_part(picked: Pick?, listed: SavedPart?, tray: Tray) -> Bool {
  match (picked, listed) {
    (some(pick), some(saved)) =>
      has_appearance(tray, pick.part, saved.appearance) and pick.rotation == saved.rotation
    (none, none) => true
    else => false
  }
}

spec fn has_appearance(tray: Tray, at: Int, appearance: Text) -> Bool {
  0 <= at < tray.parts.size and label.appearance(tray.parts[at].serial) == appearance
}

spec fn keeps_every_built_kit(kits: [CarriedKit], saved: [SavedKit], trays: [Tray]) -> Bool {
  every earlier in saved {
    if earlier.mark is :built {
      any kit in kits { is_unchanged(kit, earlier, trays) }
    }
  }
}

spec fn has_only_saved_kits(kits: [CarriedKit], saved: [SavedKit], trays: [Tray]) -> Bool {
  every kit in kits {
    any earlier in saved {
      earlier.mark is not :withdrawn and is_unchanged(kit, earlier, trays)
    }
  }
}

pub fn over(batch: Batch, saved: [SavedKit]) -> Carryover {
  from batch
  claim if succeeds { keeps_every_built_kit(result.kits, saved, batch.trays) }
  claim if succeeds { has_only_saved_kits(result.kits, saved, batch.trays) }

  // The verdicts come from today's measurements and tolerances.
  claim if succeeds {
    identical(result.plan.batch, batch) and was_predicted(result.plan)
  }

  // No number is forgotten, or can be given to a new kit.
  claim if succeeds {
    every earlier in saved {
      earlier.number <= result.highest_number
        and (result.kits.any(kit => kit.number == earlier.number)
          != result.withdrawn.any(kit => kit.number == earlier.number))
    }
  }

  whole = whole_kits(batch, saved)
  today = Plan.judge(batch, whole.map(each => each.kit))
  var kits = List<CarriedKit>()
  for at, each in whole {
    invariant every earlier in whole[..at] {
      if earlier.is_built { kits.has(earlier) }
    }

    if each.is_built or today.kit_passes(at) { kits.push(each) }
  }

  numbers = Set.of(kits.map(each => each.number))
  withdrawn = saved.filter(each => not numbers.has(each.number)).map(each => WithdrawnKit {
    number: each.number,
    had_parts: each.parts.any(part => part is not none),
  })

  highest_number = saved.map(each => Int(each.number)).max() else 0
  Carryover { plan: Plan.judge(batch, kits.map(each => each.kit)), kits, withdrawn, highest_number }
}

// The batch that today's files would give with every carried part's row deleted.
pub fn Carryover.free_parts(self) -> Batch {
  claim if has_unique_serials(@plan.batch.trays) {
    has_unique_serials(result.trays) and has_no_part_of(result, @plan)
  }

  // The new kits are judged by the same design and the same measurements.
  spec today = @plan.batch
  claim result.tolerances == today.tolerances and result.rotation_step == today.rotation_step
  claim result.trays.size == today.trays.size and every at, tray in result.trays {
    identical(tray.slot, today.trays[at].slot) and every part in tray.parts {
      any listed in today.trays[at].parts { identical(listed, part) }
    }
  }

  batch = @plan.batch
  trays = List.filled_by(batch.trays.size, at => {
    tray = batch.trays[at]
    Tray {
      slot: tray.slot,
      parts: unused_parts(@plan.kits, at, tray.parts.size).map(part => tray.parts[part]),
    }
  })

  Batch { tolerances: batch.tolerances, rotation_step: batch.rotation_step, trays }
}

// No serial in the batch is in any of the plan's kits.
pub spec fn has_no_part_of(batch: Batch, plan: Plan) -> Bool {
  every tray in batch.trays {
    every part in tray.parts {
      every kit in plan.kits {
        every at in 0..plan.batch.trays.size { serial_in(kit, plan.batch.trays, at) != part.serial }
      }
    }
  }
}

// The kits that are whole, and that the bench hasn't withdrawn. A built kit has to be whole.
fn whole_kits(batch: Batch, saved: [SavedKit]) -> List<CarriedKit> {
  claim if succeeds { keeps_every_built_kit(result, saved, batch.trays) }
  claim if succeeds { has_only_saved_kits(result, saved, batch.trays) }

  positions = batch.trays.map(tray => positions_by_appearance(tray))
  var kits = List<CarriedKit>()
  for at, each in saved {
    // No built kit has been passed over so far.
    invariant keeps_every_built_kit(kits, saved[..at], batch.trays)

    if each.mark is :withdrawn { continue }
    kit = find_parts(each, batch, positions) catch e {
      if each.mark is :built { fail e }
      continue
    }

    kits.push(CarriedKit { number: each.number, is_built: each.mark is :built, kit })
  }

  kits
}

fn positions_by_appearance(tray: Tray) -> Map<Text, Size> {
  claim every appearance, at in result { has_appearance(tray, at, appearance) }

  var positions = Map<Text, Size>()
  for at, part in tray.parts { positions[label.appearance(part.serial)] = at }
  positions
}

fn find_parts(saved: SavedKit, batch: Batch, positions: [Map<Text, Size>]) -> Kit {
  proved require positions.size == batch.trays.size and every at, tray in batch.trays {
    every appearance, part in positions[at] { has_appearance(tray, part, appearance) }
  }

  claim if succeeds { has_saved_parts(result, saved, batch.trays) }

  var picks = List<Pick?>()
  for at, tray in batch.trays {
    pick = find_part(saved.parts[at], batch, at, positions[at]) catch flaw {
      fail NotWhole { number: saved.number, tray: tray.slot.name, flaw }
    }

    picks.push(pick)
  }

  Kit { picks }
}

fn find_part(listed: SavedPart?, batch: Batch, tray: Size, positions: Map<Text, Size>) -> Pick? {
  some(saved) = listed else {
    if batch.trays[tray].slot.kind.is_required { fail Flaw.no_part }
    return none
  }

  part = positions.get(saved.appearance) else fail Flaw.unlisted(saved.appearance)
  if saved.rotation % batch.step_for(tray) != 0 { fail Flaw.bad_rotation(saved.rotation) }
  Pick { part, rotation: saved.rotation }
}
