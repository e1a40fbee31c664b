// A plan is a set of kits that can really be built, with the old module's prediction for each.
// Kits come from C or from a search, and nothing is proved about either. So they're checked here,
// and the claims say that no Plan can skip that check.
import ./batch { Batch, Tray, has_unique_serials }
import ./design { RotationStep, Tolerances }
import ./kit { Kit, Pick }
import ./legacy { Legacy, Prediction }

pub type Plan {
  pub readonly batch: read Batch,
  pub readonly kits: List<Kit>,
  pub readonly predictions: List<Prediction>,
}
  claim every kit in @kits { has_required_parts(kit, @batch.trays) }
  claim every tray in 0..@batch.trays.size { uses_no_part_twice(@kits, tray) }
  claim if has_unique_serials(@batch.trays) { uses_no_serial_twice(@kits, @batch.trays) }
  claim every kit in @kits { has_allowed_rotations(kit, @batch) }
  claim @predictions.size == @kits.size

// A kit has one item in `picks` for each tray, so it can't hold two parts from the same one.
spec fn has_required_parts(kit: Kit, trays: [Tray]) -> Bool {
  kit.picks.size == trays.size and every at, tray in trays {
    match kit.picks[at] {
      some(pick) => pick.part < tray.parts.size
      none => tray.slot.kind is :shim
    }
  }
}

// Only an element is rotated, and only by whole steps. Any other part stays at 0°.
spec fn has_allowed_rotations(kit: Kit, batch: Batch) -> Bool {
  every at, tray in batch.trays {
    if kit.picks.get(at) is some(some(pick)) {
      pick.rotation == 0
        or (tray.slot.kind is :element and pick.rotation % batch.rotation_step == 0)
    }
  }
}

spec fn uses_no_part_twice(kits: [Kit], tray: Int) -> Bool {
  every later in 0..kits.size {
    every earlier in 0..later {
      not (kits[earlier].picks.get(tray) is some(some(a))
        and kits[later].picks.get(tray) is some(some(b))
        and a.part == b.part)
    }
  }
}

// No serial is asked for twice, by one kit or by two.
pub spec fn uses_no_serial_twice(kits: [Kit], trays: [Tray]) -> Bool {
  every j in 0..kits.size {
    every k in 0..kits.size {
      every a in 0..trays.size {
        every b in 0..trays.size {
          if serial_in(kits[j], trays, a) is some(serial)
              and serial_in(kits[k], trays, b) == serial {
            j == k and a == b
          }
        }
      }
    }
  }
}

pub spec fn serial_in(kit: Kit, trays: [Tray], at: Int) -> Text? {
  pick = try (try kit.picks.get(at))
  (try (try trays.get(at)).parts.get(pick.part)).serial
}

// Whether the old module was asked about these very kits, and gave these predictions. This is about
// calls, which a type's claim can't see, so each function that passes a Plan on claims it.
pub spec fn was_predicted(plan: Plan) -> Bool {
  any Legacy.predict(trays, kits) returned predictions {
    identical(trays, plan.batch.trays) and kits == plan.kits and predictions == plan.predictions
  }
}

// Panics if the kits can't be built, since only a bug in a matching could cause that.
pub fn Plan.judge(batch: Batch, kits: [Kit]) -> Plan {
  from batch
  claim if succeeds { identical(result.batch, batch) and result.kits == kits }
  claim if succeeds { was_predicted(result) }

  if not can_build(batch, kits) { panic("a matching proposed kits that can't be built") }
  Plan { batch, kits, predictions: Legacy.predict(batch.trays, kits) }
}

fn can_build(batch: Batch, kits: [Kit]) -> Bool {
  // It lets no breach through, and refuses nothing else.
  claim result
    == (every kit in kits {
      has_required_parts(kit, batch.trays) and has_allowed_rotations(kit, batch)
    } and every tray in 0..batch.trays.size { uses_no_part_twice(kits, tray) })

  kits.all(kit => is_complete(kit, batch))
    and every at in 0..batch.trays.size { has_no_repeats(kits, at) }
}

fn is_complete(kit: Kit, batch: Batch) -> Bool {
  kit.is_drawn_from(batch.trays) and every at, tray in batch.trays {
    match kit.picks[at] {
      some(pick) if tray.slot.kind.can_rotate => pick.rotation % batch.rotation_step == 0
      some(pick) => pick.rotation == 0
      none => not tray.slot.kind.is_required
    }
  }
}

fn has_no_repeats(kits: [Kit], tray: Size) -> Bool {
  claim result == uses_no_part_twice(kits, tray)

  var used = Set<Int>()
  for at, kit in kits {
    invariant every earlier in kits[..at] {
      if earlier.picks.get(tray) is some(some(taken)) { used.has(taken.part) }
    }

    invariant every part in used {
      any earlier in 0..at {
        kits[earlier].picks.get(tray) is some(some(taken)) and taken.part == part
      }
    }

    some(pick) = kit.picks[tray] else continue
    if used.has(pick.part) { return false }
    used.add(pick.part)
  }

  true
}

pub fn is_in_focus(prediction: Prediction, tolerances: Tolerances) -> Bool {
  -tolerances.focus <= prediction.focus <= tolerances.focus
}

pub fn is_centered(prediction: Prediction, tolerances: Tolerances) -> Bool {
  prediction.lopsidedness <= tolerances.lopsidedness
}

pub fn passes(prediction: Prediction, tolerances: Tolerances) -> Bool {
  claim result == meets_every_tolerance(prediction, tolerances)

  is_in_focus(prediction, tolerances) and is_centered(prediction, tolerances)
}

pub spec fn meets_every_tolerance(prediction: Prediction, tolerances: Tolerances) -> Bool {
  -tolerances.focus <= prediction.focus <= tolerances.focus
    and prediction.lopsidedness <= tolerances.lopsidedness
}

pub fn Plan.kit_passes(self, at: Size) -> Bool { passes(@predictions[at], @batch.tolerances) }

pub fn Plan.passing_count(self) -> Size {
  claim result == @predictions.count(each => meets_every_tolerance(each, @batch.tolerances))

  @predictions.count(prediction => passes(prediction, @batch.tolerances))
}
