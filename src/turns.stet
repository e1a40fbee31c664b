// Takes the turns out of kits that pass without them. The old module judges each kit unturned.
import ./batch { Batch }
import ./kit { Kit, Pick }
import ./legacy { Legacy, Overflow }
import ./plan { Plan, meets_every_tolerance, passes, was_predicted }

// Each kit has the same place, parts and verdict. It's unchanged, or it passes and has no turns.
pub spec fn differs_only_in_turns(later: Plan, earlier: Plan) -> Bool {
  identical(later.batch, earlier.batch)
    and later.kits.size == earlier.kits.size
    and every at, kit in earlier.kits {
      is_passing(later, at) == is_passing(earlier, at)
        and (later.kits[at] == kit
          or (is_passing(earlier, at) and is_unturned(later.kits[at], kit)))
    }
}

spec fn is_passing(plan: Plan, at: Int) -> Bool {
  plan.predictions.get(at) is some(errors) and meets_every_tolerance(errors, plan.batch.tolerances)
}

// The kit has just the original's parts, all at 0°.
spec fn is_unturned(kit: Kit, original: Kit) -> Bool {
  kit.picks.size == original.picks.size and every at, picked in original.picks {
    match (kit.picks[at], picked) {
      (some(pick), some(turned)) => pick.part == turned.part and pick.rotation == 0
      (none, none) => true
      else => false
    }
  }
}

// Panics if a kit's verdict changes, since only a bug in the old module could cause that.
pub fn skip(take plan: Plan) -> Plan {
  claim if succeeds { differs_only_in_turns(result, old plan) }

  // No passing lens is lost.
  claim if succeeds { result.passing_count() == (old plan).passing_count() }

  // The errors and verdicts are those of the rotations that the kits now have.
  claim if succeeds { was_predicted(result) }

  unturned = plan.kits.map(kit => without_turns(kit))
  passes_unturned = verdicts(plan.batch, unturned)
  kits = List.filled_by(plan.kits.size, at => {
    if plan.kit_passes(at) and passes_unturned[at] { unturned[at] } else { plan.kits[at] }
  })

  skipped = Plan.judge(plan.batch, kits)
  if any at in 0..kits.size { skipped.kit_passes(at) != plan.kit_passes(at) } {
    panic("skipping turns changed a kit's verdict")
  }

  skipped
}

fn without_turns(kit: Kit) -> Kit {
  Kit { picks: kit.picks.map(picked => picked.map(pick => Pick { ..pick, rotation: 0 })) }
}

// Whether each kit passes. One whose errors are too large to predict fails, and as it spoils the
// prediction for all of them, they're then tried one at a time.
fn verdicts(batch: Batch, kits: [Kit]) -> List<Bool> {
  predictions = Legacy.predict(batch.trays, kits) catch Overflow(_) {
    return kits.map(kit => passes_alone(batch, kit))
  }

  predictions.map(prediction => passes(prediction, batch.tolerances))
}

fn passes_alone(batch: Batch, kit: Kit) -> Bool {
  predictions = Legacy.predict(batch.trays, [kit]) catch Overflow(_) { return false }
  passes(predictions[0], batch.tolerances)
}
