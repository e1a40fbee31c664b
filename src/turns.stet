// Takes the turns out of kits that pass without them. The old module judges each kit unturned.
import ./batch { Batch }
import ./kit { Kit, Pick }
import ./legacy { Legacy, Overflow }
import ./plan { Plan, passes }

// Panics if a kit's verdict changes, since only a bug in the old module could cause that.
pub fn skip(take plan: Plan) -> Plan {
  unturned = plan.kits.map(kit => without_turns(kit))
  passes_unturned = verdicts(plan.batch, unturned)
  kits = List.filled_by(plan.kits.size, at => {
    if plan.kit_passes(at) and passes_unturned[at] { unturned[at] } else { plan.kits[at] }
  })

  skipped = Plan.judge(plan.batch, kits)
  if any at in 0..kits.size { skipped.kit_passes(at) != plan.kit_passes(at) } {
    panic("skipping turns changed a kit's verdict")
  }

  skipped
}

fn without_turns(kit: Kit) -> Kit {
  Kit { picks: kit.picks.map(entry => entry.map(pick => Pick { ..pick, rotation: 0 })) }
}

// Whether each kit passes. One whose errors are too large to predict fails, and as it spoils the
// prediction for all of them, they're then tried one at a time.
fn verdicts(batch: Batch, kits: [Kit]) -> List<Bool> {
  predictions = Legacy.predict(batch.trays, kits) catch Overflow(_) {
    return kits.map(kit => passes_alone(batch, kit))
  }

  predictions.map(prediction => passes(prediction, batch.tolerances))
}

fn passes_alone(batch: Batch, kit: Kit) -> Bool {
  predictions = Legacy.predict(batch.trays, [kit]) catch Overflow(_) { return false }
  passes(predictions[0], batch.tolerances)
}
