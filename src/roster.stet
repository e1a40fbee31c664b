// The kits of a run under their numbers. The cards and the kits file are both written from this.
import ./kit { KitNumber }
import ./plan { Plan, passes }

// The kit is at position `at` in the plan.
pub data Entry { number: KitNumber, plan: read Plan, at: Size }

pub fn Entry.is_passing(self) -> Bool { passes(@plan.predictions[@at], @plan.batch.tolerances) }

// The kits that pass get the lower numbers.
pub fn of_new(plan: Plan) -> List<Entry> {
  order = List
    .filled_by(plan.kits.size, at => Size(at))
    .sorted_by(at => not passes(plan.predictions[at], plan.batch.tolerances))

  List.filled_by(order.size, place => Entry { number: place + 1, plan, at: order[place] })
}
