// The kits of a run under their numbers. The cards and the kits file are both written from this.
import ./carry { Carryover }
import ./kit { KitNumber }
import ./plan { Plan }

pub type Origin = new | kept | built

// The kit is at position `at` in the plan.
pub data Entry { number: KitNumber, origin: Origin, plan: read Plan, at: Size }

pub fn Entry.is_passing(self) -> Bool { @plan.kit_passes(@at) }

pub data OutOfNumbers {}

// `carried` is none unless the run is resumed.
pub fn of(carried: Carryover?, matched: Plan) -> List<Entry> {
  spec carried_count = carried?.kits.size else 0
  spec highest = carried?.highest_number else 0
  claim if succeeds { result.size == carried_count + matched.kits.size }

  // Each carried kit is here under its own number.
  claim if succeeds and carried is some(earlier) {
    every at, kit in earlier.kits {
      result[at].number == kit.number
        and identical(result[at].plan, earlier.plan)
        and result[at].at == at
        and result[at].origin == if kit.is_built { Origin.built } else { Origin.kept }
    }
  }

  // The rest are the new matching's, and count up from above every number that was saved.
  claim if succeeds {
    every place in 0..matched.kits.size {
      result[carried_count + place].number == highest + place + 1
        and result[carried_count + place].origin is :new
        and identical(result[carried_count + place].plan, matched)
    }
  }

  earlier = carried else return of_new(matched)
  of_carried(earlier) + of_new(matched, earlier.highest_number)
}

fn of_carried(carried: Carryover) -> List<Entry> {
  List.filled_by(carried.kits.size, at => Entry {
    number: carried.kits[at].number,
    origin: if carried.kits[at].is_built { :built } else { :kept },
    plan: carried.plan,
    at,
  })
}

// The kits are numbered on from `highest`, and those that pass get the lower numbers.
pub fn of_new(plan: Plan, highest: Int = 0) -> List<Entry> {
  if highest.checked_add(plan.kits.size) is none { fail OutOfNumbers {} }
  order = List.filled_by(plan.kits.size, at => Size(at)).sorted_by(at => not plan.kit_passes(at))

  List.filled_by(order.size, place => Entry {
    number: highest + place + 1,
    origin: :new,
    plan,
    at: order[place],
  })
}
