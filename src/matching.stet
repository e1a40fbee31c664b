// The old matching and the new one. The search only proposes kits: the old module's prediction
// decides whether they're kept.
import ./batch { Batch }
import ./estimate { Estimator }
import ./legacy { Legacy }
import ./plan { Plan }
import ./search

pub type Comparison { pub readonly sorted: Plan, pub readonly rematched: Plan }
  // The new matching never yields fewer passing lenses.
  claim @rematched.passing_count() >= @sorted.passing_count()

const sweeps = 8

pub fn compare(batch: Batch) -> Comparison {
  claim if succeeds {
    identical(result.sorted.batch, batch) and identical(result.rematched.batch, batch)
  }

  claim if succeeds { Legacy.pair_sorted(batch.trays) returned result.sorted.kits }

  sorted = Plan.judge(batch, Legacy.pair_sorted(batch.trays))
  var kits = copy sorted.kits
  estimator = Estimator.new(batch)
  for _ in 0..sweeps { search.sweep(edit kits, batch, estimator) }

  proposed = Plan.judge(batch, kits)
  is_no_worse = proposed.passing_count() >= sorted.passing_count()
  Comparison { rematched: if is_no_worse { proposed } else { sorted }, sorted }
}
