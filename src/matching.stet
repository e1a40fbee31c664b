// The old matching and the new one. The search only proposes kits: the old module's prediction
// decides whether they're kept.
import random
import ./batch { Batch }
import ./ceiling
import ./estimate { Estimator }
import ./finish
import ./legacy { Legacy }
import ./plan { Plan, was_predicted }
import ./search

pub type Comparison { pub readonly sorted: Plan, pub readonly rematched: Plan }
  // The new matching never yields fewer passing lenses.
  claim @rematched.passing_count() >= @sorted.passing_count()

  // The two counts are out of the same number of kits.
  claim @rematched.kits.size == @sorted.kits.size

// On trial batches, four times as many rounds saved only one or two more lenses in a hundred.
const max_rounds = 40

// A batch with shims may be searched three times, and these keep that under twice the time of one.
const trial_rounds = 10
const follow_up_rounds = 20

pub fn compare(batch: Batch) -> Comparison {
  claim if succeeds {
    identical(result.sorted.batch, batch) and identical(result.rematched.batch, batch)
  }

  claim if succeeds { Legacy.pair_sorted(batch.trays) returned result.sorted.kits }

  // Both counts come from the old module's predictions for their own kits.
  claim if succeeds {
    was_predicted(result.sorted) and was_predicted(result.rematched)
  }

  sorted = Plan.judge(batch, Legacy.pair_sorted(batch.trays))
  Comparison { rematched: rematch(batch, sorted), sorted }
}

// A shim that's fitted early can lead the search astray, so it first does all it can without them.
fn rematch(batch: Batch, take sorted: Plan) -> Plan {
  if not batch.has_shims() { return improve(batch, sorted, max_rounds) }

  // That's slowest just where shims are needed most. So it's skipped if a short trial with shims
  // already passes more lenses than any kits without them could.
  estimator = Estimator.new(batch)
  most_without_shims = ceiling.without_shims(batch, estimator, sorted.kits.size)
  if most_without_shims < sorted.kits.size {
    trial = improve(batch, sorted, trial_rounds)
    if trial.passing_count() > most_without_shims { return improve(batch, trial, max_rounds) }
  }

  plain = rematch_without_shims(batch, sorted)
  if plain.passing_count() == plain.kits.size { return plain }

  // Any shim that saves one of these kits goes in first, so that they can't be returned without it.
  offered = Plan.judge(batch, finish.use_leftovers(plain, estimator))
  shimmed = improve(batch, better(plain, offered), follow_up_rounds)
  if shimmed.passing_count() > plain.passing_count() { shimmed } else { plain }
}

// The kits that the same files would get with every shim's row deleted.
fn rematch_without_shims(batch: Batch, take sorted: Plan) -> Plan {
  bare = batch.without_shims()
  found = improve(bare, Plan.judge(bare, sorted.kits), max_rounds)
  better(sorted, Plan.judge(batch, found.kits))
}

fn improve(batch: Batch, take start: Plan, rounds: Int) -> Plan {
  claim if succeeds { result.passing_count() >= (old start).passing_count() }
  claim if succeeds { result.kits.size == (old start).kits.size }
  claim if succeeds and identical((old start).batch, batch) { identical(result.batch, batch) }
  claim if succeeds { identical(result, old start) or was_predicted(result) }

  estimator = Estimator.new(batch)
  var rng = random.new(1)  // The seed is fixed, so that a batch always gets the same cards.
  var kits = copy start.kits, best = start
  for round in 0..rounds {
    if best.passing_count() == kits.size { break }
    search.rescue(edit kits, round, batch, estimator, edit rng)
    best = better(best, Plan.judge(batch, kits))
  }

  kits = copy best.kits
  search.polish(edit kits, batch, estimator, edit rng)
  best = better(best, Plan.judge(batch, kits))
  best = better(best, Plan.judge(batch, finish.drop_needless_shims(best, estimator)))
  better(best, Plan.judge(batch, finish.use_leftovers(best, estimator)))
}

// A tie goes to the proposal, which has had more work on its margins.
fn better(take best: Plan, take proposed: Plan) -> Plan {
  require proposed.kits.size == best.kits.size

  if proposed.passing_count() >= best.passing_count() { proposed } else { best }
}
