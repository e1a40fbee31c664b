// The old matching and the new one. The search only proposes kits: the old module's prediction
// decides whether they're kept.
import random
import ./batch { Batch }
import ./ceiling
import ./estimate { Estimator }
import ./finish
import ./kit { Kit }
import ./legacy { Legacy }
import ./plan { Plan, was_predicted }
import ./search
import ./turns { differs_only_in_turns }

pub type Comparison { pub readonly sorted: Plan, pub readonly rematched: Plan }
  // The new matching never yields fewer passing lenses.
  claim @rematched.passing_count() >= @sorted.passing_count()

  // The two counts are out of the same number of kits.
  claim @rematched.kits.size == @sorted.kits.size

// On trial batches, four times as many rounds saved only one or two more lenses in a hundred.
const max_rounds = 40

// A batch with shims may be searched three times, and these keep that under twice the rounds of
// one.
const trial_rounds = 10
const follow_up_rounds = 20

pub fn compare(batch: Batch, skips_turns: Bool = false) -> Comparison {
  claim if succeeds {
    identical(result.sorted.batch, batch) and identical(result.rematched.batch, batch)
  }

  claim if succeeds { Legacy.pair_sorted(batch.trays) returned result.sorted.kits }

  // Both counts come from the old module's predictions for their own kits.
  claim if succeeds {
    was_predicted(result.sorted) and was_predicted(result.rematched)
  }

  // The new matching is what the search found, less any turns that it's asked to skip.
  claim if succeeds {
    any rematch(_, _) returned searched {
      (gains_from_any_shims(searched) or not batch.has_shims())
        and result.rematched.passing_count() == searched.passing_count()
        and if skips_turns {
          differs_only_in_turns(result.rematched, searched)
        } else {
          identical(result.rematched, searched)
        }
    }
  }

  sorted = Plan.judge(batch, Legacy.pair_sorted(batch.trays))
  found = rematch(batch, sorted)
  Comparison { rematched: if skips_turns { turns.skip(found) } else { found }, sorted }
}

// The plan is the one that was found without shims, or passes more lenses than it. If there was no
// such search, it passes more than the ceiling on one.
spec fn gains_from_any_shims(plan: Plan) -> Bool {
  any rematch_without_shims(_, _) returned plain {
    identical(plan, plain) or plan.passing_count() > plain.passing_count()
  } or any ceiling.without_shims(_, _, _) returned most { plan.passing_count() > most }
}

spec fn has_no_shim(kit: Kit, batch: Batch) -> Bool {
  every at, tray in batch.trays {
    if tray.slot.kind is :shim { kit.picks.get(at) is some(none) }
  }
}

// The later plan has as many kits for the same batch, and the old module passes no fewer of them.
spec fn is_no_worse(later: Plan, earlier: Plan, batch: Batch) -> Bool {
  later.passing_count() >= earlier.passing_count()
    and later.kits.size == earlier.kits.size
    and (identical(later.batch, batch) or not identical(earlier.batch, batch))
    and (identical(later, earlier) or was_predicted(later))
}

// A shim that's fitted early can lead the search astray, so it first does all it can without them.
fn rematch(batch: Batch, take sorted: Plan) -> Plan {
  claim if succeeds { is_no_worse(result, old sorted, batch) }
  claim if succeeds and batch.has_shims() { gains_from_any_shims(result) }

  if not batch.has_shims() { return improve(batch, sorted, max_rounds) }

  // Searching without shims is slowest just where they're needed most. So it's skipped if a short
  // trial with shims already passes more lenses than any kits without them could.
  estimator = Estimator.new(batch)
  most_without_shims = ceiling.without_shims(batch, estimator, sorted.kits.size)
  if most_without_shims < sorted.kits.size {
    trial = improve(batch, sorted, trial_rounds)
    if trial.passing_count() > most_without_shims { return improve(batch, trial, max_rounds) }
  }

  plain = rematch_without_shims(batch, sorted)
  if plain.passing_count() == plain.kits.size { return plain }

  // Shims are offered to these very kits first. Otherwise the search could end in a tie, and they'd
  // be returned with a shim left over that saves one of them.
  offered = Plan.judge(batch, finish.use_leftovers(plain, estimator))
  shimmed = improve(batch, better(plain, offered), follow_up_rounds)
  if shimmed.passing_count() > plain.passing_count() { shimmed } else { plain }
}

// The kits that the same files would get with every shim's row deleted.
fn rematch_without_shims(batch: Batch, take sorted: Plan) -> Plan {
  claim if succeeds { is_no_worse(result, old sorted, batch) }
  claim if succeeds {
    every kit in result.kits { has_no_shim(kit, batch) }
  }

  bare = batch.without_shims()
  found = improve(bare, Plan.judge(bare, sorted.kits), max_rounds)
  better(sorted, Plan.judge(batch, found.kits))
}

fn improve(batch: Batch, take start: Plan, rounds: Int) -> Plan {
  claim if succeeds { is_no_worse(result, old start, batch) }

  estimator = Estimator.new(batch)
  var rng = random.new(1)  // The seed is fixed, so that a batch always gets the same cards.
  var kits = copy start.kits, best = start
  for round in 0..rounds {
    if best.passing_count() == kits.size { break }
    search.rescue(edit kits, round, batch, estimator, edit rng)
    best = better(best, Plan.judge(batch, kits))
  }

  kits = copy best.kits
  search.polish(edit kits, batch, estimator, edit rng)
  best = better(best, Plan.judge(batch, kits))
  best = better(best, Plan.judge(batch, finish.drop_needless_shims(best, estimator)))
  better(best, Plan.judge(batch, finish.use_leftovers(best, estimator)))
}

// A tie goes to the proposal, which has had more work on its margins.
fn better(take best: Plan, take proposed: Plan) -> Plan {
  require proposed.kits.size == best.kits.size

  if proposed.passing_count() >= best.passing_count() { proposed } else { best }
}
