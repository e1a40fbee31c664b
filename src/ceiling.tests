import random
import ./fixtures { batch_of, kit_of, tray_of }
import ./plan { Plan }

fn ceiling_for(lenses: [F64], rings: [F64]) -> Int {
  batch = batch_of([
    tray_of("shim", :shim, [-9.0, 9.0]),
    tray_of("lens", :element, lenses),
    tray_of("ring", :spacer, rings),
  ])

  without_shims(batch, Estimator.new(batch), min(lenses.size, rings.size))
}

test ceiling_for {
  [], [0.0]                         => 0
  [9.0], [0.0]                      => 0
  [-9.0], [0.0]                     => 0
  [9.0], [0.0, -9.0]                => 1
  [1.0004999], [0.0]                => 1
  [1.003], [0.0]                    => 0
  [3.0, 0.0, 2.0], [0.0, 0.0, 0.0]  => 2
  [-3.0, 0.0, 3.0], [0.0, 0.0, 0.0] => 3
}

test "no kits without shims pass more lenses than the ceiling" (seed: u32) {
  var rng = random.new(seed)

  // Each kit is built to pass, often with nothing to spare, from parts that may be far off.
  scale = each(1.0, 1e5)
  count = 1 + rng.below(20)
  lenses = List.filled_by(count, _ => (rng.float() - 0.3) * scale)
  side = each(-1.0, 1.0)
  rings = lenses.map(lens => side * (if rng.below(4) == 0 { 0.9 } else { 1.0004999 }) - lens)
  batch = batch_of([tray_of("lens", :element, lenses), tray_of("ring", :spacer, rings)])
  kits = List.filled_by(count, at => kit_of([at, at]))
  expect Plan.judge(batch, kits).passing_count() == count

  // Other parts may be anything.
  others = List.filled_by(rng.below(5), _ => (rng.float() - 0.5) * 1e6)
  expect ceiling_for(others + lenses, rings + others) >= count
}
