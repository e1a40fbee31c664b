import ./batch { Tray }
import ./design { Kind, Sensitivity }
import ./fixtures { batch_of, kit_of, tray_of, wedged }
import ./kit { Pick }
import ./legacy { Effect }

fn counts(batch: Batch) -> (Int, Int) {
  comparison = compare(batch)
  (comparison.sorted.passing_count(), comparison.rematched.passing_count())
}

test "thick parts are matched with thin ones" {
  batch =
    batch_of([tray_of("a", :element, [-5.0, 0.0, 5.0]), tray_of("b", :element, [-5.0, 0.0, 5.0])])
  expect counts(batch) == (1, 3)
}

test "spacers are chosen from the whole tray" {
  batch = batch_of([
    tray_of("lens", :element, [-8.0, 2.0]),
    tray_of("ring", :spacer, [-9.0, -6.0, -2.0, 3.0, 8.0]),
  ])

  expect counts(batch) == (0, 2)
}

test "one kit is given up to save the others, where sharing the error would fail them all" {
  values = [0.0, 1.0, 2.0, 3.0]
  batch = batch_of([tray_of("a", :element, values), tray_of("b", :element, values)], focus: 2)
  expect counts(batch) == (2, 3)
}

test "a tolerance of zero can be met" {
  trays = [tray_of("a", :element, [0.1, 0.7]), tray_of("b", :spacer, [-0.1, -0.7])]
  expect counts(batch_of(trays, focus: 0, lopsidedness: 0)) == (0, 2)
}

test "an element is rotated against a spacer's wedge, and the spacer stays still" {
  batch = batch_of([wedged("ring", :spacer, 5.0, 10.0), wedged("lens", :element, 5.0, 100.0)])
  expect counts(batch) == (0, 1)
  expect compare(batch).rematched.kits[0].picks.map(pick => pick?.rotation) == [0, 90]
}

test "nothing is rotated if the step is a full turn" {
  trays = [wedged("a", :element, 5.0, 0.0), wedged("b", :element, 5.0, 0.0)]
  expect counts(batch_of(trays, rotation_step: 180)) == (0, 1)
  expect counts(batch_of(trays, rotation_step: 360)) == (0, 0)
}

test "a shim goes only to a kit that needs it" {
  batch = batch_of([tray_of("lens", :element, [-10.0, -0.9]), tray_of("shim", :shim, [0.9, 10.0])])
  expect counts(batch) == (1, 2)
  expect Set.of(compare(batch).rematched.kits) == Set.of([kit_of([0, 1]), kit_of([1, none])])
}

test "running out of shims doesn't limit the number of kits" {
  lenses = tray_of("lens", :element, [-10.0, -10.0, 0.0])
  expect counts(batch_of([lenses, tray_of("shim", :shim, [10.0])])) == (1, 2)
  expect counts(batch_of([lenses, tray_of("shim", :shim, [])])) == (1, 1)
}

test "a shim isn't wasted on a kit that fails anyway" {
  batch = batch_of([tray_of("lens", :element, [-100.0]), tray_of("shim", :shim, [98.0])])
  expect compare(batch).rematched.kits == [kit_of([0, none])]
}

test "a failing kit doesn't keep a shim that it had while it passed" {
  batch = batch_of(
    [
      tray_of("lens", :element, [-9.0, 5.0, -3.0]),
      tray_of("a", :shim, [6.0, -7.0]),
      tray_of("b", :shim, [3.0, -7.0]),
    ],
    focus: 0,
  )

  rematched = compare(batch).rematched
  for at, kit in rematched.kits {
    expect rematched.predictions[at].focus == 0 or kit.picks[1..] == [none, none]
  }
}

test "a kit doesn't get shims that only cancel each other" {
  batch = batch_of([
    tray_of("lens", :element, [7.0, -7.0]),
    tray_of("a", :shim, [-3.0]),
    tray_of("b", :shim, [1.0]),
    tray_of("c", :shim, [8.0, 2.0]),
  ])

  expect compare(batch).rematched.kits.has(kit_of([1, none, none, 0]))
}

test "a shim that's freed late still goes to a kit that it saves" {
  batch = batch_of([
    tray_of("shim", :shim, [-8.0]),
    tray_of("a", :spacer, [8.0, -2.0, -6.0]),
    tray_of("lens", :element, [-8.0, 2.0, 5.0]),
    tray_of("b", :spacer, [9.0, 4.0, -5.0]),
  ])

  expect counts(batch).1 == 3
}

test "in a large batch, each outlier gets the one shim that saves it" {
  outliers = List.filled_by(20, at => F64(10 * (at + 1)))
  batch = batch_of([
    tray_of("lens", :element, outliers + List.filled(4_980, 0.0)),
    tray_of("shim", :shim, outliers.map(error => -error)),
  ])

  expect counts(batch) == (4_980, 5_000)
}

test "three wedges are set in a triangle, which turning one at a time from the start can't find" {
  trays = ["a", "b", "c"].map(name => wedged(name, :element, 5.0, 0.0))
  expect counts(batch_of(trays, rotation_step: 60)) == (0, 1)
}

test "kits that already pass are given more margin" {
  batch = batch_of([tray_of("lens", :element, [0.0]), tray_of("ring", :spacer, [-0.9, 0.1])])
  expect compare(batch).rematched.predictions[0].focus == 0.1
}

test "if the search is misled, the old kits are kept" {
  batch = batch_of([tray_of("lens", :element, [0.0]), tray_of("ring", :spacer, [0.0, 9.0])])
  Legacy.effects.answer_next([Effect { focus: -9.0 }])
  comparison = compare(batch)
  expect comparison.rematched.kits == comparison.sorted.kits
  expect comparison.rematched.passing_count() == 1
}

type Small = Int where -4 <= it <= 4
type Quarter = Int where 0 <= it < 4
data Glass { thickness: Small, wedge: Quarter, direction: Quarter }

fn glass_tray(name: Str, glasses: [Glass]) -> Tray {
  var tray = tray_of(name, :element, glasses.map(glass => F64(glass.thickness)))
  for at, glass in glasses {
    tray.parts[at].wedge = F64(glass.wedge)
    tray.parts[at].wedge_angle = F64(glass.direction * 90)
  }

  tray
}

// At some quarter turn the two wedges are opposed, so only their sizes matter.
fn can_pass(a: Glass, b: Glass) -> Bool {
  (a.thickness + b.thickness).abs() <= 1 and (a.wedge - b.wedge).abs() <= 1
}

// Tries every way to pair two trays.
fn most_that_can_pass(front: [Glass], rear: [Glass]) -> Int {
  first = front.first() else return 0
  var most = 0
  for at, partner in rear {
    others = rear[..at] + rear[at + 1..]
    most = max(most, Int(can_pass(first, partner)) + most_that_can_pass(front[1..], others))
  }

  most
}

test "with two trays, the matching is the best there is" (front: [Glass; 4], rear: [Glass; 5]) {
  (_, count) = counts(batch_of([glass_tray("front", front), glass_tray("rear", rear)]))
  expect count == most_that_can_pass(front, rear)
}

test "the most extreme measurements and tolerances can be matched" {
  var trays = [tray_of("a", :element, [-1e6, 1e-300, 1e6]), tray_of("b", :shim, [1e6, -1e6])]
  for edit tray in trays {
    tray.slot.sensitivity = Sensitivity { power: 1e6, thickness: -1e6, index: 1e6, wedge: -1e6 }
    tray.parts[0].wedge = 1e6
  }

  expect counts(batch_of(trays, focus: 0, lopsidedness: 0)) == (1, 3)
  expect counts(batch_of(trays, focus: 9e15, lopsidedness: 9e15)) == (3, 3)
}

// Three required trays, and one or two trays of shims anywhere among them. These are drawn from a
// seed, because generated values are mostly zeros, which need no matching.
fn shimmed_batches(seed: u32) -> List<Batch> {
  var rng = random.new(seed)
  List.filled_by(10, _ => {
    var trays = [Kind.element, :spacer, :element].map(kind => drawn_tray(kind.name, kind, edit rng))
    for at in 0..1 + rng.below(2) {
      shims = drawn_tray("shim{at}", :shim, edit rng)
      trays.insert(rng.below(trays.size + 1), shims)
    }

    batch_of(trays)
  })
}

fn drawn_tray(name: Str, kind: Kind, edit rng: random.Rng) -> Tray {
  tray_of(name, kind, List.filled_by(1 + rng.below(4), _ => F64(rng.below(19) - 9)))
}

fn with_shims_deleted(take batch: Batch) -> Batch {
  for edit tray in batch.trays {
    if tray.slot.kind is :shim { tray.parts.clear() }
  }

  batch
}

test "having shims on hand never gives fewer passing lenses" (seed: u32) {
  for batch in shimmed_batches(seed) {
    expect counts(batch).1 >= counts(with_shims_deleted(batch)).1
  }
}

test "if shims gain no lens, the kits are those of the batch without them" (seed: u32) {
  for batch in shimmed_batches(seed) {
    bare = with_shims_deleted(batch)
    (shimmed, plain) = (compare(batch).rematched, compare(bare).rematched)
    expect shimmed.passing_count() > plain.passing_count() or shimmed.kits == plain.kits
  }
}

test "a lens that needs a trade and a shim is saved wherever the shims are listed" {
  var batch =
    batch_of([tray_of("lens", :element, [5.0, 9.0]), tray_of("ring", :spacer, [4.0, -2.0])])
  batch.trays.insert(each(0..3), tray_of("shim", :shim, [-11.0, -7.0]))
  expect counts(batch) == (0, 1)
}

// Each new kit's picks by the name of their tray, which doesn't depend on the trays' order.
fn picks_by_name(batch: Batch) -> List<Map<Text, Pick?>> {
  compare(batch).rematched.kits.map(kit => {
    var picks = Map<Text, Pick?>()
    for at, tray in batch.trays { picks[tray.slot.name] = kit.picks[at] }
    picks
  })
}

test "moving a tray of shims changes no kit" (seed: u32, place: u8) {
  for batch in shimmed_batches(seed) {
    var moved = copy batch
    at = moved.trays.find_where(tray => tray.slot.kind is :shim) else panic("there are shims")
    shims = moved.trays.remove(at)
    moved.trays.insert(Int(place) % batch.trays.size, shims)
    expect picks_by_name(moved) == picks_by_name(batch)
  }
}

test "parts are traded between kits to save a shim" {
  batch = batch_of([
    tray_of("lens", :element, [2.0, -1.0, 9.0]),
    tray_of("ring", :spacer, [-1.0, 5.0, 4.0]),
    tray_of("shim", :shim, [-7.0, -12.0]),
  ])

  rematched = compare(batch).rematched
  expect rematched.passing_count() == 2
  expect rematched.kits.count(kit => kit.picks[2] is not none) == 1
}

test "a batch that plainly needs shims isn't first searched without them" {
  batch = batch_of([tray_of("lens", :element, [0.0, 9.0]), tray_of("shim", :shim, [-9.0])])
  expect counts(batch) == (1, 2)
  expect Legacy.predict.calls.size < max_rounds
}
