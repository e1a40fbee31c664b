// The text that the command prints.
import unicode
import ./batch { Tray }
import ./carry { Carryover }
import ./design { Tolerances }
import ./kit { Pick, unused_parts }
import ./legacy { Prediction }
import ./matching { Comparison }
import ./plan { Plan, is_centered, is_in_focus, meets_every_tolerance }
import ./roster { Entry, Origin }

// `carried` is none unless the run is resumed.
pub fn text(entries: [Entry], carried: Carryover?, comparison: Comparison) -> Text {
  // It ends with both counts, each under its own name.
  spec sorted = comparison.sorted
  spec rematched = comparison.rematched
  claim result.ends_with(
    "Old sorted pairing: {sorted.passing_count()} of {sorted.kits.size} lenses pass\n"
      + "New matching:       {rematched.passing_count()} of {rematched.kits.size} lenses pass\n"
  )

  // The cards are the roster's, and the leftovers are the new matching's.
  claim before cards(shown) { identical(shown, entries) }
  claim before leftovers(shown) { identical(shown, comparison.rematched) }

  withdrawals(carried)
    + cards(entries)
    + leftovers(comparison.rematched)
    + carried_count(carried)
    + "Old sorted pairing: {yield_of(comparison.sorted)}\n"
    + "New matching:       {yield_of(comparison.rematched)}\n"
}

fn yield_of(plan: Plan) -> Text { "{plan.passing_count()} of {plan.kits.size} lenses pass" }

fn carried_count(carried: Carryover?) -> Text {
  earlier = carried else return ""
  "Carried over:       {yield_of(earlier.plan)}\n"
}

// The withdrawn kits that still had parts, or nothing if there are none.
fn withdrawals(carried: Carryover?) -> Text {
  earlier = carried else return ""
  numbers = earlier.withdrawn.filter(kit => kit.had_parts).map(kit => "{kit.number}")
  if numbers.is_empty() { "" } else { "Withdrawn kits: {numbers.join(", ")}\n\n" }
}

table origin_note(origin: Origin) -> Str {
  :new   => ""
  :kept  => " (kept)"
  :built => " (built)"
}

// One card for each kit. Those that pass come first, so that the bench can stop at the first FAIL.
fn cards(entries: [Entry]) -> Text {
  var output = ""
  for entry in entries.sorted_by(entry => (not entry.is_passing(), entry.number)) {
    card = card_for(entry.plan, entry.at)
    output.add("Kit {entry.number}: {card.verdict}{origin_note(entry.origin)}\n")
    output.add(indented(card.parts, [:left, :left, :left]))
    output.add(indented(card.errors, [:left, :right, :left]))
    output.add("\n")
  }

  output
}

// What a card says, before it's laid out in columns.
data Card { verdict: Text, parts: List<List<Text>>, errors: List<List<Text>> }

fn card_for(plan: Plan, kit_at: Size) -> Card {
  require kit_at < plan.kits.size
  spec prediction = plan.predictions[kit_at]
  spec tolerances = plan.batch.tolerances
  claim result.verdict
    == if meets_every_tolerance(prediction, tolerances) { "PASS" } else { "FAIL" }

  // The card has the parts and the errors of the kit that its verdict is for.
  claim result.parts.size == plan.batch.trays.size
  claim every at, tray in plan.batch.trays {
    result.parts[at] == part_row(tray, plan.kits[kit_at].picks[at])
  }

  claim result.errors == error_rows(prediction, tolerances)

  // A card never contradicts its verdict.
  claim (result.verdict == "PASS") == result.errors.all(row => row[2].starts_with("within"))

  trays = plan.batch.trays
  Card {
    verdict: if plan.kit_passes(kit_at) { "PASS" } else { "FAIL" },
    parts: List.filled_by(trays.size, at => part_row(trays[at], plan.kits[kit_at].picks[at])),
    errors: error_rows(plan.predictions[kit_at], plan.batch.tolerances),
  }
}

// What a card says in place of a serial, for a tray that the kit takes nothing from.
pub const no_part = "(leave out)"

fn part_row(tray: Tray, picked: Pick?) -> List<Text> {
  claim result == match picked {
    some(pick)
      if tray.slot.kind is :element
        or (tray.parts[pick.part].wedge != 0.0 and tray.slot.sensitivity.wedge != 0.0) => [
          tray.slot.name,
          tray.parts[pick.part].serial,
          "rotate {pick.rotation}°",
        ]
    some(pick) => [tray.slot.name, tray.parts[pick.part].serial]
    none => [tray.slot.name, no_part]
  }

  pick = picked else return [tray.slot.name, no_part]
  part = tray.parts[pick.part]
  var row: List<Text> = [tray.slot.name, part.serial]

  // A spacer or a shim is never turned, but its wedge is predicted with the marks lined up.
  has_wedge = part.wedge != 0.0 and tray.slot.sensitivity.wedge != 0.0
  if tray.slot.kind.can_rotate or has_wedge { row.push("rotate {pick.rotation}°") }
  row
}

fn error_rows(prediction: Prediction, tolerances: Tolerances) -> List<List<Text>> {
  // Each row says "within" exactly when its own error is.
  claim result[0][2].starts_with("within")
    == (-tolerances.focus <= prediction.focus <= tolerances.focus)
  claim result[1][2].starts_with("within") == (prediction.lopsidedness <= tolerances.lopsidedness)
  claim result[0][1] == "{prediction.focus} µm" and result[1][1] == "{prediction.lopsidedness} µm"

  focus = if is_in_focus(prediction, tolerances) { "within" } else { "OUTSIDE" }
  lopsidedness = if is_centered(prediction, tolerances) { "within" } else { "OUTSIDE" }
  [
    ["focus error", "{prediction.focus} µm", "{focus} ±{tolerances.focus}"],
    ["lopsidedness", "{prediction.lopsidedness} µm", "{lopsidedness} {tolerances.lopsidedness}"],
  ]
}

// The parts that are in no kit, or nothing if there are none.
fn leftovers(plan: Plan) -> Text {
  var rows = List<List<Text>>()
  for at, tray in plan.batch.trays {
    serials = unused_parts(plan.kits, at, tray.parts.size).map(part => tray.parts[part].serial)
    if not serials.is_empty() {
      rows.push([tray.slot.name, serials.map(serial => as_list_item(serial)).join(", ")])
    }
  }

  if rows.is_empty() { "" } else { "Left over\n{indented(rows, [:left, :left])}\n" }
}

// A serial that could read as two is quoted, as it is in the parts file.
fn as_list_item(serial: Str) -> Text {
  if serial.has(',') or serial.has('"') { "\"{serial.replace(`"`, `""`)}\"" } else { serial }
}

// format_table replaces control characters, so a serial can't forge a line of a card.
fn indented(rows: [List<Text>], alignments: [unicode.Align]) -> Text {
  unicode.format_table(rows, alignments).lines().map(line => "  {line}\n").join("")
}
