// The text that the command prints.
import unicode
import ./kit { Kit, unused_parts }
import ./legacy { Prediction }
import ./matching { Comparison }
import ./plan { Plan, is_centered, is_in_focus, passes }

pub fn text(comparison: Comparison) -> Text {
  cards(comparison.rematched)
    + leftovers(comparison.rematched)
    + "Old sorted pairing: {yield_of(comparison.sorted)}\n"
    + "New matching:       {yield_of(comparison.rematched)}\n"
}

fn yield_of(plan: Plan) -> Text { "{plan.passing_count()} of {plan.kits.size} lenses pass" }

// One card for each kit. Those that pass come first, so that the bench can stop at the first FAIL.
fn cards(plan: Plan) -> Text {
  order = List
    .filled_by(plan.kits.size, at => at)
    .sorted_by(at => not passes(plan.predictions[at], plan.batch.tolerances))

  var output = ""
  for printed, at in order {
    verdict = if passes(plan.predictions[at], plan.batch.tolerances) { "PASS" } else { "FAIL" }
    output.add("Kit {printed + 1}: {verdict}\n")
    output.add(indented(part_rows(plan, plan.kits[at]), [:left, :left, :left]))
    output.add(indented(error_rows(plan, plan.predictions[at]), [:left, :right, :left]))
    output.add("\n")
  }

  output
}

fn part_rows(plan: Plan, kit: Kit) -> List<List<Text>> {
  var rows = List<List<Text>>()
  for at, tray in plan.batch.trays {
    var row: List<Text> = [tray.slot.name]
    if kit.picks[at] is some(pick) {
      row.push(tray.parts[pick.part].serial)
      if tray.slot.kind.can_rotate { row.push("rotate {pick.rotation}°") }
    } else {
      row.push("(leave out)")
    }

    rows.push(row)
  }

  rows
}

fn error_rows(plan: Plan, prediction: Prediction) -> List<List<Text>> {
  tolerances = plan.batch.tolerances
  focus = if is_in_focus(prediction, tolerances) { "within" } else { "OUTSIDE" }
  lopsidedness = if is_centered(prediction, tolerances) { "within" } else { "OUTSIDE" }
  [
    ["focus error", "{prediction.focus} µm", "{focus} ±{tolerances.focus}"],
    ["lopsidedness", "{prediction.lopsidedness} µm", "{lopsidedness} {tolerances.lopsidedness}"],
  ]
}

// The parts that are in no kit, or nothing if there are none.
fn leftovers(plan: Plan) -> Text {
  var rows = List<List<Text>>()
  for at, tray in plan.batch.trays {
    serials = unused_parts(plan.kits, at, tray.parts.size).map(part => tray.parts[part].serial)
    if not serials.is_empty() { rows.push([tray.slot.name, serials.join(", ")]) }
  }

  if rows.is_empty() { "" } else { "Left over\n{indented(rows, [:left, :left])}\n" }
}

// format_table replaces control characters, so a serial can't forge a line of a card.
fn indented(rows: [List<Text>], alignments: [unicode.Align]) -> Text {
  unicode.format_table(rows, alignments).lines().map(line => "  {line}\n").join("")
}
