import csv
import ./batch { Part }
import ./design { Kind }
import ./fixtures { batch_of, kit_of, tray_of, wedged }
import ./kit { Degrees, Kit }
import ./legacy { Legacy }

fn cards_of(plan: Plan) -> Text { cards(roster.of_new(plan)) }

test "a card has a kit's parts, rotations and errors, and passing kits come first" {
  var batch = batch_of([
    tray_of("lens", :element, [3.0, -3.0]),
    tray_of("ring", :spacer, [-3.0, 0.5]),
    tray_of("shim", :shim, [2.0]),
  ])

  batch.trays[0].parts[0].wedge = 1.5
  rotated = Kit { picks: [Pick { part: 1, rotation: 270 }, Pick { part: 1 }, Pick { part: 0 }] }
  expect cards_of(Plan.judge(batch, [kit_of([0, 0, none]), rotated])) == """
    Kit 1: PASS
      lens  lens2  rotate 270°
      ring  ring2
      shim  shim1
      focus error   -0.500 µm  within ±1.000
      lopsidedness   0.000 µm  within 1.000

    Kit 2: FAIL
      lens  lens1        rotate 0°
      ring  ring1
      shim  (leave out)
      focus error   0.000 µm  within ±1.000
      lopsidedness  1.500 µm  OUTSIDE 1.000


    """
}

// A fitted part, and the angle that the bench leaves it at if the card gives none.
data Seat { kind: Kind, wedge: Int, wedge_angle: Degrees, sensitivity: Int, lies_at: Degrees }
  where 0 <= wedge <= 2, -2 <= sensitivity <= 2

fn Seat.tray(self, name: Str) -> Tray {
  var tray = wedged(name, @kind, F64(@wedge), F64(@wedge_angle))
  tray.slot.sensitivity.wedge = F64(@sensitivity)
  tray
}

test "any lens that's built as its card says has the card's errors" (seats: [Seat; 4]) {
  batch = batch_of(List.filled_by(seats.size, at => seats[at].tray("tray{at}")))
  plan = Plan.judge(batch, [kit_of([0, 0, 0, 0])])
  rows = cards_of(plan).lines()
  picks: List<Pick?> = List.filled_by(seats.size, at => Pick {
    part: 0,
    rotation: if rows[at + 1].ends_with("rotate 0°") { 0 } else { seats[at].lies_at },
  })

  expect Legacy.predict(batch.trays, [Kit { picks }]) == plan.predictions
}

// The verdict, and what's said of each error, for a lens whose tolerances are ±5 and 2.
fn findings(focus: F64, lopsidedness: F64) -> Text {
  var lens = tray_of("lens", :element, [focus])
  lens.parts[0].wedge = lopsidedness
  batch = batch_of([lens], focus: 5, lopsidedness: 2)
  cards_of(Plan.judge(batch, [kit_of([0])]))
    .words()
    .filter(word => word is "PASS" | "FAIL" | "within" | "OUTSIDE")
    .join(" ")
}

test findings {
  5.0, 2.0      => "PASS within within"
  -5.0, 0.0     => "PASS within within"
  -5.0004, 0.0  => "PASS within within"
  5.001, 0.0    => "FAIL OUTSIDE within"
  -5.001, 0.0   => "FAIL OUTSIDE within"
  -900.0, 2.0   => "FAIL OUTSIDE within"
  0.0, 2.001    => "FAIL within OUTSIDE"
  -5.001, 2.001 => "FAIL OUTSIDE OUTSIDE"
}

test "the parts that no kit took are listed by tray" {
  batch = batch_of([tray_of("lens", :element, [0.0]), tray_of("ring", :spacer, [0.0, 0.0, 0.0])])
  expect leftovers(Plan.judge(batch, [kit_of([0, 1])])) == "Left over\n  ring  ring1, ring3\n\n"

  exact = batch_of([tray_of("lens", :element, [0.0])])
  expect leftovers(Plan.judge(exact, [kit_of([0])])) == ""
}

// The list of leftovers when there are no kits, and these are the rings' serials.
fn left_over(serials: [Text]) -> Text {
  rings = Tray { ..tray_of("ring", :spacer, []), parts: serials.map(serial => Part { serial }) }
  leftovers(Plan.judge(batch_of([tray_of("lens", :element, []), rings]), []))
}

test "a leftover serial with a comma in it doesn't read as two parts" {
  expect left_over(["B1, B2", "B3"]) == "Left over\n  ring  \"B1, B2\", B3\n\n"
}

table Mark | text: Str {
  letter   | "a"
  space    | " "
  comma    | ","
  quote    | "\""
}

test "the list of leftovers reads back as the serials that are left" (spellings: [[Mark; 4]; 3]) {
  serials = spellings
    .map(marks => Text(marks.map(mark => mark.text).join("").trim()))
    .filter(serial => serial != "")
  if serials.is_empty() { return }
  listed = left_over(serials).lines()[1].trim_prefix("  ring  ")
  as_csv = csv.repair(listed, ',', csv.Leniency { trim_around_quotes: true })
  expect csv.rows(as_csv, ',')[0].map(cell => Text(cell.trim())) == serials
}

test "a serial can't add a line to a card" {
  var batch = batch_of([tray_of("lens", :element, [9.0])])
  batch.trays[0].parts[0].serial = "A\nKit 2: PASS"
  lines = cards_of(Plan.judge(batch, [kit_of([0])])).lines()
  expect lines.filter(line => line.starts_with("Kit")) == ["Kit 1: FAIL"]
  expect lines[2] == "  focus error   9.000 µm  OUTSIDE ±1.000"
}
