import ./fixtures { batch_of, kit_of, tray_of }
import ./kit { Kit, Pick }
import ./plan { Plan }

const header = "kit,status,tray,serial,rotation\n"

test "each fitted part has a row, and only an element has a rotation" {
  batch = batch_of([
    tray_of("lens", :element, [9.0, -3.0]),
    tray_of("shim", :shim, [2.0]),
    tray_of("ring", :spacer, [-3.0, 0.5]),
  ])

  rotated = Kit { picks: [Pick { part: 1, rotation: 270 }, Pick { part: 0 }, Pick { part: 1 }] }
  plan = Plan.judge(batch, [kit_of([0, none, 0]), rotated])
  expect text(roster.of_new(plan)) == header + """
    1,pass,lens,lens2,270
    1,pass,shim,shim1,
    1,pass,ring,ring2,
    2,fail,lens,lens1,0
    2,fail,ring,ring1,

    """
}

test "a serial can't add a cell or a row" {
  var batch = batch_of([tray_of("lens", :element, [0.0])])
  batch.trays[0].parts[0].serial = "A,\"B\"\n2"
  plan = Plan.judge(batch, [kit_of([0])])
  expect text(roster.of_new(plan)) == header + "1,pass,lens,\"A,\"\"B\"\"\n2\",0\n"
}
