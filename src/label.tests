import ./batch { Batch }
import ./carry
import ./csv_file { InvalidRow }
import ./design { Design }
import ./fixtures { design_json, tray_json }
import ./kits_file
import ./parts_file

// Every character that has this Unicode property.
fn chars_with(property: Str) -> List<Char> {
  ranges = unicode.property_ranges(property) else panic("Unicode has this property")
  var chars = List<Char>()
  for range in ranges.chunks(2) {
    for code in range[0]..=range[1] {
      if Char.of(u32(code)) is some(c) { chars.push(c) }
    }
  }

  chars
}

const spaces: List<Char> = chars_with("White_Space")

const invisibles: List<Char> = ["Control", "Bidi_Control", "Default_Ignorable_Code_Point"]
  .flat_map(property => chars_with(property))
  .filter(c => not spaces.has(c))

test "every space, tab and line break counts as a space" {
  for c in spaces { expect appearance("{c}F{c}{c}9{c}") == "F 9" }
}

test "every other control character, and every direction mark, is invisible" {
  for c in invisibles {
    expect appearance("{c}F{c}9 {c} e{c}\u{301}{c}") == "F9 \u{e9}"
  }
}

test "every other character counts" {
  unseen = Set.of(spaces + invisibles)
  for c in chars_with("Assigned") {
    if not unseen.has(c) { expect appearance("-{c}-") == unicode.nfc("-{c}-") }
  }
}

// One way to spell a label of two words, so that it's still the same label.
data Disguise { space: u8, invisible: u16, is_padded: Bool }

fn Disguise.of(self, first: Str, second: Str) -> Text {
  space = spaces[Int(@space) % spaces.size]
  mark = invisibles[Int(@invisible) % invisibles.size]
  "{mark}{first}{space}{second}{if @is_padded { "{space}" } else { "" }}{mark}"
}

fn design_with(names: [Text]) -> Design {
  design.parse(design_json(names.map(name => tray_json(name, :element, `{}`)), rotation_step: 1))
}

fn batch_with(tray: Text, rows: Str) -> Batch {
  parts_file.parse(design_with([tray]), "tray,serial,thickness\n{rows}")
}

const kits_header = "kit,status,tray,serial,rotation\n"

test "no file can list one serial or one tray twice, however it's spelled" (
  first: Disguise,
  second: Disguise,
) {
  (serial, twin) = (first.of("F", "9"), second.of("F", "9"))
  expect batch_with("lens", "lens,\"{serial}\",0\nlens,\"{twin}\",0\n") fails InvalidRow {
    problem: :repeated_serial(_),
    ..,
  }

  saved = kits_header + "1,built,lens,\"{serial}\",0\n2,pass,lens,\"{twin}\",0\n"
  expect kits_file.parse(batch_with("lens", "").trays, saved) fails InvalidRow {
    problem: :repeated_serial(_),
    ..,
  }

  _ = design_with([serial, twin]) catch e {
    expect "{e}" == "has two trays with the same name"
    return
  }

  panic("the design was accepted")
}

test "a built kit's part isn't free, however each file spells its serial and its tray" (
  in_design: Disguise,
  in_parts: Disguise,
  in_kits: Disguise,
) {
  serial = in_parts.of("F", "9")
  today = batch_with(in_design.of("a", "b"), "\"{in_parts.of("a", "b")}\",\"{serial}\",0\n")
  saved = kits_header + "1,built,\"{in_kits.of("a", "b")}\",\"{in_kits.of("F", "9")}\",0\n"
  carried = carry.over(today, kits_file.parse(today.trays, saved))
  expect carried.kits.size == 1 and carried.free_parts().trays[0].parts.is_empty()

  // It's still printed and saved as the parts file spells it.
  expect today.trays[0].parts[0].serial == serial
}
