// How serials and trays' names look on a card.
import unicode

// The bench can't see a no-break space or a zero-width mark that a spreadsheet left behind, so two
// labels that differ only in those are one label.
pub fn appearance(label: Str) -> Text {
  var visible = ""
  for c in unicode.format_table([[label]], [:left]).chars {
    if not unicode.is_default_ignorable(c) { visible.push_char(c) }
  }

  unicode.nfc(unicode.words(visible).join(" "))
}
