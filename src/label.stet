// How serials and trays' names are compared.
import unicode

// The bench can't see a line break or a direction mark that a spreadsheet left behind, so two
// labels that differ only in such characters, or in their spaces, are one label.
pub fn appearance(label: Str) -> Text {
  var visible = ""
  for c in label.chars {
    if not is_invisible(c) { visible.push_char(c) }
  }

  unicode.nfc(unicode.words(visible).join(" "))
}

// Tabs and line breaks are spaces. Direction marks are among the characters that Unicode ignores.
fn is_invisible(c: Char) -> Bool {
  not c.is_space() and (unicode.category(c) is :control or unicode.is_default_ignorable(c))
}
