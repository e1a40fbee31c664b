// The checks of a row's tray and serial, which are the same in the parts file and the kits file.
import ./batch { Tray }
import ./label
import ./report { no_part }

pub type Problem = unknown_tray(Text) | unreadable_serial | repeated_serial(Text)

pub Problem is Shown {
  fn text(self) -> LogLine {
    match self {
      :unknown_tray(name) => "the design has no tray named {name}"
      :unreadable_serial => "on a card, this serial would look like no part at all"
      :repeated_serial(serial) => "the serial {serial} is listed twice"
    }
  }
}

// The trays that a file may name, and the serials that it has listed so far. Both go by appearance.
pub type Register { pub readonly positions: Map<Text, Size>, pub readonly serials: Set<Text> }

pub fn Register.new(trays: [Tray]) -> Register {
  claim are_positions_in(result.positions, trays)

  var positions = Map<Text, Size>()
  for at, tray in trays { positions[label.appearance(tray.slot.name)] = at }
  Register { positions, serials: Set() }
}

pub spec fn are_positions_in(positions: Map<Text, Size>, trays: [Tray]) -> Bool {
  every name, at in positions {
    at < trays.size and label.appearance(trays[at].slot.name) == name
  }
}

pub fn Register.tray_position(self, name: Str) -> Size {
  @positions.get(label.appearance(name)) else fail Problem.unknown_tray(name)
}

// Returns the serial's appearance.
pub fn Register.add_serial(edit self, serial: Str) -> Text {
  appearance = label.appearance(serial)
  if appearance == "" or appearance == no_part { fail Problem.unreadable_serial }
  if @serials.has(appearance) { fail Problem.repeated_serial(serial) }
  @serials.add(appearance)
  appearance
}
