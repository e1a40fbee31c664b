// Where the kits may be saved. Only the file that was resumed may be replaced, and only if that
// erases nothing that the bench wrote.
import cli
import file_changes { Snapshot }
import io
import ./kits_file

// The kits file, as this run read it.
pub data Resumed { file: cli.File, text: Text }

// Where the kits are saved, and the text that they replace, which is none for a new file.
pub type Destination { pub readonly file: cli.File, earlier: Text? }

pub type Refusal = already_exists | has_notes(List<Text>)

pub fn destination_for(file: cli.File, resumed: Resumed?) -> Destination {
  if not io.exists(file.path()) { return Destination { file, earlier: none } }
  source = resumed else fail Refusal.already_exists
  if not is_same_file(source.file, file) { fail Refusal.already_exists }

  columns = kits_file.columns_with_notes(source.text)
  if not columns.is_empty() { fail Refusal.has_notes(columns) }
  Destination { file, earlier: source.text }
}

// The names are compared first, since another run may replace the file between two looks at it.
fn is_same_file(first: cli.File, second: cli.File) -> Bool {
  first.text() == second.text() or io.is_same_file(first.path(), second.path())
}

pub fn save(destination: Destination, text: Str) {
  claim if succeeds {
    io.save_new returned _ or Snapshot.replace_if_unchanged returned _
  }

  claim never uses files except [files.read, io.save_new, Snapshot.replace_if_unchanged]

  path = destination.file.path()
  match destination.earlier {
    // The bench may have marked a kit during the search, and that mark mustn't be lost.
    some(earlier) => Snapshot { bytes: earlier.bytes }.replace_if_unchanged(path, text)
    none => io.save_new(path, text) catch io.Error { reason: :exists, .. } {
      fail Refusal.already_exists
    }
  }
}
