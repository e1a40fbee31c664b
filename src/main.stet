// lensmatch DESIGN PARTS [--save FILE]
//
// Matches measured parts into kits, and prints a card for each kit and how many lenses pass
// under the old matching and the new.
import cli
import io
import system
import ./batch { Batch }
import ./design
import ./kits_file
import ./legacy
import ./matching
import ./plan { uses_no_serial_twice }
import ./report
import ./roster

// The only output, apart from --help, is the report on a comparison of the batch that was read. So
// what `compare` claims is true of what's printed.
claim before io.write_stdout(output) {
  any matching.compare(compared) returned comparison {
    output == report.text(roster.of_new(comparison.rematched), comparison).bytes
      and any batch.parse(_, _) returned parsed { identical(parsed, compared) }
  }
}

// No serial is in two of the new matching's kits, or twice in one.
claim before report.text(_, comparison) {
  uses_no_serial_twice(comparison.rematched.kits, comparison.rematched.batch.trays)
}

claim never uses Stdout except [io.write_stdout, cli.read, cli.report]

// Matches lens parts so that their errors cancel, and prints assembly cards.
data Options {
  design: cli.File,  // a JSON file of trays, sensitivities and tolerances
  parts: cli.File,   // a CSV file with a row for each measured part
  save: cli.File?,   // also write the kits to this CSV file
}

Options is cli.Cli { design as "DESIGN", parts as "PARTS", save as "--save FILE" }

type Failure { exit_code: u8, message: Text }

fn bad_input(take message: Text) -> Failure { Failure { exit_code: 2, message } }

fn read_text(file: cli.File) -> Text {
  claim if succeeds { io.read_text returned result }

  io.read_text(file.path()) catch e { fail bad_input("{e.unquoted()}") }
}

fn read_batch(options: Options) -> Batch {
  // The batch comes from all that's in the two files, with nothing changed on the way.
  claim before design.parse(text) { read_text(options.design) returned text }
  claim before batch.parse(given, text) {
    read_text(options.parts) returned text
      and any design.parse(_) returned parsed { identical(parsed, given) }
  }

  design_text = read_text(options.design)
  parts_text = read_text(options.parts)
  lens_design = design.parse(design_text) catch e { fail bad_input("{options.design}: {e}") }
  batch.parse(lens_design, parts_text) catch e { fail bad_input("{options.parts}: {e}") }
}

fn already_exists(file: cli.File) -> Failure { bad_input("{file}: it already exists") }

fn not_saved(error: io.Error) -> Failure {
  Failure { exit_code: 3, message: "the kits couldn't be saved: {error.unquoted()}" }
}

// The save checks this too, but a search can take minutes.
fn check_name_is_free(file: cli.File) {
  is_taken = io.exists(file.path()) catch e { fail not_saved(e) }
  if is_taken { fail already_exists(file) }
}

fn save(file: cli.File, text: Str) {
  io.save_new(file.path(), text) catch e {
    fail if e.reason is :exists { already_exists(file) } else { not_saved(e) }
  }
}

fn run(options: Options) {
  claim if succeeds { io.write_stdout returned _ }

  measured = read_batch(options)
  if options.save is some(file) { check_name_is_free(file) }
  comparison = matching.compare(measured) catch legacy.Overflow(_) {
    fail bad_input("a kit's errors are too large to predict")
  }

  entries = roster.of_new(comparison.rematched)
  if options.save is some(file) { save(file, kits_file.text(entries)) }
  io.write_stdout(report.text(entries, comparison)) catch e {
    fail Failure { exit_code: 3, message: "the output is incomplete: {e}" }
  }
}

fn main() -> u8 {
  options = cli.read<Options>("lensmatch") catch e { return cli.report(e) }
  run(options) catch failure {
    return io.report(failure.exit_code, "lensmatch: {system.unquoted_line(failure.message)}")
  }

  0
}
