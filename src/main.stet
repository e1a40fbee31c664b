// lensmatch DESIGN PARTS [--resume FILE] [--save FILE] [--skip-turns]
//
// Matches measured parts into kits, and prints a card for each kit and how many lenses pass
// under the old matching and the new.
import cli
import csv
import file_changes { Snapshot }
import io
import system
import ./batch { Batch }
import ./carry { Carryover, has_no_part_of }
import ./design
import ./kits_file
import ./legacy
import ./matching
import ./parts_file
import ./plan { uses_no_serial_twice }
import ./report
import ./roster
import ./saving { Destination, Resumed }

// The only output, apart from --help, is the report on a comparison of the batch that was read. So
// what `compare` claims is true of what's printed.
claim before io.write_stdout(output) {
  any matching.compare(compared, _) returned comparison {
    any report.text(_, carried, reported) returned text {
      output == text.bytes
        and identical(reported, comparison)
        and any parts_file.parse(_, _) returned parsed {
          match carried {
            some(earlier) =>
              identical(earlier.plan.batch, parsed) and identical(earlier.free_parts(), compared)
            none => identical(parsed, compared)
          }
        }
    }
  }
}

// No serial is in two of the new matching's kits, or twice in one.
claim before report.text(_, _, comparison) {
  uses_no_serial_twice(comparison.rematched.kits, comparison.rematched.batch.trays)
}

// No part of a carried kit is among those that the new kits and the leftovers come from.
claim before report.text(_, carried, comparison) {
  if carried is some(earlier) { has_no_part_of(comparison.rematched.batch, earlier.plan) }
}

// The cards are those of the carried kits and the new matching.
claim before report.text(entries, carried, comparison) {
  any roster.of(earlier, matched) returned listed {
    identical(listed, entries)
      and identical(earlier, carried)
      and identical(matched, comparison.rematched)
  }
}

// A file is only replaced if it still holds a text in which no notes were found.
claim before Snapshot.replace_if_unchanged(snapshot, _, _) {
  any kits_file.columns_with_notes(text) returned found {
    found.is_empty() and snapshot.bytes == text.bytes
  }
}

claim never uses files except [files.read, saving.save]
claim never uses Stdout except [io.write_stdout, cli.read, cli.report]

// Matches lens parts so that their errors cancel, and prints assembly cards.
data Options {
  design: cli.File,   // a JSON file of trays, sensitivities and tolerances
  parts: cli.File,    // a CSV file with a row for each measured part
  resume: cli.File?,  // carry on from the kits in this CSV file
  save: cli.File?,    // also write the kits to this CSV file
  skip_turns: Bool,   // don't rotate a new kit's elements if it also passes unturned
}

Options is cli.Cli {
  design as "DESIGN", parts as "PARTS", resume as "--resume FILE", save as "--save FILE"
}

type Failure { exit_code: u8, message: Text }

fn bad_input(take message: Text) -> Failure { Failure { exit_code: 2, message } }

fn read_text(file: cli.File) -> Text {
  claim if succeeds { io.read_text returned result }

  io.read_text(file.path()) catch e { fail bad_input("{e.unquoted()}") }
}

fn read_batch(options: Options) -> Batch {
  // The batch comes from all that's in the two files, with nothing changed on the way.
  claim before design.parse(text) { read_text(options.design) returned text }
  claim before parts_file.parse(given, text) {
    read_text(options.parts) returned text
      and any design.parse(_) returned parsed { identical(parsed, given) }
  }

  design_text = read_text(options.design)
  parts_text = read_text(options.parts)
  lens_design = design.parse(design_text) catch e { fail bad_input("{options.design}: {e}") }
  parts_file.parse(lens_design, parts_text) catch e { fail bad_input("{options.parts}: {e}") }
}

fn too_large() -> Failure { bad_input("a kit's errors are too large to predict") }

fn carry_over(resumed: Resumed, measured: Batch) -> Carryover {
  from measured
  claim if succeeds {
    any kits_file.parse(trays, text) returned saved {
      identical(trays, measured.trays)
        and text == resumed.text
        and any carry.over(batch, given) returned carried {
          identical(batch, measured) and given == saved and identical(carried, result)
        }
    }
  }

  file = resumed.file
  saved = kits_file.parse(measured.trays, resumed.text) catch e { fail bad_input("{file}: {e}") }
  carry.over(measured, saved) catch e {
    fail match e {
      carry.NotWhole(kit) => bad_input("{file}: {kit}")
      legacy.Overflow(_) => too_large()
    }
  }
}

fn refused_save(file: cli.File, refusal: saving.Refusal) -> Failure {
  bad_input(match refusal {
    :already_exists => "{file}: it already exists"
    :has_notes(columns) =>
      "{file}: saving would erase the notes in {columns.join(" and ")}, so save to a new file"
  })
}

fn not_saved(error: io.Error) -> Failure {
  Failure { exit_code: 3, message: "the kits couldn't be saved: {error.unquoted()}" }
}

fn choose_destination(file: cli.File, resumed: Resumed?) -> Destination {
  saving.destination_for(file, resumed) catch e {
    fail match e {
      saving.Refusal(refusal) => refused_save(file, refusal)
      csv.ParseError(error) => bad_input("{file}: {error}")
      io.Error(error) => not_saved(error)
    }
  }
}

fn save_kits(destination: Destination, text: Str) {
  saving.save(destination, text) catch e {
    fail match e {
      saving.Refusal(refusal) => refused_save(destination.file, refusal)
      io.Error(error) => not_saved(error)
    }
  }
}

fn run(options: Options) {
  claim if succeeds { io.write_stdout returned _ }

  // Turns are skipped only with --skip-turns.
  claim before matching.compare(_, skips_turns) { skips_turns == options.skip_turns }

  // With --resume, what's carried over comes from that file.
  claim before report.text(_, carried, _) {
    match options.resume {
      some(file) => any carry_over(source, _) returned earlier {
        read_text(file) returned source.text
          and carried is some(shown)
          and identical(shown, earlier)
      }
      none => carried is none
    }
  }

  // With --save, no card is printed until the very kits on the cards have been saved.
  claim before io.write_stdout(_) {
    if options.save is not none { saving.save returned _ }
  }

  claim before report.text(entries, carried, _) {
    every saving.save(_, text) returned _ {
      any kits_file.text(listed, earlier) returned written {
        written == text and identical(listed, entries) and identical(earlier, carried)
      }
    }
  }

  measured = read_batch(options)
  resumed = options.resume.map(file => Resumed { file, text: read_text(file) })
  carried: Carryover? = if resumed is some(source) { carry_over(source, measured) } else { none }

  // This comes before the search, which is slow, so that a refusal comes quickly.
  destination = options.save.map(file => choose_destination(file, resumed))
  free = carried?.free_parts()

  // Only new kits can lose their turns, since a saved number has to keep its meaning.
  comparison = matching.compare(free else measured, options.skip_turns) catch legacy.Overflow(_) {
    fail too_large()
  }

  entries = roster.of(carried, comparison.rematched) catch roster.OutOfNumbers(_) {
    fail bad_input("the kit numbers are too high to number the new kits on from them")
  }

  if destination is some(place) { save_kits(place, kits_file.text(entries, carried)) }
  io.write_stdout(report.text(entries, carried, comparison)) catch e {
    fail Failure { exit_code: 3, message: "the output is incomplete: {e}" }
  }
}

fn main() -> u8 {
  options = cli.read<Options>("lensmatch", reject_repeats: true) catch e { return cli.report(e) }
  run(options) catch failure {
    return io.report(failure.exit_code, "lensmatch: {system.unquoted_line(failure.message)}")
  }

  0
}
