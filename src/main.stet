// platereg MARKS LAYOUT [--tolerance MICRONS] [--key PLATE [--register MICRONS] [--brief]]
import cli
import io
import system
import unicode
import ./fit { Microns }
import ./input { InputError }
import ./job { KeyChoice, Setup }
import ./report { Report }

const default_register_limit = 100  // in microns

// Prints the shift, turn and size change that bring each printing plate into register.
// Both files are CSV with a header row, and positions are in millimeters.
data Options {
  marks: cli.File,          // the scanned marks, with the columns plate, label, x and y
  layout: cli.File,         // the reference positions, with the columns label, x and y
  tolerance: Microns = 50,  // how far from the fit a good mark may be
  key: Text?,               // the plate to leave alone, and bring the others to
  register: Microns?,       // how far from the key a plate in register may be (100 by default)
  brief: Bool,              // show a plate that's in register by one line (needs --key)
}
  where register is none or key is not none, "--register needs --key",
    not brief or key is not none, "--brief needs --key"

Options is cli.Cli {
  marks as "MARKS",
  layout as "LAYOUT",
  tolerance as "-t --tolerance MICRONS",
  key as "-k --key PLATE",
  register as "--register MICRONS",
  brief as "-b --brief"
}

table Exit        | code: u8 {
  all_trusted     | 0
  needs_attention | 1
  bad_input       | 2
  output_lost     | 3
}

fn read_file<T: Owned>(file: cli.File, parse: fn(Str) -> T fails InputError) -> T {
  text = io.read_text(file.path()) catch e { fail InputError { message: "{e.unquoted()}" } }
  parse(text) catch e { fail InputError { message: "{file.text()}: {e.message}" } }
}

fn run(options: Options) -> Report {
  // The report is on just what the files and the options say.
  claim if succeeds {
    any report.build(plates, setup, is_brief) returned built {
      identical(result, built)
        and is_brief == options.brief
        and (any input.read_plates(_) returned marks_read { identical(plates, marks_read) })
        and any Setup.new(setup_plates, layout, tolerance, choice) returned made {
          identical(setup, made)
            and identical(setup_plates, plates)
            and tolerance == options.tolerance
            and choice?.name == options.key.map(name => unicode.trim(name))
            and (if choice is some(chosen) { chosen.limit == (options.register else 100) })
            and any input.read_layout(_) returned layout_read { identical(layout, layout_read) }
        }
    }
  }

  plates = read_file(options.marks, text => input.read_plates(text))
  layout = read_file(options.layout, text => input.read_layout(text))
  limit = options.register else default_register_limit
  choice = options.key.map(name => KeyChoice { name: unicode.trim(name), limit })
  if choice is some(chosen) and not plates.has(chosen.name) {
    fail InputError { message: "{options.marks.text()}: there's no plate \"{chosen.name}\"" }
  }

  report.build(plates, Setup(plates, layout, options.tolerance, choice), options.brief)
}

fn complain(exit: Exit, message: Str) -> u8 {
  io.report(exit.code, "platereg: {system.unquoted_line(message)}")
}

fn main() -> u8 {
  // Unless output was lost, the whole report is printed, and the exit code is 0 just when every
  // plate is trusted.
  claim every run(_) returned built {
    if io.with_stdout failed _ {
      result == 3
    } else {
      io.printed() == report.whole_text(built)
        and result == if built.plates.all(section => section.is_trusted) { 0 } else { 1 }
    }
  }

  claim if run failed _ { result == 2 and io.with_stdout never called }
  claim run called or cli.report called

  options = cli.read<Options>("platereg") catch e { return cli.report(e) }
  answer = run(options) catch e { return complain(:bad_input, e.message) }
  io.with_stdout(add => add(answer.text())) catch e {
    return complain(:output_lost, "the output is incomplete: {e.text()}")
  }

  if answer.is_trusted() { Exit.all_trusted.code } else { Exit.needs_attention.code }
}
