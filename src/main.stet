// The command: reads the editor's files, and prints the dummy.
import cli
import io
import system
import ./drawing
import ./dummy { Dummy }
import ./edition { Edition }
import ./layout
import ./reading
import ./report
import ./rows { BadInput }
import ./saved_plan { SavedPlan }

// Lays out a newspaper's ads and stories, and draws each page.
// Exits with 1 if anything is left out, and with 2 if a file is missing or wrong.
data Options {
  sections: cli.File,  // a CSV file of sections, pages and column grids
  ads: cli.File,       // a CSV file of booked ads
  stories: cli.File,   // a CSV file of stories, with their lengths and priorities
  save: cli.File?,     // also write the layout to this file
}

Options is cli.Cli {
  sections as "SECTIONS", ads as "ADS", stories as "STORIES", save as "--save PLAN"
}

type Unreadable { message: Text }

fn load<T: Owned>(file: cli.File, parse: fn(Str) -> T fails BadInput) -> T {
  text = io.read_text(file.path()) catch e { fail Unreadable { message: "{e.unquoted()}" } }
  parse(text) catch e {
    fail Unreadable { message: "{file.text()}, line {e.line}: {e.message}" }
  }
}

fn load_edition(options: Options) -> Edition {
  Edition {
    pages: load(options.sections, reading.read_sections),
    ads: load(options.ads, reading.read_ads),
    stories: load(options.stories, reading.read_stories),
  }
}

type Unsaved { message: Text }

fn save_plan(options: Options, edition: Edition, dummy: Dummy) {
  file = options.save else return
  {
    for input in [options.sections, options.ads, options.stories] {
      if io.is_same_file(file.path(), input.path()) {
        fail Unsaved { message: "{file.text()} is one of the input files" }
      }
    }

    io.save(file.path(), saved_plan.encode(SavedPlan.new(edition, dummy)))
  } catch io.Error(e) {
    fail Unsaved { message: "{e.unquoted()}" }
  }
}

fn report_error(exit_code: u8, message: Str) -> u8 {
  io.report(exit_code, "dummy: {system.unquoted_line(message)}")
}

// Returns the exit code.
fn print_dummy(edition: Edition, dummy: Dummy) -> u8 {
  io.with_stdout(print => {
    for page in 0..edition.pages.size { print(drawing.draw_page(edition, dummy, page)) }
    print(report.report(edition, dummy))
  }) catch e {
    return report_error(3, "the output is incomplete: {e.text()}")
  }

  if dummy.is_complete() { 0 } else { 1 }
}

fn main() -> u8 {
  options = cli.read<Options>("dummy") catch e { return cli.report(e) }
  edition = load_edition(options) catch e { return report_error(2, e.message) }
  dummy = layout.lay_out(edition)

  // Saving comes first, since a reader that stops early ends the program. A failure is reported
  // last, or it would scroll out of sight.
  save_plan(options, edition, dummy) catch e {
    _ = print_dummy(edition, dummy)
    return report_error(3, "the plan wasn't saved: {e.message}")
  }

  print_dummy(edition, dummy)
}
