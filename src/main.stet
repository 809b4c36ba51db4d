// The command: reads the editor's files, and prints the dummy.
import cli
import io
import system
import ./drawing
import ./dummy { Dummy }
import ./edition { Edition }
import ./layout
import ./locking { Refusal }
import ./reading
import ./report
import ./rows { BadInput }
import ./saved_plan { SavedPlan }

// Lays out a newspaper's ads and stories, and draws each page.
// Exits with 1 if anything but a standby ad is left out, and with 2 if a file is missing or wrong,
// or a page can't be locked.
data Options {
  sections: cli.File,  // a CSV file of sections, pages and column grids
  ads: cli.File,       // a CSV file of booked ads
  stories: cli.File,   // a CSV file of stories, with their lengths and priorities
  save: cli.File?,     // also write the layout to this file
  from: cli.File?,     // a saved layout, whose locked pages are kept
  lock: List<Text>,    // the pages that have gone to press, such as A1,C1-C6; lists add up
} where (from is none) == lock.is_empty(), "--from and --lock have to be given together"

Options is cli.Cli {
  sections as "SECTIONS",
  ads as "ADS",
  stories as "STORIES",
  save as "--save PLAN",
  from as "--from PLAN",
  lock as "--lock PAGES"
}

type Unreadable { message: Text }

fn load<T: Owned>(file: cli.File, parse: fn(Str) -> T fails BadInput) -> T {
  text = io.read_text(file.path()) catch e { fail Unreadable { message: "{e.unquoted()}" } }
  parse(text) catch e {
    fail Unreadable { message: "{file.text()}, line {e.line}: {e.message}" }
  }
}

fn load_plan(file: cli.File) -> SavedPlan {
  contents = io.read(file.path()) catch e { fail Unreadable { message: "{e.unquoted()}" } }
  saved_plan.decode(contents)
    else fail Unreadable { message: "{file.text()} is damaged, or isn't a saved plan" }
}

fn load_edition(options: Options) -> Edition {
  edition = Edition {
    pages: load(options.sections, reading.read_sections),
    ads: load(options.ads, reading.read_ads),
    stories: load(options.stories, reading.read_stories),
  }

  file = options.from else return edition
  labels = options.lock.flat_map(list => {
    reading.parse_page_list(list) else fail Unreadable {
      message: "--lock should be a list of pages such as A1,C1-C6, but is \"{list}\"",
    }
  })

  locking.lock(edition, load_plan(file), labels)
}

type Unsaved { message: Text }

fn save_plan(options: Options, edition: Edition, dummy: Dummy) {
  file = options.save else return
  {
    for input in [options.sections, options.ads, options.stories] {
      if io.is_same_file(file.path(), input.path()) {
        fail Unsaved { message: "{file.text()} is one of the input files" }
      }
    }

    io.save(file.path(), saved_plan.encode(SavedPlan.new(edition, dummy)))
  } catch io.Error(e) {
    fail Unsaved { message: "{e.unquoted()}" }
  }
}

fn report_error(exit_code: u8, message: Str) -> u8 {
  io.report(exit_code, "dummy: {system.unquoted_line(message)}")
}

fn refuse(refusal: Refusal) -> u8 {
  for fault in refusal.faults { _ = report_error(2, fault.text()) }
  2
}

// Returns the exit code.
fn print_dummy(edition: Edition, dummy: Dummy) -> u8 {
  io.with_stdout(print => {
    for page in 0..edition.pages.size { print(drawing.draw_page(edition, dummy, page)) }
    print(report.report(edition, dummy))
  }) catch e {
    return report_error(3, "the output is incomplete: {e.text()}")
  }

  if dummy.is_complete(edition) { 0 } else { 1 }
}

fn main() -> u8 {
  options = cli.read<Options>("dummy", reject_repeats: true) catch e { return cli.report(e) }
  edition = load_edition(options) catch e {
    return match e {
      Unreadable(unreadable) => report_error(2, unreadable.message)
      Refusal(refusal) => refuse(refusal)
    }
  }

  dummy = layout.lay_out(edition) catch refusal { return refuse(refusal) }

  // Saving comes first, since a reader that stops early ends the program. A failure is reported
  // last, or it would scroll out of sight.
  save_plan(options, edition, dummy) catch e {
    _ = print_dummy(edition, dummy)
    return report_error(3, "the plan wasn't saved: {e.message}")
  }

  print_dummy(edition, dummy)
}
