// The command: reads the editor's files, and prints the dummy.
import cli
import io
import system
import ./drawing
import ./edition { Edition }
import ./layout
import ./reading
import ./report
import ./rows { BadInput }

// Lays out a newspaper's ads and stories, and draws each page.
// Exits with 1 if anything is left out, and with 2 if a file is missing or wrong.
data Options {
  sections: cli.File,  // a CSV file of sections, pages and column grids
  ads: cli.File,       // a CSV file of booked ads
  stories: cli.File,   // a CSV file of stories, with their lengths and priorities
}

Options is cli.Cli { sections as "SECTIONS", ads as "ADS", stories as "STORIES" }

type Unreadable { message: Text }

fn load<T: Owned>(file: cli.File, parse: fn(Str) -> T fails BadInput) -> T {
  text = io.read_text(file.path()) catch e { fail Unreadable { message: "{e.unquoted()}" } }
  parse(text) catch e {
    fail Unreadable { message: "{file.text()}, line {e.line}: {e.message}" }
  }
}

fn load_edition(options: Options) -> Edition {
  Edition {
    pages: load(options.sections, reading.read_sections),
    ads: load(options.ads, reading.read_ads),
    stories: load(options.stories, reading.read_stories),
  }
}

fn report_error(exit_code: u8, message: Str) -> u8 {
  io.report(exit_code, "dummy: {system.unquoted_line(message)}")
}

fn main() -> u8 {
  options = cli.read<Options>("dummy") catch e { return cli.report(e) }
  edition = load_edition(options) catch e { return report_error(2, e.message) }
  dummy = layout.lay_out(edition)
  io.with_stdout(print => {
    for page in 0..edition.pages.size { print(drawing.draw_page(edition, dummy, page)) }
    print(report.report(edition, dummy))
  }) catch e {
    return report_error(3, "the output is incomplete: {e.text()}")
  }

  if dummy.is_complete() { 0 } else { 1 }
}
