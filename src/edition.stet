// What the editor's files describe.
import json { Json }
import unicode
import ./dummy { Spot }
import ./fallback { Planned }
import ./geometry { Rect }
import ./locks { Locks }
import ./measures { Columns, Depth, Length }

// A name as it was typed, and the key that it's compared by, which ignores case, spacing, the
// style of quotes and hyphens, and characters that can't be seen.
pub data Name { text: Text, key: Text }

// Spreadsheets put in curly quotes and dashes by themselves.
fn plain_form(c: Char) -> Char {
  match c {
    '\u{2018}' | '\u{2019}' | '\u{2bc}' => '\''
    '\u{201c}' | '\u{201d}' => '"'
    '\u{2010}'..='\u{2015}' => '-'
    else => c
  }
}

pub fn Name.new(text: Str) -> Name {
  var visible = ""
  for c in text.chars {
    if not unicode.is_default_ignorable(c) { visible.push_char(c) }
  }

  // Folding the case can make an apostrophe, so that comes first.
  var key = ""
  for c in unicode.name_key(unicode.words(visible).join(" ")).chars { key.push_char(plain_form(c)) }

  Name { text, key }
}

pub type PageNumber = Int where 1 <= it <= 999

// Pages with the same letter are folded together. The letter may be empty, as in a tabloid.
pub data Label { letter: Text, number: PageNumber }

pub Label is Json

pub Label is Shown {
  fn text(self) -> Text { "{@letter}{@number}" }
}

pub data Page {
  label: Label,
  section: Name,
  columns: Columns,
  depth: Depth,
  flag: Length = 0,       // The depth kept at the top for the paper's or the section's name.
  is_open: Bool = false,  // An open page takes no ads but those that are booked on that very page.
} where flag < depth

// The part of the page that ads and stories may use.
pub fn Page.body(self) -> Rect {
  Rect { left: 0, right: @columns, top: @flag, bottom: @depth }
}

// A spread is what a reader sees at once: an even page on the left and the next on the right.
pub spec fn same_or_facing(a: Label, b: Label) -> Bool {
  low = min(a.number, b.number)
  high = max(a.number, b.number)
  a.letter == b.letter and (low == high or (low % 2 == 0 and high == low + 1))
}

pub fn Label.shares_spread(self, other: Label) -> Bool {
  claim result == same_or_facing(self, other)

  @number / 2 == other.number / 2 and @letter == other.letter
}

// Where an ad or a story has to run. With neither field, it may run anywhere.
pub data Target { section: Name? = none, page: Label? = none }

pub fn Target.allows_section(self, page: Page) -> Bool {
  @section is none or @section?.key == page.section.key
}

pub fn Target.allows(self, page: Page) -> Bool {
  @allows_section(page) and (@page is none or @page == page.label)
}

// Sorts those with the least choice of pages first.
pub fn Target.choice(self) -> (Bool, Bool) { (@page is none, @section is none) }

// An ad's top left corner. Columns count from 1, at the left.
pub data Position { column: Columns, top: Length }

pub data Ad {
  id: Name,
  advertiser: Name,
  category: Name?,
  width: Columns,
  depth: Depth,
  target: Target,
  fixed: Position?,
  is_standby: Bool,  // A standby ad runs only if there's a hole for it.
} where fixed is none or (target.page is not none and not is_standby)

pub fn Ad.area(self) -> Int { @width * @depth }

pub fn Ad.fixed_rect(self) -> Rect? {
  position = try @fixed
  Rect.at(position.column - 1, position.top, @width, @depth)
}

pub fn Ad.may_run_on(self, page: Page) -> Bool {
  @target.allows(page) and (not page.is_open or @target.page is not none)
}

pub fn Ad.fits_alone_on(self, page: Page) -> Bool {
  @may_run_on(page)
    and page.body().contains(@fixed_rect() else Rect.at(0, page.flag, @width, @depth))
}

pub fn Ad.competes_with(self, other: Ad) -> Bool {
  @category is some(mine)
    and other.category is some(theirs)
    and mine.key == theirs.key
    and @advertiser.key != other.advertiser.key
}

pub data Story {
  slug: Name,
  length: Depth,  // The depth that it would take in a single column, with its headline and art.
  priority: Int,  // The lowest number goes first.
  target: Target,
  jump_after: Depth?,  // The most of it that may run on its first page.
}

// The most of the story that may run on its first page.
pub fn Story.longest_start(self) -> Int { min(@jump_after else @length, @length) }

// The pages are in reading order. Other modules refer to a page, an ad or a story by its index
// here.
pub data Edition {
  pages: List<Page>,
  ads: List<Ad>,
  stories: List<Story>,
  locks: Locks = Locks {},
  planned: Planned = Planned {},  // What to fall back on, in a run with locks.
}

pub fn Edition.without_stories(self) -> Edition { Edition { ..self, stories: [] } }

// A firm ad doesn't wait for a hole. It's an ordinary one, or a standby one that has gone to press.
pub fn Edition.is_firm(self, ad: Int) -> Bool { not @ads[ad].is_standby or @locks.ads.has(ad) }

pub fn Edition.firm_rows(self) -> List<Int> {
  claim every row in result { 0 <= row < @ads.size and @is_firm(row) }
  claim every row in 0..@ads.size {
    if not @ads[row].is_standby { result.has(row) }
  }

  claim every j in 0..result.size {
    every i in 0..j { result[i] < result[j] }
  }

  List.filled_by(@ads.size, ad => ad).filter(ad => @is_firm(ad))
}

// Keeps only the firm ads, whose indexes close up.
pub fn Edition.without_standby(self) -> Edition {
  rows = @firm_rows()
  var locked = Map<Int, Spot>()
  for row, spot in @locks.ads {
    locked[rows.find(row) else panic("a locked ad is firm")] = spot
  }

  Edition { ..self, ads: rows.map(row => @ads[row]), locks: Locks { ..@locks, ads: locked } }
}

pub fn Edition.pages_where(self, is_wanted: fn(Page) -> Bool) -> List<Int> {
  var wanted = List<Int>()
  for index, page in @pages {
    if is_wanted(page) { wanted.push(index) }
  }

  wanted
}

pub fn Edition.is_tied(self, story: Story) -> Bool { @locks.tied.has(story.slug.key) }

pub fn Edition.tied_stories(self) -> List<Story> { @stories.filter(story => @is_tied(story)) }

// Returns none if the story names no page, or one that the edition doesn't have. So it does if the
// page is locked or the story is tied, since then there's no room to make for it.
pub fn Edition.page_named_by(self, story: Story) -> Int? {
  label = try story.target.page
  named =
    try @pages.find_where(page => page.label.number == label.number and story.target.allows(page))
  if @locks.pages.has(named) or @is_tied(story) { none } else { named }
}

// How much of these stories asks for each page by name.
pub fn Edition.lengths_wanted_by(self, stories: [Story]) -> List<Int> {
  var lengths = List.filled(@pages.size, 0)
  for story in stories {
    if @page_named_by(story) is some(page) { lengths[page] += story.longest_start() }
  }

  lengths
}

expect Name.new(" Used  CARS").key == Name.new("used cars").key
expect Name.new("\u{149}").key == Name.new("\u{2bc}n").key
