// What the editor's files describe.
import unicode
import ./geometry { Rect }
import ./measures { Columns, Depth, Length }

// A name as it was typed, and the key that it's compared by, which ignores case and spacing.
pub data Name { text: Text, key: Text }

pub fn Name.new(text: Str) -> Name {
  Name { text, key: unicode.name_key(unicode.words(text).join(" ")) }
}

pub type PageNumber = Int where 1 <= it <= 999

// Pages with the same letter are folded together. The letter may be empty, as in a tabloid.
pub data Label { letter: Text, number: PageNumber }

pub Label is Shown {
  fn text(self) -> Text { "{@letter}{@number}" }
}

pub data Page {
  label: Label,
  section: Name,
  columns: Columns,
  depth: Depth,
  flag: Length = 0,       // The depth kept at the top for the paper's or the section's name.
  is_open: Bool = false,  // An open page takes no ads but those that are booked on that very page.
} where flag < depth

// The part of the page that ads and stories may use.
pub fn Page.body(self) -> Rect {
  Rect { left: 0, right: @columns, top: @flag, bottom: @depth }
}

// Where an ad or a story has to run. With neither field, it may run anywhere.
pub data Target { section: Name? = none, page: Label? = none }

// An ad's top left corner. Columns count from 1, at the left.
pub data Position { column: Columns, top: Length }

pub data Ad {
  id: Name,
  advertiser: Name,
  category: Name?,
  width: Columns,
  depth: Depth,
  target: Target,
  fixed: Position?,
} where fixed is none or target.page is not none

pub data Story {
  slug: Name,
  length: Depth,  // The depth that it would take in a single column, with its headline and art.
  priority: Int,  // The lowest number goes first.
  target: Target,
  jump_after: Depth?,  // The most of it that may run on its first page.
}

// The pages are in reading order. Other modules refer to a page, an ad or a story by its index
// here.
pub data Edition { pages: List<Page>, ads: List<Ad>, stories: List<Story> }

expect Name.new(" Used  CARS").key == Name.new("used cars").key
