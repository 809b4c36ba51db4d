// What the editor's files describe.
import unicode
import ./measures { Columns, Depth, Length }

// A name as it was typed, and the key that it's compared by, which ignores case and spacing.
pub data Name { text: Text, key: Text }

pub fn Name.new(text: Str) -> Name {
  Name { text, key: unicode.name_key(unicode.words(text).join(" ")) }
}

pub type PageNumber = Int where 1 <= it <= 999

pub data Page {
  letter: Text,  // Pages with the same letter are folded together. It may be empty.
  number: PageNumber,
  section: Name,
  columns: Columns,
  depth: Depth,
  flag: Length = 0,       // The depth kept at the top for the paper's or the section's name.
  is_open: Bool = false,  // An open page takes no ads but those that are booked on that very page.
} where flag < depth

pub fn Page.label(self) -> Text { "{@letter}{@number}" }

expect Name.new(" Used  CARS").key == Name.new("used cars").key
