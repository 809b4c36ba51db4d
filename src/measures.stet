// Lengths down a page. They're whole hundredths of an inch, so sums of them are exact.

pub const inch = 100

// These ranges are far beyond any press, and keep every area and sum well inside an Int.
pub type Length = Int where 0 <= it <= 999_999
pub type Depth = Int where 1 <= it <= 999_999
pub type Columns = Int where 1 <= it <= 99

type Inches = Decimal(2)

// Reads a number of inches, such as "10.5".
pub fn parse_length(text: Str) -> Length? { Length.of((try Inches.read(text)).units) }

pub fn inches(length: Int) -> Text { Inches.units(length).text().without_trailing_zeros() }

expect parse_length("10.5") == 1050 and parse_length("0") == 0
expect parse_length("-1") is none and parse_length("1.125") is none and parse_length("") is none
expect inches(1050) == "10.5" and inches(2000) == "20" and inches(0) == "0"

test "a length reads back as it's printed" (length: Length) {
  expect parse_length(inches(length)) == length
}
