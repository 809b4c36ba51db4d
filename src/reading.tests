import random
import unicode

const sections_header = "section,pages,columns,depth,flag,open\n"

fn sections_problem(rows: Str) -> Text {
  _ = read_sections(sections_header + rows) catch e { return "{e.line}: {e.message}" }
  "accepted"
}

test "each row of the sections file gives a run of pages its grid" {
  pages =
    read_sections(sections_header + "News,A1,6,21,2.5,yes\nNews,a2-3,5,20,,\nArts,B1-B2,4,14,,no")
  expect pages.map(page => "{page.label}") == ["A1", "A2", "A3", "B1", "B2"]
  expect pages.map(page => page.columns) == [6, 5, 5, 4, 4]
  expect pages[0].flag == 250 and pages[0].is_open and pages[0].depth == 2100
  expect pages[1].flag == 0 and not pages[1].is_open and pages[4].section.text == "Arts"
}

test "a spreadsheet's export is read, whatever the order and case of its columns" {
  pages =
    read_sections("\u{feff}Depth, Pages ,Columns,Section\r\n14, 1-2 ,5,\"News, etc\"\r\n,,,\r\n")
  expect pages.map(page => "{page.label}") == ["1", "2"] and pages[0].section.text == "News, etc"
}

test "pages can't be skipped, repeated or out of order" {
  expect sections_problem("News,A2,6,21,,") == "2: page A2 has to come right after A1"
  expect sections_problem("News,A1-2,6,21,,\nArts,A2-4,6,21,,") == "3: page A2 is listed twice"
  expect sections_problem("News,A1,6,21,,\nArts,B1,6,21,,\nNews,A2,6,21,,")
    == "4: page A2 has to come right after A1"
  expect sections_problem("") == "1: there are no pages"
  range = each("A3-A1", "A1-B4", "A", "A0", "A1-1000", "É1", "A1-")
  expect sections_problem("News,{range},6,21,,").starts_with("2: pages should be a page or a range")
}

test "a bad cell is named" {
  expect sections_problem(",A1,6,21,,") == "2: section is blank"
  expect sections_problem("News,A1,0,21,,")
    == `2: columns should be a whole number from 1 to 99, but is "0"`
  expect sections_problem("News,A1,6,0,,")
    == `2: depth should be from 0.01 to 9999.99 inches, with at most two decimals, but is "0"`
  expect sections_problem("News,A1,6,21,21,")
    == `2: flag should be less than the page's depth, but is "21"`
  expect sections_problem("News,A1,6,21,,maybe") == `2: open should be yes or no, but is "maybe"`
  expect sections_problem("\u{1b}[2J,A1,6,21,,")
    == "2: section has a line break or another control character in it"
  expect sections_problem("News,A1").starts_with("2: ")
}

test "a column with no name is allowed, but only if it's blank" {
  header = "section,pages,columns,depth,,\n"
  expect read_sections(header + "News,A1,6,21,,").size == 1
  expect read_sections(header + "News,A1,6,21,,2") fails BadInput {
    line: 2,
    message: `"2" is in a column with no name`,
  }
}

test "a missing or unknown column is refused" {
  expect read_sections("section,pages,columns\n") fails BadInput {
    line: 1,
    message: `the column "depth" is missing`,
  }

  expect read_sections("section,pages,columns,depth,flg\n") fails BadInput { line: 1, .. }
}

const ads_header = "id,advertiser,category,width,depth,section,page,column,top\n"

fn ads_problem(rows: Str) -> Text {
  _ = read_ads(ads_header + rows) catch e { return "{e.line}: {e.message}" }
  "accepted"
}

test "an ad may be booked anywhere, in a section, on a page or at a fixed position" {
  ads = read_ads(
    ads_header + """
      1,Ace Ford,Cars,3,10.5,,,,
      2,Bo's Diner,,2,4,Sports,,,
      3,City Bank,banks,6,2,,a1,1,19
      """
  )
  expect ads[0].target == Target {} and ads[0].fixed is none and ads[0].category?.key == "cars"
  expect ads[0].width == 3 and ads[0].depth == 1050
  expect ads[1].target.section?.text == "Sports" and ads[1].category is none
  expect ads[2].target.page == Label { letter: "A", number: 1 }
  expect ads[2].fixed == Position { column: 1, top: 1900 }
}

test "half a fixed position, a repeated id and a bad page are refused" {
  position = each(",1,0", "A1,1,", "A1,,0")
  expect ads_problem("1,Ace,,1,1,,{position}")
    == "2: a fixed position needs a page, a column and a top"
  expect ads_problem("x,Ace,,1,1,,,,\nX,Bo,,1,1,,,,") == `3: id "X" is already used on line 2`
  expect ads_problem("1,Ace,,1,1,,back,,") == `2: page should be a page such as A3, but is "back"`
}

const standby_header = "id,advertiser,category,width,depth,page,column,top,standby\n"

test "standby is yes or no in any case, or blank" {
  (cell, is_standby) = each(("yes", true), (" YES ", true), ("No", false), ("", false))
  expect read_ads("{standby_header}1,Ace,,1,2,A1,,,{cell}")[0].is_standby == is_standby
  expect read_ads("{standby_header}1,Ace,,1,2,,,,maybe") fails BadInput {
    line: 2,
    message: `standby should be yes or no, but is "maybe"`,
  }
}

test "a standby ad can't have a fixed position, or a part of one" {
  position = each("A1,1,5", "A1,1,", ",,5")
  expect read_ads(
    "{standby_header}1,Ace,,1,3,A1,1,0,no\n2,Subscribe,,1,2,{position},yes"
  ) fails BadInput { line: 3, message: "a standby ad can't have a fixed position" }
}

// Gives the keys of an ad's names, as they're compared.
fn keys_of(cells: [Text]) -> List<Text?> {
  ad = read_ads("id,advertiser,category,section,width,depth\n{cells.join(",")},1,1")[0]
  [ad.id.key, ad.advertiser.key, ad.category?.key, ad.target.section?.key]
}

test "names that look the same are the same, and a cell that looks blank is" (seed: u32) {
  var rng = random.new(seed)
  invisible = List
    .filled_by(0x10000, code => code)
    .filter_map(code => Char.of(u32(code)))
    .filter(c => unicode.is_default_ignorable(c) and not c.is_unsafe_to_print())
  plain: List<Text> = ["7", "Ace Ford", if rng.chance(0.5) { "Cafe\u{301}s" } else { "" }, " "]
  pasted = plain.map(cell => {
    var chars = cell.char_list()
    for _ in 0..rng.below(3) {
      chars.insert(rng.below(chars.size + 1), invisible[rng.below(invisible.size)])
    }

    chars.map(c => "{c}").join("")
  })

  expect keys_of(pasted) == keys_of(plain)
}

// Each of these is one mark, in all the ways that it may be typed.
const marks: List<Text> = [
  "'\u{2018}\u{2019}\u{2bc}",
  "\"\u{201c}\u{201d}",
  "-\u{2010}\u{2011}\u{2012}\u{2013}\u{2014}\u{2015}",
]

fn quoted(cell: Str) -> Text { "\"{cell.replace("\"", "\"\"")}\"" }

test "names are the same however their quotes and hyphens are typed" (seed: u32) {
  var rng = random.new(seed), one = "a", other = "a"
  for _ in 0..1 + rng.below(4) {
    forms = marks[rng.below(marks.size)].char_list()
    after = ["", "s", " wear"][rng.below(3)]
    one.add("{forms[rng.below(forms.size)]}{after}")
    other.add("{forms[rng.below(forms.size)]}{after}")
  }

  (first, second) = (quoted(one), quoted(other))
  expect keys_of(List.filled(4, first)) == keys_of(List.filled(4, second))

  // A repeat is refused, and named as it was typed.
  expect ads_problem("{first},Ace,,1,1,,,,\n{second},Bo,,1,1,,,,")
    == "3: id \"{other}\" is already used on line 2"
  expect read_stories("slug,length,priority\n{first},1,1\n{second},1,1") fails BadInput {
    line: 3,
    ..,
  }
}

test "no other character passes for a quote or a hyphen, and nothing else is guessed" {
  keys = marks.map(forms => Name.new("a{forms.char_list()[0]}b").key)
  for code in 0..0x10000 {
    c = Char.of(u32(code)) else continue
    expect keys.find(Name.new("a{c}b").key) == marks.find_where(forms => forms.chars.has(c))
  }

  expect Name.new("car").key != Name.new("cars").key
}

test "stories have a length and a priority" {
  stories = read_stories("slug,length,priority,page,jump_after\nflood,32.5,1,A1,12\nfair,8,3,,")
  expect stories[0].length == 3250 and stories[0].jump_after == 1200
  expect stories[1].priority == 3 and stories[1].jump_after is none
  expect read_stories("slug,length,priority\n").is_empty()
  expect read_stories("slug,length,priority\nflood,3,top") fails BadInput {
    line: 2,
    message: `priority should be a whole number, but is "top"`,
  }
}

test "a list of pages has ranges as the sections file does" {
  expect parse_page_list("a1, C2-C3,D9-10,7") is some(labels)
    and labels.map(label => "{label}").join(" ") == "A1 C2 C3 D9 D10 7"
  expect parse_page_list(each("", "A", "A0", "A1,", ",A1", "A3-A1", "A1-B2", "A1 A2", "A1-"))
    is none
}
