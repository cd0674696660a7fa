// The names of classes, funds and groups: when two are the same, which are a total's, and how one
// is printed.
import unicode

pub type Kind = class | fund | group

// What a reader sees of a name: its words, without their case or any invisible characters.
pub fn key_of(name: Str) -> Text {
  var visible = ""
  for char in name.chars {
    if unicode.is_default_ignorable(char) { continue }
    visible.push_char(if char.is_unsafe_to_print() { ' ' } else { char })
  }

  unicode.name_key(unicode.words(visible).join(" "))
}

pub fn keys_of(names: [Text]) -> List<Text> {
  claim result.size == names.size, every at, name in names { result[at] == key_of(name) }

  names.map(name => key_of(name))
}

pub fn is_blank(name: Str) -> Bool { key_of(name).is_empty() }

pub fn is_same_name(a: Str, b: Str) -> Bool { key_of(a) == key_of(b) }

// A name's words without its punctuation, such as a colon, a "($)" or a footnote's mark.
fn words_in(key: Str) -> List<Str> {
  parts = unicode.split_where(key, char => not (unicode.is_letter(char) or unicode.is_digit(char)))
  parts.filter(word => not word.is_empty())
}

pub spec fn mentions_totals(name: Str) -> Bool {
  any word in words_in(key_of(name)) {
    word == "total" or word == "totals" or word == "subtotal" or word == "subtotals"
  }
}

pub spec fn ends_in_fund(name: Str) -> Bool { words_in(key_of(name)).last() == "fund" }

// A row or column of totals would be counted as more gifts. So a name is refused if it has one of
// these words in it, or if it's one of the other names.
const words_for_totals: List<Text> = ["total", "totals", "subtotal", "subtotals"]
const other_names_of_totals: List<Text> = ["sum", "all classes", "all funds"]

pub fn is_name_of_totals(kind: Kind, key: Str) -> Bool {
  words = words_in(key)
  if kind == :fund and words.last() == "fund" { return false }  // as in "Total Wellness Fund"
  words.any(word => words_for_totals.has(word)) or other_names_of_totals.has(words.join(" "))
}

const line_breaks = ascii_set("\n\r")

// Joins the lines of a name that was wrapped in the spreadsheet, with one space between them.
pub fn on_one_line(name: Str) -> Text {
  claim never panics
  claim terminates
  claim if not (name.has('\n') or name.has('\r')) { result == name }

  if name.find_in(line_breaks) is none { return name }
  lines = name.split_in(line_breaks).map(line => line.trim_chars(" "))
  lines.filter(line => not line.is_empty()).join(" ")
}
