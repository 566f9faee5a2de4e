// What the catalog's and the log's formats share: each line is a list of words.
import time { Date }
import unicode

pub data BadLine { number: Int, problem: Text }

BadLine is Shown {
  fn text(self) -> Text { "line {@number}: {@problem}" }
}

// What's wrong with the line that's being read.
pub data Malformed { problem: Text }

// Calls `handle` with the number and the words of each line that isn't blank or a comment. Only a
// whole line can be a comment, or else "return moon #2" would bring back all of moon.
pub fn for_each(text: Str, handle: fn(Int, [Str]) fails Malformed) {
  for index, line in lines_of(text) {
    number = index + 1
    words = words_of(line) catch e { fail BadLine { number, problem: e.problem } }
    if words.is_empty() { continue }

    handle(number, words) catch e { fail BadLine { number, problem: e.problem } }
  }
}

// Returns the number of the last line, if it isn't blank and has no line break.
pub fn unended_line(text: Str) -> Int? {
  if text.ends_with("\n") { return none }

  all = lines_of(text)
  if unicode.trim(try all.last()).is_empty() { none } else { all.size }
}

fn lines_of(text: Str) -> List<Str> { text.trim_prefix("\u{feff}").lines() }

// Returns the words that a reader would see. A comment has no words.
fn words_of(line: Str) -> List<Str> {
  // An editor may show what follows one of these as a new line, which a comment mustn't swallow.
  if unicode.trim(line).chars.any(is_line_break) {
    fail Malformed { problem: "lines have to end with LF or CR LF" }
  }

  words = unicode.words(line)
  if words.is_empty() or words[0].starts_with("#") { return [] }

  for word in words {
    if word.chars.any(c => c.is_unsafe_to_print()) {
      fail Malformed { problem: "it has a control character" }
    }

    if word.chars.all(unicode.is_default_ignorable) {
      fail Malformed { problem: "it has an invisible word" }
    }
  }

  words
}

fn is_line_break(c: Char) -> Bool {
  c is '\r' | '\u{b}' | '\u{c}' | '\u{85}' | '\u{2028}' | '\u{2029}'
}

pub fn parse_date(word: Str) -> Date {
  Date.parse(word)
    else fail Malformed { problem: "expected a date such as 2027-01-31, but found {word}" }
}

// Explains a line that fits none of `forms`, by showing the one that it seems to be trying for.
pub fn unexpected(keyword: Str?, forms: [Str]) -> Malformed {
  likely = forms.filter(form => keyword is some(word) and form.words().has(word))
  shown: [Str] = if likely.is_empty() { forms } else { likely }
  Malformed { problem: "expected " + shown.map(form => "`{form}`").join(" or ") }
}
