// What the catalog's and the log's formats share: each line is a list of words.

pub data BadLine { number: Int, problem: Text }

BadLine is Shown {
  fn text(self) -> Text { "line {@number}: {@problem}" }
}

// What's wrong with the line that's being read.
pub data Malformed { problem: Text }

// Calls `handle` with the number and the words of each line that isn't blank or a comment. Only a
// whole line can be a comment, or else "return moon #2" would bring back all of moon.
pub fn for_each(text: Str, handle: fn(Int, [Str]) fails Malformed) {
  for index, line in text.trim_prefix("\u{feff}").lines() {
    words = line.words().list()
    if words.is_empty() or words[0].starts_with("#") { continue }

    number = index + 1
    if words.any(word => word.chars.any(c => c.is_unsafe_to_print())) {
      fail BadLine { number, problem: "it has a control character" }
    }

    handle(number, words) catch e { fail BadLine { number, problem: e.problem } }
  }
}

// Explains a line that fits none of `forms`, by showing the one that it seems to be trying for.
pub fn unexpected(keyword: Str?, forms: [Str]) -> Malformed {
  likely = forms.filter(form => keyword is some(word) and form.words().has(word))
  shown: [Str] = if likely.is_empty() { forms } else { likely }
  Malformed { problem: "expected " + shown.map(form => "`{form}`").join(" or ") }
}
