// Finds the date on a line of the catalog.
//
// A period, a set or a policy may end with `from DATE`. A list of parts or productions also runs to
// the end of its line, so a mistyped date could pass for more names. To prevent that, `split` takes
// off whatever is meant as a date, and `check_list_item` refuses any other `from` or `until`.
import time { Date }
import ./lines { Malformed }

// Returns a line's words without their `from DATE`, and that date.
pub fn split(words: [Str]) -> ([Str], Date?) {
  [.., "from", last] = words else return (words, none)
  before = words[..words.size - 2]
  match before {
    // This `from` stands where a set's name or format does, and either may be called that.
    ["set"] | ["set", _] if not looks_like_date(last) => (words, none)
    ["set", ..] | ["period", _, _, _, _, _, _] | ["policy", _, _] =>
      (before, lines.parse_date(last))
    ["borrower", ..] if looks_like_date(last) => fail Malformed {
      problem: "only a period, a set or a policy can start from a date",
    }
    else => (words, none)
  }
}

pub fn check_list_item(word: Str) {
  if word.lower_ascii() is "from" | "until" {
    fail Malformed { problem: "a part or a production can't be called {word}" }
  }
}

// The word is shaped like YYYY-MM-DD, whether or not there's such a day.
fn looks_like_date(word: Str) -> Bool {
  word.bytes.map(byte => if byte.is_digit() { '0' } else { byte }) == "0000-00-00".bytes
}
