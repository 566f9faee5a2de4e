// Reads a catalog from text.
import time { Date }
import ./catalog { Catalog, Terms }
import ./catalog_error { CatalogError }
import ./line_dates
import ./lines { BadLine, Malformed }
import ./numbers { Count, Positive }
import ./policy { PolicySchedule }
import ./reel_set { Kind, PartNames }

const forms: [Str] = [
  "period FORMAT RARITY N days N renewals [from DATE]",
  "set NAME FORMAT RARITY [parts PART...] [from DATE]",
  "borrower NAME on PRODUCTION...",
  "policy recall-notice|final-notice|lost|late-sets|pickup N [from DATE]",
  "closed DATE to DATE announced DATE",
]

pub fn parse(text: Str) -> Catalog {
  var catalog = Catalog(), policy = PolicySchedule()

  // A later line can mend a clash of `final-notice` and `lost`, so they're only compared at the
  // end. For each date, this has the last line that gave either, which is named if they clash then.
  var line_to_blame = Map<Date?, Int>()
  lines.for_each(text, (number, line) => {
    (words, from) = line_dates.split(line)
    if words is ["policy", "final-notice" | "lost", _] { line_to_blame[from] = number }
    add_line(edit catalog, edit policy, words, from) catch CatalogError(e) {
      fail Malformed { problem: "{e}" }
    }
  })

  catalog.set_policy(policy) catch e {
    fail BadLine { number: line_to_blame[e.from], problem: "{e}" }
  }

  catalog
}

fn add_line(edit catalog: Catalog, edit policy: PolicySchedule, words: [Str], from: Date?) {
  match words {
    ["period", format, rarity, days, "days" | "day", renewals, "renewals" | "renewal"] => {
      terms = Terms { days: parse_positive(days), renewals: parse_count(renewals) }
      catalog.add_period(Kind { format, rarity }, terms, from)
    }
    ["set", name, format, rarity] =>
      catalog.add_set(parse_name(name), Kind { format, rarity }, ["1"], from)
    ["set", name, format, rarity, "parts", _, ..] => {
      parts: PartNames = words[5..].map(word => parse_list_item(parse_name(word)))
      catalog.add_set(parse_name(name), Kind { format, rarity }, parts, from)
    }
    ["borrower", name, "on", _, ..] =>
      catalog.add_borrower(name, words[3..].map(word => parse_list_item(word)))
    ["policy", "recall-notice", days] => policy.add(:recall_notice(parse_count(days)), from)
    ["policy", "final-notice", days] => policy.add(:final_notice(parse_positive(days)), from)
    ["policy", "lost", days] => policy.add(:lost(parse_positive(days)), from)
    ["policy", "late-sets", count] => policy.add(:late_sets(parse_positive(count)), from)
    ["policy", "pickup", days] => policy.add(:pickup(parse_count(days)), from)
    ["closed", first, "to", last, "announced", announced] => catalog.add_closure(
      lines.parse_date(first),
      lines.parse_date(last),
      lines.parse_date(announced),
    )
    else => fail lines.unexpected(words.first(), forms)
  }
}

// The log writes reels as SET/PART,PART, so it couldn't name a set or a part that had those marks.
fn parse_name(word: Str) -> Text {
  if word.has('/') or word.has(',') {
    fail Malformed { problem: "{word} has a slash or a comma in it" }
  }

  word
}

// A list runs to the end of its line, so a remark, a comma or a date there would become a name.
fn parse_list_item(word: Str) -> Text {
  if word.starts_with("#") {
    fail Malformed {
      problem: "a part or a production can't start with #, and a comment needs its own line",
    }
  }

  if word.has(',') { fail Malformed { problem: "{word} has a comma in it" } }
  line_dates.check_list_item(word)
  word
}

fn parse_count(word: Str) -> Count {
  if word.to_int() is some(number) and number >= 0 { return number }
  fail Malformed { problem: "expected a number, 0 or more, but found {word}" }
}

fn parse_positive(word: Str) -> Positive {
  if word.to_int() is some(number) and number >= 1 { return number }
  fail Malformed { problem: "expected a number, 1 or more, but found {word}" }
}
