// However a file is typed or pasted, it's read as its writer meant, or else it's refused.
import unicode
import ./catalog_file
import ./log_file

const plain_catalog = """
  # The catalog
  period film rare 14 days 1 renewal
  set moon film rare parts 1 2 3
  set jazz film rare
  borrower ann on news arts
  policy lost 40
  """

const plain_log = """
  # The log
  2027-01-04 checkout moon to ann for news
  # It's needed tonight.
  2027-01-05 recall moon
  2027-01-06 return moon/1,2
  """

fn expect_same_catalog_or_refusal(text: Str) {
  catalog = catalog_file.parse(text) catch _ { return }
  expect catalog == catalog_file.parse(plain_catalog)
}

// Returns a version of the text for each place that `from` is in, with `to` there instead.
fn with_one_replaced(text: Str, from: Str, to: Str) -> List<Text> {
  pieces = text.split_text(from).list()
  List.filled_by(
    pieces.size - 1,
    at => pieces[..at + 1].join(from) + to + pieces[at + 1..].join(from),
  )
}

test "a remark at the end of a line never adds to the catalog" (remark: Text) {
  ending = " #{remark.replace("\n", " ")}\n"
  for text in with_one_replaced(plain_catalog, "\n", ending) {
    expect_same_catalog_or_refusal(text)
  }
}

test "commas in a list never change its names" {
  list = each("1 2 3", "news arts")
  for written in with_one_replaced(list, " ", each(",", ", ", " , ")) {
    expect catalog_file.parse(plain_catalog.replace(list, written)) fails BadLine { .. }
  }
}

// Returns the word in every mix of capitals.
fn spellings(word: Str) -> List<Text> {
  if word.is_empty() { return [""] }
  spellings(word[1..]).flat_map(rest => [word[..1] + rest, word[..1].upper_ascii() + rest])
}

test "no attempt at a date adds names to a list, wherever it's put" {
  start = each("set x film rare parts", "set moon film rare parts", "borrower bob on")
  before = each("", "a b")
  date = each("", "2027-2-1", "2027-02-30", "1/2/27", "1 Feb 2027", "2027-02-01 c", "soon")
  after = each("", "from 2027-03-01")
  for word in spellings("from") + spellings("until") {
    text = "{plain_catalog}\n{start} {before} {word} {date} {after}"
    expect catalog_file.parse(text) fails BadLine { number: 7, .. }
  }
}

test "a no-break space isn't a part" {
  catalog = catalog_file.parse(plain_catalog.replace("1 2 3", "1 2 3 \u{a0}"))
  expect catalog.sets["moon"].undated?.parts == ["1", "2", "3"]
}

test "a word that can't be seen is refused" {
  expect catalog_file.parse(plain_catalog.replace("1 2 3", "1 2 3 \u{200b}")) fails BadLine {
    number: 3,
    problem: "it has an invisible word",
  }
}

test "a comment doesn't hide a log whose lines end in CR alone" {
  expect log_file.parse("# January\r2027-01-04 recall moon\r") fails BadLine {
    number: 1,
    problem: "lines have to end with LF or CR LF",
  }
}

// Every character that Unicode calls white space or invisible.
const unseen_chars: List<Char> = find_unseen_chars()

fn find_unseen_chars() -> List<Char> {
  var found = List<Char>()
  for code in 0..=0x10_ffff {
    if Char.of(u32(code)) is some(c) and (c.is_space() or unicode.is_default_ignorable(c)) {
      found.push(c)
    }
  }

  found
}

test "no unseen character adds a name to a list" {
  list = each("1 2 3", "news arts")
  for c in unseen_chars {
    expect_same_catalog_or_refusal(plain_catalog.replace(list, "{list} {c}"))
  }
}

test "no way of ending a line loses the next one" {
  ending = each("\r\n", "\r", "\u{b}", "\u{c}", "\u{85}", "\u{2028}", "\u{2029}")
  for text in with_one_replaced(plain_catalog, "\n", ending) {
    expect_same_catalog_or_refusal(text)
  }

  for text in with_one_replaced(plain_log, "\n", ending) {
    entries = log_file.parse(text) catch _ { continue }
    expect entries.map(entry => "{entry}") == log_file.parse(plain_log).map(entry => "{entry}")
  }
}

test "spacing that has only one meaning is accepted" {
  (from, to) = each(
    (" ", "\t"),
    (" ", "\u{a0}"),
    (" ", "\u{3000}"),
    ("\n", "\r\r\n"),
    ("\n", "\n\u{c}"),
    ("The catalog", "\u{200f} \u{200b}"),
  )

  expect catalog_file.parse(plain_catalog.replace(from, to)) == catalog_file.parse(plain_catalog)
}

test "a name may have a non-joiner in it, as Persian ones do" {
  expect catalog_file.parse("borrower a\u{200c}b on news").productions_of.has("a\u{200c}b")
}
