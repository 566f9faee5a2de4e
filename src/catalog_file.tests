import ./closures { Closure }
import ./policy { Policy }
import ./sample { day }

fn problem_in(text: Str) -> Text {
  _ = parse(text) catch e { return "{e}" }
  "none"
}

test "every kind of line is read" {
  catalog = parse("""
    # A comment
    period film rare 7 days 1 renewal

    set moon film rare parts picture sound
    set   jazz   film rare
    borrower ann on news arts
    policy lost 5
    policy final-notice 4
    policy recall-notice 0
    policy late-sets 9
    policy pickup 0
    closed 2027-01-02 to 2027-01-03 announced 2027-01-01
    """)

  expect catalog.terms_on("moon", day(0)) == Terms { days: 7, renewals: 1 }
  expect catalog.set_on("moon", day(0))?.parts == ["picture", "sound"]
  expect catalog.set_on("jazz", day(0))?.parts == ["1"]
  expect catalog.productions_of["ann"] == ["news", "arts"]
  expect catalog.closures == [Closure { first: day(2), last: day(3), announced: day(1) }]
  expect catalog.policy_on(day(0))
    == Policy { recall_notice: 0, final_notice: 4, lost: 5, late_sets: 9, pickup: 0 }
}

test "a policy that isn't given has its usual value" {
  expect parse("").policy_on(day(0))
    == Policy { recall_notice: 2, final_notice: 14, lost: 30, late_sets: 3, pickup: 3 }
}

test "a byte-order mark and CR LF are accepted" {
  expect parse("\u{feff}policy lost 60\r\n").policy_on(day(0)).lost == 60
}

test "a mistake is reported with its line" {
  expect problem_in("\nborrower ann on") == "line 2: expected `borrower NAME on PRODUCTION...`"
  expect problem_in("set moon film rare") == "line 1: no period has been given for rare film"
  expect problem_in("set a/b film rare") == "line 1: a/b has a slash or a comma in it"
  expect problem_in("set a film rare parts 1,2") == "line 1: 1,2 has a slash or a comma in it"
  expect problem_in("period a b 0 days 0 renewals")
    == "line 1: expected a number, 1 or more, but found 0"
  expect problem_in("policy {each("recall-notice", "pickup")} -1")
    == "line 1: expected a number, 0 or more, but found -1"
  expect problem_in("policy lost 40\npolicy lost 50")
    == "line 2: that policy has already been given"
  expect problem_in("policy lost 14") == "line 1: final-notice (14) has to be less than lost (14)"
  expect problem_in("borrower a\u{1b}n on news") == "line 1: it has a control character"
}

test "a remark after a list isn't read as more parts or productions" {
  expect problem_in("period a b 7 days 1 renewal\nset moon a b parts 1 2 # fragile")
    == "line 2: a part or a production can't start with #, and a comment needs its own line"
  expect problem_in("borrower ann on news # not sport")
    == "line 1: a part or a production can't start with #, and a comment needs its own line"
}

test "a comma between productions isn't read as part of a name" {
  expect problem_in("borrower ann on news, arts") == "line 1: news, has a comma in it"
}

test "a dated period needs a real date, and an undated period above it" {
  period = "period film rare 7 days 1 renewal"
  expect problem_in("{period} from 2027-01-01\n{period}")
    == "line 1: rare film needs a period with no date first"
  expect problem_in("{period}\n{period} from 2027-02-29")
    == "line 2: expected a date such as 2027-01-31, but found 2027-02-29"
  expect problem_in("{period} {each("from", "2027-01-01", "from 2027-01-01 from 2027-01-02")}")
    == "line 1: expected `period FORMAT RARITY N days N renewals [from DATE]`"
}

test "a dated policy needs a real date, and one of its own" {
  expect problem_in("policy lost 20 from soon")
    == "line 1: expected a date such as 2027-01-31, but found soon"
  name = each("recall-notice", "final-notice", "lost", "late-sets", "pickup")
  line = "policy {name} 20 from 2027-01-01"
  expect problem_in("{line}\n{line}\n{line}")
    == "line 2: that policy has already been given from 2027-01-01"
}

test "the line that's named begins the first day with no final notice" {
  expect problem_in("""
    policy final-notice 50 from 2027-09-01
    policy lost 10 from 2027-06-01
    policy final-notice 5 from 2027-06-02
    policy late-sets 1 from 2027-06-01
    policy final-notice 10
    """)
    == "line 2: from 2027-06-01, final-notice (10) has to be less than lost (10)"
}

test "from and until are ordinary names outside a list" {
  word = each("from", "until")
  catalog = parse("""
    period {word} {word} 7 days 1 renewal
    set {word} {word} {word}
    set {word} {word} {word} parts to back from 2027-01-01
    borrower {word} on news
    """)
  expect catalog.set_on(word, day(1))?.parts == ["to", "back"]
}

test "a borrower can't start from a date" {
  date = each("2027-01-01", "2027-02-30", "0000-00-00", "9999-99-99")
  expect problem_in("borrower ann on news from {date}")
    == "line 1: only a period, a set or a policy can start from a date"
}

test "a dated set needs a real date" {
  line = each("set moon a b parts 1 2", "set moon a b", "set moon")
  date = each("2027-02-30", "0000-00-00", "9999-99-99")
  expect problem_in("period a b 7 days 1 renewal\n{line} from {date}")
    == "line 2: expected a date such as 2027-01-31, but found {date}"
}

test "a dated set is given whole, below its undated line and its own period" {
  period = "period a b 7 days 1 renewal"
  rest = each("from 2027-01-01", "parts 1 2 from 2027-01-01")
  expect problem_in("{period}\nset moon a b {rest}\nset moon a b")
    == "line 2: moon needs a line with no date first"
  expect problem_in("{period}\nset moon a b\nset moon a c {rest}\nperiod a c 7 days 1 renewal")
    == "line 3: no period has been given for c a"
  expect problem_in("{period}\nset moon a b\nset moon a b parts 2 2 from 2027-01-01")
    == "line 3: two parts of moon have the same name"
  expect problem_in("{period}\nset moon a b\nset moon {each("", "a", "a b parts")} from 2027-01-01")
    == "line 3: expected `set NAME FORMAT RARITY [parts PART...] [from DATE]`"
}

test "a part or a production can still be named by a date" {
  names = each("2027-01-01", "fromage 2027-01-01 on", "to 2027-01-01")
  catalog = parse("period a b 7 days 1 renewal\nset s a b parts {names}\nborrower ann on {names}")
  expect catalog.set_on("s", day(0))?.parts.join(" ") == names
  expect catalog.productions_of["ann"].join(" ") == names
}

test "from and a word of any other shape are a mistake too" {
  word = each("2027-2-30", "2027-02-300", "12027-02-30", "2027-02-3x", "2027.02.30", "2027002030")
  expect problem_in("borrower ann on from {word}")
    == "line 1: a part or a production can't be called from"
}

test "a closure has just one form" {
  rest = each(
    "",
    "2027-01-02 announced 2027-01-01",
    "2027-01-02 to 2027-01-03",
    "2027-01-02 to 2027-01-03 from 2027-01-01",
    "2027-01-02 until 2027-01-03 announced 2027-01-01",
    "2027-01-02 to 2027-01-03 announced 2027-01-01 from 2027-01-01",
  )

  expect problem_in("closed {rest}") == "line 1: expected `closed DATE to DATE announced DATE`"
}

test "each of a closure's dates has to be real" {
  var dates = ["2027-01-01", "2027-03-01", "2027-01-01"]
  dates[each(0..3)] = "2027-02-29"
  expect problem_in("closed {dates[0]} to {dates[1]} announced {dates[2]}")
    == "line 1: expected a date such as 2027-01-31, but found 2027-02-29"
}
