import ./sample { bob, day }

fn problem_in(text: Str) -> Text {
  _ = parse(text) catch e { return e.problem }
  "none"
}

test "an entry keeps its line, its date and its names" {
  expect parse("# January\n2027-01-04 confirm moon/1,3 by bob for arts\n")
    == [Entry { line: 2, date: day(4), set: "moon", action: :confirm(:only(["1", "3"]), bob) }]
}

test "every kind of entry prints as it was written" {
  line = "2027-01-04 " + each(
    "checkout moon to ann for news",
    "handover moon/2 from ann to bob",
    "confirm moon by bob for arts",
    "cancel moon/1,2",
    "renew moon",
    "recall moon",
    "return moon/3",
    "settle moon",
    "reserve moon by bob for arts",
    "recall moon by bob for arts",
    "withdraw moon by bob",
  )

  expect "{parse(line)[0]}" == line
}

test "a mistake is explained" {
  expect problem_in("2027-02-29 renew moon")
    == "expected a date such as 2027-01-31, but found 2027-02-29"
  expect problem_in("2027-01-04 renew") == "expected `DATE renew SET`"
  expect problem_in("2027-01-04 recall moon/1") == "recall is for a whole set, and not for parts"
  expect problem_in(each("2027-01-04", "2027-01-04 lend moon")).contains("or `DATE settle REELS`")
}

test "a slip in naming parts is never read as the whole set" {
  expect problem_in("2027-01-04 return moon/") == "expected SET or SET/PART,PART, but found moon/"
  expect problem_in("2027-01-04 return moon " + each("2", "#2", "/2"))
    == "expected `DATE return REELS`"
}

test "only a whole set has a queue" {
  (verb, rest) =
    each(("reserve", "by bob for arts"), ("recall", "by bob for arts"), ("withdraw", "by bob"))
  expect problem_in("2027-01-04 {verb} moon/1 {rest}")
    == "{verb} is for a whole set, and not for parts"
}
