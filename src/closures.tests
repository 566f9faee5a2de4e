import ./sample { day }

fn closed_for(spans: [(Int, Int)]) -> ClosedDays {
  closures =
    spans.map(((first, last)) => Closure { first: day(first), last: day(last), announced: day(0) })
  ClosedDays(closures, day(0))
}

test "both ends of a closure are closed, and one open day keeps two apart" {
  closed = closed_for([(7, 8), (3, 5)])
  expect [2, 3, 5, 6, 7, 8, 9].filter_map(days => closed.open_day_after(day(0), days))
    == [2, 6, 6, 6, 9, 9, 9].map(day)
}

test "a closure is known from the day of its announcement, in whatever order they're listed" {
  listed = [(2, 20), (0, 5), (3, 20), (1, 10)]
  closures = listed.map(((number, announced)) => Closure {
    first: day(number),
    last: day(number),
    announced: day(announced),
  })

  var closed = ClosedDays(closures, day(0))
  for (today, open) in [(4, 0), (5, 1), (9, 1), (10, 2), (19, 2), (20, 4)] {
    closed.advance_to(day(today))
    expect closed.open_day_after(day(0), 0) == day(open)
    expect ClosedDays(closures, day(today)).open_day_after(day(0), 0) == day(open)
  }
}

test "the calendar may have no open day left" {
  last = Date { year: 9999, month: 12, day: 31 }
  var closed = closed_for([])
  closed.add(Closure { first: day(5), last: Date { ..last, day: 30 }, announced: day(0) })
  expect closed.open_day_after(day(0), 5) == last

  closed.add(Closure { first: last, last, announced: day(0) })
  expect closed.open_day_after(day(0), 4) == day(4)
  expect closed.open_day_after(day(0), each(5, Int.max_value())) is none
}

// With so few days, closures often touch, overlap or repeat.
type Start = Int where 0 <= it <= 40
type Length = Int where 0 <= it <= 6

test "the next open day is the one that's found by trying each day" (drawn: List<(Start, Length)>) {
  spans = drawn.map(((start, length)) => (Int(start), start + length))
  closed = closed_for(spans)
  for days in 0..50 {
    var open = days
    while spans.any(((first, last)) => first <= open <= last) { open += 1 }
    expect closed.open_day_after(day(0), days) == day(open)
  }
}
