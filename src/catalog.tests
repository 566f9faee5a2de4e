import ./sample { day }

const rare_film = Kind { format: "film", rarity: "rare" }
const common_film = Kind { format: "film", rarity: "common" }
const rare_tape = Kind { format: "tape", rarity: "rare" }

test "a set's period depends on both its format and its rarity" {
  var catalog = Catalog()
  catalog.add_period(rare_film, Terms { days: 7, renewals: 1 })
  catalog.add_period(common_film, Terms { days: 21, renewals: 2 })
  catalog.add_set("moon", rare_film, ["1", "2"])
  catalog.add_set("derby", common_film, ["1"])
  expect catalog.terms_on("moon", day(0)) == Terms { days: 7, renewals: 1 }
  expect catalog.terms_on("derby", day(0)) == Terms { days: 21, renewals: 2 }
  expect catalog.add_set("jazz", rare_tape, ["1"]) fails :no_period(_)
}

test "nothing can be declared twice" {
  var catalog = Catalog()
  catalog.add_period(rare_film, Terms { days: 7, renewals: 1 })
  catalog.add_set("moon", rare_film, ["1"])
  catalog.add_borrower("ann", ["news"])
  expect catalog.add_period(rare_film, Terms { days: 1, renewals: 0 }) fails :repeated_period(_)
  expect catalog.add_set("moon", rare_film, ["2"]) fails :repeated_set("moon")
  expect catalog.add_set("mars", rare_film, ["1", "2", "1"]) fails :repeated_part("mars")
  expect catalog.add_borrower("ann", ["arts"]) fails :repeated_borrower("ann")
  expect catalog.add_borrower("cat", ["arts", "news", "arts"]) fails :repeated_production("cat")
}

test "a repeated part is reported after a set's other mistakes, apart from a repeated date" {
  var catalog = Catalog()
  catalog.add_period(rare_film, Terms { days: 7, renewals: 1 })
  catalog.add_set("moon", rare_film, ["1"])
  catalog.add_set("moon", rare_film, ["1"], from: day(1))
  expect catalog.add_set("moon", rare_tape, ["1", "1"]) fails :no_period(_)
  expect catalog.add_set("moon", rare_film, ["1", "1"]) fails :repeated_set(_)
  expect catalog.add_set("mars", rare_film, ["1", "1"], from: day(1)) fails :no_undated_set(_)
  expect catalog.add_set("moon", rare_film, ["1", "1"], from: day(1)) fails :repeated_part(_)
}

test "a dated period holds from its day until the next, in whatever order they're added" {
  var catalog = Catalog()
  catalog.add_period(rare_film, Terms { days: 28, renewals: 1 })
  catalog.add_period(rare_film, Terms { days: 3, renewals: 1 }, from: day(20))
  catalog.add_set("moon", rare_film, ["1"])
  catalog.add_period(rare_film, Terms { days: 7, renewals: 1 }, from: day(10))
  expect [9, 10, 19, 20, 9999].filter_map(number => catalog.terms_on("moon", day(number))?.days)
    == [28, 7, 7, 3, 3]
}

test "a dated set holds from its day until the next, and its earlier parts stay known" {
  var catalog = Catalog()
  catalog.add_period(rare_film, Terms { days: 7, renewals: 1 })
  catalog.add_period(rare_tape, Terms { days: 21, renewals: 1 })
  catalog.add_set("moon", rare_film, ["a"])
  catalog.add_set("moon", rare_film, ["c"], from: day(20))
  catalog.add_set("moon", rare_tape, ["b"], from: day(10))
  (number, part, days, known) =
    each((9, "a", 7, "a"), (10, "b", 21, "ab"), (19, "b", 21, "ab"), (20, "c", 7, "abc"))
  expect catalog.set_on("moon", day(number))?.parts.join("") == part
  expect catalog.terms_on("moon", day(number))?.days == days
  for name in ["a", "b", "c"] {
    expect catalog.has_had_part("moon", name, day(number)) == known.contains(name)
  }
}

test "each number of the policy has its own dates, and they're checked together" {
  undated = Policy { recall_notice: 5 }
  var catalog = Catalog(undated), schedule = catalog.policy
  schedule.add(:lost(10), from: day(20))
  expect catalog.set_policy(schedule) fails NoFinalNotice { final_notice: 14, lost: 10, .. }
  expect catalog.policy_on(day(20)) == undated

  schedule.add(:final_notice(4), from: day(10))
  catalog.set_policy(schedule)
  expect catalog.policy_on(day(9)) == undated
  expect catalog.policy_on(day(each(10, 19))) == Policy { ..undated, final_notice: 4 }
  expect catalog.policy_on(day(20)) == Policy { ..undated, final_notice: 4, lost: 10 }
}

test "a closure may last one day, but can't end before it begins" {
  var catalog = Catalog()
  catalog.add_closure(day(9), day(9), day(0))
  expect catalog.add_closure(day(9), day(8), day(0)) fails :backward_closure(_, _)
  expect catalog.closures.size == 1
}
