const rare_film = Kind { format: "film", rarity: "rare" }
const common_film = Kind { format: "film", rarity: "common" }
const rare_tape = Kind { format: "tape", rarity: "rare" }

test "a set's period depends on both its format and its rarity" {
  var catalog = Catalog()
  catalog.add_period(rare_film, Terms { days: 7, renewals: 1 })
  catalog.add_period(common_film, Terms { days: 21, renewals: 2 })
  catalog.add_set("moon", rare_film, ["1", "2"])
  catalog.add_set("derby", common_film, ["1"])
  expect catalog.sets["moon"].terms == Terms { days: 7, renewals: 1 }
  expect catalog.sets["derby"].terms == Terms { days: 21, renewals: 2 }
  expect catalog.add_set("jazz", rare_tape, ["1"]) fails :no_period(_)
}

test "nothing can be declared twice" {
  var catalog = Catalog()
  catalog.add_period(rare_film, Terms { days: 7, renewals: 1 })
  catalog.add_set("moon", rare_film, ["1"])
  catalog.add_borrower("ann", ["news"])
  expect catalog.add_period(rare_film, Terms { days: 1, renewals: 0 }) fails :repeated_period(_)
  expect catalog.add_set("moon", rare_film, ["2"]) fails :repeated_set("moon")
  expect catalog.add_set("mars", rare_film, ["1", "2", "1"]) fails :repeated_part("mars")
  expect catalog.add_borrower("ann", ["arts"]) fails :repeated_borrower("ann")
  expect catalog.add_borrower("cat", ["arts", "news", "arts"]) fails :repeated_production("cat")
}
