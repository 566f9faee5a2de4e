// Lemmas that tie what the index lists to the loans themselves.
part of late_loans

proof fn blocking_sets_are_listed(
  index: LateLoans,
  party: Party,
  sets: [Text],
  loans: Map<Text, Loan>,
  today: Date,
) {
  require index.follows(loans, today)
  require every set: Text { sets.has(set) == index.blocking.lists(party, set) }
  claim every set: Text {
    sets.has(set)
      == (loans.has(set)
        and is_late_with(party, loans[set], today)
        and is_enough_to_block(party, loans[set], today))
  }
}

proof fn late_sets_are_counted(party: Party, sets: Set<Text>, loans: Map<Text, Loan>, today: Date) {
  require every set: Text {
    sets.has(set) == (loans.has(set) and is_late_with(party, loans[set], today))
  }

  claim sets.size == loans.keys().count(set => is_late_with(party, loans[set], today))

  found = loans.keys().filter(set => is_late_with(party, loans[set], today))
  prove every set in sets.keys() {
    loans.keys().has(set) and is_late_with(party, loans[set], today)
  }

  prove every set in found { sets.has(set) }
  same_names_same_size(sets.keys(), found)
}

proof fn same_names_same_size(a: [Text], b: [Text]) {
  require a.all_distinct(name => name), b.all_distinct(name => name)
  require every name in a { b.has(name) }
  require every name in b { a.has(name) }
  claim a.size == b.size

  pigeonhole(a, name => name, b)
  pigeonhole(b, name => name, a)
}
