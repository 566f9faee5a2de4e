// Writes the model's rules as a catalog's text, and tests which of those catalogs are accepted.
import ./catalog_file
import ./model { Change, Line, Rules }
import ./model_inputs { usual_rules }
import ./sample { day }

pub fn catalog_text(rules: Rules) -> Text {
  var text = ""
  for kind, period in rules.periods { text += "{line_text(:period(kind, period))}\n" }
  for name, listing in rules.sets { text += "{line_text(:set(name, listing))}\n" }
  for change in rules.changes {
    keyword = if change.line is :closed(_, _) { "announced" } else { "from" }
    text += "{line_text(change.line)} {keyword} {day(change.from)}\n"
  }

  text + """
    borrower ann on news arts
    borrower bob on arts
    borrower cat on news
    policy recall-notice {rules.recall_notice}
    policy final-notice {rules.final_notice}
    policy lost {rules.lost}
    policy late-sets {rules.late_sets}
    policy pickup {rules.pickup}
    """
}

fn line_text(line: Line) -> Text {
  match line {
    :period(_, period) => "{line.subject()} {period.days} days {period.renewals} renewals"
    :set(_, listing) if listing.parts == ["1"] => "{line.subject()} {listing.kind}"
    :set(_, listing) => "{line.subject()} {listing.kind} parts {listing.parts.join(" ")}"
    :closed(first, last) => "{line.subject()} {day(first)} to {day(last)}"
    :recall_notice(number)
      | :final_notice(number)
      | :lost(number)
      | :late_sets(number)
      | :pickup(number) => "{line.subject()} {number}"
  }
}

// With so few dates and numbers, lines often clash or mend each other.
type Small = Int where 1 <= it <= 4

test "a catalog is refused just for a repeated date, or a day with no final notice" (
  final_notice: Small,
  lost: Small,
  lines: List<(Bool, Small, Small)>,
) {
  var rules = Rules { ..usual_rules, final_notice, lost }
  for (is_lost, days, from) in lines {
    rules.changes.push(Change {
      from,
      line: if is_lost { :lost(days) } else { :final_notice(days) },
    })

    subjects = Set.of(rules.changes.map(change => (change.from, change.line.subject())))
    each_day = List.filled_by(6, today => rules.on(today))
    if subjects.size == rules.changes.size and each_day.all(now => now.final_notice < now.lost) {
      expect catalog_file.parse(catalog_text(rules)) succeeds
    } else {
      expect catalog_file.parse(catalog_text(rules)) fails _
    }
  }
}
