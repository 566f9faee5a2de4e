// Reads the librarians' log from text.
import time { Date }
import ./action { Action, Parts }
import ./catalog { Holder }
import ./lines { Malformed }

pub data Entry { line: Int, date: Date, set: Text, action: Action }

const forms: [Str] = [
  "DATE checkout SET to BORROWER for PRODUCTION",
  "DATE handover REELS from BORROWER to BORROWER",
  "DATE confirm REELS by BORROWER for PRODUCTION",
  "DATE cancel REELS",
  "DATE renew SET",
  "DATE recall SET",
  "DATE return REELS",
  "DATE settle REELS",
  "DATE reserve SET by BORROWER for PRODUCTION",
  "DATE recall SET by BORROWER for PRODUCTION",
  "DATE withdraw SET by BORROWER",
]

// An entry prints as it's written in the log.
Entry is Shown {
  fn text(self) -> Text {
    "{@date} " + match @action {
      :check_out(taker) => "checkout {@set} to {taker.borrower} for {taker.production}"
      :hand_over(parts, giver, recipient) =>
        "handover {reels_text(@set, parts)} from {giver} to {recipient}"
      :confirm(parts, taker) =>
        "confirm {reels_text(@set, parts)} by {taker.borrower} for {taker.production}"
      :cancel_handover(parts) => "cancel {reels_text(@set, parts)}"
      :renew => "renew {@set}"
      :recall => "recall {@set}"
      :bring_back(parts) => "return {reels_text(@set, parts)}"
      :settle(parts) => "settle {reels_text(@set, parts)}"
      :reserve(taker) => "reserve {@set} by {taker.borrower} for {taker.production}"
      :recall_for(taker) => "recall {@set} by {taker.borrower} for {taker.production}"
      :withdraw(borrower) => "withdraw {@set} by {borrower}"
    }
  }
}

pub fn reels_text(set: Str, parts: Parts) -> Text {
  match parts {
    :all => set
    :only(names) => "{set}/{names.join(",")}"
  }
}

pub fn parse(text: Str) -> List<Entry> {
  var entries = List<Entry>()
  lines.for_each(text, (line, words) => {
    date = lines.parse_date(words[0])
    (set, action) = parse_action(words[1..])
    entries.push(Entry { line, date, set, action })
  })

  entries
}

fn parse_action(words: [Str]) -> (Text, Action) {
  [verb, reels, ..] = words else fail lines.unexpected(words.first(), forms)
  (set, parts) = parse_reels(reels)
  action: Action = match words {
    ["checkout", _, "to", borrower, "for", production] =>
      :check_out(Holder { borrower, production })
    ["handover", _, "from", giver, "to", recipient] => :hand_over(parts, giver, recipient)
    ["confirm", _, "by", borrower, "for", production] =>
      :confirm(parts, Holder { borrower, production })
    ["cancel", _] => :cancel_handover(parts)
    ["renew", _] => :renew
    ["recall", _] => :recall
    ["return", _] => :bring_back(parts)
    ["settle", _] => :settle(parts)
    ["reserve", _, "by", borrower, "for", production] => :reserve(Holder { borrower, production })
    ["recall", _, "by", borrower, "for", production] => :recall_for(Holder { borrower, production })
    ["withdraw", _, "by", borrower] => :withdraw(borrower)
    else => fail lines.unexpected(verb, forms)
  }

  if parts is :only(_)
      and action is :check_out(_) | :renew | :recall | :reserve(_) | :recall_for(_) | :withdraw(_) {
    fail Malformed { problem: "{verb} is for a whole set, and not for parts" }
  }

  (set, action)
}

// Reads SET or SET/PART,PART.
fn parse_reels(word: Str) -> (Text, Parts) {
  (set, some(list)) = word.cut('/') else return (word, :all)
  names = list.split(',').map(name => copy name)
  if set.is_empty() or names.has("") {
    fail Malformed { problem: "expected SET or SET/PART,PART, but found {word}" }
  }

  (set, :only(names))
}
