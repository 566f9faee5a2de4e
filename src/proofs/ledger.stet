// A lemma for the proof of `Ledger.apply`.
part of ledger

// A reel that's out can still be named, even if its set has since lost that part.
proof fn reels_out_are_known(ledger: Ledger, set: Str) {
  claim every part: Text {
    if ledger.holder_of(set, part) is not none {
      ledger.catalog.has_had_part(set, part, ledger.today)
    }
  }
}
