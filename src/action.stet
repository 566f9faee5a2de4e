// What one entry of the log does to a set.
import ./catalog { Holder }
import ./loan { Loan }
import ./reel_set { PartNames }

// Which reels of a set an action is about. `all` means every part that's still out, settled or not.
pub type Parts = all | only(PartNames)

pub type Action =
  | check_out(Holder)
  | hand_over(Parts, giver: Text, recipient: Text)
  | confirm(Parts, Holder)
  | cancel_handover(Parts)
  | renew
  | recall
  | bring_back(Parts)
  | settle(Parts)
  | reserve(Holder)
  | recall_for(Holder)  // an urgent reservation, which also recalls the set if it's out
  | withdraw(borrower: Text)

internal fn Parts.names(self, loan: Loan) -> List<Text> {
  claim every part: Text {
    result.has(part) == if self is :only(names) { names.has(part) } else { loan.out.has(part) }
  }

  match self {
    :all => loan.out.keys()
    :only(names) => names
  }
}

internal spec fn Parts.covers(self, part: Str) -> Bool {
  match self {
    :all => true
    :only(names) => names.has(part)
  }
}
