// Those who can be blocked. Every reel that's out concerns one of each kind.
import ./catalog { Holder }

pub type Party = borrower(Text) | production(Text)

Party is Shown {
  fn text(self) -> Text {
    match self {
      :borrower(name) => name
      :production(name) => "production {name}"
    }
  }
}

pub fn Party.both_of(holder: Holder) -> List<Party> {
  [:borrower(holder.borrower), :production(holder.production)]
}

pub fn Party.is_one_of(self, holder: Holder) -> Bool {
  match self {
    :borrower(name) => name == holder.borrower
    :production(name) => name == holder.production
  }
}
