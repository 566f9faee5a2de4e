// The names of sets, filed under the parties that they concern.
import ./party { Party }

pub type PartyIndex { sets: Map<Party, Set<Text>> }

pub fn PartyIndex.new() -> PartyIndex { PartyIndex { sets: Map() } }

pub spec fn PartyIndex.lists(self, party: Party, set: Text) -> Bool {
  @sets.get(party) is some(sets) and sets.has(set)
}

const no_sets = Set<Text>()

pub fn PartyIndex.sets_of(self, party: Party) -> read Set<Text> {
  claim every set: Text { result.has(set) == @lists(party, set) }

  @sets.get(party) else no_sets
}

pub fn PartyIndex.add(edit self, set: Text, parties: [Party]) {
  claim every party: Party {
    every each: Text {
      @lists(party, each) == ((old self).lists(party, each) or each == set and parties.has(party))
    }
  }

  for done, party in parties {
    invariant every other: Party {
      every each: Text {
        @lists(other, each)
          == ((old self).lists(other, each) or each == set and parties[..done].has(other))
      }
    }

    @sets.get_or_insert(party, Set()).add(set)
  }
}

pub fn PartyIndex.remove(edit self, set: Text, parties: [Party]) {
  claim every party: Party {
    every each: Text {
      @lists(party, each)
        == ((old self).lists(party, each) and not (each == set and parties.has(party)))
    }
  }

  for done, party in parties {
    invariant every other: Party {
      every each: Text {
        @lists(other, each)
          == ((old self).lists(other, each) and not (each == set and parties[..done].has(other)))
      }
    }

    if edit @sets.get(party) is some(sets) { sets.swap_remove(set) }
  }
}
