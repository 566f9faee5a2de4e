// The ranges of the catalog's numbers.

pub type Count = Int where it >= 0
pub type Positive = Int where it >= 1
