// What the catalog says of one set.

pub data Kind { format: Text, rarity: Text }

// A set has one reel for each of its parts. A lone reel or tape is a set with one part.
pub data ReelSet { kind: Kind, parts: PartNames }
pub type PartNames = List<Text> where it.size > 0
