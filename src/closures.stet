// The days on which the desk is closed.
import time { Date }

// The desk is closed on both `first` and `last`, and on every day between them.
pub data Closure { first: Date, last: Date, announced: Date } where first <= last
