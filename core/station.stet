// The name by which a station knows its own messages and frames.

pub type Station = north | south
