// A mast's number, and the level of its signal.

// Masts are numbered from 1. The limit is what fits beside a level in one of wide.stet's keys.
pub const max_masts = 65_535
pub type Mast = u16

// A signal's strength, on any scale where higher is stronger.
pub type Level = u16
