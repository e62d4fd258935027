// Parses a desk's option symbols, and groups them into chains.

pub module

must be proved

import ./src/strikes

pub type Strike = strikes.Strike
