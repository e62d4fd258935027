// Parses a desk's option symbols, and groups them into chains.

pub module

must be proved
