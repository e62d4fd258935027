# option_chain
A Stet package that parses a desk's option symbols, and groups them into chains.
