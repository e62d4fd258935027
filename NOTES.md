# Notes

## Open questions
None.

## Rules that must always hold
1. Formatting a parsed symbol gives back the text that the feed sent. Its strike is a whole number of tenths of a cent, and is never rounded.
2. An adjusted root resolves to the underlying that its row names, and never to a sibling: an underlying never ends in a digit, and always resolves to itself.
3. Every contract that parses is in exactly one chain, at one strike and expiry, and every symbol that doesn't parse is collected, with a reason.
4. A root's deliverable is the one in its own row, and never its underlying's. A chain never pairs a call and a put that have different deliverables.
5. A listing that the feed didn't finish is never taken for a whole one.
6. No text from the feed, no text that's looked up among a book's chains, and no price, deliverable, strike or count stops a user's program. A bad line is rejected, and a listing that's too large is refused.
7. In a CSV table that's accepted, every line below the header is blank or is one row of the table, so none is hidden inside another. No cell straight after a deliverable has the form of a readable one.
8. A worth is exact, and comes from the whole of the root's own deliverable, or else there is none. Nothing is rounded, left out or guessed.
9. A ladder is an unbroken run of its own chain's pairs at that expiry, and no pair there is nearer the money than the one that it's built around.
10. Giving a row never adds or loses a contract, and changes no other root's underlying or deliverable.
11. A book lists every doubtful row of its table, and no other.

## Other rules
**Symbols and chains**
- A strike may be zero, and an expiry may be any real date, even a past one.
- Symbols aren't trimmed or put in capitals, and a blank line from the feed is rejected like any bad symbol.
- A symbol that's listed twice is one contract. A bad one that's listed twice is rejected twice.
- Underlyings, chains and rows are listed by name, expiries earliest first, pairs lowest strike first, and rejects as they came. A root gets no chain until it has a contract.

**The table**
- A table may repeat a row exactly. Other rows may name a root that's adjusted in place as their underlying.
- Its CSV may have other columns, but the three that it needs can't be repeated. Lines that are empty or only commas are skipped, even above the header. Every other line needs as many cells as the header.
- A cell in quotes may have commas and doubled quotes. Only a row that doesn't come from CSV may have a deliverable of several lines.
- A cell that spans lines, or one that a stray comma made, is refused by a `csv.RecordError` that gives its column by number, from 1. A line that isn't valid CSV, as when a quote is never closed or a CR is outside quotes, is refused for that instead.
- A stray comma is reported only if its line has no other fault. The header isn't searched for one. The cell counts whether or not it's quoted, and a `USD` part in it is always cash.
- A book refuses a row just when a table with that row, in place of the root's old one, would be refused, so rows that have no contracts count too. Only a book says `:move_is_blocked`, and it names the first by root of the rows in the way. A whole table with the same rows says `:underlying_is_adjusted`, and names a row that was left behind.

**Deliverables and values**
- Only U+0020 is a space, so a tab or a line break makes a deliverable unreadable. An amount may have leading zeros, which count toward its twelve digits.
- A standard root delivers 100 shares of its own name. A name is taken as it's written, and never looked up through the table, both for its price and in deciding whether a row is doubtful.
- A name of shares counts even if its amount is 0. If several lack a price, the first is given.
- A root that has no worth has no ladder and no intrinsic values, even those that would fit. Otherwise, its ladder is empty at an expiry that its chain lacks.

**The feed**
- Its lines end in LF or CR LF, and anything after `END` is ignored. Bytes that aren't UTF-8 show as U+FFFD in that line's reject.
- `max_lines` counts the lines before END, good or bad. `max_bytes` counts END and the line endings too.
- A feed that can't be connected to in time fails as `:unreachable(:timed_out)`, and one that goes silent later as `:timed_out`.
- A failed subscription isn't retried. Only a dial that gets no answer is made again, until `idle_timeout` is up.
