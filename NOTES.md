# Notes

## Open questions
None.

## Rules that must always hold
1. Formatting a parsed symbol gives back the text that the feed sent.
2. A strike is a whole number of tenths of a cent, and is never rounded.
3. An adjusted root resolves to the underlying that its row names, and never to a sibling: an underlying never ends in a digit, and always resolves to itself.
4. Every contract that parses is in exactly one chain, at one strike and expiry.
5. A chain never pairs a call and a put that have different deliverables.
6. Every symbol that doesn't parse is collected, with a reason.
7. A listing that the feed didn't finish is never taken for a whole one.
8. No text from the feed stops a user's program. A bad line is rejected, and a listing that's too large is refused.
9. In a CSV table that's accepted, every line of the text below the header is blank or is one row of the table. No line is hidden inside another.
10. A root's deliverable is the one in its own row, and never its underlying's.
11. A worth is exact, and comes from the whole of the root's own deliverable, or else there is none. Nothing is rounded, left out or guessed.
12. A ladder is an unbroken run of its own chain's pairs at that expiry, and no pair there is nearer the money than the one that it's built around.
13. No price, deliverable, strike or count stops a user's program.
14. Giving a row never adds or loses a contract.
15. Giving a row changes no other root's underlying or deliverable.
16. A book lists every doubtful row of its table, and no other.
17. In a CSV table that's accepted, no cell straight after a deliverable has the form of a readable one.
18. No text that's looked up among a book's chains stops a user's program.

## Other rules
- A symbol is written as `ACME1:2027-01-15:C:42.500`: the root, the expiry, C or P, and the strike in dollars with three places.
- The package sends the feed `SUBSCRIBE`, and the feed answers with a symbol on each line and then `END`. That is one whole listing, and not a stream of prices.
- By default, a listing is refused whole past 5 million lines or 200 MB, which is over three times a whole market.
- A root that ends in a digit, but isn't in the table, gets a chain that's marked unlisted and has no underlying, since after a merger ACME2 may not belong to ACME at all.
- A deliverable is the desk's own words, such as `150 ACME`. The package keeps them as they came, and reads them only to value a root or to find doubtful rows, so a table is never refused because one is unreadable.
- In a deliverable, only U+0020 is a space, so a tab or a line break makes it unreadable. An amount may have leading zeros, which count toward its twelve digits.
- Every name of shares in a deliverable needs a price, even if its amount is 0. Such a name also counts in deciding whether a row is doubtful.
- A worth that's too large and an intrinsic value that's too large are different reasons. If the worth is too large, the root has no ladder and no intrinsic values, even those that would fit.
- A negative number isn't a price or a count. Their types rule it out, as a strike's does.
- A row may name its own root as its underlying, if that root doesn't end in a digit. A table is refused whole if an underlying ends in a digit, or has a row that names another company. So after a second merger, the desk has to update the older rows.
- A symbol that's listed twice is one contract. A bad one that's listed twice is rejected twice.
- A root that doesn't end in a digit is adjusted if the table has a row for it, and standard otherwise.
- Two adjusted roots have separate chains, even if their rows give the same deliverable.
- A table may repeat a row exactly. Its CSV may have other columns, and lines that are empty or only commas, even above the header. Every other line needs as many cells as the header, the three columns can't be repeated, and a deliverable can't be blank.
- The refusal of a cell that spans lines is a `csv.RecordError`, which gives the column by its number, from 1. A row that isn't valid CSV, as when a quote is never closed or a CR is outside quotes, is refused for that instead.
- The refusal of a stray comma is a `csv.RecordError` too, with the number of the column after the deliverable. A line that has another fault, such as too many cells, is refused for that instead. The header's cells may have any form.
- A book has its own copy of the table, which changes only when that book is given a row. A row can be replaced, but to take one away, make a new book.
- A book refuses a row just when a table with that row, in place of the root's old one, would be refused. Rows that have no contracts count too. A refusal changes nothing.
- Only a row that's given to a book is refused as `:move_is_blocked`. A whole table with the same rows is refused as `:underlying_is_adjusted`, which names a row that was left behind.
- A strike may be zero, and an expiry may be any real date, even a past one.
- Symbols aren't trimmed or put in capitals, and a blank line from the feed is rejected like any bad symbol.
- The feed's lines end in LF or CR LF. Bytes that aren't UTF-8 show as U+FFFD in that line's reject.
- Only a line that is exactly `END` ends a listing, and anything after it is ignored.
- `max_lines` counts the lines before END, good or bad. `max_bytes` counts END and the line endings too.
- A feed that can't be connected to in time fails as `:unreachable(:timed_out)`, and one that goes silent later as `:timed_out`.
- A failed subscription isn't retried. Only a dial that gets no answer is made again, until `idle_timeout` is up.
