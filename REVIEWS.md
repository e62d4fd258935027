# Reviews

## 2027-01-07, at 96a37f2
No bug was found.

### What was tried
- 300,000 random steps through a built caller, against a separate model in Python: loading CSV tables, adding good and damaged symbols, giving rows, copying books and changing prices. Chains, rejects, refusals, worths, intrinsic values and ladders all agreed, with ties, roots named USD and END, the years 0000 and 9999, and amounts at the edge of 63 bits.
- Tables with stray quotes and commas, other separators and line endings, or a second table joined on. None lost a row.
- The feed, over a real socket in plain text: two subscribers at once, a trickle, a flood under a caller's time limit, a reset after END, an END with no line ending, a line of 150 MB, 5 million lines and one more, and limits that were zero, exact and huge. TLS wasn't tried.
- Books of a million strikes (in steps of up to 2^43), a million expiries and a million unlisted roots, each made in under half a second. In a book of 1.5 million contracts, giving 10,000 rows took 0.06 s.
- README's examples, in a new program that added the package. That program can't change a book's table or a chain's terms except by `book.set_row`.

### For the owner to decide
These aren't counted as bugs, since README.md or NOTES.md gives each one, but each could hurt a user. BOLT's price is 7.125.

1. **A table that's cut short gives wrong values, with no warning.** Cut `ACME2,BOLT,40 BOLT + 310.00 USD` after `40 BOLT`, and the table is accepted. ACME2 is worth 285.000 and not 595.000, and its call at 4.000 is worth 0 and not 195.000. Should a table have to end in a line ending, or in a closing line?
2. **An adjusted root with no digit and no row passes for standard.** Without `OLDCO,BOLT,25 BOLT`, OLDCO is missing from BOLT's chains. If OLDCO still has a price, of 1.000, it's worth 100.000 and not 178.125, and it's on none of the lists of problems.
3. **Every strike is taken to be paid on 100.** If `ACME1,ACME,150 ACME` is paid on 150, its call at 40.000 is worth nothing with ACME at 30.000, but shows 500.000. Does the desk have such contracts?
4. **Looking up a misspelled root stops the caller.** `book.chains_under(word)` compiles with no warning for any text, and panics if the word is `acme` or `BRK.B`. So does a price or a count of -1, or a blank deliverable. The caller has to check first, by `Root.of` and the like. Should a lookup just find nothing?
5. **A merger's row can be refused, though the ticket lets any root have one.** While ACME1's row names ACME, `ACME,BOLT,40 BOLT` fails with "ACME1 maps to ACME, which is an adjusted root and not an underlying". The book is unchanged, so ACME isn't adjusted, and the message doesn't say to give ACME1 its row first. This is the open question in NOTES.md.
6. **A row that's given by mistake can't be taken back.** After `ZED,BOLT,30 BOLT`, the row `ZED,ZED,100 ZED` moves ZED back, but it stays adjusted until a new book is made.
7. **A correction doesn't reach earlier copies, or the next book.** After `ACME1,ACME,120 ACME`, with ACME at 30.000, the book has ACME1 at 3600.000. A chain copied earlier still says 4500.000, and so does a new book made from the first table. One made from `book.adjustments` keeps the row.

## 2027-01-07, at 458bca9
No bug was found. This review looked where the one above didn't.

### What was tried
- The feed over TLS 1.2 and 1.3, with real certificates. One that was untrusted, expired or for another host was refused. A listing that was cut, with or without TLS's closing message, was refused, and so was a plain-text END slipped into the stream. A whole market came through in under a second.
- A program that keeps subscribing: 200 subscriptions at once, eight whole markets at once, a slow feed beside a busy task, 400 subscriptions raced against a cancel, and 1,000 each of good, cut and refused ones with only 64 descriptors. Each listing was whole or refused, and no connection leaked. Idle timeouts of zero, less than zero and the largest were tried too.
- The demo, on a table in a pipe or behind a link, with a byte-order mark, in UTF-16 or Latin-1, empty, or ending in zeros, and with its two files swapped.
- A morning's work on a book of 1.5 million contracts: giving rows to 2,500 unlisted roots, moving them all to one company, adding the rejects again, and valuing every contract through its ladder. Each took under 0.2 s, and the values added up to the total worked out by hand. A table of a million rows loaded in 0.4 s.
- A user's program, with the fake feed in its tests, through to `stet release`. README's first example proves under `must not panic`, and an unchecked `chains_under(word)` is reported there, as README says.

### For the owner to decide
The seven above still stand. These aren't counted as bugs either, since each follows from the rules as they're written. ACME's price is 30.000, and BOLT's is 7.125.

8. **A slip in a row's underlying hides its chain.** After `ACME1,ACEM,150 ACME`, ACME1 is missing from ACME's chains and is under a new underlying, ACEM. It still has a worth, so it's on none of the lists of problems. With the first two cells swapped, as in `BOLT,OLDCO,25 BOLT`, BOLT's own contracts go under OLDCO, and are worth 178.125 and not 712.500. Should a book list the rows whose deliverable has shares, but none of their underlying's?
9. **A stray comma can drop part of a deliverable.** Under the header `root,underlying,deliverable,note`, the line `ACME2,BOLT,40 BOLT, 310.00 USD` has no note, but has four cells, and is accepted. ACME2 is worth 285.000 and not 595.000, with no warning. A table with just the three columns would refuse that line.
10. **The ditto marks that `from_csv` refuses get through `csv.decode<Adjustment>`.** Below the header, give it the lines `ACME1,ACME,"` and `OLDCO,BOLT,"`, and pass its rows to `AdjustmentTable.of`. The table is accepted, and OLDCO is standard. README.md doesn't offer that route, but `Adjustment` allows it. Should it?
11. **Shares of a company named USD are cash in another company's row.** In a book that lists the root USD, priced at 50.000, `BOLT1,BOLT,100 BOLT + 20 USD` is worth 732.500. If those are 20 shares, it should be 1712.500, and the format has no way to say so. Does the desk trade such a root?
12. **The feed can't be one that asks for a client certificate.** `NetworkFeed` has no way to give one, and the subscription fails as `:cut_off`, which reads as a fault worth retrying. Only the log gives the cause. It also has no setting for an in-house certificate authority, though naming one in `SSL_CERT_FILE` worked. Does the desk's feed need either?
