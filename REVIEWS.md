# Reviews

## 2027-01-08, of commit 0823640
**No bug was found.** This is what was tried, over HTTP, with the built server on Postgres:
- 16,000 random steps in 80 volumes, through two servers that shared a database. After each, the book, a preview, the shooting list and the delivery list matched a model that was written for this review.
- The routes with no token, a wrong token, each role and another volume's ids. Malformed bodies, odd text and odd image endings.
- Repeated and reused idempotency keys, and a token revoked in the middle of a run's body.
- 150 rounds of 15 requests at once, in which runs, shifts, folds, pins, a rejection and a merge raced.
- A server killed during a shift, whose retry then moved the captures just once. A dropped database connection.
- Plain SQL that breaks the database's rules, which was refused.
- Volumes of 5,000 leaves and 50,000 captures, with fresh and stale statistics, and seven 60 MB runs at once. The slowest request was a shift of 49,980 captures, at 6 s. The longest delivery list took 0.4 s.

### For the owner to decide
Each of these was seen. The notes or README.md allow it, but it could hurt a user. The book is the leaves A and B, with an accepted, merged run of p, q, r and s.

1. **An unfinished book is delivered with no warning.** With s rejected, the files are 00001 to 00003, and look like a whole book. Only the shooting list tells. With page 2 unshot, they're 00001, 00003 and 00004, and with page 1 unshot they start at 00002, though the ticket has them "count up from 00001" (the open question in NOTES.md). A viewer that just sorts the files then shows each later page one early. Should the numbers skip, and should the reply name the missing pages?
2. **Clearing away a mistaken plate relabels the book.** An open session finds an unnumbered leaf by mistake, and shoots it. The shot is rejected, but removing the leaf gets 409 `leaf_in_use`, so the notes say to fold it. Folding it into A gets 204, and makes A a plate: the labels go from 1, 2, 3, 4 to null, null, 1, 2. Should such a fold be refused, or the notes say to set the mistaken leaf to `continues` first?
3. **Shifting back doesn't always restore the book.** Pin q, and pin r over a later reshoot of its side. Shift r and s by -1, and then by 1. Both replies are `{"moved": 2}`, but r has lost its pin, so page 3 is now delivered with the reshoot. Also, if a leaf is inserted after A between a shift of q by 1 and the shift back, q lands on the new leaf. Should a shift report the pins that it drops?

Two more behave as the owner has already settled. Of two curators' saves of one transcription, the first is lost without a warning. A volume with 50,000 captures takes no reshoot, even after a rejection.
