# Reviews

The owner has since settled every question in these two reviews. README.md says what holds today.

## 2027-01-08, of commit 0823640
**No bug was found.** This is what was tried, over HTTP, with the built server on Postgres:
- 16,000 random steps in 80 volumes, through two servers that shared a database. After each, the book, a preview, the shooting list and the delivery list matched a model that was written for this review.
- The routes with no token, a wrong token, each role and another volume's ids. Malformed bodies, odd text and odd image endings.
- Repeated and reused idempotency keys, and a token revoked in the middle of a run's body.
- 150 rounds of 15 requests at once, in which runs, shifts, folds, pins, a rejection and a merge raced.
- A server killed during a shift, whose retry then moved the captures just once. A dropped database connection.
- Plain SQL that breaks the database's rules, which was refused.
- Volumes of 5,000 leaves and 50,000 captures, with fresh and stale statistics, and seven 60 MB runs at once. The slowest request was a shift of 49,980 captures, at 6 s. The longest delivery list took 0.4 s.

### For the owner to decide
Each of these was seen. The notes or README.md allow it, but it could hurt a user. The book is the leaves A and B, with an accepted, merged run of p, q, r and s.

1. **An unfinished book is delivered with no warning.** With s rejected, the files are 00001 to 00003, and look like a whole book. Only the shooting list tells. With page 2 unshot, they're 00001, 00003 and 00004, and with page 1 unshot they start at 00002, though the ticket has them "count up from 00001" (the open question in NOTES.md). A viewer that just sorts the files then shows each later page one early. Should the numbers skip, and should the reply name the missing pages?
2. **Clearing away a mistaken plate relabels the book.** An open session finds an unnumbered leaf by mistake, and shoots it. The shot is rejected, but removing the leaf gets 409 `leaf_in_use`, so the notes say to fold it. Folding it into A gets 204, and makes A a plate: the labels go from 1, 2, 3, 4 to null, null, 1, 2. Should such a fold be refused, or the notes say to set the mistaken leaf to `continues` first?
3. **Shifting back doesn't always restore the book.** Pin q, and pin r over a later reshoot of its side. Shift r and s by -1, and then by 1. Both replies are `{"moved": 2}`, but r has lost its pin, so page 3 is now delivered with the reshoot. Also, if a leaf is inserted after A between a shift of q by 1 and the shift back, q lands on the new leaf. Should a shift report the pins that it drops?

Two more behave as the owner has already settled. Of two curators' saves of one transcription, the first is lost without a warning. A volume with 50,000 captures takes no reshoot, even after a rejection.

## 2027-01-08, of commit 2e06372
**No bug was found.** The code is the same as above, so this review looked where that one didn't, again over HTTP with the built server:
- Four servers starting at once with no tables yet, a dump and restore, and an upgrade from commit 127cbe2 while that build kept serving. The restored and upgraded books were unchanged, and earlier idempotency keys still gave their first replies.
- 12,000 reads while leaves were moved 1,400 times. None saw half of a fold. Twelve volumes changed at once, with no failure or deadlock.
- Sixty readers of a 35 MB book at once, the slowest of which took 4 s. Seventy clients that stalled in a body or a reply, which held up nobody else.
- Insertions, folds and a merge of 1,000 sessions under 5,000 contents entries, each within a second. A large volume after 1,000 others, and on connections that had only seen tiny ones.
- Paging through each list, odd filters and cursors, the limits on text in multibyte characters, and an admin who replaces or revokes their own token.
- Folds that meet pins, chapters and found leaves, and a retry of one that was refused at its commit. `truncate` in plain SQL, which was refused. README.md's example.

### For the owner to decide
Each of these was seen. It follows from the rules as they're written, but could hurt a user. Capital letters are leaves, in order.

1. **A leaf that two sessions found can misplace a whole run.** The book is A, B, and two sessions each enter the same missed leaf after A. The first is merged, so the second now counts that leaf twice. Its run of p, q, x, y, r, s from A front stops short of B, and is accepted and merged. Once the double is folded, the delivery is p, q, r, s: the missed leaf shows B's pictures as `ready`, and the shooting list asks for B. Should a run be able to name its last side, and be refused if it ends elsewhere?
2. **Moving a chapter's last leaf stretches the chapter.** The book is A, B, C, D, with one chapter on A and B, and another on C and D. Move B to the end as NOTES.md says, by inserting a leaf and folding B into it. That gets 204, and the first chapter now runs from page 1 to page 8, with the second inside it. Should a fold report the entries that it changes?
3. **A missed first leaf doesn't join the Roman numbering.** The book is A, B, where A restarts at Roman 1 and B at Arabic 1. Insert a leaf before A, and the labels are 1, 2, i, ii, 1, 2, until a curator renumbers both it and A. Should a restart on the book's first leaf stay at the front?

Also seen: with an ADMIN_TOKEN that ends in a newline, as one from a file may, the server starts, but the admin gets 401.
