# Notes

## Rules that must always hold
1. Every leaf has exactly one front and one back, so a missing shot never shifts later pages.
2. A side shows at most one capture, which is a capture of that side, and never a rejected one.
3. My transcription stays on its side through reshoots, inserted leaves and merges.
4. A chapter starts and ends on the sides that I chose, and never runs backward.
5. Page labels follow the order of the leaves, with no number skipped or repeated unless I restart the numbering.
6. A side with no usable shot is always on the shooting list.
7. A shift moves every capture in its range by the same number of sides, and moves no other. Shifting straight back puts each on its old side.
8. A fold and a shift are the only ways for a capture to change side.
9. No run, shift or acceptance changes a label, a transcription or a chapter.
10. The preview is exactly the book that I'd get by accepting the session's pending captures and merging it.
11. A delivery's files are just the pictures that the book shows, in the book's order.
12. No two files of a delivery have the same name, and sorting the names gives the reading order.
13. A fold never changes the kept leaf's numbering, and a shift never changes which captures are pinned.
14. A run that names its last side ends there, or registers nothing.
15. Every page of the book is in just one of a delivery's two lists.

## Other rules
- A session is a batch of work on one volume. Its captures, and any leaves that it found, stay out of the book until a curator merges it.
- A capture has to be accepted before it can be preferred.
- The service holds no pictures. A capture names its image, by a path or a URL that's never opened.
- A blank image that's already stored counts as any other, so its page can show it until it's rejected.
- A found leaf is on the shooting list before its session is merged. It has no position yet, so its sides have a list of their own, `found`.
- The later save of a transcription or an entry wins, and the earlier text is gone.
- No session or capture is ever deleted. So a leaf that was found and shot by mistake stays on the shooting list until it's folded, and every capture counts toward its volume's 50,000 for good.
- `/healthz` only says that the server is up, so it answers 200 while the database is down.
- A merge takes all of its sessions or none, and can't be undone. A merged session takes no more captures or leaves, but its captures can still be reviewed and shifted.
- Until its session is merged, a found leaf isn't in the book. Only that session can shoot it, and no chapter can start or end on it.
- A rejection is final, and removes the capture's pin. To undo one, register the image again. Rejecting a capture again replaces its reason.
- One image may be registered more than once, as for a photograph of two facing pages.
- Of several leaves inserted together, only the first restarts.
- Contents entries may nest and overlap. A leaf inserted between two chapters belongs to neither until a curator extends one.
- A leaf can't be removed if it has a capture (even a rejected one), a transcription, an entry's end or a restart. Fold it instead.
- A fold is also refused if a face has two different transcriptions, or if a chapter would run backward. Where both leaves have a pin, the kept leaf's stands.
- A leaf can only be folded into one that's in the book, or that awaits the same session.
- A run's `first` has to be one of the session's sides, even if its first item is null. After that, its refusals come in the order `off_the_book`, `run_ends_elsewhere`, `volume_full`. A `last` of null is the same as none.
- A range with an end that isn't the session's gets 404, even if it also runs backward.
- A delivered file's number is its page's position. So shooting or rejecting one page renames no other's file, but adding or removing a leaf renames those after it.
- Once a token is revoked or replaced, a write that it had begun to send, or that was waiting its turn, gets 401. Only one that the database is already carrying out can finish.
