# Notes

## Rules that must always hold
1. Every leaf has exactly one front and one back, so a missing shot never shifts later pages.
2. A side shows at most one capture, which is a capture of that side, and never a rejected one.
3. My transcription stays on its side, unchanged, through reshoots, runs, shifts, acceptances, inserted leaves and merges.
4. A chapter starts and ends on the sides that I chose, and never runs backward. No run, shift or acceptance changes it.
5. Page labels follow the order of the leaves, whatever is shot, shifted or accepted. No number is skipped or repeated unless I restart the numbering, and a fold never changes the kept leaf's numbering.
6. A side with no usable shot is always on the shooting list.
7. A capture only changes side in a fold or a shift. A shift moves every capture in its range by the same number of sides, moves no other, and never changes which are pinned. Shifting straight back puts each on its old side.
8. A run that names its last side ends there, or registers nothing.
9. The preview is exactly the book that I'd get by accepting the session's pending captures and merging it.
10. A delivery's files are just the pictures that the book shows, in the book's order, and its missing pages are just the rest of the book.
11. No two files of a delivery have the same name, and sorting the names gives the reading order.

## Other rules
- The later save of a transcription or an entry wins, and the earlier text is gone.
- No session or capture is ever deleted. So a leaf that was found and shot by mistake stays on the shooting list until it's folded, and every capture counts toward its volume's 50,000 for good.
- `/healthz` only says that the server is up, so it answers 200 while the database is down.
- A merge takes all of its sessions or none. A merged session takes no more captures or leaves, but its captures can still be reviewed and shifted.
- Until a found leaf's session is merged, another session's capture of it, or a chapter's end on it, gets 409 `leaf_not_merged`.
- A rejection removes the capture's pin. To make up for a mistaken one, register the image again. Rejecting a capture again replaces its reason.
- One image may be registered more than once, as for a photograph of two facing pages.
- Contents entries may nest and overlap. A leaf inserted between two chapters belongs to neither until a curator extends one.
- Even a restart or a rejected capture keeps a leaf from being removed.
- A leaf can only be folded into one that's in the book, or that awaits the same session. A fold is also refused if a face has two different transcriptions, or if a chapter would run backward.
- A run's `first` has to be one of the session's sides, even if its first item is null. After that, its refusals come in the order `off_the_book`, `run_ends_elsewhere`, `volume_full`.
- A range with an end that isn't the session's gets 404, even if it also runs backward.
- Once a token is revoked or replaced, a write that it had begun to send, or that was waiting its turn, gets 401. Only one that the database is already carrying out can finish.
