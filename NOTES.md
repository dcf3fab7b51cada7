# Notes

## Open questions
- **What does merging sessions mean?** Here a session is a batch of work on one volume. Its captures, and any leaves that it found, stay out of the book until a curator merges it.
- **Can a capture be preferred before it's reviewed?** The spec only rules out rejected ones. Here it has to be accepted.
- **Does the service hold the pictures?** Here it doesn't. A capture names its image, by a path or a URL that's never opened.
- **Does a found leaf "still need shooting" before its session is merged?** Here it's on the shooting list, so that rule 6 has no exception and an abandoned session can't hide a leaf. It has no position yet, so its sides have a list of their own, `found`.
- **Should a save be refused if someone else has saved since?** Here the later save of a transcription or an entry wins, and the earlier text is gone. The alternative is a version that each save has to name.
- **Should a curator be able to discard a session?** Here no session or capture is ever deleted. So a leaf that was found and shot by mistake stays on the shooting list until it's folded, and a runaway import can use up a volume's 50,000 captures for good.
- **Should `/healthz` fail while the database is down?** Here it answers 200, since it only says that the server is up.

## Rules that must always hold
1. Every leaf has exactly one front and one back, so a missing shot never shifts later pages.
2. A side shows at most one capture, which is a capture of that side, and never a rejected one.
3. My transcription stays on its side through reshoots, inserted leaves and merges.
4. A chapter starts and ends on the sides that I chose, and never runs backward.
5. Page labels follow the order of the leaves, with no number skipped or repeated unless I restart the numbering.
6. A side with no usable shot is always on the shooting list.

## Other rules
- A merge takes all of its sessions or none, and can't be undone. A merged session takes no more captures or leaves, but its captures can still be reviewed.
- Until its session is merged, a found leaf isn't in the book. Only that session can shoot it, and no chapter can start or end on it.
- A rejection is final, and removes the capture's pin. To undo one, or to mend a capture on the wrong side, register the image again. Rejecting a capture again replaces its reason.
- One image may be registered more than once, as for a photograph of two facing pages.
- A restart stays with its leaf, so a leaf inserted just before it continues the earlier numbering. Of several leaves inserted together, only the first restarts.
- Contents entries may nest and overlap. A leaf inserted between two chapters belongs to neither until a curator extends one.
- A leaf can't be removed if it has a capture (even a rejected one), a transcription, an entry's end or a restart. Fold it instead.
- To move a leaf, insert a new one at the right place, and fold the old one into it.
- A fold is refused if a face has two different transcriptions, if the leaves' numberings differ and neither just continues, or if a chapter would run backward. Where both leaves have a pin, the kept leaf's stands.
- A leaf can only be folded into one that's in the book, or that awaits the same session.
- Once a token is revoked or replaced, a write that it had begun to send, or that was waiting its turn, gets 401. Only one that the database is already carrying out can finish.
