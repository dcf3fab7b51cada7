# Notes

## Open questions
- **What does merging sessions mean?** Here a session is a batch of work on one volume. Its captures, and any leaves that it found, stay out of the book until a curator merges it.
- **Can a capture be preferred before it's reviewed?** The spec only rules out rejected ones. Here it has to be accepted.
- **Does the service hold the pictures?** Here it doesn't. A capture names its image, by a path or a URL that's never opened.

## Rules that must always hold
1. Every leaf has exactly one front and one back, so a missing shot never shifts later pages.
2. A side shows at most one capture, which is a capture of that side, and never a rejected one.
3. My transcription stays on its side through reshoots, inserted leaves and merges.
4. A chapter starts and ends on the sides that I chose, and never runs backward.
5. Page labels follow the order of the leaves, with no number skipped or repeated unless I restart the numbering.
6. A side with no usable shot is always on the shooting list.
