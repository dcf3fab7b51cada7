# Page Captures and Reshoots

An HTTP service on Postgres that combines photography sessions into one ordered book. Operators register captures against the front or back of a leaf, reviewers accept or reject them, and curators merge the sessions. Page labels, chapters and transcriptions stay right through reshoots, missed leaves and doubled ones.

## Running it
It needs Postgres 14 or later, and creates its own tables. HOST and PORT default to 127.0.0.1 and 8080. ADMIN_TOKEN is taken exactly as it's set, so it mustn't end in a newline.

    stet build
    export ADMIN_TOKEN=$(openssl rand -hex 16)
    DATABASE_URL=postgres://user:password@localhost/captures tmp/main &

This makes a volume of two leaves, and then finds and shoots one that was missed between them:

    api() { curl -s -H "Authorization: Bearer $ADMIN_TOKEN" -X "$1" "127.0.0.1:8080$2" ${3:+--json} ${3:+"$3"}; echo; }
    api POST /volumes '{"title": "Herbal"}'
    api POST /volumes/1/leaves '{"count": 2}'
    api PUT /volumes/1/leaves/2/front/transcription '{"text": "Of roses"}'
    api POST /volumes/1/sessions '{"name": "Monday"}'
    api POST /volumes/1/sessions/1/leaves '{"after": 1}'
    api POST /volumes/1/sessions/1/captures '{"side": {"leaf": 3, "face": "front"}, "image": "mon/001.tif"}'
    api POST /volumes/1/captures/1/accept
    api POST /volumes/1/merge '{"sessions": [1]}'
    api GET /volumes/1
    api GET /volumes/1/shooting-list

The capture is on page 3, "Of roses" has gone from page 3 to page 5, and five sides are left to shoot.

## The API
Every request has a bearer token, apart from `GET /healthz`. An account is an `operator`, a `reviewer`, a `curator` or an `admin`, who may do any job. All of them can read every volume.

| Route | Who | Body or reply |
|-|-|-|
| `GET`, `POST /accounts` | admin | `{name, role}` |
| `POST`, `DELETE /accounts/:id/token` | admin | Replaces or revokes the account's token. Account 1's is ADMIN_TOKEN, so it gets 409 |
| `GET /volumes` | anyone | The catalog |
| `POST /volumes` | curator | `{title}` |
| `GET /volumes/:volume` | anyone | The book: its `pages` in order, and its `contents` |

The rest are under `/volumes/:volume`.

| Route | Who | Body or reply |
|-|-|-|
| `GET /shooting-list` | anyone | The book's sides `to_shoot`, those `waiting` for a review or a merge, and the sides of `found` leaves |
| `GET /delivery` | anyone | `{files, missing}`, each in reading order. A page has a file, `{name, image, label}`, if it shows a picture, and is otherwise missing |
| `GET /leaves` | anyone | Every leaf in order, including any that await a merge |
| `GET /sessions` | anyone | Each is `open` or `merged` |
| `GET /sessions/:session/preview` | anyone | The book as it would be with that session's pending captures accepted, and the session merged |
| `GET /captures` | anyone | Filter by `?session=`, `leaf=`, `face=` or `verdict=` |
| `GET /leaves/:leaf/:face/transcription` | anyone | `{text}` |
| `POST /sessions` | operator | `{name}` |
| `POST /sessions/:session/leaves` | operator | As `POST /leaves`, but they join the book at the merge |
| `POST /sessions/:session/captures` | operator | `{side, image}`, where `image` is a path or a URL |
| `POST /sessions/:session/runs` | operator | `{first, images, step?, last?}`. Registers a run, and gives `{captures: [id, …]}` |
| `POST /sessions/:session/accept` | reviewer | `{from, to}`. Accepts that range's pending captures, and gives `{accepted: n}` |
| `POST /sessions/:session/shift` | reviewer | `{from, to, by}`. Shifts that range, and gives `{moved: n}` |
| `POST /captures/:capture/accept` | reviewer | |
| `POST /captures/:capture/reject` | reviewer | `{reason}` |
| `PUT`, `DELETE /captures/:capture/pin` | reviewer | Prefers this capture to later ones, or stops doing so |
| `POST /merge` | curator | `{sessions: [id, …]}` |
| `POST /leaves` | curator | `{count?, before?, after?, numbering?}`. The default is one leaf at the end |
| `PATCH /leaves/:leaf` | curator | `{numbering}` |
| `POST /leaves/:leaf/fold` | curator | `{into}`. Moves a doubled leaf's work to that leaf, and removes the double |
| `DELETE /leaves/:leaf` | curator | Removes a leaf that nothing depends on |
| `PUT`, `DELETE /leaves/:leaf/:face/transcription` | curator | `{text}` |
| `POST /contents`, and `PUT`, `DELETE /contents/:entry` | curator | `{title, first, last}`, whose ends are sides |

- A **side** is `{"leaf": 3, "face": "front"}`, or `"back"`. A leaf's id never changes.
- An **image** has up to 1,000 bytes, and is kept exactly as it was sent. One that's empty, or has only spaces, tabs, carriage returns and line feeds, gets 400, alone or in a run. A blank one that an earlier version stored counts as any other until it's rejected.
- A **session's sides** are the front and then the back of each leaf that's in the book or that it found, in the leaves' present order. A capture that would land outside them gets 409 `off_the_book`.
- A **run** has up to 10,000 items, and at least one image. The first item goes on the side `first`, and each later one `step` of the session's sides further on. That's 1 (the default), -1, 2 or -2. A `null` leaves its side unshot.
- A run's **`last`** is the side of its final item, even if that's `null`. If the item falls anywhere else, or `last` isn't one of the session's sides, the run gets 409 `run_ends_elsewhere`. That includes a `last` on an unknown leaf. A `last` of null is the same as none. Without one, a leaf that was entered twice goes unnoticed, and the pictures after it land on the wrong leaves.
- A **range** is a session's captures from the id `from` to the id `to`, both included. The session may be open or merged.
- A **shift** moves each capture of a range, even a rejected one, `by` that many of its session's sides, from -10,000 to 10,000 but not 0. It never changes which captures are pinned. If a pinned capture would land where one that isn't moving is pinned, the shift gets 409 `pins_clash`, whose message gives the lowest id of the moving captures that clash. `off_the_book` comes first.
- A **numbering** is `{"type": "continues"}`, `{"type": "unnumbered"}` for a plate, or `{"type": "restarts", "style": "roman", "first": 1}`. The styles are `arabic` (1, 2), `roman` (i, ii) and `folio` (1r, 1v). A book starts at Arabic 1.
- A **fold** never changes the kept leaf's numbering. It gets 409 `numberings_differ` unless the folded leaf is `continues`, or has exactly the kept leaf's numbering.
- A **page** has a `position`, `side`, `label`, `status`, `capture` and `transcription`. Of its side's accepted captures in merged sessions, it shows the pinned one, or else the one registered last. Its status is `never_shot`, `all_rejected`, `awaiting_review`, `awaiting_merge` or `ready`.
- On the shooting list, a side of the book has its page's `position`, `side`, `label` and `status`. A found leaf isn't in the book yet, so each of its sides has a `side`, a `status` and `awaits_session`.
- A delivered **file** has its capture's `image` and its page's `label`, which is null for a plate. Its `name`, such as `00003.tif`, is the page's position in five digits and then the image's ending, if it has one. An ending is a final dot and one to five ASCII letters or digits. So shooting or rejecting one page renames no other's file, but adding or removing a leaf renames those after it.
- A delivery's numbers skip a page that has no picture. That page is under **`missing`**, as `{position, side, label, status}`. A found leaf that awaits its merge is in neither list.
- Accounts, volumes, sessions and captures are listed as `{items, next}`. Pass `next` as `?after=` for more.
- To retry a write safely, send an `Idempotency-Key` header. A request for a token ignores it, and makes a new one each time. An error is `{error, code?}`.
- A volume holds up to 5,000 leaves, 50,000 captures, 5,000 contents entries and 32 MB of transcriptions, at up to 100 KB a side. Sessions and volumes have no limit. A request's body may have 1 MiB, or 64 MiB for a run.

## Correcting a book
- **To clear a mistaken leaf,** remove it. If that gets 409 `leaf_in_use`, set it to `continues`, and fold it into a leaf of the book. A fold brings the leaf's work along, so first reject its captures, delete its transcriptions, and take any chapter's end off it.
- **To join a leaf that was entered twice,** fold one copy into the other. If both have a pin on the same face, the kept leaf's pin wins, and the folded leaf's is dropped with no warning. To show the folded leaf's capture instead, have a reviewer pin it again.
- **To move a leaf,** insert a new one at the right place, and fold the old one into it. For a plate or a restarting leaf, insert the new one with the same `numbering`. A chapter's end follows its leaf, so moving that leaf can stretch the chapter.
- **To insert a leaf before a restart,** and have the numbering restart there, renumber both leaves. A restart stays with its leaf, even the book's first, so the new one otherwise continues the earlier numbering.
- **To undo a shift,** shift straight back. A shift counts the session's sides as they are now, so a leaf that was added or removed in between can change where a capture lands.

## What's proved, and what isn't
The proofs are about the functions that work out each answer from a volume's leaves, captures, transcriptions and entries. Loading those and passing them in is only tested, and that includes telling which leaves and captures belong to a merged session. Storing an answer or sending it as JSON is only tested too. No proof covers running out of time or memory.

**Proved of the book, the shooting list and the delivery list:**
- Working them out never panics, at any size that the quotas allow. The book only fails if a contents entry starts or ends outside it, which the database forbids.
- The book has the leaves that don't await a merge. Each gives its front and then its back, and no capture or lack of one affects a position or a label.
- No page number is skipped or repeated between restarts, except that a folio's two sides share one. An Arabic or folio label spells its side's number.
- A page shows the pinned or latest of its own side's accepted, merged captures, if it has any. So it never shows a rejected one. Its status is the one that fits that side's captures.
- A page has its own side's transcription, whichever capture it shows.
- A contents entry has the current positions and labels of its two sides. Each is listed once, in reading order, with a part before the chapters inside it.
- Every side with no accepted, merged capture is on the shooting list, even a found leaf's. `to_shoot` has just the pages that were never shot, or whose captures were all rejected. `waiting` has the other pages with no picture. Both list each page once, in order, with its position, label and status.
- The delivery list has a file for just the pages that show a picture, in their order, with that picture and the page's label. Its name is the page's position and then the image's ending, so a missing shot renames no other file.
- `missing` has just the book's other pages, in order, each with its position, side, label and status. So every page is in just one of the two lists.
- At any size that the quotas allow, each file's name sorts after all those before it, byte by byte. So no two are the same.

**Proved of what each route can write,** trusting that src/access.stet hands out the tables in no other way:
- A transcription or a contents entry can only be written by its own routes, or by a fold. So shooting, shifting, reviewing, inserting, renumbering and merging can't change either.
- A run, a shift or the acceptance of a range can't write a leaf or a session, so it changes no label.
- Only the shift route can declare a shift to the database.

**Proved of folds, insertions, runs and shifts:**
- A fold's numberings differ exactly if the folded leaf is a plate or a restart, and the kept leaf isn't the same. That the kept leaf's numbering is left alone is only tested.
- Of several leaves inserted together, only the first restarts.
- A session's sides are the fronts and backs of just the book's leaves and those that it found. That each comes once, in the leaves' order, is only tested, and the rules below rely on it.
- A run's items are placed in order, `step` sides apart, and a `null` leaves its side unshot. It's `off_the_book` exactly if an image would land outside the session's sides. Otherwise it's `run_ends_elsewhere` exactly if it names a `last` that its final item doesn't fall on. That it starts on `first` is only tested.
- A shift moves each capture by the same number of sides, and shifting straight back puts each on its old side. It's `off_the_book` exactly if one would land outside the session's sides. Finding the range's captures is only tested.
- No shifted capture loses or gains a pin. A clash is found exactly if a pinned one lands on a pin that isn't moving, and the lowest such id is named. Finding those other pins, and refusing the shift, are only tested.

**Proved of the preview:** it treats this session as merged and its pending captures as accepted, and takes every other leaf and capture as it is. That the real acceptance and merge then give the same book is only tested.

**Checked by the database at each commit,** whoever writes:
- A side has at most one pin and one transcription, and a pinned capture is accepted. A rejection and a merge are final, and no capture is deleted.
- No entry runs backward, or starts or ends on a leaf that awaits its merge.
- No leaf is deleted with a capture, a transcription or an entry's end on it.
- A shift has to be declared in the transaction that makes it. It then moves every capture of its range by that many of its session's sides, and no other capture.
- Apart from that, a capture or a transcription only changes leaf if its old leaf is deleted with that, as in a fold, and it keeps its face. The statement that moves a transcription keeps its text too.
- An entry isn't deleted while it ends on a leaf that's being folded. The statement that moves that end keeps both faces, and any end that's on another leaf.
- A folded leaf's transcription is only dropped if the volume is left with the same text on the same face of another leaf.

**Also only tested:** that each change does what was asked. That includes where an insertion puts its leaves and that the others keep their order, which sessions a merge takes, that a fold's work lands on the leaf that was named, and that a fold overwrites no text and leaves other entries alone. So are the spelling of Roman numerals (every one that a book can have), the refusal of a blank image, who may call each route, that a revoked token's writes are refused, retries, races and quotas.

src/model.tests makes every kind of change to a volume at random. After each, it compares the book, the shooting list and the delivery list with a plain model's, and checks that a second volume's rows are as they were. test/largest.py times the requests about a volume that's at every limit, test/long_runs.py times the longest runs and ranges, and test/delivery.py the longest delivery list.
