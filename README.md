# Page Captures and Reshoots

A museum photographs a bound volume over several sittings, and later finds that some leaves were skipped and others were shot twice. This HTTP service combines those photographs into one ordered book, and says what still needs shooting. Page labels, chapters and transcriptions stay right as the mistakes are mended.

## The words it uses
- A **leaf** is one sheet of a volume. It has two **sides**, its front and its back, and each side is one **page** of the book. A page's **label** is its number as a reader would cite it, such as iv, 17 or 9v.
- A **capture** is one photograph of one side. The service holds no pictures, so a capture only names its **image**, by a path or a URL that's never opened. An operator registers a capture, and a reviewer accepts or rejects it.
- A **session** is a batch of work on one volume. Its captures, and any missed leaves that it **found**, stay out of the book until a curator **merges** it.
- A **run** is a series of images that are registered together, in the order that the camera took them. If some land on the wrong sides, a reviewer **shifts** them along.
- A **pin** is a reviewer's choice of which capture a page shows. With no pin, it shows the latest one that's accepted and merged.
- A **fold** moves all the work on one leaf to another, and removes the first. It mends a leaf that was entered twice.
- The **delivery** lists the book's images, with a file name for each that sorts in reading order. The **shooting list** has the sides that still lack a picture.

## Running it
The service needs Postgres 14 or later, and creates its own tables. `stet build` writes the server to tmp/main, and it reads these settings:
- DATABASE_URL names the database, as in `postgres://user:password@localhost/captures`. If that isn't set, `stet run` starts a database of its own, which is empty the first time, and its log says where that's kept.
- ADMIN_TOKEN is the first admin's token, of at least 16 bytes. It's taken exactly as it's set, so it mustn't end in a newline.
- HOST and PORT default to 127.0.0.1 and 8080.

## A first book
This example starts the server, waits for it, and photographs a volume of two leaves. The operator misses the third side, so the run has a `null` there. The run also names its `last` side, so a miscount would be refused. Paste it into a shell in this folder. The database has to be empty, since the example takes each id to count from 1.

```sh
export ADMIN_TOKEN=$(openssl rand -hex 16)
stet run < /dev/null > server.log 2>&1 &
curl -s -o /dev/null --retry 300 --retry-delay 1 --retry-connrefused 127.0.0.1:8080/healthz
api() {
  curl -s -w '\n' -X "$1" "127.0.0.1:8080$2" ${3:+-d} ${3:+"$3"} \
    -H "Authorization: Bearer $ADMIN_TOKEN" -H "Content-Type: application/json"
}

api POST /volumes '{"title": "Herbal"}'
api POST /volumes/1/leaves '{"count": 2}'
api POST /volumes/1/sessions '{"name": "Monday"}'
api POST /volumes/1/sessions/1/runs '{"images": ["a.tif", "b.tif", null, "d.tif"],
  "first": {"leaf": 1, "face": "front"}, "last": {"leaf": 2, "face": "back"}}'
api GET /volumes/1/sessions/1/preview
api POST /volumes/1/sessions/1/accept '{"from": 1, "to": 3}'
api POST /volumes/1/merge '{"sessions": [1]}'
api GET /volumes/1/delivery
api GET /volumes/1/shooting-list
```

The run replies with `{"captures":[1,2,3]}`. The preview then shows where they landed, before anything has changed in the book:

```json
{"id":1,"title":"Herbal","pages":[
  {"position":1,"side":{"leaf":1,"face":"front"},"label":"1","status":"ready","capture":{"id":1,"image":"a.tif"},"transcription":null},
  {"position":2,"side":{"leaf":1,"face":"back"},"label":"2","status":"ready","capture":{"id":2,"image":"b.tif"},"transcription":null},
  {"position":3,"side":{"leaf":2,"face":"front"},"label":"3","status":"never_shot","capture":null,"transcription":null},
  {"position":4,"side":{"leaf":2,"face":"back"},"label":"4","status":"ready","capture":{"id":3,"image":"d.tif"},"transcription":null}],
 "contents":[]}
```

Accepting them gives `{"accepted":3}`, and the merge's reply is empty. The delivery now has three files, and the missed side hasn't shifted the last one's name:

```json
{"files":[
  {"name":"00001.tif","image":"a.tif","label":"1"},
  {"name":"00002.tif","image":"b.tif","label":"2"},
  {"name":"00004.tif","image":"d.tif","label":"4"}],
 "missing":[{"position":3,"side":{"leaf":2,"face":"front"},"label":"3","status":"never_shot"}]}
```

The shooting list asks for that side, which a new session can supply:

```json
{"to_shoot":[{"position":3,"side":{"leaf":2,"face":"front"},"label":"3","status":"never_shot"}],
 "waiting":[],"found":[]}
```

To stop the server, run `kill $!` in the same shell.

## The API
Every request has a bearer token, apart from `GET /healthz`. An account is an `operator`, a `reviewer`, a `curator` or an `admin`, who may do any job. All of them can read every volume.

| Route | Who | Body or reply |
|-|-|-|
| `GET`, `POST /accounts` | admin | `{name, role}` |
| `POST`, `DELETE /accounts/:id/token` | admin | Replaces or revokes the account's token. Account 1's is ADMIN_TOKEN, so it gets 409 |
| `GET /volumes` | anyone | The catalog |
| `POST /volumes` | curator | `{title}` |
| `GET /volumes/:volume` | anyone | The book: its `pages` in order, and its `contents` |

The rest are under `/volumes/:volume`.

| Route | Who | Body or reply |
|-|-|-|
| `GET /shooting-list` | anyone | The book's sides `to_shoot`, those `waiting` for a review or a merge, and the sides of `found` leaves |
| `GET /delivery` | anyone | `{files, missing}`, each in reading order. A page has a file, `{name, image, label}`, if it shows a picture, and is otherwise missing |
| `GET /leaves` | anyone | Every leaf in order, including any that await a merge |
| `GET /sessions` | anyone | Each is `open` or `merged` |
| `GET /sessions/:session/preview` | anyone | The book as it would be with that session's pending captures accepted, and the session merged |
| `GET /captures` | anyone | Filter by `?session=`, `leaf=`, `face=` or `verdict=` |
| `GET /leaves/:leaf/:face/transcription` | anyone | `{text}` |
| `POST /sessions` | operator | `{name}` |
| `POST /sessions/:session/leaves` | operator | As `POST /leaves`, but they join the book at the merge |
| `POST /sessions/:session/captures` | operator | `{side, image}`, where `image` is a path or a URL |
| `POST /sessions/:session/runs` | operator | `{first, images, step?, last?}`. Registers a run, and gives `{captures: [id, …]}` |
| `POST /sessions/:session/accept` | reviewer | `{from, to}`. Accepts that range's pending captures, and gives `{accepted: n}` |
| `POST /sessions/:session/shift` | reviewer | `{from, to, by}`. Shifts that range, and gives `{moved: n}` |
| `POST /captures/:capture/accept` | reviewer | |
| `POST /captures/:capture/reject` | reviewer | `{reason}` |
| `PUT`, `DELETE /captures/:capture/pin` | reviewer | Prefers this capture to later ones, or stops doing so |
| `POST /merge` | curator | `{sessions: [id, …]}` |
| `POST /leaves` | curator | `{count?, before?, after?, numbering?}`. The default is one leaf at the end |
| `PATCH /leaves/:leaf` | curator | `{numbering}` |
| `POST /leaves/:leaf/fold` | curator | `{into}`. Moves a doubled leaf's work to that leaf, and removes the double |
| `DELETE /leaves/:leaf` | curator | Removes a leaf that nothing depends on |
| `PUT`, `DELETE /leaves/:leaf/:face/transcription` | curator | `{text}` |
| `POST /contents`, and `PUT`, `DELETE /contents/:entry` | curator | `{title, first, last}`, whose ends are sides |

- A **side** is `{"leaf": 3, "face": "front"}`, or `"back"`. A leaf's id never changes.
- An **image** has up to 1,000 bytes, and is kept exactly as it was sent. One that's empty, or has only spaces, tabs, carriage returns and line feeds, gets 400, alone or in a run. A blank one that an earlier version stored counts as any other until it's rejected.
- A **session's sides** are the front and then the back of each leaf that's in the book or that it found, in the leaves' present order. A capture that would land outside them gets 409 `off_the_book`.
- A **run** has up to 10,000 items, and at least one image. The first item goes on the side `first`, and each later one `step` of the session's sides further on. That's 1 (the default), -1, 2 or -2. A `null` leaves its side unshot.
- A run's **`last`** is the side of its final item, even if that's `null`. If the item falls anywhere else, or `last` isn't one of the session's sides, the run gets 409 `run_ends_elsewhere`. That includes a `last` on an unknown leaf. A `last` of null is the same as none. Without one, a leaf that was entered twice goes unnoticed, and the pictures after it land on the wrong leaves.
- A **range** is a session's captures from the id `from` to the id `to`, both included. The session may be open or merged.
- A **shift** moves each capture of a range, even a rejected one, `by` that many of its session's sides, from -10,000 to 10,000 but not 0. It never changes which captures are pinned. If a pinned capture would land where one that isn't moving is pinned, the shift gets 409 `pins_clash`, whose message gives the lowest id of the moving captures that clash. `off_the_book` comes first.
- A **numbering** is `{"type": "continues"}`, `{"type": "unnumbered"}` for a plate, or `{"type": "restarts", "style": "roman", "first": 1}`. The styles are `arabic` (1, 2), `roman` (i, ii) and `folio` (1r, 1v). A book starts at Arabic 1. Of several leaves inserted together, only the first restarts.
- A **fold** never changes the kept leaf's numbering. It gets 409 `numberings_differ` unless the folded leaf is `continues`, or has exactly the kept leaf's numbering.
- A **page** has a `position`, `side`, `label`, `status`, `capture` and `transcription`. Of its side's accepted captures in merged sessions, it shows the pinned one, or else the one registered last. Its status is `never_shot`, `all_rejected`, `awaiting_review`, `awaiting_merge` or `ready`.
- On the shooting list, a side of the book has its page's `position`, `side`, `label` and `status`. A found leaf isn't in the book yet, so each of its sides has a `side`, a `status` and `awaits_session`.
- A delivered **file** has its capture's `image` and its page's `label`, which is null for a plate. Its `name`, such as `00003.tif`, is the page's position in five digits and then the image's ending, if it has one. An ending is a final dot and one to five ASCII letters or digits. So shooting or rejecting one page renames no other's file, but adding or removing a leaf renames those after it.
- A delivery's numbers skip a page that has no picture. That page is under **`missing`**, as `{position, side, label, status}`. A found leaf that awaits its merge is in neither list.
- Accounts, volumes, sessions and captures are listed as `{items, next}`. Pass `next` as `?after=` for more.
- To retry a write safely, send an `Idempotency-Key` header. A request for a token ignores it, and makes a new one each time. An error is `{error, code?}`.
- A volume holds up to 5,000 leaves, 50,000 captures, 5,000 contents entries and 32 MB of transcriptions, at up to 100 KB a side. Sessions and volumes have no limit. A request's body may have 1 MiB, or 64 MiB for a run.

## Correcting a book
- **To clear a mistaken leaf,** remove it. If that gets 409 `leaf_in_use`, set it to `continues`, and fold it into a leaf of the book. A fold brings the leaf's work along, so first reject its captures, delete its transcriptions, and take any chapter's end off it.
- **To join a leaf that was entered twice,** fold one copy into the other. If both have a pin on the same face, the kept leaf's pin wins, and the folded leaf's is dropped with no warning. To show the folded leaf's capture instead, have a reviewer pin it again.
- **To move a leaf,** insert a new one at the right place, and fold the old one into it. For a plate or a restarting leaf, insert the new one with the same `numbering`. A chapter's end follows its leaf, so moving that leaf can stretch the chapter.
- **To insert a leaf before a restart,** and have the numbering restart there, renumber both leaves. A restart stays with its leaf, even the book's first, so the new one otherwise continues the earlier numbering.
- **To undo a shift,** shift straight back. A shift counts the session's sides as they are now, so a leaf that was added or removed in between can change where a capture lands.

## What's proved
The proofs are about the functions that work out an answer from a volume's rows, once those are loaded. None covers running out of time or memory.

- **Pages.** Each leaf of the book gives its front and then its back, and no capture or lack of one affects a position or a label. No number is skipped or repeated between restarts, except that a folio's two sides share one.
- **Pictures and texts.** A page shows the pinned or latest of its own side's accepted, merged captures, and so never a rejected one. It has that side's status and transcription.
- **Contents.** Each entry is listed once, in reading order, with its two sides' current positions and labels.
- **The shooting list.** Every side with no accepted, merged capture is on it, even a found leaf's. `to_shoot` has just the pages that were never shot, or whose captures were all rejected.
- **The delivery.** Each page that shows a picture has a file with that picture, and just the other pages are `missing`. Within the quotas, the names are all different, and sort in reading order.
- **Runs and shifts.** Given a list of distinct sides, a run's items land `step` apart and end on any `last` that it names. A shift moves each capture equally far and changes no pin, and shifting straight back undoes it. Either is `off_the_book` exactly if a capture would land outside those sides.
- **The preview.** It treats its session as merged and that session's pending captures as accepted, and takes every other leaf and capture as it is.
- **No panics.** Working out the book, the shooting list or the delivery never panics, at any size that the quotas allow.

Two rules about the routes are proved too, trusting that src/access.stet hands out the tables in no other way. A transcription or a contents entry can only be written by its own routes, or by a fold. A run, a shift or the acceptance of a range can't write a leaf or a session, so it changes no label. `stet prove --list-claims` lists every claim.

## What the database checks
It checks these at each commit, whoever writes. src/database.stet has the exact rules.

- A side has at most one pin and one transcription, and a pinned capture is accepted. A rejection and a merge are final, and no capture is deleted.
- No entry runs backward, or starts or ends on a leaf that awaits its merge.
- No leaf is deleted with a capture, a transcription or an entry's end on it.
- A shift has to be declared, and then moves all of its range by that many sides, and no other capture. Otherwise a capture or a transcription only changes leaf if its old leaf is deleted, as in a fold, and it keeps its face.

## What's only tested
- Loading the rows, telling which of them belong to a merged session, storing a change and sending JSON are only tested.
- So is that each change does what was asked. That includes where an insertion puts its leaves, which sessions a merge takes, and that a fold puts its work on the kept leaf, overwrites no text and leaves that leaf's numbering alone.
- For runs and shifts, tests alone show that a session's sides each come once and in order, that a run starts on `first`, that a range has the right captures, and that a clash of pins is refused.
- They alone show that really accepting and merging a session gives the book of its preview.
- The spelling of Roman numerals, the refusal of a blank image, who may call each route, revoked tokens, retries, races and quotas are only tested too.

src/model.tests makes every kind of change to a volume at random, and compares the answers with a plain model's after each. The scripts in test/ time the largest volumes, runs and deliveries. To run all of the checks, use `stet prove --thorough` and then `stet test --thorough --scripts`.
