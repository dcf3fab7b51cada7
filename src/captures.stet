// Operators register captures, and reviewers judge them. A reshoot is just another capture of the
// same side, and no capture is ever deleted.
import error
import json { Json }
import sql { Row }
import server/db { Page, Tx }
import server/http { Created }
import server/owned
import server/row
import server/row_ids { Id }
import server/verbs { Verbs }
import ./access { Bearer, Captures, Leaves, Locked, Operator, Reviewer, Sessions, Viewer, Volumes }
import ./alignment
import ./leaves
import ./sessions
import ./shots { Shot, Verdict }
import ./sides { Face, Side }

pub fn add_routes(edit router: http.Router<Bearer>) {
  router.query("GET /volumes/:volume/captures", list_captures)
  router.change("POST /volumes/:volume/sessions/:session/captures", register)
  router.change("POST /volumes/:volume/captures/:capture/accept", accept)
  router.change("POST /volumes/:volume/captures/:capture/reject", reject)
  router.change("PUT /volumes/:volume/captures/:capture/pin", pin)
  router.change("DELETE /volumes/:volume/captures/:capture/pin", unpin)
}

const max_captures = 50_000

// A capture as the API shows it.
data Capture {
  id: Id<Captures>,
  session: Id<Sessions>,
  side: Side,
  image: Text,
  verdict: Verdict,
  reason: Text?,
  is_pinned: Bool,
}

Capture is Json { writes_null = true }
Capture is Row

fn load_shots(edit tx: Tx, volume: Id<Volumes>, rows: sql.Rows<Captures>) -> List<Shot> {
  merged = sessions.merged_ids(edit tx, volume)
  var loaded = tx.all<Shot>("select * from {rows}")
  for edit shot in loaded { shot.is_merged = merged.has(shot.session) }
  loaded
}

pub fn all_shots(edit tx: Tx, volume: Id<Volumes>) -> List<Shot> {
  load_shots(edit tx, volume, access.captures(volume))
}

fn find_shot(edit tx: Tx, volume: Id<Volumes>, id: Id<Captures>) -> Shot {
  error.found(load_shots(edit tx, volume, access.captures(volume).where("id = {id}")).first())
}

data Filter is http.Query {
  session: Id<Sessions>?,
  leaf: Id<Leaves>?,
  face: Face?,
  verdict: Verdict?,
}

fn list_captures(
  viewer: Viewer,
  edit tx: Tx,
  filter: Filter,
  paging: owned.Wanted<500>,
) -> Page<Capture> {
  var rows = access.captures(viewer.volume)
  if filter.session is some(session) { rows = rows.where("session = {session}") }
  if filter.leaf is some(leaf) { rows = rows.where("leaf = {leaf}") }
  if filter.face is some(face) { rows = rows.where("face = {face}") }
  if filter.verdict is some(verdict) { rows = rows.where("verdict = {verdict}") }
  tx.page<Capture>(rows, "id", paging.page())
}

type ImageText = Text where 1 <= it.size <= 1_000

// A stored capture's image is plain Text, since an older one may be blank.
pub type Image = ImageText
  where it.bytes.any(c => c is not ' ' | '\t' | '\r' | '\n'), "must not be blank"

data NewCapture is Json { side: Side, image: Image }

fn register(
  operator: Operator,
  edit tx: Tx,
  session: Id<Sessions>,
  new: NewCapture,
) -> Created<Capture> {
  volume = operator.volume
  NewCapture { side, image } = new
  sessions.check_open(edit tx, volume, session)
  leaf = leaves.find(edit tx, volume.id, side.leaf)
  if not alignment.can_shoot(session, leaf) { fail leaves.not_merged() }

  id = insert(edit tx, volume, session, [(side, image)])[0]
  Created(Capture { id, session, side, image, verdict: :pending, reason: none, is_pinned: false })
}

// The face is Text, since a variant would cost insert_all a round trip to learn its column's type.
data NewRow is Row {
  volume_id: Id<Volumes>,
  session: Id<Sessions>,
  leaf: Id<Leaves>,
  face: Text,
  image: Text,
}

// Adds pending captures, and returns their ids, in order. The caller checks that the session can
// shoot these sides.
pub fn insert(
  edit tx: Tx,
  volume: Locked,
  session: Id<Sessions>,
  placed: [(Side, Image)],
) -> List<Id<Captures>> {
  rows = volume.captures()
  if row.required(tx.one<Int>("select count(*) from {rows}")) > max_captures - placed.size {
    fail error.conflict("A volume has at most {max_captures} captures.", code: "volume_full")
  }

  added = placed.map(((side, image)) => NewRow {
    volume_id: volume.id,
    session,
    leaf: side.leaf,
    face: side.face.name,
    image,
  })

  _ = tx.insert_all(rows, added)
  tx.all<Id<Captures>>("select id from {rows} order by id desc limit {added.size}").reversed()
}

fn accept(reviewer: Reviewer, edit tx: Tx, capture: Id<Captures>) {
  rows = reviewer.volume.captures()
  if error.found(tx.find<Capture>(rows, capture)).verdict is :rejected {
    fail error.conflict("A rejection is final. Register the image again.", code: "capture_rejected")
  }

  tx.execute("update {rows} set verdict = 'accepted' where id = {capture}")
}

type Reason = Text where 1 <= it.char_count() <= 1_000
data Rejection is Json { reason: Reason }

fn reject(reviewer: Reviewer, edit tx: Tx, capture: Id<Captures>, rejection: Rejection) {
  tx.must_change("""
    update {reviewer.volume.captures()}
    set verdict = 'rejected', reason = {rejection.reason}, is_pinned = false where id = {capture}
    """)
}

fn pin(reviewer: Reviewer, edit tx: Tx, capture: Id<Captures>) {
  rows = reviewer.volume.captures()
  shot = find_shot(edit tx, reviewer.volume.id, capture)
  if not shot.is_usable() {
    fail error.conflict(
      "Only an accepted capture of a merged session can be pinned.",
      code: "capture_not_usable",
    )
  }

  tx.execute("""
    update {rows} set is_pinned = false
    where leaf = {shot.side.leaf} and face = {shot.side.face} and is_pinned
    """)
  tx.execute("update {rows} set is_pinned = true where id = {capture}")
}

fn unpin(reviewer: Reviewer, edit tx: Tx, capture: Id<Captures>) {
  tx.must_change("update {reviewer.volume.captures()} set is_pinned = false where id = {capture}")
}
