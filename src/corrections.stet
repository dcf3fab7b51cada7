// Takes out a leaf that was entered twice or by mistake, without losing work that was done on it.
import error
import json { Json }
import server/db { Tx }
import server/http
import server/row
import server/row_ids { Id }
import server/verbs { Verbs }
import ./access { Bearer, Curator, Leaves, Locked }
import ./labels { Numbering }
import ./leaves

pub fn add_routes(edit router: http.Router<Bearer>) {
  router.change("DELETE /volumes/:volume/leaves/:leaf", remove)
  router.change("POST /volumes/:volume/leaves/:leaf/fold", fold)
}

fn remove(curator: Curator, edit tx: Tx, leaf: Id<Leaves>) {
  volume = curator.volume
  found = leaves.find(edit tx, volume.id, leaf)
  has_work = row.required(tx.one<Bool>("""
    select exists (select 1 from {access.captures(volume.id)} where leaf = {leaf})
      or exists (select 1 from {access.transcriptions(volume.id)} where leaf = {leaf})
      or exists (select 1 from {access.entries(volume.id)} where {leaf} in (first_leaf, last_leaf))
    """))
  if has_work or found.numbering is :restarts(_) {
    fail error.conflict(
      "That leaf has a capture or a transcription, ends an entry, or restarts the numbering.",
      code: "leaf_in_use",
    )
  }

  tx.execute("delete from {volume.leaves()} where id = {leaf}")
}

data Fold is Json { into: Id<Leaves> }

// Moves all that's on a doubled leaf to the one that's kept, front to front and back to back.
fn fold(curator: Curator, edit tx: Tx, leaf: Id<Leaves>, wanted: Fold) {
  volume = curator.volume
  double = leaves.find(edit tx, volume.id, leaf)
  kept = leaves.find(edit tx, volume.id, wanted.into)
  if double.id == kept.id {
    fail error.bad_request("A leaf can't be folded into itself.")
  }

  // Otherwise the double's work would leave the book, or wait on an unrelated session.
  if kept.awaits_session is not none and kept.awaits_session != double.awaits_session {
    fail leaves.not_merged()
  }

  check_numberings(double.numbering, kept.numbering)
  move_transcriptions(edit tx, volume, double.id, kept.id)
  move_captures(edit tx, volume, double.id, kept.id)
  move_entries(edit tx, volume, double.id, kept.id)
  tx.execute("delete from {volume.leaves()} where id = {double.id}")
}

// The kept leaf's numbering stands, since the double may be a mistake.
fn check_numberings(double: Numbering, kept: Numbering) {
  // A fold never loses a restart or a plate, and isn't refused here for anything else.
  claim fails == (double is :unnumbered | :restarts(_) and double != kept)

  if double is :continues or double == kept { return }
  fail error.conflict("The two leaves are numbered differently.", code: "numberings_differ")
}

fn move_transcriptions(edit tx: Tx, volume: Locked, double: Id<Leaves>, kept: Id<Leaves>) {
  rows = volume.transcriptions()
  disputed = tx.all<Text>("""
    select face from {rows} where leaf in ({double}, {kept})
    group by face having count(distinct text) > 1
    """)
  if not disputed.is_empty() {
    fail error.conflict(
      "The two leaves have different transcriptions.",
      code: "transcriptions_differ",
    )
  }

  tx.execute("""
    delete from {rows} where leaf = {double}
      and face in (select twin.face from {rows} twin where twin.leaf = {kept})
    """)
  tx.execute("update {rows} set leaf = {kept} where leaf = {double}")
}

// Where both leaves have a pin on the same face, the kept leaf's stands.
fn move_captures(edit tx: Tx, volume: Locked, double: Id<Leaves>, kept: Id<Leaves>) {
  rows = volume.captures()
  tx.execute("""
    update {rows} set is_pinned = false where leaf = {double} and is_pinned
      and face in (select twin.face from {rows} twin where twin.leaf = {kept} and twin.is_pinned)
    """)
  tx.execute("update {rows} set leaf = {kept} where leaf = {double}")
}

fn move_entries(edit tx: Tx, volume: Locked, double: Id<Leaves>, kept: Id<Leaves>) {
  tx.execute("update {volume.entries()} set first_leaf = {kept} where first_leaf = {double}")
  tx.execute("update {volume.entries()} set last_leaf = {kept} where last_leaf = {double}")
}
