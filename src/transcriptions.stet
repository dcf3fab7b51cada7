// A transcription belongs to a side. It names no capture, so a reshoot can't disturb it.
import error
import json { Json }
import sql { Row }
import server/db { Tx }
import server/http
import server/row
import server/row_ids { Id }
import server/verbs { Verbs }
import ./access { Bearer, Curator, Leaves, Viewer, Volumes }
import ./leaves
import ./sides { Face, Side }

pub fn add_routes(edit router: http.Router<Bearer>) {
  router.query("GET /volumes/:volume/leaves/:leaf/:face/transcription", show)
  router.change("PUT /volumes/:volume/leaves/:leaf/:face/transcription", save)
  router.change("DELETE /volumes/:volume/leaves/:leaf/:face/transcription", remove)
}

// The book is sent as one reply, with all of its transcriptions.
const max_bytes_per_volume = 32_000_000

type PageText = Text where it.size <= 100_000
data Transcription is Json, Row { text: PageText }
data Stored is Row { side: Side, text: Text }

pub fn by_side(edit tx: Tx, volume: Id<Volumes>) -> Map<Side, Text> {
  rows = tx.all<Stored>("select * from {access.transcriptions(volume)}")
  Map.of(rows, stored => (stored.side, stored.text))
}

fn show(viewer: Viewer, edit tx: Tx, leaf: Id<Leaves>, face: Face) -> Transcription {
  rows = access.transcriptions(viewer.volume)
  error.found(tx.one<Transcription>("select * from {rows} where leaf = {leaf} and face = {face}"))
}

fn save(curator: Curator, edit tx: Tx, leaf: Id<Leaves>, face: Face, new: Transcription) {
  rows = curator.volume.transcriptions()
  _ = leaves.find(edit tx, curator.volume.id, leaf)
  other_bytes = row.required(tx.one<Int>("""
    select coalesce(sum(octet_length(text)), 0) from {rows} where leaf <> {leaf} or face <> {face}
    """))
  if other_bytes > max_bytes_per_volume - new.text.size {
    fail error.conflict(
      "A volume has at most {max_bytes_per_volume} bytes of transcriptions.",
      code: "volume_full",
    )
  }

  tx.execute("""
    insert into {rows} (volume_id, leaf, face, text)
    values ({curator.volume.id}, {leaf}, {face}, {new.text})
    on conflict (volume_id, leaf, face) do update set text = excluded.text
    """)
}

fn remove(curator: Curator, edit tx: Tx, leaf: Id<Leaves>, face: Face) {
  rows = curator.volume.transcriptions()
  tx.must_change("delete from {rows} where leaf = {leaf} and face = {face}")
}
