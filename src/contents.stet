// Contents entries, such as chapters. Each is tied to its first and last sides, and not to page
// numbers. The database refuses one that would end before it starts.
import error
import json { Json }
import sql { Row }
import server/db { Tx }
import server/http { Created }
import server/row
import server/row_ids { Id }
import server/verbs { Verbs }
import ./access { Bearer, Curator, Leaves, Locked, Volumes }
import ./chapters
import ./leaves
import ./sides { Face, Side }
import ./volumes { Title }

pub fn add_routes(edit router: http.Router<Bearer>) {
  router.change("POST /volumes/:volume/contents", add_entry)
  router.change("PUT /volumes/:volume/contents/:entry", replace_entry)
  router.change("DELETE /volumes/:volume/contents/:entry", remove_entry)
}

const max_entries = 5_000

data Stored is Row {
  id: Int,
  title: Text,
  first_leaf: Id<Leaves>,
  first_face: Face,
  last_leaf: Id<Leaves>,
  last_face: Face,
}

pub fn all_entries(edit tx: Tx, volume: Id<Volumes>) -> List<chapters.Entry> {
  tx.all<Stored>("select * from {access.entries(volume)}").map(stored => chapters.Entry {
    id: stored.id,
    title: stored.title,
    first: Side { leaf: stored.first_leaf, face: stored.first_face },
    last: Side { leaf: stored.last_leaf, face: stored.last_face },
  })
}

data NewEntry is Json { title: Title, first: Side, last: Side }
data Added is Json, Row { id: Int }

fn check_in_book(edit tx: Tx, volume: Locked, new: NewEntry) {
  for side in [new.first, new.last] {
    if leaves.find(edit tx, volume.id, side.leaf).awaits_session is not none {
      fail leaves.not_merged()
    }
  }
}

fn add_entry(curator: Curator, edit tx: Tx, new: NewEntry) -> Created<Added> {
  rows = curator.volume.entries()
  check_in_book(edit tx, curator.volume, new)
  if row.required(tx.one<Int>("select count(*) from {rows}")) >= max_entries {
    fail error.conflict("A volume has at most {max_entries} contents entries.", code: "volume_full")
  }

  added = tx.execute_one<Added>("""
    insert into {rows} (volume_id, title, first_leaf, first_face, last_leaf, last_face)
    values ({curator.volume.id}, {new.title},
      {new.first.leaf}, {new.first.face}, {new.last.leaf}, {new.last.face})
    returning *
    """)
  Created(row.required(added))
}

fn replace_entry(curator: Curator, edit tx: Tx, entry: Int, new: NewEntry) {
  check_in_book(edit tx, curator.volume, new)
  tx.must_change("""
    update {curator.volume.entries()} set title = {new.title},
      first_leaf = {new.first.leaf}, first_face = {new.first.face},
      last_leaf = {new.last.leaf}, last_face = {new.last.face}
    where id = {entry}
    """)
}

fn remove_entry(curator: Curator, edit tx: Tx, entry: Int) {
  tx.must_change("delete from {curator.volume.entries()} where id = {entry}")
}
