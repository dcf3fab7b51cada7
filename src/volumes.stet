// The catalog of bound volumes.
import json { Json }
import sql { Row }
import server/db { Page, Tx }
import server/http { Created, SignedIn }
import server/owned
import server/row
import server/row_ids { Id }
import server/verbs { Verbs }
import ./access { Bearer, Cataloger, Volumes }

pub fn add_routes(edit router: http.Router<Bearer>) {
  router.read("GET /volumes", list_volumes)
  router.change("POST /volumes", add_volume)
}

pub type Title = Text where 1 <= it.char_count() <= 500

data NewVolume is Json { title: Title }
data Volume is Json, Row { id: Id<Volumes>, title: Text }

fn list_volumes(_: SignedIn<Bearer>, paging: owned.Wanted<100>) -> Page<Volume> {
  db.page<Volume>(access.volumes(), "id", paging.page())
}

fn add_volume(curator: Cataloger, edit tx: Tx, new: NewVolume) -> Created<Volume> {
  Created(
    row.required(
      tx.execute_one<Volume>(
        "insert into {curator.volumes()} (title) values ({new.title}) returning *"
      )
    )
  )
}
