// The ordered volume. It's worked out from one snapshot for each request, so it's never stale.
import json { Json }
import server/db { Tx }
import server/http
import server/row_ids { Id }
import server/verbs { Verbs }
import ./access { Viewer, Volumes }
import ./captures
import ./contents
import ./leaves
import ./pages { Page }
import ./ranges
import ./shooting { ShootingList }
import ./transcriptions

pub fn add_routes(edit router: http.Router<Text>) {
  // These read a whole volume. test/largest.py tries the largest that the quotas allow.
  router.with(http.Options { cpu: 10s, memory: 2 << 30 }, group => {
    group.query("GET /volumes/:volume", show_book)
    group.query("GET /volumes/:volume/shooting-list", show_shooting_list)
  })
}

data Book is Json {
  id: Id<Volumes>,
  title: Text,
  pages: List<Page>,
  contents: List<ranges.Located>,
}

fn show_book(viewer: Viewer, edit tx: Tx) -> Book {
  texts = transcriptions.by_side(edit tx, viewer.volume)
  bound = pages.in_book(leaves.in_order(edit tx, viewer.volume))
  laid_out = pages.lay_out(bound, captures.all_shots(edit tx, viewer.volume), texts)
  located = ranges.table_of_contents(contents.all_entries(edit tx, viewer.volume), laid_out)
  Book { id: viewer.volume, title: viewer.title, pages: laid_out, contents: located }
}

fn show_shooting_list(viewer: Viewer, edit tx: Tx) -> ShootingList {
  shooting.list(leaves.in_order(edit tx, viewer.volume), captures.all_shots(edit tx, viewer.volume))
}
