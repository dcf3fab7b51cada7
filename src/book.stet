// The ordered volume. It's worked out from one snapshot for each request, so it's never stale.
import json { Json }
import server/db { Tx }
import server/http
import server/row_ids { Id }
import server/verbs { Verbs }
import ./access { Viewer, Volumes }
import ./captures
import ./contents
import ./leaves
import ./pages { Page }
import ./ranges
import ./sides { Side }
import ./transcriptions

pub fn add_routes(edit router: http.Router<Text>) {
  // These read a whole volume. test/largest.py tries the largest that the quotas allow.
  router.with(http.Options { cpu: 10s, memory: 2 << 30 }, group => {
    group.query("GET /volumes/:volume", show_book)
    group.query("GET /volumes/:volume/shooting-list", show_shooting_list)
  })
}

data Book is Json {
  id: Id<Volumes>,
  title: Text,
  pages: List<Page>,
  contents: List<ranges.Located>,
}

fn show_book(viewer: Viewer, edit tx: Tx) -> Book {
  texts = transcriptions.by_side(edit tx, viewer.volume)
  laid_out = lay_out(edit tx, viewer.volume, texts)
  located = ranges.table_of_contents(contents.all_entries(edit tx, viewer.volume), laid_out)
  Book { id: viewer.volume, title: viewer.title, pages: laid_out, contents: located }
}

fn show_shooting_list(viewer: Viewer, edit tx: Tx) -> pages.ShootingList {
  pages.shooting_list(lay_out(edit tx, viewer.volume, texts: Map()))
}

fn lay_out(edit tx: Tx, volume: Id<Volumes>, texts: Map<Side, Text>) -> List<Page> {
  pages.lay_out(leaves.in_book(edit tx, volume), captures.all_shots(edit tx, volume), texts)
}
