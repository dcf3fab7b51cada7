// The ordered volume. It's worked out from one snapshot for each request, so it's never stale.
import error
import json { Json }
import server/db { Tx }
import server/http
import server/row_ids { Id }
import server/verbs { Verbs }
import ./access { Bearer, Sessions, Viewer, Volumes }
import ./captures
import ./chapters { Entry, Located }
import ./contents
import ./delivery { Delivery }
import ./leaves
import ./pages { Leaf, Page, max_rows }
import ./sessions
import ./shooting { ShootingList }
import ./shots { Shot, Verdict }
import ./sides { Side }
import ./transcriptions

pub fn add_routes(edit router: http.Router<Bearer>) {
  // These read a whole volume. test/largest.py tries the largest that the quotas allow.
  router.with(http.Options { cpu: 10s, memory: 2 << 30 }, group => {
    group.query("GET /volumes/:volume", show_book)
    group.query("GET /volumes/:volume/shooting-list", show_shooting_list)
    group.query("GET /volumes/:volume/delivery", show_delivery)
    group.query("GET /volumes/:volume/sessions/:session/preview", show_preview)
  })
}

data Book is Json { id: Id<Volumes>, title: Text, pages: List<Page>, contents: List<Located> }

fn show_book(viewer: Viewer, edit tx: Tx) -> Book {
  volume = viewer.volume
  (all_leaves, taken) = (leaves.in_order(edit tx, volume), captures.all_shots(edit tx, volume))
  book_of(viewer, edit tx, all_leaves, taken)
}

fn show_preview(viewer: Viewer, edit tx: Tx, session: Id<Sessions>) -> Book {
  volume = viewer.volume
  _ = sessions.find(edit tx, volume, session)
  all_leaves = leaves_once_merged(session, leaves.in_order(edit tx, volume))
  taken = shots_once_merged(session, captures.all_shots(edit tx, volume))
  book_of(viewer, edit tx, all_leaves, taken)
}

fn leaves_once_merged(session: Id<Sessions>, all_leaves: [Leaf]) -> List<Leaf> {
  claim result.size == all_leaves.size
  claim every i, leaf in all_leaves {
    result[i].id == leaf.id
      and result[i].numbering == leaf.numbering
      and (result[i].awaits_session is none) == ((leaf.awaits_session else session) == session)
  }

  all_leaves.map(leaf => {
    if leaf.awaits_session == session { Leaf { ..leaf, awaits_session: none } } else { leaf }
  })
}

// Supposes that the session's pending captures are accepted too.
fn shots_once_merged(session: Id<Sessions>, taken: [Shot]) -> List<Shot> {
  claim result.size == taken.size
  claim every i, shot in taken {
    if shot.session == session {
      result[i] == Shot { ..shot, verdict: result[i].verdict, is_merged: true }
        and result[i].verdict is not :pending
    } else {
      result[i] == shot
    }
  }

  // A preview never brings back a rejected capture, and rejects none.
  claim every i, shot in taken {
    (result[i].verdict is :rejected) == (shot.verdict is :rejected)
  }

  taken.map(shot => {
    if shot.session != session { return shot }
    verdict: Verdict = if shot.verdict is :pending { :accepted } else { shot.verdict }
    Shot { ..shot, verdict, is_merged: true }
  })
}

fn book_of(viewer: Viewer, edit tx: Tx, all_leaves: [Leaf], taken: [Shot]) -> Book {
  volume = viewer.volume
  (texts, entries) =
    (transcriptions.by_side(edit tx, volume), contents.all_entries(edit tx, volume))
  (laid_out, located) = bind(all_leaves, taken, texts, entries) catch e {
    fail error.other("Entry {e.entry} breaks the database's rule entry_ends_in_book.")
  }

  Book { id: volume, title: viewer.title, pages: laid_out, contents: located }
}

spec fn is_bound(side: Side, all_leaves: [Leaf]) -> Bool {
  any leaf in all_leaves { leaf.id == side.leaf and leaf.awaits_session is none }
}

// Turns a volume's rows into its pages and its contents.
fn bind(
  all_leaves: [Leaf],
  taken: [Shot],
  texts: Map<Side, Text>,
  entries: [Entry],
) -> (List<Page>, List<Located>) {
  require all_leaves.size <= max_rows, taken.size <= max_rows

  // The curator gets the book whenever the rows keep the database's rule entry_ends_in_book.
  claim never panics
  claim succeeds == every entry in entries {
    is_bound(entry.first, all_leaves) and is_bound(entry.last, all_leaves)
  }

  claim if succeeds {
    result.0 == pages.lay_out(all_leaves.filter(leaf => leaf.awaits_session is none), taken, texts)
      and result.1 == chapters.table_of_contents(entries, result.0)
  }

  laid_out = pages.lay_out(pages.in_book(all_leaves), taken, texts)
  located = chapters.table_of_contents(entries, laid_out)
  (laid_out, located)
}

fn show_shooting_list(viewer: Viewer, edit tx: Tx) -> ShootingList {
  shooting.list(leaves.in_order(edit tx, viewer.volume), captures.all_shots(edit tx, viewer.volume))
}

fn show_delivery(viewer: Viewer, edit tx: Tx) -> Delivery {
  delivery.list(leaves.in_order(edit tx, viewer.volume), captures.all_shots(edit tx, viewer.volume))
}
