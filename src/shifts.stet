// Moves a range of captures along its session's sides, as when a run skipped a side.
import error
import json { Json }
import server/db { Tx }
import server/http
import server/row
import server/row_ids { Id }
import server/verbs { Verbs }
import ./access { Bearer, Captures, Reviewer, Sessions }
import ./alignment { Distance, Placement }
import ./ranges { CaptureRows, Range }
import ./runs
import ./sessions
import ./sides { Side }

pub fn add_routes(edit router: http.Router<Bearer>) {
  // A range may have every capture of its volume.
  router.with(http.Options { cpu: 10s }, group => {
    group.change("POST /volumes/:volume/sessions/:session/shift", shift)
  })
}

data Shift is Json { from: Id<Captures>, to: Id<Captures>, by: Distance }
data Moved is Json { moved: Int }

fn shift(reviewer: Reviewer, edit tx: Tx, session: Id<Sessions>, wanted: Shift) -> Moved {
  volume = reviewer.volume
  Shift { from, to, by } = wanted
  rows = Range { from, to }.rows(edit tx, volume, session)
  moving = tx.all<Placement>("select * from {rows} order by id")
  held = tx.all<Side>("""
    select * from {volume.captures()}
    where is_pinned and not (session = {session} and id between {from} and {to})
    """)
  sides = sessions.own_sides(edit tx, volume.id, session)
  moved = alignment.shift(sides, moving, by) catch _ { fail runs.off_the_book() }

  if alignment.first_clash(moved, Set.of(held)) is some(id) {
    fail error.conflict(
      "Capture {id} is pinned, and would land where another is pinned.",
      code: "pins_clash",
    )
  }

  // The database checks the moves against this row, and has no more use for the previous one.
  own_leaves = sides.filter(side => side.face is :front).map(side => side.leaf)
  tx.execute("delete from {volume.shifts()}")
  declared = tx.execute_one<Int>("""
    insert into {volume.shifts()} (volume_id, session, first_capture, last_capture, distance, leaves)
    values ({volume.id}, {session}, {from}, {to}, {by}, {own_leaves}::bigint[]) returning id
    """)

  // A side can't have two pins even for a moment, so they all come off before any lands.
  tx.execute("update {rows} set is_pinned = false where is_pinned")
  save_placements(edit tx, rows, row.required(declared), moved)
  Moved { moved: moved.size }
}

// `moved` has each of the rows, sorted by id, since width_bucket finds them by a binary search.
fn save_placements(edit tx: Tx, rows: CaptureRows, shift_id: Int, moved: [Placement]) {
  ids = moved.map(capture => capture.id)
  leaf_ids = moved.map(capture => capture.side.leaf)
  are_fronts = moved.map(capture => capture.side.face is :front)
  pins = moved.map(capture => capture.is_pinned)
  tx.execute("""
    update {rows} set last_shift = {shift_id}, (leaf, face, is_pinned) = (
      select ({leaf_ids}::bigint[])[at],
        case when ({are_fronts}::boolean[])[at] then 'front' else 'back' end,
        ({pins}::boolean[])[at]
      from (select width_bucket(capture.id, {ids}::bigint[]) as at) found)
    """)
}
