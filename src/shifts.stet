// Moves a range of captures along its session's sides, as when a run skipped a side.
import error
import json { Json }
import sql
import server/db { Tx }
import server/http
import server/row
import server/row_ids { Id }
import server/verbs { Verbs }
import ./access { Bearer, Captures, Locked, Reviewer, Sessions }
import ./alignment { Distance, Placement }
import ./ranges { Range }
import ./runs
import ./sessions
import ./sides { Side }

pub fn add_routes(edit router: http.Router<Bearer>) {
  // A range may have every capture of its volume.
  router.with(http.Options { cpu: 10s }, group => {
    group.change("POST /volumes/:volume/sessions/:session/shift", shift)
  })
}

data Shift is Json { from: Id<Captures>, to: Id<Captures>, by: Distance }
data Moved is Json { moved: Int }

fn shift(reviewer: Reviewer, edit tx: Tx, session: Id<Sessions>, wanted: Shift) -> Moved {
  volume = reviewer.volume
  in_range = Range { from: wanted.from, to: wanted.to }.condition(edit tx, volume, session)
  rows = volume.captures().where(in_range)
  moving = tx.all<Placement>("select * from {rows} order by id")
  sides = sessions.own_sides(edit tx, volume.id, session)

  moved = alignment.shift(sides, moving, wanted.by) catch _ { fail runs.off_the_book() }
  check_pins(edit tx, volume, in_range, moved)

  shift_id = declare(edit tx, volume, session, wanted, sides)
  save_placements(edit tx, rows, shift_id, moved)
  Moved { moved: moved.size }
}

// Refuses to land a pin on that of a capture outside the range.
fn check_pins(edit tx: Tx, volume: Locked, in_range: sql.Where<Captures>, moved: [Placement]) {
  staying = volume.captures().where("not ({in_range})")
  held = tx.all<Side>("select * from {staying} where is_pinned")
  if alignment.first_clash(moved, Set.of(held)) is some(id) {
    fail error.conflict(
      "Capture {id} is pinned, and would land where another is pinned.",
      code: "pins_clash",
    )
  }
}

// Adds the row that the database checks the moves against, and returns its id. The database has no
// more use for the previous one.
fn declare(
  edit tx: Tx,
  volume: Locked,
  session: Id<Sessions>,
  wanted: Shift,
  sides: [Side],
) -> Int {
  Shift { from, to, by } = wanted
  leaves = sides.filter(side => side.face is :front).map(side => side.leaf)
  tx.execute("delete from {volume.shifts()}")
  row.required(tx.execute_one<Int>("""
    insert into {volume.shifts()} (volume_id, session, first_capture, last_capture, distance, leaves)
    values ({volume.id}, {session}, {from}, {to}, {by}, {leaves}::bigint[]) returning id
    """))
}

type CaptureRows = sql.Writable<Captures, sql.Everyone>

// `moved` has each of the rows, sorted by id, since width_bucket finds them by a binary search.
fn save_placements(edit tx: Tx, rows: CaptureRows, shift_id: Int, moved: [Placement]) {
  // A side can't have two pins even for a moment, so they all come off before any lands.
  tx.execute("update {rows} set is_pinned = false where is_pinned")

  ids = moved.map(capture => capture.id)
  leaf_ids = moved.map(capture => capture.side.leaf)
  are_fronts = moved.map(capture => capture.side.face is :front)
  pins = moved.map(capture => capture.is_pinned)
  tx.execute("""
    update {rows} set last_shift = {shift_id}, (leaf, face, is_pinned) = (
      select ({leaf_ids}::bigint[])[at],
        case when ({are_fronts}::boolean[])[at] then 'front' else 'back' end,
        ({pins}::boolean[])[at]
      from (select width_bucket(capture.id, {ids}::bigint[]) as at) found)
    """)
}
