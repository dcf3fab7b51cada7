// Works on many of a session's captures at once, in the order that the camera gave them.
import error
import json { Json }
import sql
import server/db { Tx }
import server/http { Created }
import server/row
import server/row_ids { Id }
import server/verbs { Verbs }
import ./access { Bearer, BulkOperator, Captures, Locked, Reviewer, Sessions }
import ./alignment { Distance, EndsElsewhere, OffTheBook, Placement, Step }
import ./captures { Image }
import ./leaves
import ./sessions
import ./sides { Side }

pub fn add_routes(edit router: http.Router<Bearer>) {
  // Labels come from the leaves, and from which sessions are merged.
  claim never uses access.Locked.leaves
  claim never uses access.Locked.sessions

  // The longest run has 10 MB of images, and JSON may spell a byte in six.
  router.with(http.Options { max_body: 64 << 20, cpu: 10s }, group => {
    group.change("POST /volumes/:volume/sessions/:session/runs", register)
  })

  // A range may have every capture of its volume.
  router.with(http.Options { cpu: 10s }, group => {
    group.change("POST /volumes/:volume/sessions/:session/shift", shift)
  })

  router.change("POST /volumes/:volume/sessions/:session/accept", accept)
}

fn off_the_book() -> error.Error {
  error.conflict(
    "A capture would land before the session's first side or after its last.",
    code: "off_the_book",
  )
}

type Images = List<Image?>
  where it.size <= 10_000 and it.any(item => item is not none),
    "must have at most 10000 items, and at least one image"

data NewRun is Json { first: Side, images: Images, step: Step = 1, last: Side? = none }
data Registered is Json { captures: List<Id<Captures>> }

fn register(
  operator: BulkOperator,
  edit tx: Tx,
  session: Id<Sessions>,
  run: NewRun,
) -> Created<Registered> {
  volume = operator.lock_volume(edit tx)
  sessions.check_open(edit tx, volume, session)
  sides = sessions.own_sides(edit tx, volume.id, session)
  start = sides.find(run.first) else {
    // The leaf is either unknown, which gets 404, or awaits another session.
    _ = leaves.find(edit tx, volume.id, run.first.leaf)
    fail leaves.not_merged()
  }

  placed = alignment.place_run(sides, start, run.step, run.images, run.last) catch refusal {
    fail match refusal {
      OffTheBook(_) => off_the_book()
      EndsElsewhere(_) => error.conflict(
        "The run's final item doesn't fall on its last side.",
        code: "run_ends_elsewhere",
      )
    }
  }

  Created(Registered { captures: captures.insert(edit tx, volume, session, placed) })
}

type CaptureRows = sql.Writable<Captures, sql.Everyone>

// One session's captures, from the one to the other. Ids rise in the order of registration.
data Range is Json { from: Id<Captures>, to: Id<Captures> }

fn Range.rows(self, edit tx: Tx, volume: Locked, session: Id<Sessions>) -> CaptureRows {
  own = volume.captures().where("session = {session}")
  for end in [@from, @to] {
    if tx.one<Int>("select id from {own} where id = {end}") is none {
      fail error.not_found("This session has no such capture.")
    }
  }

  if @from.value > @to.value {
    fail error.bad_request("A range can't end before it starts.")
  }

  own.where("id between {@from} and {@to}")
}

data Accepted is Json { accepted: Int }

fn accept(reviewer: Reviewer, edit tx: Tx, session: Id<Sessions>, range: Range) -> Accepted {
  rows = range.rows(edit tx, reviewer.volume, session)
  accepted =
    tx.execute_and_count("update {rows} set verdict = 'accepted' where verdict = 'pending'")
  Accepted { accepted }
}

data Shift is Json { from: Id<Captures>, to: Id<Captures>, by: Distance }
data Moved is Json { moved: Int }

fn shift(reviewer: Reviewer, edit tx: Tx, session: Id<Sessions>, wanted: Shift) -> Moved {
  volume = reviewer.volume
  Shift { from, to, by } = wanted
  rows = Range { from, to }.rows(edit tx, volume, session)
  moving = tx.all<Placement>("select * from {rows} order by id")
  held = tx.all<Side>("""
    select * from {volume.captures()}
    where is_pinned and not (session = {session} and id between {from} and {to})
    """)
  sides = sessions.own_sides(edit tx, volume.id, session)
  moved = alignment.shift(sides, moving, by) catch _ { fail off_the_book() }

  if alignment.first_clash(moved, Set.of(held)) is some(id) {
    fail error.conflict(
      "Capture {id} is pinned, and would land where another is pinned.",
      code: "pins_clash",
    )
  }

  // The database checks the moves against this row, and has no more use for the previous one.
  own_leaves = sides.filter(side => side.face is :front).map(side => side.leaf)
  tx.execute("delete from {volume.shifts()}")
  declared = tx.execute_one<Int>("""
    insert into {volume.shifts()} (volume_id, session, first_capture, last_capture, distance, leaves)
    values ({volume.id}, {session}, {from}, {to}, {by}, {own_leaves}::bigint[]) returning id
    """)

  // A side can't have two pins even for a moment, so they all come off before any lands.
  tx.execute("update {rows} set is_pinned = false where is_pinned")
  save_placements(edit tx, rows, row.required(declared), moved)
  Moved { moved: moved.size }
}

// `moved` has each of the rows, sorted by id, since width_bucket finds them by a binary search.
fn save_placements(edit tx: Tx, rows: CaptureRows, shift_id: Int, moved: [Placement]) {
  ids = moved.map(capture => capture.id)
  leaf_ids = moved.map(capture => capture.side.leaf)
  are_fronts = moved.map(capture => capture.side.face is :front)
  pins = moved.map(capture => capture.is_pinned)
  tx.execute("""
    update {rows} set last_shift = {shift_id}, (leaf, face, is_pinned) = (
      select ({leaf_ids}::bigint[])[at],
        case when ({are_fronts}::boolean[])[at] then 'front' else 'back' end,
        ({pins}::boolean[])[at]
      from (select width_bucket(capture.id, {ids}::bigint[]) as at) found)
    """)
}
