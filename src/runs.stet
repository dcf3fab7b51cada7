// Works on many of a session's captures at once, in the order that the camera gave them.
import error
import json { Json }
import sql
import server/db { Tx }
import server/http { Created }
import server/row_ids { Id }
import server/verbs { Verbs }
import ./access { Bearer, BulkOperator, Captures, Locked, Reviewer, Sessions }
import ./alignment { Step }
import ./captures { Image }
import ./leaves
import ./sessions
import ./sides { Side }

pub fn add_routes(edit router: http.Router<Bearer>) {
  // The longest run has 10 MB of images, and JSON may spell a byte in six.
  router.with(http.Options { max_body: 64 << 20, cpu: 10s }, group => {
    group.change("POST /volumes/:volume/sessions/:session/runs", register)
  })

  router.change("POST /volumes/:volume/sessions/:session/accept", accept)
}

fn off_the_book() -> error.Error {
  error.conflict(
    "A capture would land before the session's first side or after its last.",
    code: "off_the_book",
  )
}

type Images = List<Image?>
  where it.size <= 10_000 and it.any(item => item is not none),
    "must have at most 10000 items, and at least one image"

data NewRun is Json { first: Side, images: Images, step: Step = 1 }
data Registered is Json { captures: List<Id<Captures>> }

fn register(
  operator: BulkOperator,
  edit tx: Tx,
  session: Id<Sessions>,
  run: NewRun,
) -> Created<Registered> {
  volume = operator.lock_volume(edit tx)
  captures.check_can_shoot(edit tx, volume, session, run.first)
  sides = alignment.sides_of(alignment.leaves_of(session, leaves.in_order(edit tx, volume.id)))
  start = sides.find(run.first) else panic("a session can only shoot its own sides")
  placed = alignment.place_run(sides, start, run.step, run.images) catch _ { fail off_the_book() }
  Created(Registered { captures: captures.register_all(edit tx, volume, session, placed) })
}

// One session's captures, from the one to the other. Ids rise in the order of registration.
data Range is Json { from: Id<Captures>, to: Id<Captures> }

fn Range.rows(
  self,
  edit tx: Tx,
  volume: Locked,
  session: Id<Sessions>,
) -> sql.Writable<Captures, sql.Everyone> {
  own = volume.captures().where("session = {session}")
  for end in [@from, @to] {
    if tx.one<Int>("select id from {own} where id = {end}") is none {
      fail error.not_found("This session has no such capture.")
    }
  }

  if @from.value > @to.value {
    fail error.bad_request("A range can't end before it starts.")
  }

  own.where("id between {@from} and {@to}")
}

data Accepted is Json { accepted: Int }

fn accept(reviewer: Reviewer, edit tx: Tx, session: Id<Sessions>, range: Range) -> Accepted {
  rows = range.rows(edit tx, reviewer.volume, session)
  accepted =
    tx.execute_and_count("update {rows} set verdict = 'accepted' where verdict = 'pending'")
  Accepted { accepted }
}
