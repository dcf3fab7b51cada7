// Works on many of a session's captures at once, in the order that the camera gave them.
import error
import json { Json }
import server/db { Tx }
import server/http { Created }
import server/row_ids { Id }
import server/verbs { Verbs }
import ./access { Bearer, BulkOperator, Captures, Sessions }
import ./alignment { Step }
import ./captures { Image }
import ./leaves
import ./sessions
import ./sides { Side }

pub fn add_routes(edit router: http.Router<Bearer>) {
  // The longest run has 10 MB of images, and JSON may spell a byte in six.
  router.with(http.Options { max_body: 64 << 20, cpu: 10s }, group => {
    group.change("POST /volumes/:volume/sessions/:session/runs", register)
  })
}

fn off_the_book() -> error.Error {
  error.conflict(
    "A capture would land before the session's first side or after its last.",
    code: "off_the_book",
  )
}

type Images = List<Image?>
  where it.size <= 10_000 and it.any(item => item is not none),
    "must have at most 10000 items, and at least one image"

data NewRun is Json { first: Side, images: Images, step: Step = 1 }
data Registered is Json { captures: List<Id<Captures>> }

fn register(
  operator: BulkOperator,
  edit tx: Tx,
  session: Id<Sessions>,
  run: NewRun,
) -> Created<Registered> {
  volume = operator.lock_volume(edit tx)
  captures.check_can_shoot(edit tx, volume, session, run.first)
  sides = alignment.sides_of(alignment.leaves_of(session, leaves.in_order(edit tx, volume.id)))
  start = sides.find(run.first) else panic("a session can only shoot its own sides")
  placed = alignment.place_run(sides, start, run.step, run.images) catch _ { fail off_the_book() }
  Created(Registered { captures: captures.register_all(edit tx, volume, session, placed) })
}
