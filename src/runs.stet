// Registers many of a session's captures at once, in the order that the camera gave them.
import error
import json { Json }
import server/db { Tx }
import server/http { Created }
import server/row_ids { Id }
import server/verbs { Verbs }
import ./access { Bearer, BulkOperator, Captures, Sessions }
import ./alignment { EndsElsewhere, OffTheBook, Step }
import ./captures { Image }
import ./leaves
import ./sessions
import ./sides { Side }

pub fn add_routes(edit router: http.Router<Bearer>) {
  // The longest run has 10 MB of images, and JSON may spell a byte in six.
  router.with(http.Options { max_body: 64 << 20, cpu: 10s }, group => {
    group.change("POST /volumes/:volume/sessions/:session/runs", register)
  })
}

pub fn off_the_book() -> error.Error {
  error.conflict(
    "A capture would land before the session's first side or after its last.",
    code: "off_the_book",
  )
}

type Images = List<Image?>
  where it.size <= 10_000 and it.any(item => item is not none),
    "must have at most 10000 items, and at least one image"

data NewRun is Json { first: Side, images: Images, step: Step = 1, last: Side? = none }
data Registered is Json { captures: List<Id<Captures>> }

fn register(
  operator: BulkOperator,
  edit tx: Tx,
  session: Id<Sessions>,
  run: NewRun,
) -> Created<Registered> {
  volume = operator.lock_volume(edit tx)
  sessions.check_open(edit tx, volume, session)
  sides = sessions.own_sides(edit tx, volume.id, session)
  start = sides.find(run.first) else {
    // The leaf is either unknown, which gets 404, or awaits another session.
    _ = leaves.find(edit tx, volume.id, run.first.leaf)
    fail leaves.not_merged()
  }

  placed = alignment.place_run(sides, start, run.step, run.images, run.last) catch refusal {
    fail match refusal {
      OffTheBook(_) => off_the_book()
      EndsElsewhere(_) => error.conflict(
        "The run's final item doesn't fall on its last side.",
        code: "run_ends_elsewhere",
      )
    }
  }

  Created(Registered { captures: captures.insert(edit tx, volume, session, placed) })
}
