// A range of a session's captures, which a reviewer can accept all at once.
import error
import json { Json }
import sql
import server/db { Tx }
import server/http
import server/row_ids { Id }
import server/verbs { Verbs }
import ./access { Bearer, Captures, Locked, Reviewer, Sessions }

pub fn add_routes(edit router: http.Router<Bearer>) {
  router.change("POST /volumes/:volume/sessions/:session/accept", accept)
}

// One session's captures, from the one to the other. Ids rise in the order of registration.
pub data Range is Json { from: Id<Captures>, to: Id<Captures> }

// Refuses a range that isn't this session's, and otherwise returns the test for its captures.
pub fn Range.condition(
  self,
  edit tx: Tx,
  volume: Locked,
  session: Id<Sessions>,
) -> sql.Where<Captures> {
  own = volume.captures().where("session = {session}")
  for end in [@from, @to] {
    if tx.one<Int>("select id from {own} where id = {end}") is none {
      fail error.not_found("This session has no such capture.")
    }
  }

  if @from > @to {
    fail error.bad_request("A range can't end before it starts.")
  }

  "session = {session} and id between {@from} and {@to}"
}

data Accepted is Json { accepted: Int }

fn accept(reviewer: Reviewer, edit tx: Tx, session: Id<Sessions>, range: Range) -> Accepted {
  rows = reviewer.volume.captures().where(range.condition(edit tx, reviewer.volume, session))
  accepted =
    tx.execute_and_count("update {rows} set verdict = 'accepted' where verdict = 'pending'")
  Accepted { accepted }
}
