// Photography sessions. What a session adds stays out of the book until a curator merges it.
import error
import json { Json }
import sql { Row }
import server/db { Page, Tx }
import server/http { Created }
import server/owned
import server/row
import server/row_ids { Id }
import server/verbs { Verbs }
import ./access { Bearer, Curator, Locked, Operator, Sessions, Viewer, Volumes }
import ./alignment
import ./leaves
import ./sides { Side }
import ./volumes { Title }

pub fn add_routes(edit router: http.Router<Bearer>) {
  router.query("GET /volumes/:volume/sessions", list_sessions)
  router.change("POST /volumes/:volume/sessions", open_session)
  router.change("POST /volumes/:volume/sessions/:session/leaves", add_found_leaves)
  router.change("POST /volumes/:volume/merge", merge)
}

pub type State = open | merged
State is Row

pub data Session is Json, Row { id: Id<Sessions>, name: Text, state: State }
data NewSession is Json { name: Title }

fn list_sessions(viewer: Viewer, edit tx: Tx, paging: owned.Wanted<100>) -> Page<Session> {
  tx.page<Session>(access.sessions(viewer.volume), "id", paging.page())
}

fn open_session(operator: Operator, edit tx: Tx, new: NewSession) -> Created<Session> {
  opened = tx.execute_one<Session>("""
    insert into {operator.volume.sessions()} (volume_id, name)
    values ({operator.volume.id}, {new.name}) returning *
    """)
  Created(row.required(opened))
}

// Use this in place of a join. Postgres takes a new volume to have one row in each table, and would
// compare every leaf or capture with every session.
pub fn merged_ids(edit tx: Tx, volume: Id<Volumes>) -> Set<Id<Sessions>> {
  Set.of(tx.all<Id<Sessions>>("select id from {access.sessions(volume)} where state = 'merged'"))
}

pub fn find(edit tx: Tx, volume: Id<Volumes>, id: Id<Sessions>) -> Session {
  tx.find<Session>(access.sessions(volume), id)
    else fail error.not_found("This volume has no such session.")
}

pub fn check_open(edit tx: Tx, volume: Locked, id: Id<Sessions>) {
  if find(edit tx, volume.id, id).state is :merged {
    fail error.conflict("That session has already been merged.", code: "session_merged")
  }
}

// The sides that a session's runs and shifts count along.
pub fn own_sides(edit tx: Tx, volume: Id<Volumes>, id: Id<Sessions>) -> List<Side> {
  alignment.sides_of(alignment.leaves_of(id, leaves.in_order(edit tx, volume)))
}

// A found leaf holds its place among all of the volume's leaves from now on. So the book's order
// doesn't depend on which session is merged first.
fn add_found_leaves(
  operator: Operator,
  edit tx: Tx,
  session: Id<Sessions>,
  new: leaves.NewLeaves,
) -> Created<leaves.Inserted> {
  check_open(edit tx, operator.volume, session)
  Created(leaves.insert(edit tx, operator.volume, new, found_in: session))
}

type SessionIds = List<Id<Sessions>> where 1 <= it.size <= 1_000
data Merge is Json { sessions: SessionIds }

fn merge(curator: Curator, edit tx: Tx, wanted: Merge) {
  for id in wanted.sessions { check_open(edit tx, curator.volume, id) }
  tx.execute(
    "update {curator.volume.sessions()} set state = 'merged' where id = any({wanted.sessions})"
  )
}
