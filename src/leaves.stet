// A volume's leaves and their order. Everything else refers to a leaf by its id, which never
// changes, so inserting a leaf touches no other table.
import error
import json { Json }
import sql { Row }
import server/db { Tx }
import server/http { Created }
import server/row
import server/row_ids { Id }
import server/verbs { Verbs }
import ./access { Bearer, Curator, Leaves, Locked, Sessions, Viewer, Volumes }
import ./labels { Numbering }
import ./pages { Leaf }
import ./sessions

pub fn add_routes(edit router: http.Router<Bearer>) {
  router.query("GET /volumes/:volume/leaves", list_leaves)
  router.change("POST /volumes/:volume/leaves", add_leaves)
  router.change("PATCH /volumes/:volume/leaves/:leaf", set_numbering)
}

const max_leaves = 5_000

data Stored is Row {
  id: Id<Leaves>,
  place: Int,  // It only sorts the leaves, and may have gaps.
  numbering: json.AsText<Numbering>,
  found_in: Id<Sessions>?,
}

fn Stored.leaf<E>(self, is_merged: fn(Id<Sessions>) -> Bool fails E) -> Leaf {
  awaits_session = if @found_in is some(finder) and is_merged(finder) { none } else { @found_in }
  Leaf { id: @id, numbering: @numbering.value, awaits_session }
}

fn find_stored(edit tx: Tx, volume: Id<Volumes>, id: Id<Leaves>) -> Stored {
  tx.find<Stored>(access.leaves(volume), id)
    else fail error.not_found("This volume has no such leaf.")
}

pub fn find(edit tx: Tx, volume: Id<Volumes>, id: Id<Leaves>) -> Leaf {
  stored = find_stored(edit tx, volume, id)
  stored.leaf(finder => sessions.find(edit tx, volume, finder).state is :merged)
}

pub fn not_merged() -> error.Error {
  error.conflict("The session that found that leaf hasn't been merged.", code: "leaf_not_merged")
}

pub fn in_order(edit tx: Tx, volume: Id<Volumes>) -> List<Leaf> {
  merged = sessions.merged_ids(edit tx, volume)
  tx.all<Stored>("select * from {access.leaves(volume)} order by place")
    .map(stored => stored.leaf(finder => merged.has(finder)))
}

data Listing is Json { items: List<Leaf> }

fn list_leaves(viewer: Viewer, edit tx: Tx) -> Listing {
  Listing { items: in_order(edit tx, viewer.volume) }
}

pub type LeafCount = Int where 1 <= it <= max_leaves

// With neither `before` nor `after`, the leaves go at the end.
pub data NewLeaves {
  count: LeafCount = 1,
  before: Id<Leaves>? = none,
  after: Id<Leaves>? = none,
  numbering: Numbering = :continues,
}

pub NewLeaves is Json

fn NewLeaves.numbering_at(self, index: Int) -> Numbering {
  // Only the first of several new leaves restarts the numbering, or its numbers would repeat.
  claim if index > 0 { result is not :restarts(_) } else { result == @numbering }
  claim (result is :unnumbered) == (@numbering is :unnumbered)

  if index > 0 and @numbering is :restarts(_) { :continues } else { @numbering }
}

pub data Inserted { leaves: List<Id<Leaves>> }
pub Inserted is Json

data NewRow is Row {
  volume_id: Id<Volumes>,
  place: Int,
  numbering: json.AsText<Numbering>,
  found_in: Id<Sessions>?,
}

fn add_leaves(curator: Curator, edit tx: Tx, new: NewLeaves) -> Created<Inserted> {
  Created(insert(edit tx, curator.volume, new, found_in: none))
}

pub fn insert(edit tx: Tx, volume: Locked, new: NewLeaves, found_in: Id<Sessions>?) -> Inserted {
  rows = volume.leaves()
  start = first_place(edit tx, volume, new)
  if row.required(tx.one<Int>("select count(*) from {rows}")) > max_leaves - new.count {
    fail error.conflict("A volume has at most {max_leaves} leaves.", code: "volume_full")
  }

  tx.execute("update {rows} set place = place + {new.count} where place >= {start}")
  added = List.filled_by(new.count, i => NewRow {
    volume_id: volume.id,
    place: start + i,
    numbering: json.AsText(new.numbering_at(i)),
    found_in,
  })

  _ = tx.insert_all(rows, added)
  Inserted {
    leaves: tx.all<Id<Leaves>>(
      "select id from {rows} where place >= {start} order by place limit {new.count}"
    ),
  }
}

fn first_place(edit tx: Tx, volume: Locked, new: NewLeaves) -> Int {
  match (new.before, new.after) {
    (some(_), some(_)) => fail error.bad_request("Give before or after, but not both.")
    (some(next), none) => find_stored(edit tx, volume.id, next).place
    (none, some(previous)) => find_stored(edit tx, volume.id, previous).place + 1
    (none, none) =>
      row.required(tx.one<Int>("select coalesce(max(place), 0) + 1 from {volume.leaves()}"))
  }
}

data NewNumbering is Json { numbering: Numbering }

fn set_numbering(curator: Curator, edit tx: Tx, leaf: Id<Leaves>, new: NewNumbering) {
  numbering = json.AsText(new.numbering)
  tx.must_change("update {curator.volume.leaves()} set numbering = {numbering} where id = {leaf}")
}
