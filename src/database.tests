import keys
import sql
import server/scenarios
import server/test_db
import ./main
import ./museum { Desk, with_server }
import ./sides { Face }

with scenarios
with Keys, keys.KeyChecks = museum.fake_keys()

// The migrations that the first release had, which end with entry_runs_forward. A test of an
// upgrade starts from these, and the server runs the rest.
const first_release: List<db.Step> = Migrations.steps[..12]

// Runs one or two statements in a transaction of their own, and returns whether it was committed.
fn is_saved(first: sql.Statement, second: sql.Statement? = none) -> Bool {
  with db.Pool = db.new_pool(), db.Db = test_db.of_scene() {
    db.transaction(tx => {
      tx.execute(first)
      if second is some(statement) { tx.execute(statement) }
    }) catch _ {
      return false
    }
  }

  true
}

// Tries a fold of leaf 1 that moves its work by this statement.
fn is_fold_saved(move: sql.Statement) -> Bool { is_saved(move, "delete from leaf where id = 1") }

// Declares shift 7, of session 1's captures 1 to 3 by two sides, and makes it by this statement.
fn is_shift_saved(leaves: [Int], move: sql.Statement) -> Bool {
  is_saved(
    """
      insert into shift (id, volume_id, session, first_capture, last_capture, distance, leaves)
      values (7, 1, 1, 1, 3, 2, {leaves}::bigint[])
      """,
    move,
  )
}

fn can_shift(leaves: [Int], ids: [Int], to: (Int, Face)) -> Bool {
  is_shift_saved(
    leaves,
    "update capture set leaf = {to.0}, face = {to.1}, last_shift = 7 where id = any({ids})",
  )
}

test "the database refuses a write that breaks a rule, even if no route sent it" {
  with_server(() => {
    desk = Desk(leaves: 3)
    for _ in 0..3 { desk.publish(1, :front) }
    _ = desk.pin(1)
    _ = desk.reject(3)
    _ = desk.add_entry("Herbs", (1, :front), (2, :back))
    _ = desk.transcribe(3, :front, "Rosa")

    expect is_saved("update capture set face = 'front' where id = 2")
    expect not is_saved("update capture set face = 'edge' where id = 2")
    expect not is_saved("update capture set is_pinned = true where id = 2")
    expect not is_saved("update capture set verdict = 'rejected' where id = 1")
    expect not is_saved("update capture set verdict = 'accepted' where id = 3")
    expect is_saved("update leaf set place = 0 where id = 1")
    expect not is_saved("update leaf set place = 9 where id = 1")
    expect not is_saved("update leaf set place = 2 where id = 3")
    expect not is_saved("delete from leaf where id = 3")
  })
}

test "the database keeps both ends of an entry in the book" {
  with_server(() => {
    desk = Desk(leaves: 2)
    (merged, open) = (desk.open(), desk.open())
    _ = desk.find_leaf(merged, `{}`)
    _ = desk.merge([merged])
    for place in [`{"before":1}`, `{}`] { _ = desk.find_leaf(open, place) }
    _ = desk.add_entry("Herbs", (1, :front), (2, :back))

    // The order is 4 1 2 3 5, and leaves 4 and 5 await session 2.
    expect is_saved("update entry set last_leaf = 3")
    expect not is_saved("update entry set first_leaf = 4")
    expect not is_saved("update entry set last_leaf = 5")
    expect not is_saved("""
      insert into entry (volume_id, title, first_leaf, first_face, last_leaf, last_face)
      values (1, 'Trees', 5, 'front', 5, 'back')
      """)
    expect is_saved("update leaf set found_in = 2 where id = 2")
    expect not is_saved("update leaf set found_in = 2 where id = 1")
    expect not is_saved("update leaf set found_in = 2 where id = 3")
    expect not is_saved("update session set state = 'open' where id = 1")
    expect desk.column("", "contents", "last.label") == "4"
  })
}

test "the database doesn't let a merge be undone" {
  with_server(() => {
    _ = Desk(leaves: 0).open()
    expect is_saved("update session set state = 'merged'")
    expect not is_saved("update session set state = 'open'")
  })
}

test "the database only lets a transcription leave its side in a fold, and with its text" {
  with_server(() => {
    _ = Desk(leaves: 3).transcribe(1, :front, "Rosa")
    expect not is_saved("update transcription set leaf = 2")
    expect not is_saved("update transcription set face = 'back'")
    expect not is_fold_saved("delete from transcription")
    expect not is_fold_saved("update transcription set leaf = 2, face = 'back'")
    expect not is_fold_saved("update transcription set leaf = 2, text = 'Viola'")
    expect is_fold_saved("update transcription set leaf = 2")
  })
}

test "the database only lets a fold drop a transcription that has a twin" {
  with_server(() => {
    desk = Desk(leaves: 2)
    for face in [Face.front, :back] { _ = desk.transcribe(1, face, "Rosa") }
    _ = desk.transcribe(2, :front, "Rosa")
    _ = desk.transcribe(2, :back, "Viola")
    expect not is_fold_saved("delete from transcription where leaf = 1")
    _ = desk.transcribe(2, :back, "Rosa")
    expect is_fold_saved("delete from transcription where leaf = 1")
  })
}

test "the database keeps every capture, and with no shift declared, only lets a fold move one" {
  with_server(() => {
    Desk(leaves: 2).publish(1, :front)
    expect not is_saved("update capture set leaf = 2")
    expect not is_saved("update capture set face = 'back'")
    expect not is_saved("delete from capture")
    expect not is_fold_saved("update capture set leaf = 2, face = 'back'")
    expect is_fold_saved("update capture set leaf = 2")
  })
}

test "the database only lets a shift move its whole range, by its distance, and once" {
  with_server(() => {
    desk = Desk(leaves: 3)
    (ours, theirs) = (desk.open(), desk.open())
    _ = desk.find_leaf(theirs, `{"after":1}`)  // The order is 1 4 2 3.
    for session in [ours, theirs, ours, ours] { _ = desk.shoot(session, 1, :front) }

    (leaves, range) = ([1, 2, 3], [1, 3])
    expect not is_saved("update capture set leaf = 2, last_shift = 7 where id in (1, 3)")
    expect not is_shift_saved(leaves, "update capture set leaf = 2 where id in (1, 3)")
    wrong_ranges: List<List<Int>> = [[], [1], [1, 2, 3], [1, 3, 4]]
    for ids in wrong_ranges { expect not can_shift(leaves, ids, (2, :front)) }
    for side in [(1, Face.front), (2, :back), (3, :front), (4, :front)] {
      expect not can_shift(leaves, range, side)
    }

    expect not can_shift([1, 4, 2, 3], range, (4, :front))
    expect not can_shift([1, 3, 2], range, (3, :front))
    expect can_shift(leaves, range, (2, :front))

    expect not is_saved("update capture set leaf = 3 where id in (1, 3)")
    expect not is_saved("update capture set face = 'back' where id in (1, 3)")
    expect not is_saved("update capture set last_shift = 0")
    expect not is_saved("update shift set last_capture = 4")
  })
}

test "the database only lets a fold move the ends that were on its leaf, each to the same face" {
  with_server(() => {
    desk = Desk(leaves: 3)
    _ = desk.insert(`{"before":1,"count":2}`)  // The order is 4 5 1 2 3.
    _ = desk.add_entry("Herbs", (5, :front), (1, :front))
    expect not is_fold_saved("delete from entry")
    expect not is_fold_saved("update entry set last_leaf = 2, last_face = 'back'")
    expect not is_fold_saved("update entry set last_leaf = 2, first_leaf = 4")

    expect desk.replace_entry(1, "Herbs", (1, :front), (3, :front)).status() == 204
    expect not is_fold_saved("delete from entry")
    expect not is_fold_saved("update entry set first_leaf = 5, first_face = 'back'")
    expect not is_fold_saved("update entry set first_leaf = 5, last_leaf = 2")
    expect is_fold_saved("update entry set first_leaf = 5")
  })
}

test "a database from the first release takes on the later rules, with its rows" {
  inserts: List<Sql> = [
    "insert into volume (title) values ('Herbal')",
    "insert into session (volume_id, name, state) values (1, 'A', 'merged'), (1, 'B', 'open')",
    """
      insert into leaf (volume_id, place, numbering, found_in)
      select 1, n + 1, jsonb_build_object('type', 'continues'), nullif(n, 0)
      from generate_series(0, 2) n
      """,
    """
      insert into entry (volume_id, title, first_leaf, first_face, last_leaf, last_face)
      values (1, 'Herbs', 1, 'back', 2, 'front')
      """,
  ]

  test_db.run(main.main, first_release, inserts: inserts, () => {
    expect museum.admin().get("/volumes/1").text_at("contents.0.last.label") == "3"
    expect not is_saved("update entry set last_leaf = 3")
  })
}

test "an upgrade drops a token that was stored for the first admin, and keeps the others" {
  inserts: List<Sql> = [
    "update account set token_hash = sha256('spare')",
    "insert into account (name, role, token_hash) values ('ann', 'admin', sha256('kept'))",
  ]

  test_db.run(main.main, first_release, inserts: inserts, () => {
    expect museum.with_token("admin", "spare").get("/volumes").status() == 401
    expect museum.with_token("ann", "kept").get("/volumes").status() == 200
    expect not is_saved("update account set token_hash = sha256('spare') where id = 1")
  })
}

test "a capture from before there were shifts can be shifted" {
  inserts: List<Sql> = [
    "insert into volume (title) values ('Herbal')",
    "insert into session (volume_id, name, state) values (1, 'A', 'merged')",
    """
      insert into leaf (volume_id, place, numbering)
      values (1, 1, jsonb_build_object('type', 'continues'))
      """,
    """
      insert into capture (volume_id, session, leaf, face, image, verdict, is_pinned)
      values (1, 1, 1, 'front', 'p', 'accepted', true)
      """,
  ]

  test_db.run(main.main, first_release, inserts: inserts, () => {
    expect not is_saved("update capture set face = 'back'")
    reply = museum.admin().post("/volumes/1/sessions/1/shift", `{"from":1,"to":1,"by":1}`)
    expect reply.int_at("moved") == 1
    expect museum.admin().get("/volumes/1").text_at("pages.1.capture.image") == "p"
  })
}

test "a volume with a blank image from before they were refused opens, and that can be rejected" {
  with_server(() => {
    desk = museum.small_book()
    expect is_saved("""
      insert into capture (volume_id, session, leaf, face, image, verdict)
      values (1, 1, 1, 'front', ' ', 'accepted')
      """)

    for path in ["", "/shooting-list", "/sessions/1/preview", "/captures"] {
      expect desk.get(path).status() == 200
    }

    expect desk.get("/delivery").text_at("files.0.image") == " "
    expect desk.reject(5).status() == 204 and desk.pages("capture.image") == "p q r s"
  })
}
