import keys
import sql
import server/scenarios
import server/test_db
import ./museum { Desk, with_server }

with scenarios
with Keys, keys.KeyChecks = museum.fake_keys()

fn is_saved(statement: sql.Statement) -> Bool {
  with db.Pool = db.new_pool(), db.Db = test_db.of_scene() {
    db.transaction(tx => tx.execute(statement)) catch _ { return false }
  }

  true
}

test "the database refuses a write that breaks a rule, even if no route sent it" {
  with_server(() => {
    desk = Desk(leaves: 3)
    for _ in 0..3 { desk.publish(1, :front) }
    _ = desk.pin(1)
    _ = desk.reject(3)
    _ = desk.add_entry("Herbs", (1, :front), (2, :back))
    _ = desk.transcribe(3, :front, "Rosa")

    expect is_saved("update capture set face = 'front' where id = 2")
    expect not is_saved("update capture set face = 'edge' where id = 2")
    expect not is_saved("update capture set is_pinned = true where id = 2")
    expect not is_saved("update capture set verdict = 'rejected' where id = 1")
    expect not is_saved("update capture set verdict = 'accepted' where id = 3")
    expect is_saved("update leaf set place = 0 where id = 1")
    expect not is_saved("update leaf set place = 9 where id = 1")
    expect not is_saved("update leaf set place = 2 where id = 3")
    expect not is_saved("delete from leaf where id = 3")
  })
}

test "the database keeps both ends of an entry in the book" {
  with_server(() => {
    desk = Desk(leaves: 2)
    (merged, open) = (desk.open(), desk.open())
    _ = desk.find_leaf(merged, `{}`)
    _ = desk.merge([merged])
    for place in [`{"before":1}`, `{}`] { _ = desk.find_leaf(open, place) }
    _ = desk.add_entry("Herbs", (1, :front), (2, :back))

    // The order is 4 1 2 3 5, and leaves 4 and 5 await session 2.
    expect is_saved("update entry set last_leaf = 3")
    expect not is_saved("update entry set first_leaf = 4")
    expect not is_saved("update entry set last_leaf = 5")
    expect not is_saved("""
      insert into entry (volume_id, title, first_leaf, first_face, last_leaf, last_face)
      values (1, 'Trees', 5, 'front', 5, 'back')
      """)
    expect is_saved("update leaf set found_in = 2 where id = 2")
    expect not is_saved("update leaf set found_in = 2 where id = 1")
    expect not is_saved("update leaf set found_in = 2 where id = 3")
    expect not is_saved("update session set state = 'open' where id = 1")
    expect desk.column("", "contents", "last.label") == "4"
  })
}

test "the database doesn't let a merge be undone" {
  with_server(() => {
    _ = Desk(leaves: 0).open()
    expect is_saved("update session set state = 'merged'")
    expect not is_saved("update session set state = 'open'")
  })
}
