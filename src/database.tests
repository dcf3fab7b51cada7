import keys
import sql
import server/scenarios
import server/test_db
import ./museum { Desk, with_server }

with scenarios
with Keys, keys.KeyChecks = museum.fake_keys()

fn is_saved(statement: sql.Statement) -> Bool {
  with db.Pool = db.new_pool(), db.Db = test_db.of_scene() {
    db.transaction(tx => tx.execute(statement)) catch _ { return false }
  }

  true
}

test "the database refuses a write that breaks a rule, even if no route sent it" {
  with_server(() => {
    desk = Desk(leaves: 3)
    for _ in 0..3 { desk.publish(1, :front) }
    _ = desk.pin(1)
    _ = desk.reject(3)
    _ = desk.add_entry("Herbs", (1, :front), (2, :back))
    _ = desk.transcribe(3, :front, "Rosa")

    expect is_saved("update capture set face = 'front' where id = 2")
    expect not is_saved("update capture set face = 'edge' where id = 2")
    expect not is_saved("update capture set is_pinned = true where id = 2")
    expect not is_saved("update capture set verdict = 'rejected' where id = 1")
    expect not is_saved("update capture set verdict = 'accepted' where id = 3")
    expect is_saved("update leaf set place = 0 where id = 1")
    expect not is_saved("update leaf set place = 9 where id = 1")
    expect not is_saved("update leaf set place = 2 where id = 3")
    expect not is_saved("delete from leaf where id = 3")
  })
}
