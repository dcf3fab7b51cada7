import keys
import tasks
import server/scenarios
import ./museum { Desk, refusal, with_server }

with scenarios
with Keys, keys.KeyChecks = museum.fake_keys()

test "a capture shows once it's accepted and merged, and a missing shot shifts nothing" {
  with_server(() => {
    desk = Desk(leaves: 2)
    session = desk.open()
    _ = desk.shoot(session, 2, :front)
    _ = desk.shoot(session, 1, :front)
    _ = desk.accept(1)
    expect desk.pages("capture.id") == "- - - -"
    _ = desk.merge([session])
    expect desk.pages("capture.id") == "- - 1 -"
    _ = desk.accept(2)
    expect desk.pages("capture.image") == "1/1-front.tif - 1/2-front.tif -"
    expect desk.pages("label") == "1 2 3 4"
  })
}

test "a reshoot replaces a capture, and rejecting it brings the earlier one back" {
  with_server(() => {
    desk = Desk(leaves: 1)
    for _ in 0..2 { desk.publish(1, :back) }
    expect desk.pages("capture.id") == "- 2"
    _ = desk.reject(2)
    expect desk.pages("capture.id") == "- 1"
    _ = desk.reject(1)
    expect desk.pages("capture.id") == "- -"
  })
}

test "a pin outranks later captures until it's moved, removed or rejected" {
  with_server(() => {
    desk = Desk(leaves: 1)
    for _ in 0..3 { desk.publish(1, :front) }
    for _ in 0..2 { desk.publish(1, :back) }
    expect desk.pin(4).status() == 204 and desk.pin(1).status() == 204
    expect desk.pages("capture.id") == "1 4"
    expect desk.pin(2).status() == 204 and desk.pages("capture.id") == "2 4"
    expect desk.reject(2).status() == 204 and desk.pages("capture.id") == "3 4"
    expect desk.unpin(4).status() == 204 and desk.pages("capture.id") == "3 5"
  })
}

test "only an accepted capture of a merged session can be pinned" {
  with_server(() => {
    desk = Desk(leaves: 1)
    (merged, open) = (desk.open(), desk.open())
    for session in [merged, merged, open] { _ = desk.shoot(session, 1, :front) }
    _ = desk.merge([merged])
    _ = desk.reject(2)
    _ = desk.accept(3)
    for id in 1..=3 { expect refusal(desk.pin(id)) == "409 capture_not_usable" }
    expect desk.pin(4).status() == 404
  })
}

test "reviewers who pin at the same time leave one pin" {
  with_server(() => {
    desk = Desk(leaves: 1)
    for _ in 0..3 { desk.publish(1, :front) }
    expect tasks.map_index(3, i => desk.pin(i + 1).status()) == [204, 204, 204]
    expect desk.get("/captures").body.count(`"is_pinned":true`) == 1
  })
}

test "the shooting list has the sides to shoot, and those that wait for a review or a merge" {
  with_server(() => {
    desk = Desk(leaves: 3)
    desk.publish(1, :front)
    session = desk.open()
    _ = desk.reject(desk.shoot(session, 2, :front).int_at("id"))
    _ = desk.shoot(session, 2, :back)
    _ = desk.accept(desk.shoot(session, 3, :front).int_at("id"))
    expect desk.pages("status")
      == "ready never_shot all_rejected awaiting_review awaiting_merge never_shot"
    expect desk.column("/shooting-list", "to_shoot", "label") == "2 3 6"
    expect desk.column("/shooting-list", "waiting", "label") == "4 5"

    _ = desk.find_leaf(session, `{"before":1}`)
    _ = desk.merge([session])
    _ = desk.reject(1)
    expect desk.column("/shooting-list", "to_shoot", "label") == "1 2 3 4 5 8"
    expect desk.get("/shooting-list").json_at("waiting")
      == `[{"position":6,"side":{"leaf":2,"face":"back"},"label":"6","status":"awaiting_review"}]`
  })
}

test "a found leaf's sides are on the shooting list before its session is merged" {
  with_server(() => {
    desk = Desk(leaves: 0)
    session = desk.open()
    _ = desk.find_leaf(session, `{}`)
    _ = desk.accept(desk.shoot(session, 1, :front).int_at("id"))
    expect desk.get("/shooting-list").body
      == `{"to_shoot":[],"waiting":[],"found":[`
        + `{"side":{"leaf":1,"face":"front"},"status":"awaiting_merge","awaits_session":1},`
        + `{"side":{"leaf":1,"face":"back"},"status":"never_shot","awaits_session":1}]}`

    _ = desk.merge([session])
    expect desk.column("/shooting-list", "to_shoot", "side.face") == "back"
    expect desk.get("/shooting-list").json_at("found") == "[]"
  })
}

test "a preview is the book as it will be once the session is accepted and merged" {
  with_server(() => {
    desk = Desk(leaves: 2)
    _ = desk.run(desk.open(), (1, :front), ["m", "n"])
    _ = desk.accept_range(1, 1, 2)
    _ = desk.merge([1])
    _ = desk.pin(1)
    _ = desk.transcribe(2, :front, "Rosa")
    _ = desk.add_entry("Herbs", (1, :back), (2, :front))
    _ = desk.find_leaf(desk.open(), `{"after":1}`)
    _ = desk.run(2, (1, :front), ["p", "q", "r", "s"])
    _ = desk.reject(6)

    stored = museum.first_volume_rows()
    preview = desk.get("/sessions/2/preview")
    expect museum.rows(preview, "pages", ["label", "status", "capture.image"]).join(", ")
      == "1 ready m, 2 ready q, 3 ready r, 4 all_rejected -, 5 never_shot -, 6 never_shot -"
    expect desk.pages("capture.image") == "m n - -" and museum.first_volume_rows() == stored

    _ = desk.accept_range(2, 3, 6)
    _ = desk.merge([2])
    expect desk.get("").body == preview.body
  })
}

test "anyone can preview a session of the volume, even a merged one, and sees no other's work" {
  with_server(() => {
    (desk, other) = (Desk(leaves: 1), Desk(leaves: 1))
    (merged, open) = (desk.open(), desk.open())
    _ = desk.run(merged, (1, :front), ["p"])
    _ = desk.merge([merged])
    _ = desk.find_leaf(open, `{}`)
    _ = desk.run(open, (1, :back), ["q", "r"])
    expect desk.column("/sessions/{merged}/preview", "pages", "capture.image") == "p -"
    expect desk.column("/sessions/{open}/preview", "pages", "capture.image") == "- q r -"
    for reader in [desk.operator, desk.reviewer] {
      expect reader.get("{desk.path}/sessions/{open}/preview").status() == 200
    }

    expect other.get("/sessions/{open}/preview").status() == 404
  })
}
