import keys
import tasks
import server/scenarios
import ./museum { Desk, refusal, with_server }

with scenarios
with Keys, keys.KeyChecks = museum.fake_keys()

test "a leaf that a session finds joins the book when that session is merged" {
  with_server(() => {
    desk = Desk(leaves: 2)
    session = desk.open()
    expect desk.find_leaf(session, `{"after":1}`).body == `{"leaves":[3]}`
    expect desk.pages("side.leaf") == "1 1 2 2"
    expect desk.column("/leaves", "items", "awaits_session") == "- 1 -"

    expect desk.merge([session]).status() == 204
    expect desk.pages("side.leaf") == "1 1 3 3 2 2" and desk.pages("label") == "1 2 3 4 5 6"
    expect desk.column("/leaves", "items", "awaits_session") == "- - -"
    expect refusal(desk.find_leaf(session, `{}`)) == "409 session_merged"
  })
}

test "the book's order is the same whichever session is merged first" {
  first = each(1, 2)
  with_server(() => {
    desk = Desk(leaves: 0)
    expect desk.pages("label") == ""
    _ = desk.find_leaf(desk.open(), `{"count":2}`)
    _ = desk.find_leaf(desk.open(), `{"before":2}`)
    for session in [first, 3 - first] { expect desk.merge([session]).status() == 204 }
    expect desk.pages("side.leaf") == "1 1 3 3 2 2"
  })
}

test "a merge takes all of its sessions or none" {
  with_server(() => {
    (desk, other) = (Desk(leaves: 0), Desk(leaves: 0))
    (a, b, c, foreign) = (desk.open(), desk.open(), desk.open(), other.open())
    expect desk.merge([a, foreign]).status() == 404 and desk.merge([]).status() == 400
    expect desk.column("/sessions", "items", "state") == "open open open"

    statuses = tasks.map_index(2, i => desk.merge([[a, c][i], b]).status())
    expect statuses.sorted() == [204, 409]
    expect desk.column("/sessions", "items", "state")
      == if statuses[0] == 204 { "merged merged open" } else { "open merged merged" }
  })
}

test "a merge may name a session twice, but has at most 1,000 items" {
  with_server(() => {
    desk = Desk(leaves: 0)
    session = desk.open()
    expect desk.merge(List.filled(1_001, session)).status() == 400
    expect desk.column("/sessions", "items", "state") == "open"
    expect desk.merge([session, session]).status() == 204
    expect desk.column("/sessions", "items", "state") == "merged"
    expect refusal(desk.merge([session])) == "409 session_merged"
  })
}
