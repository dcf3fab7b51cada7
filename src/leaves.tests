import keys
import tasks
import server/scenarios
import ./museum { Desk, refusal, with_server }

with scenarios
with Keys, keys.KeyChecks = museum.fake_keys()

test "an inserted leaf takes its place, and later pages are relabeled" {
  with_server(() => {
    desk = Desk(leaves: 2)
    expect desk.insert(`{"after":1}`).body == `{"leaves":[3]}`
    expect desk.insert(`{"before":1,"count":2}`).body == `{"leaves":[4,5]}`
    expect desk.pages("side.leaf") == "4 4 5 5 1 1 3 3 2 2"
    expect desk.pages("side.face") == "front back ".repeat(5).trim()
    expect desk.pages("label") == "1 2 3 4 5 6 7 8 9 10"
  })
}

test "front matter, plates and folios have labels of their own" {
  with_server(() => {
    desk = Desk(leaves: 2)
    _ = desk.insert(`{"before":1,"count":2,"numbering":{"type":"restarts","style":"roman"}}`)
    _ = desk.insert(`{"after":1,"count":2,"numbering":{"type":"unnumbered"}}`)
    expect desk.number(1, `{"type":"restarts","style":"folio","first":7}`).status() == 204
    expect desk.pages("label") == "i ii iii iv 7r 7v - - - - 8r 8v"
    expect desk.column("/leaves", "items", "numbering.type")
      == "restarts continues restarts unnumbered unnumbered continues"
  })
}

test "a restart stays with its leaf, even the book's first" {
  with_server(() => {
    desk = Desk(leaves: 2)
    roman = `{"type":"restarts","style":"roman","first":1}`
    _ = desk.number(1, roman)
    _ = desk.number(2, `{"type":"restarts","style":"arabic","first":1}`)
    missed = desk.insert(`{"before":1}`).int_at("leaves.0")
    expect desk.pages("label") == "1 2 i ii 1 2"

    _ = desk.number(missed, roman)
    _ = desk.number(1, `{"type":"continues"}`)
    expect desk.pages("label") == "i ii iii iv 1 2"
  })
}

test "a found leaf counts toward its volume's 5,000 until it's removed" {
  with_server(() => {
    desk = Desk(leaves: 4_999)
    found = desk.find_leaf(desk.open(), `{}`).int_at("leaves.0")
    reply = desk.insert(`{}`)
    expect refusal(reply) == "409 volume_full"
    expect reply.text_at("error") == "A volume has at most 5000 leaves."
    expect desk.insert(`{"after":9999}`).status() == 404
    expect desk.remove(found).status() == 204 and desk.insert(`{}`).status() == 201
  })
}

test "a bad insertion changes nothing" {
  with_server(() => {
    (desk, other) = (Desk(leaves: 1), Desk(leaves: 1))
    expect desk.insert(`{"before":1,"after":1}`).status() == 400
    expect desk.insert(`{"count":0}`).status() == 400
    expect refusal(desk.insert(`{"count":5000}`)) == "409 volume_full"
    expect desk.number(1, `{"type":"restarts","style":"roman","first":0}`).status() == 400

    // Leaf 2 is the other volume's.
    expect desk.insert(`{"after":2}`).status() == 404
    expect desk.number(2, `{"type":"unnumbered"}`).status() == 404
    expect desk.curator.post("/volumes/9/leaves", `{}`).status() == 404
    expect desk.pages("label") == "1 2" and other.pages("label") == "1 2"
  })
}

test "leaves inserted at the same time all get places, and each batch stays together" {
  with_server(() => {
    desk = Desk(leaves: 2)
    statuses = tasks.map_index(4, _ => desk.insert(`{"before":2,"count":2}`).status())
    expect statuses == [201, 201, 201, 201]
    expect desk.column("/leaves", "items", "id") == "1 3 4 5 6 7 8 9 10 2"
  })
}
