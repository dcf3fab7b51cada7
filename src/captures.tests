import keys
import tasks
import server/scenarios
import ./museum { Desk, refusal, with_server }

with scenarios
with Keys, keys.KeyChecks = museum.fake_keys()

test "captures are registered, reviewed and listed" {
  with_server(() => {
    desk = Desk(leaves: 2)
    (monday, tuesday) = (desk.open(), desk.open())
    expect desk.shoot(monday, 1, :front).body
      == `{"id":1,"session":1,"side":{"leaf":1,"face":"front"},"image":"1/1-front.tif",`
        + `"verdict":"pending","reason":null,"is_pinned":false}`
    for leaf in [1, 2] { _ = desk.shoot(tuesday, leaf, :back) }

    expect desk.accept(1).status() == 204 and desk.reject(2).status() == 204
    expect desk.verdicts() == "accepted rejected pending"
    expect desk.column("/captures", "items", "reason") == "- blurred -"
    expect desk.column("/captures?verdict=pending", "items", "id") == "3"
    expect desk.column("/captures?session=2", "items", "id") == "2 3"
    expect desk.column("/captures?leaf=1&face=back", "items", "id") == "2"
  })
}

test "a capture needs an open session, and a leaf that's in the book or that the session found" {
  with_server(() => {
    (desk, other) = (Desk(leaves: 1), Desk(leaves: 1))
    (monday, tuesday) = (desk.open(), desk.open())
    found = desk.find_leaf(monday, `{}`).int_at("leaves.0")
    expect desk.shoot(monday, found, :front).status() == 201
    expect refusal(desk.shoot(tuesday, found, :front)) == "409 leaf_not_merged"
    expect desk.shoot(monday, 2, :front).status() == 404
    expect other.shoot(monday, 2, :front).status() == 404
    expect other.accept(1).status() == 404 and other.reject(1).status() == 404

    _ = desk.merge([monday])
    expect refusal(desk.shoot(monday, found, :back)) == "409 session_merged"
    expect desk.shoot(tuesday, found, :back).status() == 201
  })
}

test "a blank image is refused, alone or in a run, and one with spaces keeps them" {
  with_server(() => {
    desk = Desk(leaves: 2)
    session = desk.open()
    expect desk.register(session, 1, :front, " ").status() == 400
    expect desk.run(session, (1, :front), ["p.tif", "\t\r\n"]).status() == 400
    expect desk.get("/captures").int_at("items.size") == 0

    expect desk.register(session, 1, :front, " my page.tif").status() == 201
    expect desk.column("/captures", "items", "image") == " my page.tif"
  })
}

test "an image is refused if it names nothing, and is otherwise kept as it was sent" {
  set_time_limit(2m)
  is_in_run = each(false, true)
  with_server(() => {
    desk = Desk(leaves: 1)
    session = desk.open()
    blanks: List<Text> = ["", " ", "\t", "\r", "\n"]
    pieces = blanks + ["p", "\u{b}", "\u{c}", "\u{a0}", "\u{200b}"]
    var kept = List<Text>()
    for first in pieces {
      for middle in pieces {
        image = "{first}{middle}{first}"
        reply = if is_in_run {
          desk.run(session, (1, :front), [none, image])
        } else {
          desk.register(session, 1, :front, image)
        }

        is_blank = blanks.has(first) and blanks.has(middle)
        expect reply.status() == if is_blank { 400 } else { 201 }
        if not is_blank { kept.push(image) }
      }
    }

    expect museum.rows(desk.get("/captures"), "items", ["image"]) == kept
  })
}

test "a rejection is final, even if someone accepts at the same time" {
  rejecter = each(0, 1)
  with_server(() => {
    desk = Desk(leaves: 1)
    id = desk.shoot(desk.open(), 1, :front).int_at("id")
    _ = tasks.map_index(2, i => if i == rejecter { desk.reject(id) } else { desk.accept(id) })
    expect refusal(desk.accept(id)) == "409 capture_rejected"
    expect desk.verdicts() == "rejected"
  })
}

test "rejecting again replaces the reason, which has 1 to 1,000 characters" {
  with_server(() => {
    desk = Desk(leaves: 1)
    id = desk.shoot(desk.open(), 1, :front).int_at("id")
    for reason in ["blurred", "cropped"] { expect desk.reject(id, reason).status() == 204 }
    for size in [0, 1_001] { expect desk.reject(id, "é".repeat(size)).status() == 400 }
    expect desk.column("/captures", "items", "reason") == "cropped"
    expect desk.reject(id, "é".repeat(1_000)).status() == 204
  })
}
