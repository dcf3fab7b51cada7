import keys
import server/scenarios
import ./museum { Desk, with_server }

with scenarios
with Keys, keys.KeyChecks = museum.fake_keys()

// Each capture's image and side, in the order of registration.
fn placed(desk: Desk) -> Text {
  museum.rows(desk.get("/captures"), "items", ["image", "side.leaf", "side.face"]).join(", ")
}

fn verdicts(desk: Desk) -> Text { desk.column("/captures", "items", "verdict") }

fn refusal(reply: scenarios.Reply) -> Text { "{reply.status()} {reply.text_at("code")}" }

test "a run's images go on one side after another, and a null leaves its side unshot" {
  with_server(() => {
    desk = Desk(leaves: 3)
    reply = desk.run(desk.open(), (1, :front), ["p", "q", none, "s"])
    expect reply.status() == 201 and reply.body == `{"captures":[1,2,3]}`
    expect placed(desk) == "p 1 front, q 1 back, s 2 back"
    expect verdicts(desk) == "pending pending pending"
    expect desk.get("").text_at("pages.2.status") == "never_shot"
  })
}

test "a malformed run registers nothing" {
  with_server(() => {
    desk = Desk(leaves: 3)
    session = desk.open()
    too_many = List.filled_by(10_001, at => if at == 0 { some(Text("p")) } else { none })
    malformed: List<List<Text?>> = [
      [],
      [none],
      ["p", ""],
      ["p", "x".repeat(1_001)],
      ["p", "a\0b"],
      too_many,
    ]
    for images in malformed {
      expect desk.run(session, (1, :front), images).status() == 400
    }

    for step in [-3, 0, 3] {
      expect desk.run(session, (1, :front), ["p"], step).status() == 400
    }

    expect placed(desk) == ""
    expect desk.run(session, (1, :front), too_many[..10_000]).int_at("captures.size") == 1
  })
}

test "a run may go backward, and only its nulls may be off the book" {
  with_server(() => {
    desk = Desk(leaves: 3)
    session = desk.open()
    expect refusal(desk.run(session, (3, :back), ["p", "q", "r", "s"], -2)) == "409 off_the_book"
    expect refusal(desk.run(session, (3, :back), [none, "p"])) == "409 off_the_book"
    expect placed(desk) == ""
    expect desk.run(session, (3, :back), ["p", "q", "r", none], -2).status() == 201
    expect placed(desk) == "p 3 back, q 2 back, r 1 back"
  })
}

test "a run needs an open session, and passes over the leaves that await another" {
  with_server(() => {
    desk = Desk(leaves: 2)
    for _ in 0..2 { _ = desk.find_leaf(desk.open(), `{"after":1}`) }
    expect desk.run(1, (1, :back), ["p", "q", "r", "s"]).status() == 201
    expect refusal(desk.run(1, (4, :front), ["t"])) == "409 leaf_not_merged"
    expect refusal(desk.run(1, (4, :back), [none, "t"])) == "409 leaf_not_merged"
    _ = desk.merge([1])
    expect refusal(desk.run(1, (1, :front), ["t"])) == "409 session_merged"
    expect placed(desk) == "p 1 back, q 3 front, r 3 back, s 2 front"
  })
}

test "accepting a range takes just its own session's pending captures" {
  with_server(() => {
    desk = Desk(leaves: 2)
    for _ in 0..2 { _ = desk.shoot(desk.open(), 1, :front) }
    _ = desk.run(1, (1, :back), ["q", "r", "s"])
    (p, x, q, r, s) = (1, 2, 3, 4, 5)
    _ = desk.reject(q)

    reply = desk.accept_range(1, p, r)
    expect reply.status() == 200 and reply.body == `{"accepted":2}`
    expect desk.accept_range(1, p, r).body == `{"accepted":0}`
    for (from, to) in [(x, s), (p, x), (s, x), (p, 9)] {
      expect desk.accept_range(1, from, to).status() == 404
    }

    expect desk.accept_range(9, p, s).status() == 404
    expect desk.accept_range(1, r, p).status() == 400
    expect desk.reviewer.post("{desk.path}/sessions/1/accept", `{"from":1}`).status() == 400
    expect verdicts(desk) == "accepted pending rejected accepted pending"

    _ = desk.merge([1])
    expect desk.accept_range(1, s, s).body == `{"accepted":1}`
    expect desk.pages("capture.id") == "{p} - {r} {s}"
  })
}
