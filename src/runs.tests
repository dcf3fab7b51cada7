import keys
import tasks
import server/scenarios
import ./museum { Desk, refusal, with_server }

with scenarios
with Keys, keys.KeyChecks = museum.fake_keys()

test "a run's images go on one side after another, and a null leaves its side unshot" {
  with_server(() => {
    desk = Desk(leaves: 3)
    reply = desk.run(desk.open(), (1, :front), ["p", "q", none, "s"])
    expect reply.status() == 201 and reply.body == `{"captures":[1,2,3]}`
    expect desk.placed() == "p 1 front, q 1 back, s 2 back"
    expect desk.verdicts() == "pending pending pending"
    expect desk.get("").text_at("pages.2.status") == "never_shot"
  })
}

test "a malformed run registers nothing" {
  with_server(() => {
    desk = Desk(leaves: 3)
    session = desk.open()
    too_many = List.filled_by(10_001, at => if at == 0 { some(Text("p")) } else { none })
    malformed: List<List<Text?>> = [
      [],
      [none],
      ["p", ""],
      ["p", "x".repeat(1_001)],
      ["p", "a\0b"],
      too_many,
    ]
    for images in malformed {
      expect desk.run(session, (1, :front), images).status() == 400
    }

    expect desk.run(session, (1, :front), ["p"], 3).contains("step: must be 1, -1, 2 or -2")
    for step in [-3, 0, 3] {
      expect desk.run(session, (1, :front), ["p"], step).status() == 400
    }

    expect desk.placed() == ""
    expect desk.run(session, (1, :front), too_many[..10_000]).int_at("captures.size") == 1
  })
}

test "a run may go backward, and only its nulls may be off the book" {
  with_server(() => {
    desk = Desk(leaves: 3)
    session = desk.open()
    expect refusal(desk.run(session, (3, :back), ["p", "q", "r", "s"], -2)) == "409 off_the_book"
    expect refusal(desk.run(session, (3, :back), [none, "p"])) == "409 off_the_book"
    expect desk.placed() == ""
    expect desk.run(session, (3, :back), ["p", "q", "r", none], -2).status() == 201
    expect desk.placed() == "p 3 back, q 2 back, r 1 back"
  })
}

test "a run needs an open session, and passes over the leaves that await another" {
  with_server(() => {
    desk = Desk(leaves: 2)
    for _ in 0..2 { _ = desk.find_leaf(desk.open(), `{"after":1}`) }
    expect desk.run(1, (1, :back), ["p", "q", "r", "s"]).status() == 201
    expect refusal(desk.run(1, (4, :front), ["t"])) == "409 leaf_not_merged"
    expect refusal(desk.run(1, (4, :back), [none, "t"])) == "409 leaf_not_merged"
    _ = desk.merge([1])
    expect refusal(desk.run(1, (1, :front), ["t"])) == "409 session_merged"
    expect desk.placed() == "p 1 back, q 3 front, r 3 back, s 2 front"
  })
}

test "a run that names its last side is refused while a leaf is doubled" {
  with_server(() => {
    desk = Desk(leaves: 2)
    for _ in 0..2 { _ = desk.find_leaf(desk.open(), `{"after":1}`) }
    _ = desk.merge([1])
    images: List<Text?> = ["p", "q", "x", "y", "r", "s"]
    reply = desk.run(2, (1, :front), images, last: (2, :back))
    expect desk.placed() == "" and refusal(reply) == "409 run_ends_elsewhere"

    _ = desk.fold(4, into: 3)
    expect desk.run(2, (1, :front), images, last: (2, :back)).status() == 201
    _ = (desk.accept_range(2, 1, 6), desk.merge([2]))
    expect desk.pages("capture.image") == "p q x y r s"
  })
}

test "a run's last side is that of its final item, even if that's null" {
  with_server(() => {
    desk = Desk(leaves: 2)
    session = desk.open()
    expect refusal(desk.run(session, (2, :back), ["s", none], -2, last: (2, :back)))
      == "409 run_ends_elsewhere"
    expect refusal(desk.run(session, (2, :front), ["p", "q", "r"], last: (2, :back)))
      == "409 off_the_book"
    expect refusal(desk.run(session, (2, :front), ["p", "q", none], last: (2, :back)))
      == "409 run_ends_elsewhere"
    expect desk.placed() == ""

    expect desk.run(session, (2, :back), ["s", none], -2, last: (1, :back)).status() == 201
    expect desk.run(session, (2, :front), ["p", "q", none]).status() == 201
    expect desk.placed() == "s 2 back, p 2 front, q 2 back"
  })
}

test "a last side that isn't the session's is refused, after the run's other refusals" {
  with_server(() => {
    (desk, _) = (Desk(leaves: 1), Desk(leaves: 1))
    (ours, theirs) = (desk.open(), desk.open())
    _ = desk.find_leaf(theirs, `{}`)

    // Leaf 2 is another volume's, leaf 3 awaits the other session, and there's no leaf 9.
    for leaf in [2, 3, 9] {
      expect refusal(desk.run(ours, (1, :back), ["p", none], last: (leaf, :front)))
        == "409 run_ends_elsewhere"
    }

    expect desk.run(ours, (9, :front), ["p"], last: (1, :front)).status() == 404
    expect refusal(desk.run(ours, (3, :front), ["p"], last: (1, :front))) == "409 leaf_not_merged"
    _ = desk.merge([ours])
    expect refusal(desk.run(ours, (1, :back), ["p"], last: (1, :front))) == "409 session_merged"
    expect desk.placed() == ""
  })
}

test "runs that are registered at the same time each get the ids of their own images" {
  with_server(() => {
    desk = Desk(leaves: 1)
    session = desk.open()
    replies = tasks.map_index(3, i => desk.run(session, (1, :front), ["p{i}", "q{i}"]))
    images = museum.rows(desk.get("/captures"), "items", ["image"])
    for i, reply in replies {
      id = reply.int_at("captures.0")
      expect reply.int_at("captures.1") == id + 1
      expect images[id - 1] == "p{i}" and images[id] == "q{i}"
    }
  })
}
