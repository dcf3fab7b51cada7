import keys
import tasks
import server/scenarios
import server/test_db
import ./museum { Desk, refusal, with_server }

with scenarios
with Keys, keys.KeyChecks = museum.fake_keys()

// Each capture's image and side, in the order of registration.
fn placed(desk: Desk) -> Text {
  museum.rows(desk.get("/captures"), "items", ["image", "side.leaf", "side.face"]).join(", ")
}

fn verdicts(desk: Desk) -> Text { desk.column("/captures", "items", "verdict") }

test "a run's images go on one side after another, and a null leaves its side unshot" {
  with_server(() => {
    desk = Desk(leaves: 3)
    reply = desk.run(desk.open(), (1, :front), ["p", "q", none, "s"])
    expect reply.status() == 201 and reply.body == `{"captures":[1,2,3]}`
    expect placed(desk) == "p 1 front, q 1 back, s 2 back"
    expect verdicts(desk) == "pending pending pending"
    expect desk.get("").text_at("pages.2.status") == "never_shot"
  })
}

test "a malformed run registers nothing" {
  with_server(() => {
    desk = Desk(leaves: 3)
    session = desk.open()
    too_many = List.filled_by(10_001, at => if at == 0 { some(Text("p")) } else { none })
    malformed: List<List<Text?>> = [
      [],
      [none],
      ["p", ""],
      ["p", "x".repeat(1_001)],
      ["p", "a\0b"],
      too_many,
    ]
    for images in malformed {
      expect desk.run(session, (1, :front), images).status() == 400
    }

    expect desk.run(session, (1, :front), ["p"], 3).contains("step: must be 1, -1, 2 or -2")
    for step in [-3, 0, 3] {
      expect desk.run(session, (1, :front), ["p"], step).status() == 400
    }

    expect placed(desk) == ""
    expect desk.run(session, (1, :front), too_many[..10_000]).int_at("captures.size") == 1
  })
}

test "a run may go backward, and only its nulls may be off the book" {
  with_server(() => {
    desk = Desk(leaves: 3)
    session = desk.open()
    expect refusal(desk.run(session, (3, :back), ["p", "q", "r", "s"], -2)) == "409 off_the_book"
    expect refusal(desk.run(session, (3, :back), [none, "p"])) == "409 off_the_book"
    expect placed(desk) == ""
    expect desk.run(session, (3, :back), ["p", "q", "r", none], -2).status() == 201
    expect placed(desk) == "p 3 back, q 2 back, r 1 back"
  })
}

test "a run needs an open session, and passes over the leaves that await another" {
  with_server(() => {
    desk = Desk(leaves: 2)
    for _ in 0..2 { _ = desk.find_leaf(desk.open(), `{"after":1}`) }
    expect desk.run(1, (1, :back), ["p", "q", "r", "s"]).status() == 201
    expect refusal(desk.run(1, (4, :front), ["t"])) == "409 leaf_not_merged"
    expect refusal(desk.run(1, (4, :back), [none, "t"])) == "409 leaf_not_merged"
    _ = desk.merge([1])
    expect refusal(desk.run(1, (1, :front), ["t"])) == "409 session_merged"
    expect placed(desk) == "p 1 back, q 3 front, r 3 back, s 2 front"
  })
}

test "a run that names its last side is refused while a leaf is doubled" {
  with_server(() => {
    desk = Desk(leaves: 2)
    for _ in 0..2 { _ = desk.find_leaf(desk.open(), `{"after":1}`) }
    _ = desk.merge([1])
    images: List<Text?> = ["p", "q", "x", "y", "r", "s"]
    reply = desk.run(2, (1, :front), images, last: (2, :back))
    expect placed(desk) == "" and refusal(reply) == "409 run_ends_elsewhere"

    _ = desk.fold(4, into: 3)
    expect desk.run(2, (1, :front), images, last: (2, :back)).status() == 201
    _ = (desk.accept_range(2, 1, 6), desk.merge([2]))
    expect desk.pages("capture.image") == "p q x y r s"
  })
}

test "a run's last side is that of its final item, even if that's null" {
  with_server(() => {
    desk = Desk(leaves: 2)
    session = desk.open()
    expect refusal(desk.run(session, (2, :back), ["s", none], -2, last: (2, :back)))
      == "409 run_ends_elsewhere"
    expect refusal(desk.run(session, (2, :front), ["p", "q", "r"], last: (2, :back)))
      == "409 off_the_book"
    expect refusal(desk.run(session, (2, :front), ["p", "q", none], last: (2, :back)))
      == "409 run_ends_elsewhere"
    expect placed(desk) == ""

    expect desk.run(session, (2, :back), ["s", none], -2, last: (1, :back)).status() == 201
    expect desk.run(session, (2, :front), ["p", "q", none]).status() == 201
    expect placed(desk) == "s 2 back, p 2 front, q 2 back"
  })
}

test "a last side that isn't the session's is refused, after the run's other refusals" {
  with_server(() => {
    (desk, _) = (Desk(leaves: 1), Desk(leaves: 1))
    (ours, theirs) = (desk.open(), desk.open())
    _ = desk.find_leaf(theirs, `{}`)

    // Leaf 2 is another volume's, leaf 3 awaits the other session, and there's no leaf 9.
    for leaf in [2, 3, 9] {
      expect refusal(desk.run(ours, (1, :back), ["p", none], last: (leaf, :front)))
        == "409 run_ends_elsewhere"
    }

    expect desk.run(ours, (9, :front), ["p"], last: (1, :front)).status() == 404
    expect refusal(desk.run(ours, (3, :front), ["p"], last: (1, :front))) == "409 leaf_not_merged"
    _ = desk.merge([ours])
    expect refusal(desk.run(ours, (1, :back), ["p"], last: (1, :front))) == "409 session_merged"
    expect placed(desk) == ""
  })
}

test "accepting a range takes just its own session's pending captures" {
  with_server(() => {
    desk = Desk(leaves: 2)
    for _ in 0..2 { _ = desk.shoot(desk.open(), 1, :front) }
    _ = desk.run(1, (1, :back), ["q", "r", "s"])
    (p, x, q, r, s) = (1, 2, 3, 4, 5)
    _ = desk.reject(q)

    reply = desk.accept_range(1, p, r)
    expect reply.status() == 200 and reply.body == `{"accepted":2}`
    expect desk.accept_range(1, p, r).body == `{"accepted":0}`
    for (from, to) in [(x, s), (p, x), (s, x), (p, 9)] {
      expect desk.accept_range(1, from, to).status() == 404
    }

    expect desk.accept_range(9, p, s).status() == 404
    expect desk.accept_range(1, r, p).status() == 400
    expect desk.reviewer.post("{desk.path}/sessions/1/accept", `{"from":1}`).status() == 400
    expect verdicts(desk) == "accepted pending rejected accepted pending"

    _ = desk.merge([1])
    expect desk.accept_range(1, s, s).body == `{"accepted":1}`
    expect desk.pages("capture.id") == "{p} - {r} {s}"
  })
}

fn pins() -> Text {
  test_db.rows("select image from capture where is_pinned order by id")
    .map(row => row[0] else "-")
    .join(" ")
}

test "one shift mends a skipped side, and leaves the labels, transcriptions and chapters alone" {
  with_server(() => {
    desk = Desk(leaves: 300)
    _ = desk.transcribe(50, :back, "Rosa")
    _ = desk.add_entry("Herbs", (41, :back), (60, :front))
    desk.publish_run(List.filled_by(599, at => "{at + 1}.tif"))
    before = desk.get("")

    reply = desk.shift(1, 82, 599, by: 1)
    expect reply.status() == 200 and reply.body == `{"moved":518}`
    book = desk.get("")
    expect book.text_at("pages.599.capture.image") == "599.tif"
    expect book.text_at("pages.99.transcription") == "Rosa"
    kept: List<Text> = ["label", "transcription"]
    expect museum.rows(book, "pages", kept) == museum.rows(before, "pages", kept)
    expect book.json_at("contents") == before.json_at("contents")
    expect museum.rows(desk.get("/shooting-list"), "to_shoot", ["position", "status"])
      == ["82 never_shot"]

    expect refusal(desk.shift(1, 82, 599, by: 1)) == "409 off_the_book"
    expect Desk { ..copy desk, reviewer: desk.operator }.shift(1, 82, 599, by: 1).status() == 403
    expect desk.get("").body == book.body

    expect desk.shift(1, 82, 599, by: -1).status() == 200 and desk.get("").body == before.body
  })
}

test "a shifted capture keeps its pin, and so does one that it lands on" {
  cases: List<(List<Int>, Text, Text)> = [
    ([], "p r s -", ""),
    ([2], "p q s -", "q"),
    ([3, 4], "p r s -", "r s"),
  ]
  (pinned, shown, kept) = cases[each(0..3)]
  with_server(() => {
    desk = museum.small_book()
    for id in pinned { _ = desk.pin(id) }
    expect desk.shift(1, 3, 4, by: -1).int_at("moved") == 2
    expect desk.pages("capture.image") == shown and pins() == kept
    expect desk.shift(1, 3, 4, by: 1).int_at("moved") == 2
    expect desk.pages("capture.image") == "p q r s" and pins() == kept
  })
}

// The small book with q pinned, and r pinned over a later session's z.
fn pinned_book() -> Desk {
  desk = museum.small_book()
  desk.publish_run([none, none, "z"])
  for id in [2, 3] { _ = desk.pin(id) }
  desk
}

test "a pin isn't shifted onto another, so shifting back shows no reshoot that was passed over" {
  with_server(() => {
    desk = pinned_book()
    reply = desk.shift(1, 3, 4, by: -1)
    expect pins() == "q r" and desk.pages("capture.image") == "p q r s"
    expect refusal(reply) == "409 pins_clash" and reply.text_at("error").starts_with("Capture 3 ")

    _ = desk.unpin(2)
    expect desk.shift(1, 3, 4, by: -1).body == `{"moved":2}`
    expect desk.pages("capture.image") == "p r z -"
    expect desk.shift(1, 3, 4, by: 1).body == `{"moved":2}`
    expect desk.pages("capture.image") == "p q r s" and pins() == "r"
  })
}

test "two pins that are shifted together don't clash" {
  with_server(() => {
    desk = pinned_book()
    expect desk.shift(1, 2, 3, by: -1).body == `{"moved":2}`
    expect pins() == "q r" and desk.pages("capture.image") == "q r z s"
  })
}

// The sides are 0 to 5, and capture n is on side 5 - n, so the lowest id isn't the first in the
// book.
fn try_shift(desk: Desk, pinned: [Int], from: Int, to: Int, by: Int) {
  before = desk.get("/captures").body
  (old_pins, reply) = (pins(), desk.shift(1, from, to, by))
  expect pins() == old_pins

  staying = pinned.filter(id => id < from or id > to)
  if 5 - to + by < 0 or 5 - from + by > 5 {
    expect refusal(reply) == "409 off_the_book"
  } else if pinned.first_where(id => from <= id <= to and staying.has(id - by)) is some(lowest) {
    expect refusal(reply) == "409 pins_clash"
    expect reply.text_at("error").starts_with("Capture {lowest} ")
  } else {
    expect reply.status() == 200 and desk.shift(1, from, to, -by).status() == 200
  }

  expect desk.get("/captures").body == before
}

test "whichever captures are pinned, a shift keeps the pins, and is refused or can be undone" {
  set_time_limit(2m)
  mask = each(0..16)
  with_server(() => {
    desk = Desk(leaves: 3)
    _ = desk.run(desk.open(), (3, :front), ["p", "q", "r", "s"], -1)
    _ = (desk.accept_range(1, 1, 4), desk.merge([1]))
    pinned = [1, 2, 3, 4].filter(id => (mask >> (id - 1)) % 2 == 1)
    for id in pinned { expect desk.pin(id).status() == 204 }
    for from in 1..=4 {
      for to in from..=4 {
        for by in [-3, -2, -1, 1, 2, 3] { try_shift(desk, pinned, from, to, by) }
      }
    }
  })
}

test "another session's capture keeps its side and its pin, though its id is within the range" {
  with_server(() => {
    desk = Desk(leaves: 2)
    (ours, theirs) = (desk.open(), desk.open())
    _ = desk.run(ours, (1, :front), ["p"])
    _ = desk.run(theirs, (1, :back), ["x"])
    _ = desk.run(ours, (2, :front), ["q"])
    _ = desk.merge([ours, theirs])
    for id in 1..=3 { _ = (desk.accept(id), desk.pin(id)) }
    expect refusal(desk.shift(ours, 1, 3, by: 1)) == "409 pins_clash" and pins() == "p x q"
    _ = desk.unpin(1)
    expect desk.shift(ours, 1, 3, by: 1).int_at("moved") == 2
    expect placed(desk) == "p 1 back, x 1 back, q 2 back" and pins() == "x q"
  })
}

test "a shift follows its session's present sides, and changes nothing else of a capture" {
  with_server(() => {
    desk = Desk(leaves: 2)
    (ours, theirs) = (desk.open(), desk.open())
    _ = desk.run(ours, (1, :front), ["p", "q", "r"])
    _ = (desk.accept(1), desk.reject(2))
    for session in [ours, theirs] { _ = desk.find_leaf(session, `{"after":1}`) }
    before = desk.get("/captures")

    // The order is 1 4 3 2, and leaf 4 awaits the other session.
    expect desk.shift(ours, 1, 3, by: 1).int_at("moved") == 3
    expect placed(desk) == "p 1 back, q 3 front, r 2 back"
    kept: List<Text> = ["id", "session", "image", "verdict", "reason"]
    expect museum.rows(desk.get("/captures"), "items", kept) == museum.rows(before, "items", kept)
  })
}

test "a refused shift changes nothing" {
  with_server(() => {
    desk = Desk(leaves: 2)
    desk.publish_run(["p", "q", "r"])
    desk.publish(2, :back)
    _ = desk.pin(2)
    stored = museum.first_volume_rows()
    for by in [-10_001, 0, 10_001] { expect desk.shift(1, 1, 3, by).status() == 400 }
    for by in [-10_000, -1, 2, 10_000] {
      expect refusal(desk.shift(1, 1, 3, by)) == "409 off_the_book"
    }

    expect desk.shift(1, 3, 1, by: 1).status() == 400
    expect desk.shift(1, 2, 4, by: -1).status() == 404
      and desk.shift(9, 1, 3, by: 1).status() == 404
    expect museum.first_volume_rows() == stored
  })
}

test "runs that are registered at the same time each get the ids of their own images" {
  with_server(() => {
    desk = Desk(leaves: 1)
    session = desk.open()
    replies = tasks.map_index(3, i => desk.run(session, (1, :front), ["p{i}", "q{i}"]))
    images = museum.rows(desk.get("/captures"), "items", ["image"])
    for i, reply in replies {
      id = reply.int_at("captures.0")
      expect reply.int_at("captures.1") == id + 1
      expect images[id - 1] == "p{i}" and images[id] == "q{i}"
    }
  })
}

test "shifts that race each other and a fold take turns" {
  set_time_limit(5m)
  with_server(() => {
    desk = Desk(leaves: 3)
    desk.publish_run(["p", "q"])
    for id in 1..=2 { _ = desk.pin(id) }
    statuses = simulate(only: [], () => tasks.map_index(3, i => {
      if i == 0 { desk.fold(3, into: 2).status() } else { desk.shift(1, 1, 2, by: 1).status() }
    }))

    expect statuses == [204, 200, 200]
    expect placed(desk) == "p 2 front, q 2 back" and pins() == "p q"
  })
}

// Its operator and its reviewer send this key with each request.
fn with_key(desk: Desk, key: Str) -> Desk {
  Desk {
    ..copy desk,
    operator: desk.operator.with_header("idempotency-key", key),
    reviewer: desk.reviewer.with_header("idempotency-key", key),
  }
}

fn retry(has_faults: Bool, send: fn() -> scenarios.Reply) -> scenarios.Reply {
  _ = if has_faults { simulate(send) } else { send() }
  send()
}

test "a retry doesn't register, accept or shift twice, whatever failed" {
  set_time_limit(5m)
  faulty = each("run", "accept", "shift")
  with_server(() => {
    desk = Desk(leaves: 2)
    session = desk.open()
    run = retry(faulty == "run", () => with_key(desk, "a").run(session, (1, :front), ["p", "q"]))
    (p, q) = (run.int_at("captures.0"), run.int_at("captures.1"))
    accepted = retry(faulty == "accept", () => with_key(desk, "b").accept_range(session, p, q))
    shifted = retry(faulty == "shift", () => with_key(desk, "c").shift(session, p, q, by: 1))

    expect accepted.body == `{"accepted":2}` and shifted.body == `{"moved":2}`
    expect desk.column("/captures", "items", "id") == "{p} {q}"
    expect placed(desk) == "p 1 back, q 2 front" and verdicts(desk) == "accepted accepted"
  })
}
