import keys
import tasks
import server/scenarios
import server/test_db
import ./museum { Desk, refusal, with_server }

with scenarios
with Keys, keys.KeyChecks = museum.fake_keys()

fn pins() -> Text {
  test_db.rows("select image from capture where is_pinned order by id")
    .map(row => row[0] else "-")
    .join(" ")
}

// The small book with q pinned, and r pinned over a later session's z.
fn pinned_book() -> Desk {
  desk = museum.small_book()
  desk.publish_run([none, none, "z"])
  for id in [2, 3] { _ = desk.pin(id) }
  desk
}

// Expects a shift to be refused, or to be undone by shifting back. The sides are 0 to 5, and
// capture n has to be on side 5 - n, so the lowest id isn't the first in the book.
fn try_shift(desk: Desk, pinned: [Int], from: Int, to: Int, by: Int) {
  before = desk.get("/captures").body
  (old_pins, reply) = (pins(), desk.shift(1, from, to, by))
  expect pins() == old_pins

  staying = pinned.filter(id => id < from or id > to)
  if 5 - to + by < 0 or 5 - from + by > 5 {
    expect refusal(reply) == "409 off_the_book"
  } else if pinned.first_where(id => from <= id <= to and staying.has(id - by)) is some(lowest) {
    expect refusal(reply) == "409 pins_clash"
    expect reply.text_at("error").starts_with("Capture {lowest} ")
  } else {
    expect reply.status() == 200 and desk.shift(1, from, to, -by).status() == 200
  }

  expect desk.get("/captures").body == before
}

test "one shift mends a skipped side, and leaves the labels, transcriptions and chapters alone" {
  with_server(() => {
    desk = Desk(leaves: 300)
    _ = desk.transcribe(50, :back, "Rosa")
    _ = desk.add_entry("Herbs", (41, :back), (60, :front))
    desk.publish_run(List.filled_by(599, at => "{at + 1}.tif"))
    before = desk.get("")

    reply = desk.shift(1, 82, 599, by: 1)
    expect reply.status() == 200 and reply.body == `{"moved":518}`
    book = desk.get("")
    expect book.text_at("pages.599.capture.image") == "599.tif"
    expect book.text_at("pages.99.transcription") == "Rosa"
    kept: List<Text> = ["label", "transcription"]
    expect museum.rows(book, "pages", kept) == museum.rows(before, "pages", kept)
    expect book.json_at("contents") == before.json_at("contents")
    expect museum.rows(desk.get("/shooting-list"), "to_shoot", ["position", "status"])
      == ["82 never_shot"]

    expect refusal(desk.shift(1, 82, 599, by: 1)) == "409 off_the_book"
    expect Desk { ..copy desk, reviewer: desk.operator }.shift(1, 82, 599, by: 1).status() == 403
    expect desk.get("").body == book.body

    expect desk.shift(1, 82, 599, by: -1).status() == 200 and desk.get("").body == before.body
  })
}

test "a shifted capture keeps its pin, and so does one that it lands on" {
  cases: List<(List<Int>, Text, Text)> = [
    ([], "p r s -", ""),
    ([2], "p q s -", "q"),
    ([3, 4], "p r s -", "r s"),
  ]
  (pinned, shown, kept) = cases[each(0..3)]
  with_server(() => {
    desk = museum.small_book()
    for id in pinned { _ = desk.pin(id) }
    expect desk.shift(1, 3, 4, by: -1).int_at("moved") == 2
    expect desk.pages("capture.image") == shown and pins() == kept
    expect desk.shift(1, 3, 4, by: 1).int_at("moved") == 2
    expect desk.pages("capture.image") == "p q r s" and pins() == kept
  })
}

test "a pin isn't shifted onto another, so shifting back shows no reshoot that was passed over" {
  with_server(() => {
    desk = pinned_book()
    reply = desk.shift(1, 3, 4, by: -1)
    expect pins() == "q r" and desk.pages("capture.image") == "p q r s"
    expect refusal(reply) == "409 pins_clash" and reply.text_at("error").starts_with("Capture 3 ")

    _ = desk.unpin(2)
    expect desk.shift(1, 3, 4, by: -1).body == `{"moved":2}`
    expect desk.pages("capture.image") == "p r z -"
    expect desk.shift(1, 3, 4, by: 1).body == `{"moved":2}`
    expect desk.pages("capture.image") == "p q r s" and pins() == "r"
  })
}

test "two pins that are shifted together don't clash" {
  with_server(() => {
    desk = pinned_book()
    expect desk.shift(1, 2, 3, by: -1).body == `{"moved":2}`
    expect pins() == "q r" and desk.pages("capture.image") == "q r z s"
  })
}

test "whichever captures are pinned, a shift keeps the pins, and is refused or can be undone" {
  set_time_limit(2m)
  mask = each(0..16)
  with_server(() => {
    desk = Desk(leaves: 3)
    _ = desk.run(desk.open(), (3, :front), ["p", "q", "r", "s"], -1)
    _ = (desk.accept_range(1, 1, 4), desk.merge([1]))
    pinned = [1, 2, 3, 4].filter(id => (mask >> (id - 1)) % 2 == 1)
    for id in pinned { expect desk.pin(id).status() == 204 }
    for from in 1..=4 {
      for to in from..=4 {
        for by in [-3, -2, -1, 1, 2, 3] { try_shift(desk, pinned, from, to, by) }
      }
    }
  })
}

test "another session's capture keeps its side and its pin, though its id is within the range" {
  with_server(() => {
    desk = Desk(leaves: 2)
    (ours, theirs) = (desk.open(), desk.open())
    _ = desk.run(ours, (1, :front), ["p"])
    _ = desk.run(theirs, (1, :back), ["x"])
    _ = desk.run(ours, (2, :front), ["q"])
    _ = desk.merge([ours, theirs])
    for id in 1..=3 { _ = (desk.accept(id), desk.pin(id)) }
    expect refusal(desk.shift(ours, 1, 3, by: 1)) == "409 pins_clash" and pins() == "p x q"
    _ = desk.unpin(1)
    expect desk.shift(ours, 1, 3, by: 1).int_at("moved") == 2
    expect desk.placed() == "p 1 back, x 1 back, q 2 back" and pins() == "x q"
  })
}

test "a shift follows its session's present sides, and changes nothing else of a capture" {
  with_server(() => {
    desk = Desk(leaves: 2)
    (ours, theirs) = (desk.open(), desk.open())
    _ = desk.run(ours, (1, :front), ["p", "q", "r"])
    _ = (desk.accept(1), desk.reject(2))
    for session in [ours, theirs] { _ = desk.find_leaf(session, `{"after":1}`) }
    before = desk.get("/captures")

    // The order is 1 4 3 2, and leaf 4 awaits the other session.
    expect desk.shift(ours, 1, 3, by: 1).int_at("moved") == 3
    expect desk.placed() == "p 1 back, q 3 front, r 2 back"
    kept: List<Text> = ["id", "session", "image", "verdict", "reason"]
    expect museum.rows(desk.get("/captures"), "items", kept) == museum.rows(before, "items", kept)
  })
}

test "a refused shift changes nothing" {
  with_server(() => {
    desk = Desk(leaves: 2)
    desk.publish_run(["p", "q", "r"])
    desk.publish(2, :back)
    _ = desk.pin(2)
    stored = museum.first_volume_rows()
    for by in [-10_001, 0, 10_001] { expect desk.shift(1, 1, 3, by).status() == 400 }
    for by in [-10_000, -1, 2, 10_000] {
      expect refusal(desk.shift(1, 1, 3, by)) == "409 off_the_book"
    }

    expect desk.shift(1, 3, 1, by: 1).status() == 400
    expect desk.shift(1, 2, 4, by: -1).status() == 404
      and desk.shift(9, 1, 3, by: 1).status() == 404
    expect museum.first_volume_rows() == stored
  })
}

test "shifts that race each other and a fold take turns" {
  set_time_limit(5m)
  with_server(() => {
    desk = Desk(leaves: 3)
    desk.publish_run(["p", "q"])
    for id in 1..=2 { _ = desk.pin(id) }
    statuses = simulate(only: [], () => tasks.map_index(3, i => {
      if i == 0 { desk.fold(3, into: 2).status() } else { desk.shift(1, 1, 2, by: 1).status() }
    }))

    expect statuses == [204, 200, 200]
    expect desk.placed() == "p 2 front, q 2 back" and pins() == "p q"
  })
}
