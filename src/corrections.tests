import keys
import tasks
import server/scenarios
import ./museum { Desk, refusal, with_server }

with scenarios
with Keys, keys.KeyChecks = museum.fake_keys()

test "only a leaf that nothing depends on can be removed" {
  with_server(() => {
    desk = Desk(leaves: 6)
    _ = desk.shoot(desk.open(), 1, :front)
    _ = desk.transcribe(2, :back, "Rosa")
    _ = desk.add_entry("Herbs", (3, :front), (5, :back))
    _ = desk.number(6, `{"type":"restarts","style":"roman"}`)
    for leaf in [1, 2, 3, 5, 6] { expect refusal(desk.remove(leaf)) == "409 leaf_in_use" }
    expect desk.remove(4).status() == 204 and desk.remove(4).status() == 404
    expect desk.pages("label") == "1 2 3 4 5 6 7 8 i ii"
    expect desk.column("", "contents", "last.label") == "8"
  })
}

test "folding a doubled leaf moves its captures, transcriptions and chapters" {
  with_server(() => {
    desk = Desk(leaves: 3)
    for leaf in [2, 1] { desk.publish(leaf, :front) }
    for leaf in [1, 2] { desk.publish(leaf, :back) }
    for id in [1, 2, 3] { _ = desk.pin(id) }
    for leaf in [1, 2] { _ = desk.transcribe(leaf, :front, "Rosa") }
    _ = desk.transcribe(1, :back, "Viola")
    _ = desk.add_entry("Herbs", (1, :front), (1, :back))
    for leaf in [1, 2] { _ = desk.number(leaf, `{"type":"restarts","style":"folio"}`) }

    expect desk.fold(1, into: 2).status() == 204
    expect desk.pages("side.leaf") == "2 2 3 3" and desk.pages("label") == "1r 1v 2r 2v"
    expect desk.pages("capture.id") == "1 3 - -"
    expect desk.pages("transcription") == "Rosa Viola - -"
    expect desk.column("", "contents", "last.label") == "1v"
    expect desk.column("/captures", "items", "side.leaf") == "2 2 2 2"
  })
}

test "clearing away a mistaken leaf doesn't relabel the book" {
  numbering = each(`{"type":"unnumbered"}`, `{"type":"restarts","style":"roman","first":1}`)
  with_server(() => {
    desk = museum.small_book()
    (book, session) = (desk.get("").body, desk.open())
    mistake =
      desk.find_leaf(session, `{"after":1,"numbering":` + numbering + "}").int_at("leaves.0")
    _ = desk.reject(desk.shoot(session, mistake, :front).int_at("id"))

    reply = desk.fold(mistake, into: 1)
    expect desk.pages("label") == "1 2 3 4" and desk.pages("capture.image") == "p q r s"
    expect refusal(reply) == "409 numberings_differ"
    expect desk.column("/shooting-list", "found", "side.leaf") == "{mistake} {mistake}"

    _ = desk.number(mistake, `{"type":"continues"}`)
    expect desk.fold(mistake, into: 1).status() == 204 and desk.get("").body == book
    expect desk.get("/shooting-list").body == `{"to_shoot":[],"waiting":[],"found":[]}`
  })
}

test "a plate is moved by folding it into a new one, and stays a plate through a later fold" {
  with_server(() => {
    desk = Desk(leaves: 3)
    _ = desk.number(2, `{"type":"unnumbered"}`)
    _ = desk.insert(`{"numbering":{"type":"unnumbered"}}`)
    expect desk.fold(2, into: 4).status() == 204 and desk.pages("label") == "1 2 3 4 - -"
    expect desk.fold(3, into: 4).status() == 204 and desk.pages("label") == "1 2 - -"
  })
}

test "moving a chapter's last leaf stretches the chapter" {
  with_server(() => {
    desk = Desk(leaves: 4)
    _ = desk.add_entry("Herbs", (1, :front), (2, :back))
    _ = desk.add_entry("Trees", (3, :front), (4, :back))
    expect desk.fold(2, into: desk.insert(`{}`).int_at("leaves.0")).status() == 204
    expect museum.rows(desk.get(""), "contents", ["title", "first.position", "last.position"])
      == ["Herbs 1 8", "Trees 3 6"]
  })
}

const numberings: List<Text> = [
  `{"type":"continues"}`,
  `{"type":"unnumbered"}`,
  `{"type":"restarts","style":"roman","first":1}`,
  `{"type":"restarts","style":"roman","first":2}`,
  `{"type":"restarts","style":"arabic","first":1}`,
]

test "whatever two leaves' numberings are, a fold leaves the kept one's alone" {
  set_time_limit(2m)
  are_found = each(false, true)
  with_server(() => {
    desk = Desk(leaves: 0)
    session = desk.open()
    for double in numberings {
      for kept in numberings {
        ids = [double, kept].map(numbering => {
          body = `{"numbering":` + numbering + "}"
          (if are_found { desk.find_leaf(session, body) } else { desk.insert(body) }).int_at(
            "leaves.0"
          )
        })

        (stored, reply) = (museum.first_volume_rows(), desk.fold(ids[0], into: ids[1]))
        listed = desk.get("/leaves")
        expect listed.json_at("items.{listed.int_at("items.size") - 1}.numbering") == kept
        if double == `{"type":"continues"}` or double == kept {
          expect reply.status() == 204
        } else {
          expect refusal(reply) == "409 numberings_differ"
          expect museum.first_volume_rows() == stored
        }
      }
    }
  })
}

test "a fold that would lose work or reverse a chapter changes nothing" {
  with_server(() => {
    desk = Desk(leaves: 4)
    desk.publish(1, :front)
    _ = desk.find_leaf(desk.open(), `{}`)
    for leaf in [1, 2] { _ = desk.transcribe(leaf, :front, "reading {leaf}") }
    _ = desk.add_entry("Herbs", (1, :front), (2, :back))
    _ = desk.number(3, `{"type":"unnumbered"}`)
    _ = desk.number(4, `{"type":"restarts","style":"roman"}`)

    before = desk.get("").body
    expect desk.fold(1, into: 1).status() == 400
    expect refusal(desk.fold(1, into: 2)) == "409 transcriptions_differ"
    expect refusal(desk.fold(1, into: 3)) == museum.runs_backward
    expect refusal(desk.fold(4, into: 3)) == "409 numberings_differ"
    expect refusal(desk.fold(1, into: 5)) == "409 leaf_not_merged"
    expect desk.get("").body == before
  })
}

test "a fold is refused for an open session, then for its numberings, and then for its texts" {
  with_server(() => {
    desk = Desk(leaves: 1)
    _ = desk.number(1, `{"type":"unnumbered"}`)
    _ = desk.transcribe(1, :front, "Rosa")
    session = desk.open()
    found = desk.find_leaf(session, `{}`).int_at("leaves.0")
    _ = desk.transcribe(found, :front, "Viola")

    expect refusal(desk.fold(1, into: found)) == "409 leaf_not_merged"
    _ = desk.merge([session])
    expect refusal(desk.fold(1, into: found)) == "409 numberings_differ"
    _ = desk.number(1, `{"type":"continues"}`)
    expect refusal(desk.fold(1, into: found)) == "409 transcriptions_differ"
    _ = desk.erase(found, :front)
    expect desk.fold(1, into: found).status() == 204
    expect museum.rows(desk.get(""), "pages", ["label", "transcription"]) == ["1 Rosa", "2 -"]
  })
}

test "work that races a fold is either moved or refused" {
  turn = each(0..3)
  with_server(() => {
    desk = Desk(leaves: 2)
    session = desk.open()
    statuses = tasks.map_index(3, i => match (i + turn) % 3 {
      0 => desk.fold(1, into: 2).status()
      1 => desk.transcribe(1, :back, "Rosa").status()
      else => desk.shoot(session, 1, :front).status()
    })

    (folded, transcribed, shot) =
      (statuses[(3 - turn) % 3], statuses[(4 - turn) % 3], statuses[(5 - turn) % 3])
    expect folded == 204
    expect (transcribed, desk.pages("transcription")) is (204, "- Rosa") | (404, "- -")
    expect (shot, desk.column("/captures", "items", "side.leaf")) is (201, "2") | (404, "")
  })
}

test "an entry that races a fold, a merge and an insertion is either on its sides or refused" {
  set_time_limit(5m)
  with_server(() => {
    desk = Desk(leaves: 2)
    session = desk.open()
    _ = desk.find_leaf(session, `{}`)
    statuses = simulate(only: [], () => tasks.map_index(4, i => match i {
      0 => desk.add_entry("Herbs", (1, :back), (3, :front)).status()
      1 => desk.fold(1, into: 2).status()
      2 => desk.merge([session]).status()
      else => desk.insert(`{"before":3}`).status()
    }))

    expect statuses[1..] == [204, 204, 201] and desk.pages("side.leaf") == "2 2 4 4 3 3"
    ends = museum.rows(desk.get(""), "contents", ["first.label", "last.label"])
    expect (statuses[0], ends.join(",")) is (201, "2 5") | (404, "") | (409, "")
  })
}

test "a fold moves all of a leaf's work or none, whatever failed" {
  set_time_limit(5m)
  with_server(() => {
    desk = Desk(leaves: 2)
    desk.publish(1, :back)
    _ = desk.transcribe(1, :back, "Rosa")
    _ = desk.add_entry("Herbs", (1, :back), (1, :back))
    reply = simulate(() => desk.fold(1, into: 2))

    book = desk.get("")
    pages = museum.rows(book, "pages", ["side.leaf", "capture.id", "transcription"]).join(", ")
    outcome = (pages, book.int_at("contents.0.first.side.leaf"))
    expect outcome == ("2 - -, 2 1 Rosa", 2)
      or (outcome == ("1 - -, 1 1 Rosa, 2 - -, 2 - -", 1) and reply.end is not :status(204))
  })
}
