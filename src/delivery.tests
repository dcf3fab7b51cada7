import keys
import server/scenarios { anonymous }
import ./museum { Desk, with_server }

with scenarios
with Keys, keys.KeyChecks = museum.fake_keys()

fn monday_book() -> Desk {
  desk = Desk(leaves: 2)
  desk.publish_run(["mon/p.tif", "mon/q.tif", "mon/r.tif", "mon/s.tif"])
  desk
}

const monday_files: Str =
  "00001.tif mon/p.tif 1, 00002.tif mon/q.tif 2, 00003.tif mon/r.tif 3, 00004.tif mon/s.tif 4"

fn delivered(desk: Desk) -> Text {
  museum.rows(desk.get("/delivery"), "files", ["name", "image", "label"]).join(", ")
}

test "every role gets the book's pictures in reading order, and asking changes nothing" {
  with_server(() => {
    desk = monday_book()
    stored = museum.first_volume_rows()
    expect delivered(desk) == monday_files
    for reader in [desk.operator, desk.reviewer, museum.admin()] {
      reply = reader.get("{desk.path}/delivery")
      expect reply.status() == 200 and reply.body == desk.get("/delivery").body
    }

    expect museum.first_volume_rows() == stored
  })
}

test "a reshoot is delivered once it's merged, until it's rejected or the first shot is pinned" {
  is_rejected = each(true, false)
  with_server(() => {
    desk = monday_book()
    session = desk.open()
    reshoot = desk.run(session, (1, :back), ["tue/x.jp2"]).int_at("captures.0")
    _ = desk.accept(reshoot)
    expect delivered(desk) == monday_files

    _ = desk.merge([session])
    expect desk.get("/delivery").json_at("files.1")
      == `{"name":"00002.jp2","image":"tue/x.jp2","label":"2"}`

    _ = if is_rejected { desk.reject(reshoot) } else { desk.pin(2) }
    expect delivered(desk) == monday_files
  })
}

test "a found plate is delivered once it's merged, with numbers but no labels" {
  with_server(() => {
    desk = monday_book()
    session = desk.open()
    _ = desk.find_leaf(session, `{"after":1,"numbering":{"type":"unnumbered"}}`)
    _ = desk.run(session, (3, :front), ["f.tif", "g.tif"])
    _ = desk.accept_range(session, 5, 6)
    expect delivered(desk) == monday_files

    _ = desk.merge([session])
    expect delivered(desk)
      == "00001.tif mon/p.tif 1, 00002.tif mon/q.tif 2, 00003.tif f.tif -, 00004.tif g.tif -, "
        + "00005.tif mon/r.tif 3, 00006.tif mon/s.tif 4"
    expect desk.get("/delivery").json_at("files.2")
      == `{"name":"00003.tif","image":"f.tif","label":null}`
  })
}

test "a name keeps its image's ending, if that's one to five letters or digits" {
  with_server(() => {
    desk = Desk(leaves: 3)
    desk.publish_run([
      "a.b.TIFF", "v1.2/scan", "https://pics.example/c.jpg?v=2", "d.", "e.abcdef", "f.iiq16",
    ])

    expect desk.column("/delivery", "files", "name")
      == "00001.TIFF 00002 00003 00004 00005 00006.iiq16"
  })
}

test "an ending is all ASCII, and needs a dot but nothing before it" {
  for image in ["tif", ".", "a.tíf", "a.٣", "a.tif\n", "a.tif ", "a.t_f", "a.tif/", "a.tif."] {
    expect ending(image) == ""
  }

  expect ending(".tif") == ".tif" and ending("é..7") == ".7"
}

test "an image that's shown on two pages is delivered twice" {
  with_server(() => {
    desk = Desk(leaves: 2)
    _ = desk.number(1, `{"type":"restarts","style":"roman","first":1}`)
    desk.publish_run(["p.tif", "spread.tif", "spread.tif", "s.tif"])
    expect delivered(desk)
      == "00001.tif p.tif i, 00002.tif spread.tif ii, 00003.tif spread.tif iii, 00004.tif s.tif iv"
  })
}

test "a page with no picture has no file, and shifts no later page's name" {
  with_server(() => {
    desk = Desk(leaves: 2)
    expect delivered(desk) == ""
    desk.publish_run(["p.tif", none, "r.tif", "s.tif"])
    expect delivered(desk) == "00001.tif p.tif 1, 00003.tif r.tif 3, 00004.tif s.tif 4"
    _ = desk.reject(1)
    expect delivered(desk) == "00003.tif r.tif 3, 00004.tif s.tif 4"
    desk.publish(1, :back)
    expect delivered(desk) == "00002.tif 2/1-back.tif 2, 00003.tif r.tif 3, 00004.tif s.tif 4"
  })
}

test "an unfinished book's delivery names its missing pages, but no found leaf's" {
  with_server(() => {
    desk = museum.small_book()
    whole = desk.get("/delivery")
    expect whole.int_at("files.size") == 4 and whole.json_at("missing") == "[]"

    _ = desk.reject(4)
    short = desk.get("/delivery")
    expect short.int_at("files.size") == 3
    expect short.json_at("missing")
      == `[{"position":4,"side":{"leaf":2,"face":"back"},"label":"4","status":"all_rejected"}]`

    session = desk.open()
    _ = (desk.shoot(session, 2, :back), desk.find_leaf(session, `{"after":1}`), desk.reject(1))
    expect desk.column("/delivery", "files", "name") == "00002 00003"
    expect museum.rows(desk.get("/delivery"), "missing", ["position", "status"])
      == ["1 all_rejected", "4 awaiting_review"]
  })
}

test "an empty volume has no files, and an unknown volume or caller is refused" {
  with_server(() => {
    desk = Desk(leaves: 0)
    expect desk.get("/delivery").body == `{"files":[],"missing":[]}`
    expect desk.curator.get("/volumes/2/delivery").status() == 404
    expect anonymous().get("{desk.path}/delivery").status() == 401
  })
}
