// Helpers for tests that run the real server beside an empty database.
import json
import keys { FakeKeys }
import server/db { Schema }
import server/row_ids { Id }
import server/scenarios { Reply, TestClient, as_user }
import server/test_db
import ./access { Leaves, Role }
import ./database
import ./main
import ./sides { Face, Side }

const admin_token: Str = "the admin's token for tests"

// The test database accepts any client, so its password is empty.
pub fn fake_keys() -> FakeKeys {
  FakeKeys.with_keys([("DATABASE_URL", "".bytes), ("ADMIN_TOKEN", admin_token.bytes)])
}

pub fn with_server(scene: fn()) { test_db.run(main.main, database.Migrations.steps, scene) }

// Everything that's stored of volume 1.
pub fn first_volume_rows() -> List<List<Text?>> {
  test_db.rows("""
    select 'leaf' || leaf::text from leaf where volume_id = 1
    union all select 'session' || session::text from session where volume_id = 1
    union all select 'capture' || capture::text from capture where volume_id = 1
    union all select 'text' || transcription::text from transcription where volume_id = 1
    union all select 'entry' || entry::text from entry where volume_id = 1
    order by 1
    """)
}

pub fn with_token(name: Str, token: Str) -> TestClient {
  as_user(name).with_header("authorization", "Bearer {token}")
}

pub fn admin() -> TestClient { with_token("admin", admin_token) }

pub fn hire(name: Str, role: Role) -> TestClient {
  body = json.object().put("name", name).put("role", role).finish()
  id = admin().post("/accounts", body).int_at("id")
  with_token(name, admin().post("/accounts/{id}/token", "").text_at("token"))
}

// A volume, and one person in each role to work on it. A scene starts with an empty database, so
// ids count from 1 in each table.
pub data Desk { path: Text, curator: TestClient, operator: TestClient, reviewer: TestClient }

pub fn Desk.new(leaves: Int, title: Str = "Herbal") -> Desk {
  curator = hire("{title} curator", :curator)
  id = curator.post("/volumes", json.object().put("title", title).finish()).int_at("id")
  desk = Desk {
    path: "/volumes/{id}",
    curator,
    operator: hire("{title} operator", :operator),
    reviewer: hire("{title} reviewer", :reviewer),
  }

  if leaves > 0 {
    expect desk.insert(json.object().put("count", leaves).finish()).status() == 201
  }

  desk
}

pub fn Desk.get(self, path: Str) -> Reply { @curator.get("{@path}{path}") }

// Why a request was refused: its status and its code, or its message if it has no code.
pub fn refusal(reply: Reply) -> Text {
  body = json.parse(reply.body)
  "{reply.status()} {body.at("code").opt_text() else body.at("error").text()}"
}

pub const runs_backward: Str = "409 A contents entry can't end before it starts."

// A field, which may be nested as in "side.leaf". A null is "-".
fn cell(item: json.Node, field: Str) -> Text {
  (outer, inner) = field.cut('.')
  if inner is some(rest) { return cell(item.at(outer), rest) }
  value = item.at(outer)
  if value.as_int() is some(number) { "{number}" } else { value.opt_text() else "-" }
}

// Some fields of each item of a reply's list, with spaces between them.
pub fn rows(reply: Reply, list: Str, fields: [Text]) -> List<Text> {
  body = json.parse(reply.body)
  body.at(list).items().map(item => fields.map(field => cell(item, field)).join(" "))
}

// One field of each item of a reply's list, with spaces between them.
pub fn Desk.column(self, path: Str, list: Str, field: Str) -> Text {
  rows(@get(path), list, [field]).join(" ")
}

pub fn Desk.pages(self, field: Str) -> Text { @column("", "pages", field) }

// Each capture's image and side, in the order of registration.
pub fn Desk.placed(self) -> Text {
  rows(@get("/captures"), "items", ["image", "side.leaf", "side.face"]).join(", ")
}

pub fn Desk.verdicts(self) -> Text { @column("/captures", "items", "verdict") }

pub fn Desk.insert(self, body: Str) -> Reply { @curator.post("{@path}/leaves", body) }

pub fn Desk.number(self, leaf: Int, numbering: Str) -> Reply {
  @curator.patch("{@path}/leaves/{leaf}", `{"numbering":` + numbering + "}")
}

pub fn Desk.open(self) -> Int {
  @operator.post("{@path}/sessions", `{"name":"Monday"}`).int_at("id")
}

pub fn Desk.find_leaf(self, session: Int, body: Str) -> Reply {
  @operator.post("{@path}/sessions/{session}/leaves", body)
}

pub fn Desk.merge(self, sessions: [Int]) -> Reply {
  @curator.post("{@path}/merge", json.object().put("sessions", sessions).finish())
}

fn side(leaf: Int, face: Face) -> Side { Side { leaf: Id<Leaves>(leaf), face } }

pub fn Desk.register(self, session: Int, leaf: Int, face: Face, image: Str) -> Reply {
  body = json.object().put("side", side(leaf, face)).put("image", image)
  @operator.post("{@path}/sessions/{session}/captures", body.finish())
}

pub fn Desk.shoot(self, session: Int, leaf: Int, face: Face) -> Reply {
  @register(session, leaf, face, "{session}/{leaf}-{face.name}.tif")
}

data Run is json.Json { first: Side, images: List<Text?>, step: Int?, last: Side? }

pub fn Desk.run(
  self,
  session: Int,
  first: (Int, Face),
  images: [Text?],
  step: Int? = none,
  last: (Int, Face)? = none,
) -> Reply {
  body = json.encode(Run {
    first: side(first.0, first.1),
    images,
    step,
    last: last.map(end => side(end.0, end.1)),
  })

  @operator.post("{@path}/sessions/{session}/runs", body)
}

pub fn Desk.accept(self, capture: Int) -> Reply {
  @reviewer.post("{@path}/captures/{capture}/accept", "")
}

pub fn Desk.accept_range(self, session: Int, from: Int, to: Int) -> Reply {
  body = json.object().put("from", from).put("to", to).finish()
  @reviewer.post("{@path}/sessions/{session}/accept", body)
}

pub fn Desk.shift(self, session: Int, from: Int, to: Int, by: Int) -> Reply {
  body = json.object().put("from", from).put("to", to).put("by", by).finish()
  @reviewer.post("{@path}/sessions/{session}/shift", body)
}

pub fn Desk.reject(self, capture: Int, reason: Str = "blurred") -> Reply {
  @reviewer.post("{@path}/captures/{capture}/reject", json.object().put("reason", reason).finish())
}

pub fn Desk.pin(self, capture: Int) -> Reply { @reviewer.put("{@path}/captures/{capture}/pin", "") }

pub fn Desk.unpin(self, capture: Int) -> Reply {
  @reviewer.delete("{@path}/captures/{capture}/pin")
}

// Shoots a side in a session of its own, accepts the capture and merges the session.
pub fn Desk.publish(self, leaf: Int, face: Face) {
  session = @open()
  expect @accept(@shoot(session, leaf, face).int_at("id")).status() == 204
  expect @merge([session]).status() == 204
}

// The same for a run from the front of leaf 1.
pub fn Desk.publish_run(self, images: [Text?]) {
  (session, count) = (@open(), images.count(image => image is not none))
  first = @run(session, (1, :front), images).int_at("captures.0")
  expect @accept_range(session, first, first + count - 1).int_at("accepted") == count
  expect @merge([session]).status() == 204
}

// Two leaves that show p, q, r and s, which are session 1's captures 1 to 4.
pub fn small_book() -> Desk {
  desk = Desk(leaves: 2)
  desk.publish_run(["p", "q", "r", "s"])
  desk
}

pub fn Desk.transcribe(self, leaf: Int, face: Face, text: Str) -> Reply {
  body = json.object().put("text", text).finish()
  @curator.put("{@path}/leaves/{leaf}/{face.name}/transcription", body)
}

pub fn Desk.erase(self, leaf: Int, face: Face) -> Reply {
  @curator.delete("{@path}/leaves/{leaf}/{face.name}/transcription")
}

fn entry(title: Str, first: (Int, Face), last: (Int, Face)) -> Text {
  json.object()
    .put("title", title)
    .put("first", side(first.0, first.1))
    .put("last", side(last.0, last.1))
    .finish()
}

pub fn Desk.add_entry(self, title: Str, first: (Int, Face), last: (Int, Face)) -> Reply {
  @curator.post("{@path}/contents", entry(title, first, last))
}

pub fn Desk.replace_entry(
  self,
  id: Int,
  title: Str,
  first: (Int, Face),
  last: (Int, Face),
) -> Reply {
  @curator.put("{@path}/contents/{id}", entry(title, first, last))
}

pub fn Desk.remove_entry(self, id: Int) -> Reply { @curator.delete("{@path}/contents/{id}") }

pub fn Desk.remove(self, leaf: Int) -> Reply { @curator.delete("{@path}/leaves/{leaf}") }

pub fn Desk.fold(self, leaf: Int, into: Int) -> Reply {
  @curator.post("{@path}/leaves/{leaf}/fold", json.object().put("into", into).finish())
}
