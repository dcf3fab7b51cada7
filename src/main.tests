import json
import server/scenarios
import ./museum { Desk, admin, hire, with_server }

with scenarios
with Keys, KeyChecks = museum.fake_keys()

test "a curator adds a volume, and everyone sees it" {
  with_server(() => {
    (ann, bo) = (hire("ann", :curator), hire("bo", :operator))
    expect bo.post("/volumes", `{"title":"Herbal"}`).status() == 403
    expect ann.post("/volumes", `{"title":""}`).status() == 400
    expect ann.post("/volumes", `{"title":"Herbal"}`).status() == 201
    expect bo.get("/volumes").json_at("items") == `[{"id":1,"title":"Herbal"}]`
  })
}

test "titles and names are limited in characters, and images in bytes" {
  (extra, status) = each((0, 201), (1, 400))
  with_server(() => {
    desk = Desk(leaves: 1)
    (session, text) = (desk.open(), "é".repeat(500 + extra))
    account = json.object().put("name", "é".repeat(100 + extra)).put("role", "curator").finish()
    replies = [
      desk.curator.post("/volumes", json.object().put("title", text).finish()),
      desk.operator.post("{desk.path}/sessions", json.object().put("name", text).finish()),
      desk.add_entry(text, (1, :front), (1, :back)),
      desk.register(session, 1, :front, text),
      desk.run(session, (1, :front), [text]),
      admin().post("/accounts", account),
    ]

    expect replies.map(reply => reply.status()) == List.filled(replies.size, status)
  })
}
