import json
import tasks
import server/scenarios { anonymous, wait }
import ./museum { Desk, admin, hire, refusal, with_server }

with scenarios
with Keys, KeyChecks = museum.fake_keys()

test "only an admin hands out tokens, and a replaced or revoked one stops working" {
  with_server(() => {
    (ann, bo) = (hire("ann", :curator), hire("bo", :operator))
    expect ann.get("/volumes").status() == 200 and anonymous().get("/volumes").status() == 401
    expect ann.post("/accounts/2/token", "").status() == 403
    expect admin().get("/accounts").json_at("items.1") == `{"id":2,"name":"ann","role":"curator"}`
    expect admin().post("/accounts/2/token", "").status() == 201
    expect admin().delete("/accounts/3/token").status() == 204
    expect ann.get("/volumes").status() == 401 and bo.get("/volumes").status() == 401
  })
}

test "a curator adds a volume, and everyone sees it" {
  with_server(() => {
    (ann, bo) = (hire("ann", :curator), hire("bo", :operator))
    expect bo.post("/volumes", `{"title":"Herbal"}`).status() == 403
    expect ann.post("/volumes", `{"title":""}`).status() == 400
    expect ann.post("/volumes", `{"title":"Herbal"}`).status() == 201
    expect bo.get("/volumes").json_at("items") == `[{"id":1,"title":"Herbal"}]`
  })
}

test "the first admin's token is a setting, so no route replaces or revokes it" {
  with_server(() => {
    for method in ["POST", "DELETE"] {
      expect refusal(admin().call(method, "/accounts/1/token", "")) == "409 token_is_setting"
    }
  })
}

test "an account's token stops working exactly if the admin is told so" {
  method = each("POST", "DELETE")
  with_server(() => {
    // These are accounts 1 to 5.
    owners = [admin()] + Role.all.map(role => hire(role.name, role))
    boss = hire("boss", :admin)
    for at, owner in owners {
      is_done = boss.call(method, "/accounts/{at + 1}/token", "").status() is 201 | 204
      expect owner.get("/volumes").status() == if is_done { 401 } else { 200 }
    }
  })
}

test "an admin whose token is revoked can't get a new one by a request that was under way" {
  with_server(() => {
    eve = hire("eve", :admin).with_slow_body(500ms)
    statuses = tasks.all(
      () => eve.post("/accounts/2/token", `{}`).status(),
      () => {
        wait(100ms)
        admin().delete("/accounts/2/token").status()
      },
    )

    expect statuses == (401, 204)
  })
}

test "titles and names are limited in characters, and images in bytes" {
  (extra, status) = each((0, 201), (1, 400))
  with_server(() => {
    desk = Desk(leaves: 1)
    (session, text) = (desk.open(), "é".repeat(500 + extra))
    account = json.object().put("name", "é".repeat(100 + extra)).put("role", "curator").finish()
    replies = [
      desk.curator.post("/volumes", json.object().put("title", text).finish()),
      desk.operator.post("{desk.path}/sessions", json.object().put("name", text).finish()),
      desk.add_entry(text, (1, :front), (1, :back)),
      desk.register(session, 1, :front, text),
      desk.run(session, (1, :front), [text]),
      admin().post("/accounts", account),
    ]

    expect replies.map(reply => reply.status()) == List.filled(replies.size, status)
  })
}
