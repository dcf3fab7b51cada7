// Handing out, replacing and revoking tokens. src/access.tests has what each role may do with one.
import keys
import tasks
import server/scenarios { anonymous, fill_in_path, served_routes, wait }
import ./access { Role }
import ./museum { Desk, admin, hire, refusal, with_server }

with scenarios
with Keys, keys.KeyChecks = museum.fake_keys()

test "only an admin hands out tokens, and a replaced or revoked one stops working" {
  with_server(() => {
    (ann, bo) = (hire("ann", :curator), hire("bo", :operator))
    expect ann.get("/volumes").status() == 200 and anonymous().get("/volumes").status() == 401
    expect ann.post("/accounts/2/token", "").status() == 403
    expect admin().get("/accounts").json_at("items.1") == `{"id":2,"name":"ann","role":"curator"}`
    expect admin().post("/accounts/2/token", "").status() == 201
    expect admin().delete("/accounts/3/token").status() == 204
    expect ann.get("/volumes").status() == 401 and bo.get("/volumes").status() == 401
  })
}

test "the first admin's token is a setting, so no route replaces or revokes it" {
  with_server(() => {
    for method in ["POST", "DELETE"] {
      expect refusal(admin().call(method, "/accounts/1/token", "")) == "409 token_is_setting"
    }
  })
}

test "an account's token stops working exactly if the admin is told so" {
  method = each("POST", "DELETE")
  with_server(() => {
    // These are accounts 1 to 5.
    owners = [admin()] + Role.all.map(role => hire(role.name, role))
    boss = hire("boss", :admin)
    for at, owner in owners {
      is_done = boss.call(method, "/accounts/{at + 1}/token", "").status() is 201 | 204
      expect owner.get("/volumes").status() == if is_done { 401 } else { 200 }
    }
  })
}

test "an admin whose token is revoked can't get a new one by a request that was under way" {
  with_server(() => {
    eve = hire("eve", :admin).with_slow_body(500ms)
    statuses = tasks.all(
      () => eve.post("/accounts/2/token", `{}`).status(),
      () => {
        wait(100ms)
        admin().delete("/accounts/2/token").status()
      },
    )

    expect statuses == (401, 204)
  })
}

// Account 5's token is revoked or replaced while its owner is still sending the request.
test "no route saves a write once its token has ended" {
  ending = each("DELETE", "POST")
  with_server(() => {
    _ = Desk(leaves: 1)
    _ = hire("eve", :admin)
    for (method, pattern) in served_routes().filter(route => route.0 != "GET") {
      token = admin().post("/accounts/5/token", "").text_at("token")
      eve = museum.with_token("eve", token).with_slow_body(500ms)
      path = fill_in_path(pattern.replace(":face", "front"), ["1"])[0]
      (status, _) = tasks.all(
        () => eve.call(method, path, `{}`).status(),
        () => {
          wait(100ms)
          admin().call(ending, "/accounts/5/token", "")
        },
      )

      expect status == 401
    }
  })
}

test "of two admins who revoke each other at the same time, just one succeeds" {
  with_server(() => {
    // Both are signed in before either's body arrives.
    admins = ["ann", "bo"].map(name => hire(name, :admin).with_slow_body(500ms))
    statuses = simulate(only: [], () => {
      tasks.map_index(2, i => admins[i].call("DELETE", "/accounts/{3 - i}/token", `{}`).status())
    })

    expect statuses.sorted() == [204, 401]
  })
}
