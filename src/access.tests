import json
import keys
import server/access_test { Customer }
import server/request_search
import server/scenarios { anonymous }
import server/test_db
import ./museum { Desk, admin, hire, with_server }

with scenarios
with Keys, keys.KeyChecks = museum.fake_keys()

const writes: List<(Role, Text, Text)> = [
  (:operator, "POST", "/sessions"),
  (:operator, "POST", "/sessions/9/leaves"),
  (:operator, "POST", "/sessions/9/captures"),
  (:operator, "POST", "/sessions/9/runs"),
  (:reviewer, "POST", "/sessions/9/accept"),
  (:reviewer, "POST", "/sessions/9/shift"),
  (:reviewer, "POST", "/captures/9/accept"),
  (:reviewer, "POST", "/captures/9/reject"),
  (:reviewer, "PUT", "/captures/9/pin"),
  (:reviewer, "DELETE", "/captures/9/pin"),
  (:curator, "POST", "/merge"),
  (:curator, "POST", "/leaves"),
  (:curator, "PATCH", "/leaves/9"),
  (:curator, "DELETE", "/leaves/9"),
  (:curator, "POST", "/leaves/9/fold"),
  (:curator, "PUT", "/leaves/9/front/transcription"),
  (:curator, "DELETE", "/leaves/9/front/transcription"),
  (:curator, "POST", "/contents"),
  (:curator, "PUT", "/contents/9"),
  (:curator, "DELETE", "/contents/9"),
]

const account_calls: List<(Text, Text, Text, Int)> = [
  ("GET", "/accounts", "", 200),
  ("POST", "/accounts", `{"name":"bo","role":"admin"}`, 201),
  ("POST", "/accounts/2/token", "", 201),
  ("DELETE", "/accounts/2/token", "", 204),
]

test "each write is open to its own role and an admin, and to nobody else" {
  with_server(() => {
    desk = Desk(leaves: 0)
    for role in Role.all {
      client = hire(role.name, role)
      for (job, method, path) in writes {
        is_refused = client.call(method, "{desk.path}{path}", "").status() == 403
        expect is_refused == (role != job and role != :admin)
        expect anonymous().call(method, "{desk.path}{path}", "").status() == 401
      }
    }
  })
}

test "no write reaches a row through another volume's path" {
  with_server(() => {
    owner = Desk(leaves: 2)
    owner.publish(1, :front)
    _ = owner.pin(1)
    _ = owner.transcribe(1, :front, "Rosa")
    _ = owner.add_entry("Herbs", (1, :front), (1, :back))
    theirs = owner.open()
    untouched = museum.first_volume_rows()
    expect untouched.size == 7

    // This volume's only leaf is 3.
    desk = Desk(leaves: 1)
    (ours, entry) = (desk.open(), desk.add_entry("Trees", (3, :front), (3, :back)).int_at("id"))
    replies = [
      desk.insert(`{"before":1}`),
      desk.insert(`{"after":1}`),
      desk.number(1, `{"type":"unnumbered"}`),
      desk.remove(2),
      desk.fold(2, into: 3),
      desk.fold(3, into: 2),
      desk.find_leaf(theirs, `{}`),
      desk.shoot(theirs, 3, :front),
      desk.shoot(ours, 1, :front),
      desk.run(theirs, (3, :front), ["p"]),
      desk.run(ours, (1, :front), ["p"]),
      desk.merge([ours, theirs]),
      desk.accept(1),
      desk.accept_range(1, 1, 1),
      desk.shift(1, 1, 1, by: 1),
      desk.reject(1),
      desk.pin(1),
      desk.unpin(1),
      desk.transcribe(1, :front, "Viola"),
      desk.erase(1, :front),
      desk.add_entry("Trees", (1, :front), (3, :back)),
      desk.replace_entry(entry, "Trees", (3, :front), (2, :back)),
      desk.replace_entry(1, "Trees", (3, :front), (3, :back)),
      desk.remove_entry(1),
    ]

    expect replies.map(reply => reply.status()) == List.filled(replies.size, 404)
    expect museum.first_volume_rows() == untouched
  })
}

test "only an admin can use the account routes" {
  with_server(() => {
    _ = hire("ann", :operator)
    for role in Role.all {
      for (method, path, body, status) in account_calls {
        expect hire(role.name, role).call(method, path, body).status()
          == if role is :admin { status } else { 403 }
        expect anonymous().call(method, path, body).status() == 401
      }
    }
  })
}

// Passes through each state, so that the generated requests have something to work on.
fn set_up_team(name: Str) -> Customer {
  desk = Desk(leaves: 0, title: name)
  added = desk.insert(`{"count":6}`)
  leaf = added.int_at("leaves.0")
  (merged, open) = (desk.open(), desk.open())
  capture = desk.shoot(merged, leaf, :front).int_at("id")
  _ = desk.accept(capture)
  _ = desk.merge([merged])
  _ = desk.pin(capture)
  _ = desk.find_leaf(open, `{}`)
  _ = desk.reject(desk.shoot(open, leaf, :back).int_at("id"))
  run = desk.run(open, (leaf, :front), [name, none, name, name])
  (from, to) = (run.int_at("captures.0"), run.int_at("captures.1"))
  _ = desk.accept_range(open, from, to)
  _ = desk.shift(open, from, to, by: 1)
  _ = desk.transcribe(leaf, :front, name)
  _ = desk.get("/leaves/{leaf}/front/transcription")
  _ = desk.transcribe(leaf, :back, name)
  _ = desk.erase(leaf, :back)
  _ = desk.number(leaf, `{"type":"restarts","style":"roman"}`)
  _ = desk.add_entry(name, (leaf, :front), (added.int_at("leaves.1"), :back))
  _ = desk.fold(added.int_at("leaves.2"), into: leaf)
  _ = desk.remove(added.int_at("leaves.3"))
  _ = desk.curator.post("/volumes", json.object().put("title", name).finish())
  for list in ["/volumes", "{desk.path}/sessions", "{desk.path}/captures"] {
    next = desk.curator.get("{list}?limit=1").text_at("next")
    expect desk.curator.get("{list}?after={next}").json_at("items.0")
      == desk.curator.get(list).json_at("items.1")
  }

  Customer { people: [desk.curator, desk.operator, desk.reviewer] }
}

// Says what each role may never change, by any route.
fn set_up_roles(name: Str) -> Customer {
  team = set_up_team(name)
  (curator, operator, reviewer) = (team.people[0], team.people[1], team.people[2])
  Customer {
    people: team.people,
    staff: [admin()],
    staff_only: ["/accounts/*"],
    never_changes: [
      (team.people, "select account::text from account"),
      ([curator, operator], "select id, verdict, reason from capture where verdict <> 'pending'"),
      ([curator, reviewer], "select id, session, image from capture"),
      ([operator], "select id from capture where is_pinned"),
      ([operator], "select id, numbering from leaf where found_in is null"),
      ([reviewer], "select leaf::text from leaf"),
      ([operator, reviewer], "select * from volume"),
      ([operator, reviewer], "select id from session where state = 'merged'"),
      ([operator, reviewer], "select * from transcription"),
      ([operator, reviewer], "select * from entry"),
    ],
  }
}

test "no route shows anything to someone who isn't signed in, or lets a role do another's job" {
  set_time_limit(5m)
  access_test.run(with_server, set_up_roles, [:shared("/volumes/*")], read_rows: test_db.rows)
}

// A search takes about half a minute, so this allows fewer seeds than the library's 128.
type SearchSeed = u8 where it < 12

test "no generated request gets a 500" (seed: SearchSeed) {
  set_time_limit(5m)
  admins_only = ["POST /accounts", "POST /accounts/:id/token", "DELETE /accounts/:id/token"]
  request_search.run(with_server, seed, set_up_team, except: admins_only, requests: 300)
}
