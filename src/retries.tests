// A write that's sent again with the same idempotency key is only carried out once.
import keys
import server/scenarios
import ./museum { Desk, with_server }

with scenarios
with Keys, keys.KeyChecks = museum.fake_keys()

// Each of its people sends this key with each request.
fn with_key(desk: Desk, key: Str) -> Desk {
  Desk {
    path: desk.path,
    curator: desk.curator.with_header("idempotency-key", key),
    operator: desk.operator.with_header("idempotency-key", key),
    reviewer: desk.reviewer.with_header("idempotency-key", key),
  }
}

fn retry(has_faults: Bool, send: fn() -> scenarios.Reply) -> scenarios.Reply {
  _ = if has_faults { simulate(send) } else { send() }
  send()
}

test "a retry doesn't register, accept or shift twice, whatever failed" {
  set_time_limit(5m)
  faulty = each("run", "accept", "shift")
  with_server(() => {
    desk = Desk(leaves: 2)
    session = desk.open()
    run = retry(faulty == "run", () => with_key(desk, "a").run(session, (1, :front), ["p", "q"]))
    (p, q) = (run.int_at("captures.0"), run.int_at("captures.1"))
    accepted = retry(faulty == "accept", () => with_key(desk, "b").accept_range(session, p, q))
    shifted = retry(faulty == "shift", () => with_key(desk, "c").shift(session, p, q, by: 1))

    expect accepted.body == `{"accepted":2}` and shifted.body == `{"moved":2}`
    expect desk.column("/captures", "items", "id") == "{p} {q}"
    expect desk.placed() == "p 1 back, q 2 front" and desk.verdicts() == "accepted accepted"
  })
}

test "a retry doesn't insert a leaf twice, whatever failed" {
  set_time_limit(5m)
  with_server(() => {
    desk = Desk(leaves: 2)
    reply = retry(has_faults: true, () => with_key(desk, "k").insert(`{"after":1}`))
    expect desk.column("/leaves", "items", "id") == "1 {reply.int_at("leaves.0")} 2"
  })
}
