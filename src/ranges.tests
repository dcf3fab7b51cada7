import keys
import server/scenarios
import ./museum { Desk, with_server }

with scenarios
with Keys, keys.KeyChecks = museum.fake_keys()

test "accepting a range takes just its own session's pending captures" {
  with_server(() => {
    desk = Desk(leaves: 2)
    for _ in 0..2 { _ = desk.shoot(desk.open(), 1, :front) }
    _ = desk.run(1, (1, :back), ["q", "r", "s"])
    (p, x, q, r, s) = (1, 2, 3, 4, 5)
    _ = desk.reject(q)

    reply = desk.accept_range(1, p, r)
    expect reply.status() == 200 and reply.body == `{"accepted":2}`
    expect desk.accept_range(1, p, r).body == `{"accepted":0}`
    for (from, to) in [(x, s), (p, x), (s, x), (p, 9)] {
      expect desk.accept_range(1, from, to).status() == 404
    }

    expect desk.accept_range(9, p, s).status() == 404
    expect desk.accept_range(1, r, p).status() == 400
    expect desk.reviewer.post("{desk.path}/sessions/1/accept", `{"from":1}`).status() == 400
    expect desk.verdicts() == "accepted pending rejected accepted pending"

    _ = desk.merge([1])
    expect desk.accept_range(1, s, s).body == `{"accepted":1}`
    expect desk.pages("capture.id") == "{p} - {r} {s}"
  })
}
