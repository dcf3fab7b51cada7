import keys
import server/scenarios
import ./museum { Desk, with_server }

with scenarios
with Keys, keys.KeyChecks = museum.fake_keys()

test "a transcription stays on its side through reshoots, insertions and merges" {
  with_server(() => {
    desk = Desk(leaves: 1)
    desk.publish(1, :back)
    expect desk.transcribe(1, :back, "Rosa").status() == 204
    desk.publish(1, :back)
    expect desk.pages("capture.id") == "- 2" and desk.pages("transcription") == "- Rosa"

    for id in [1, 2] { _ = desk.reject(id) }
    _ = desk.insert(`{"before":1}`)
    session = desk.open()
    _ = desk.find_leaf(session, `{"before":1}`)
    _ = desk.merge([session])
    expect desk.pages("transcription") == "- - - - - Rosa"
  })
}

test "a transcription is replaced, read back exactly and removed" {
  with_server(() => {
    (desk, other) = (Desk(leaves: 1), Desk(leaves: 0))
    path = "/leaves/1/front/transcription"
    for text in ["", "þe \"roſe\"\n  𝔄 ", "x".repeat(100_000)] {
      expect desk.transcribe(1, :front, text).status() == 204
      expect desk.get(path).text_at("text") == text
    }

    expect desk.transcribe(1, :front, "x".repeat(100_001)).status() == 400
    expect desk.curator.put("{desk.path}{path}", `{"text":"\u0000"}`).status() == 400
    expect other.transcribe(1, :front, "Rosa").status() == 404 and other.get(path).status() == 404
    expect desk.get("/leaves/1/edge/transcription").status() == 404

    _ = desk.transcribe(1, :back, "Viola")
    expect desk.erase(1, :front).status() == 204
    expect desk.get(path).status() == 404 and desk.pages("transcription") == "- Viola"
  })
}
