import keys
import server/scenarios
import ./museum { Desk, refusal, with_server }

with scenarios
with Keys, keys.KeyChecks = museum.fake_keys()

fn label_ranges(desk: Desk) -> (Text, Text) {
  (desk.column("", "contents", "first.label"), desk.column("", "contents", "last.label"))
}

test "chapters stay on their sides as leaves arrive before, inside and between them" {
  with_server(() => {
    desk = Desk(leaves: 3)
    _ = desk.add_entry("Trees", (3, :front), (3, :front))
    _ = desk.add_entry("Herbs", (1, :back), (2, :back))
    expect desk.column("", "contents", "title") == "Herbs Trees"
    expect label_ranges(desk) == ("2 5", "4 5")

    _ = desk.insert(`{"after":1}`)
    expect label_ranges(desk) == ("2 7", "6 7")

    session = desk.open()
    for place in [`{"before":1}`, `{"before":3}`] { _ = desk.find_leaf(session, place) }
    _ = desk.merge([session])
    expect label_ranges(desk) == ("4 11", "8 11")
  })
}

test "an entry has to run forward, over leaves that are in the book" {
  with_server(() => {
    desk = Desk(leaves: 1)
    _ = desk.insert(`{"before":1}`)
    _ = desk.find_leaf(desk.open(), `{}`)
    expect refusal(desk.add_entry("Herbs", (1, :back), (1, :front))) == museum.runs_backward
    expect refusal(desk.add_entry("Herbs", (1, :front), (2, :back))) == museum.runs_backward
    expect refusal(desk.add_entry("Herbs", (1, :front), (3, :back))) == "409 leaf_not_merged"
    expect desk.add_entry("Herbs", (1, :front), (4, :back)).status() == 404
    expect desk.get("").int_at("contents.size") == 0
    expect desk.add_entry("Herbs", (2, :back), (1, :front)).status() == 201
  })
}

test "entries can be nested, replaced and removed" {
  with_server(() => {
    desk = Desk(leaves: 2)
    for title in ["Herbs", "Draft"] { _ = desk.add_entry(title, (1, :front), (1, :back)) }
    expect desk.replace_entry(2, "Part", (1, :front), (2, :back)).status() == 204
    expect refusal(desk.replace_entry(2, "Bad", (2, :front), (1, :back))) == museum.runs_backward
    expect desk.column("", "contents", "title") == "Part Herbs"
    expect label_ranges(desk) == ("1 1", "4 2")
    expect desk.remove_entry(2).status() == 204 and desk.remove_entry(2).status() == 404
    expect desk.column("", "contents", "title") == "Herbs"
  })
}
