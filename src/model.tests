// Compares the server with a plain model: a stack of leaves, each of which carries its own work.
import json
import keys
import random
import server/scenarios { Reply }
import ./museum { Desk, refusal, with_server }
import ./sides { Face }

with scenarios
with Keys, keys.KeyChecks = museum.fake_keys()

// ## The model

type Review = pending | accepted | rejected
type Count = continues | unnumbered | restarts(Text, Int)
data Photo { id: Int, session: Int, image: Text, review: Review = :pending }
data Surface { photos: List<Photo> = [], pin: Int? = none, text: Text? = none }
data Sheet { id: Int, found_in: Int?, count: Count, surfaces: [Surface; 2] }
data Range { session: Int, from: Int, to: Int }
data Chapter { id: Int, title: Text, first: (Int, Face), last: (Int, Face) }

data Model {
  sheets: List<Sheet> = [],
  open: List<Int>,
  merged: List<Int> = [],
  chapters: List<Chapter> = [],
}

fn Model.is_bound(self, sheet: Sheet) -> Bool { not @open.any(id => sheet.found_in == id) }

fn Model.bound(self) -> List<Sheet> { @sheets.filter(sheet => @is_bound(sheet)) }

fn Model.is_usable(self, photo: Photo) -> Bool {
  photo.review is :accepted and not @open.has(photo.session)
}

fn Model.shown(self, surface: Surface) -> Photo? {
  surface.photos.first_where(photo => surface.pin == photo.id)
    else surface.photos.filter(photo => @is_usable(photo)).max_by(photo => photo.id)
}

fn Model.status(self, surface: Surface) -> Text {
  live = surface.photos.filter(photo => photo.review is not :rejected)
  if surface.photos.is_empty() { return "never_shot" }
  if live.is_empty() { return "all_rejected" }
  if live.all(photo => photo.review is :pending) { return "awaiting_review" }
  if @shown(surface) is none { "awaiting_merge" } else { "ready" }
}

fn numeral(n: Int) -> Text {
  units = ["", "i", "ii", "iii", "iv", "v", "vi", "vii", "viii", "ix"]
  tens = ["", "x", "xx", "xxx", "xl", "l", "lx", "lxx", "lxxx", "xc"]
  "{tens[n / 10]}{units[n % 10]}"
}

// Counts the pages off one at a time. A plate's label is "-".
fn Model.labels(self) -> List<Text> {
  var labels = List<Text>(), style = "arabic", number = 1
  for sheet in @bound() {
    if sheet.count is :restarts(new_style, first) {
      style = new_style
      number = first
    }

    for suffix in ["r", "v"] {
      if sheet.count is :unnumbered {
        labels.push("-")
      } else if style == "folio" {
        labels.push("{number}{suffix}")
        if suffix == "v" { number += 1 }
      } else {
        labels.push(if style == "roman" { numeral(number) } else { "{number}" })
        number += 1
      }
    }
  }

  labels
}

fn Model.position(self, side: (Int, Face)) -> Int? {
  at = try @bound().find_where(sheet => sheet.id == side.0)
  2 * at + Int(side.1) + 1
}

fn Model.range(self, chapter: Chapter) -> (Int, Int)? {
  (first, last) = (try @position(chapter.first), try @position(chapter.last))
  if first <= last { (first, last) } else { none }
}

fn Model.is_spare(self, sheet: Sheet) -> Bool {
  sheet.count is not :restarts(_, _)
    and sheet.surfaces.all(surface => surface.photos.is_empty() and surface.text is none)
    and @chapters.all(chapter => chapter.first.0 != sheet.id and chapter.last.0 != sheet.id)
}

fn Model.can_shoot(self, session: Int, sheet: Sheet) -> Bool {
  @is_bound(sheet) or sheet.found_in == session
}

// Turns a session's pages one at a time, from a face of the sheet at some index. Returns none if
// they run out.
fn Model.turn(self, session: Int, from: (Int, Face), count: Int) -> (Int, Face)? {
  var at = from.0, face = from.1
  for _ in 0..count.abs() {
    if (face is :back) == (count > 0) {
      at += count.sign()
      while not @can_shoot(session, try @sheets.get(at)) { at += count.sign() }
    }

    face = if face is :front { :back } else { :front }
  }

  (at, face)
}

fn Range.has(self, photo: Photo) -> Bool { photo.session == @session and @from <= photo.id <= @to }

fn Model.photos(self) -> List<Photo> {
  @sheets.flat_map(sheet => sheet.surfaces.flat_map(surface => surface.photos))
}

// Returns how many were pending.
fn Model.accept_all(edit self, range: Range) -> Int {
  var count = 0
  for edit sheet in @sheets {
    for edit surface in sheet.surfaces {
      for edit photo in surface.photos {
        if range.has(photo) and photo.review is :pending {
          photo.review = :accepted
          count += 1
        }
      }
    }
  }

  count
}

// Lifts the range's photos off with their pins, and then puts each down. Returns none if the shift
// should be refused.
fn Model.shifted(self, range: Range, distance: Int) -> Model? {
  var next = copy self, lifted = List<(Photo, Bool, (Int, Face))>()
  for at, sheet in @sheets {
    for face, surface in sheet.surfaces {
      for photo in surface.photos.filter(each => range.has(each)) {
        was_pinned = surface.pin == photo.id
        lifted.push((photo, was_pinned, try @turn(range.session, (at, Face.all[face]), distance)))
        next.sheets[at].surfaces[face].photos.retain(each => each.id != photo.id)
        if was_pinned { next.sheets[at].surfaces[face].pin = none }
      }
    }
  }

  for (photo, was_pinned, (at, face)) in lifted {
    edit surface = next.sheets[at].surfaces[Int(face)]
    surface.photos.push(photo)
    if was_pinned and surface.pin is not none { return none }
    if was_pinned { surface.pin = photo.id }
  }

  next
}

// Returns none if the fold should be refused.
fn Model.folded(self, from: Int, into: Int) -> Model? {
  (double, kept) = (@sheets[from], @sheets[into])
  if not @is_bound(kept) and kept.found_in != double.found_in { return none }
  if not [:continues, kept.count].has(double.count) { return none }

  var next = copy self
  for face, moved in double.surfaces {
    edit surface = next.sheets[into].surfaces[face]
    if surface.text is some(a) and moved.text is some(b) and a != b { return none }
    surface = Surface {
      photos: surface.photos + moved.photos,
      pin: surface.pin else moved.pin,
      text: surface.text else moved.text,
    }
  }

  for edit chapter in next.chapters {
    if chapter.first.0 == double.id { chapter.first.0 = kept.id }
    if chapter.last.0 == double.id { chapter.last.0 = kept.id }
  }

  _ = next.sheets.remove(from)
  if next.chapters.all(chapter => next.range(chapter) is not none) { next } else { none }
}

// ## Steps, each taken on both. Each returns whether it was carried out.

type Step =
  | insert
  | renumber
  | remove
  | fold
  | merge
  | preview
  | shoot
  | run
  | shift
  | accept
  | accept_range
  | reject
  | pin
  | unpin
  | transcribe
  | erase
  | add_chapter
  | replace_chapter
  | remove_chapter

fn expect_done_if(is_allowed: Bool, reply: Reply, status: Int = 204) -> Bool {
  expect reply.status() == if is_allowed { status } else { 409 }
  is_allowed
}

fn expect_refused(reply: Reply, code: Str) -> Bool {
  expect refusal(reply) == "409 {code}"
  false
}

fn any_count(edit rng: random.Rng) -> Count {
  match rng.below(5) {
    0 => :unnumbered
    1 => :restarts(["arabic", "roman", "folio"][rng.below(3)], 1 + rng.below(2))
    else => :continues
  }
}

fn Count.json(self) -> Text {
  match self {
    :continues => `{"type":"continues"}`
    :unnumbered => `{"type":"unnumbered"}`
    :restarts(style, first) =>
      json.object().put("type", "restarts").put("style", style).put("first", first).finish()
  }
}

fn Model.take_step(edit self, desk: Desk, step: Step, edit rng: random.Rng) -> Bool {
  if step is :insert or @sheets.is_empty() { return @insert(desk, edit rng) }

  (at, face) = (rng.below(@sheets.size), Face.all[rng.below(2)])
  sheet = copy @sheets[at]
  match step {
    :insert => never
    :renumber => {
      @sheets[at].count = any_count(edit rng)
      expect_done_if(true, desk.number(sheet.id, @sheets[at].count.json()))
    }
    :remove => {
      is_done = expect_done_if(@is_spare(sheet), desk.remove(sheet.id))
      if is_done { _ = @sheets.remove(at) }
      is_done
    }
    :fold => {
      other = rng.below(@sheets.size)
      if at == other { return false }
      outcome = @folded(at, other)
      reply = desk.fold(sheet.id, into: @sheets[other].id)
      if outcome is some(next) { self = copy next }
      expect_done_if(outcome is not none, reply)
    }
    :merge => @merge(desk, edit rng)
    :preview => @preview(desk, edit rng)
    :shoot => {
      session = @open[rng.below(@open.size)]
      reply = desk.shoot(session, sheet.id, face)
      is_done = expect_done_if(@can_shoot(session, sheet), reply, 201)
      if is_done {
        image = "{session}/{sheet.id}-{face.name}.tif"
        @sheets[at].surfaces[Int(face)].photos.push(Photo {
          id: reply.int_at("id"),
          session,
          image,
        })
      }

      is_done
    }
    :run => @run(desk, (at, face), edit rng)
    :shift => @shift(desk, edit rng)
    :accept | :reject | :pin | :unpin => @review(desk, step, edit rng)
    :accept_range => @accept_range(desk, edit rng)
    :transcribe => {
      text = "text{rng.below(3)}"
      @sheets[at].surfaces[Int(face)].text = text
      expect_done_if(true, desk.transcribe(sheet.id, face, text))
    }
    :erase => {
      had_text = @sheets[at].surfaces[Int(face)].text.take() is not none
      expect desk.erase(sheet.id, face).status() == if had_text { 204 } else { 404 }
      had_text
    }
    :add_chapter | :replace_chapter | :remove_chapter => @edit_contents(desk, step, edit rng)
  }
}

fn Model.insert(edit self, desk: Desk, edit rng: random.Rng) -> Bool {
  (at, size, count) = (rng.below(@sheets.size + 1), 1 + rng.below(4) / 3, any_count(edit rng))
  anchor = if at > 0 and rng.below(2) == 0 {
    json.object().put("after", @sheets[at - 1].id)
  } else {
    json.object().put("before", @sheets.get(at)?.id)
  }

  body =
    anchor.put("count", size).put("numbering", json.decode<json.RawJson>(count.json())).finish()
  found_in: Int? = if rng.below(2) == 0 { @open[rng.below(@open.size)] } else { none }
  reply = if found_in is some(session) { desk.find_leaf(session, body) } else { desk.insert(body) }
  expect reply.int_at("leaves.size") == size
  for i in 0..size {
    @sheets.insert(at + i, Sheet {
      id: reply.int_at("leaves.{i}"),
      found_in,
      count: if i == 0 or count is :unnumbered { count } else { :continues },
      surfaces: [Surface {}, Surface {}],
    })
  }

  true
}

// Merges one or more of the open sessions. Sometimes it names a merged one too, and merges none.
fn Model.merge(edit self, desk: Desk, edit rng: random.Rng) -> Bool {
  rng.shuffle(edit @open)
  chosen = copy @open[..1 + rng.below(@open.size)]
  if rng.below(4) == 0 and rng.choice(@merged) is some(stale) {
    return expect_done_if(false, desk.merge(chosen + [stale]))
  }

  @merged.extend(chosen)
  for i in 0..chosen.size { @open[i] = desk.open() }
  expect_done_if(true, desk.merge(chosen))
}

fn Model.preview(self, desk: Desk, edit rng: random.Rng) -> Bool {
  sessions = if rng.below(2) == 0 { @open } else { @merged }
  session = rng.choice(sessions) else return false
  var future = copy self
  _ = future.accept_all(Range { session, from: 0, to: Int.max_value() })
  future.open.retain(id => id != session)
  future.compare_book(desk.get("/sessions/{session}/preview"))
  true
}

fn Model.run(edit self, desk: Desk, first: (Int, Face), edit rng: random.Rng) -> Bool {
  (session, step) = (@open[rng.below(@open.size)], [1, -1, 2, -2][rng.below(4)])
  var images = List<Text?>(), landings = List<((Int, Face)?, Text)>()
  for _ in 0..1 + rng.below(3) {
    if rng.below(4) == 0 { images.push(none) }
    image = "run{rng.below(100)}.tif"
    landings.push((@turn(session, first, step * images.size), image))
    images.push(image)
  }

  if rng.below(4) == 0 { images.push(none) }
  end = @turn(session, first, step * (images.size - 1))
  last: (Int, Face)? = match rng.below(4) {
    0 => (rng.below(@sheets.size), Face.all[rng.below(2)])
    1 => end
    else => none
  }

  named = last.map(((at, face)) => (@sheets[at].id, face))
  reply = desk.run(session, (@sheets[first.0].id, first.1), images, step, named)
  if not @can_shoot(session, @sheets[first.0]) { return expect_done_if(false, reply) }
  if landings.any(((side, _)) => side is none) { return expect_refused(reply, "off_the_book") }
  if last is not none and last != end { return expect_refused(reply, "run_ends_elsewhere") }

  expect reply.int_at("captures.size") == landings.size
  for i, (side, image) in landings {
    (at, face) = side else panic("each is on the book")
    id = reply.int_at("captures.{i}")
    @sheets[at].surfaces[Int(face)].photos.push(Photo { id, session, image })
  }

  expect_done_if(true, reply, 201)
}

fn Model.any_range(self, edit rng: random.Rng) -> Range? {
  photos = @photos()
  one = try rng.choice(photos)
  own = photos.filter(photo => photo.session == one.session)
  other = try rng.choice(own)
  Range { session: one.session, from: min(one.id, other.id), to: max(one.id, other.id) }
}

fn Model.accept_range(edit self, desk: Desk, edit rng: random.Rng) -> Bool {
  range = @any_range(edit rng) else return false
  reply = desk.accept_range(range.session, range.from, range.to)
  count = @accept_all(range)
  expect reply.int_at("accepted") == count
  count > 0
}

fn Model.shift(edit self, desk: Desk, edit rng: random.Rng) -> Bool {
  range = @any_range(edit rng) else return false
  distance = (1 + rng.below(4)) * [1, -1][rng.below(2)]
  reply = desk.shift(range.session, range.from, range.to, distance)
  self = @shifted(range, distance) else return expect_done_if(false, reply)
  expect reply.int_at("moved") == @photos().count(photo => range.has(photo))

  // The book only shows some of the captures, so this looks at them all.
  var stored = List<(Int, Text)>()
  for sheet in @sheets {
    for face, surface in sheet.surfaces {
      for photo in surface.photos { stored.push((photo.id, "{sheet.id} {Face.all[face].name}")) }
    }
  }

  expect museum.rows(desk.get("/captures"), "items", ["id", "side.leaf", "side.face"])
    == stored.sorted().map(((id, side)) => "{id} {side}")
  true
}

fn Model.review(edit self, desk: Desk, step: Step, edit rng: random.Rng) -> Bool {
  var choices = List<(Int, Int, Int)>()
  for at, sheet in @sheets {
    for face, surface in sheet.surfaces {
      for which, photo in surface.photos {
        // A pin is rare, so it gets more chances to be taken off.
        weight = if surface.pin == photo.id and step is :unpin | :reject { 5 } else { 1 }
        choices.grow_by(weight, (at, face, which))
      }
    }
  }

  (at, face, which) = rng.choice(choices) else return false
  photo = copy @sheets[at].surfaces[face].photos[which]
  is_usable = @is_usable(photo)
  edit surface = @sheets[at].surfaces[face]
  if step is :accept {
    if photo.review is :pending { surface.photos[which].review = :accepted }
    return expect_done_if(photo.review is not :rejected, desk.accept(photo.id))
  }

  if step is :pin {
    if is_usable { surface.pin = photo.id }
    return expect_done_if(is_usable, desk.pin(photo.id))
  }

  if step is :reject { surface.photos[which].review = :rejected }
  if surface.pin == photo.id { surface.pin = none }
  expect_done_if(true, if step is :reject { desk.reject(photo.id) } else { desk.unpin(photo.id) })
}

// Most of these run forward.
fn Model.any_ends(self, edit rng: random.Rng) -> List<(Int, Face)> {
  var ends = List.filled_by(2, _ => rng.below(2 * @sheets.size))
  if rng.below(2) == 0 { ends.sort() }
  ends.map(at => (@sheets[at / 2].id, Face.all[at % 2]))
}

fn Model.edit_contents(edit self, desk: Desk, step: Step, edit rng: random.Rng) -> Bool {
  (title, ends) = ("title{rng.below(100)}", @any_ends(edit rng))
  (first, last) = (ends[0], ends[1])
  new = Chapter { id: 0, title, first, last }
  is_valid = @range(new) is not none
  if step is :add_chapter {
    reply = desk.add_entry(title, first, last)
    if is_valid { @chapters.push(Chapter { ..new, id: reply.int_at("id") }) }
    return expect_done_if(is_valid, reply, 201)
  }

  if @chapters.is_empty() { return false }
  at = rng.below(@chapters.size)
  id = @chapters[at].id
  if step is :remove_chapter {
    _ = @chapters.remove(at)
    return expect_done_if(true, desk.remove_entry(id))
  }

  if is_valid { @chapters[at] = Chapter { ..new, id } }
  expect_done_if(is_valid, desk.replace_entry(id, title, first, last))
}

// ## What the server should show

const page_fields: List<Text> = ["position", "side.leaf", "side.face", "label"]

// The side at a position, in the order of `page_fields`.
fn Model.page_row(self, position: Int, labels: [Text]) -> Text {
  (at, face) = ((position - 1) / 2, Face.all[(position - 1) % 2])
  "{position} {@bound()[at].id} {face.name} {labels[position - 1]}"
}

fn Model.surfaces(self) -> List<Surface> { @bound().flat_map(sheet => copy sheet.surfaces[..]) }

fn Model.compare_book(self, book: Reply) {
  labels = @labels()
  var pages = List<Text>()
  for at, surface in @surfaces() {
    capture = if @shown(surface) is some(photo) { "{photo.id} {photo.image}" } else { "- -" }
    pages.push("{@page_row(at + 1, labels)} {@status(surface)} {capture} {surface.text else "-"}")
  }

  fields = page_fields + ["status", "capture.id", "capture.image", "transcription"]
  expect museum.rows(book, "pages", fields) == pages

  ranges = @chapters
    .map(chapter => (@range(chapter) else panic("the model keeps these"), chapter))
    .sorted_by(((range, chapter)) => (range.0, -range.1, chapter.id))
  ends = ["first", "last"].flat_map(end => page_fields.map(field => "{end}.{field}"))
  expect museum.rows(book, "contents", ["id", "title"] + ends) == ranges.map(((range, chapter)) => {
    "{chapter.id} {chapter.title} {@page_row(range.0, labels)} {@page_row(range.1, labels)}"
  })
}

// Every image in these steps ends in .tif.
fn Model.compare_delivery(self, delivery: Reply) {
  labels = @labels()
  var files = List<Text>(), missing = List<Text>()
  for at, surface in @surfaces() {
    if @shown(surface) is some(photo) {
      files.push("{"{at + 1}".pad_start(5, '0')}.tif {photo.image} {labels[at]}")
    } else {
      missing.push("{@page_row(at + 1, labels)} {@status(surface)}")
    }
  }

  expect museum.rows(delivery, "files", ["name", "image", "label"]) == files
  expect museum.rows(delivery, "missing", page_fields + ["status"]) == missing
}

fn Model.compare(self, desk: Desk) {
  @compare_book(desk.get(""))
  @compare_delivery(desk.get("/delivery"))

  labels = @labels()
  var to_shoot = List<Text>(), waiting = List<Text>()
  for at, surface in @surfaces() {
    status = @status(surface)
    row = "{@page_row(at + 1, labels)} {status}"
    if status is "never_shot" | "all_rejected" { to_shoot.push(row) }
    if status is "awaiting_review" | "awaiting_merge" { waiting.push(row) }
  }

  (list, gap_fields) = (desk.get("/shooting-list"), page_fields + ["status"])
  expect museum.rows(list, "to_shoot", gap_fields) == to_shoot
  expect museum.rows(list, "waiting", gap_fields) == waiting

  var found = List<Text>()
  for sheet in @sheets.filter(each => not @is_bound(each)) {
    for face, surface in sheet.surfaces {
      found.push("{sheet.id} {Face.all[face].name} {@status(surface)} {sheet.found_in else 0}")
    }
  }

  expect museum.rows(list, "found", ["side.leaf", "side.face", "status", "awaits_session"]) == found

  expect museum.rows(desk.get("/leaves"), "items", ["id", "awaits_session"])
    == @sheets.map(sheet => {
      if sheet.found_in is some(id) and @open.has(id) { "{sheet.id} {id}" } else { "{sheet.id} -" }
    })
}

// Extra shots give sides several captures to choose among.
const steps: List<Step> = Step.all
  + [:insert, :insert, :remove, :shoot, :shoot, :shoot, :accept, :accept, :pin, :add_chapter]

// A book stays at about eight leaves, so that steps often meet on the same one.
fn Model.any_step(self, edit rng: random.Rng) -> Step {
  step = steps[rng.below(steps.size)]
  if step is :insert and @sheets.size >= 8 { :fold } else { step }
}

// Fills an empty volume by random steps, and returns the kinds that were carried out.
fn work_on(desk: Desk, step_count: Int, edit rng: random.Rng, after_each: fn(Model)) -> Set<Step> {
  var model = Model { open: [desk.open(), desk.open(), desk.open()] }, carried_out = Set<Step>()
  for _ in 0..step_count {
    step = model.any_step(edit rng)
    if model.take_step(desk, step, edit rng) { carried_out.add(step) }
    after_each(model)
  }

  carried_out
}

test "the book agrees with a plain model after every step, and another volume stays as it was" {
  set_time_limit(5m)
  seed = each(0..8)
  with_server(() => {
    var rng = random.new(u64(seed))
    _ = work_on(Desk(leaves: 0), 150, edit rng, _ => {})
    untouched = museum.first_volume_rows()

    desk = Desk(leaves: 0)
    carried_out = work_on(desk, 600, edit rng, model => {
      model.compare(desk)
      expect museum.first_volume_rows() == untouched
    })

    expect Step.all.filter(step => not carried_out.has(step)) == []
  })
}
