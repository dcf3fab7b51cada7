// Compares the server with a plain model: a stack of leaves, each of which carries its own work.
import json
import keys
import random
import server/scenarios { Reply }
import ./museum { Desk, with_server }
import ./sides { Face }

with scenarios
with Keys, keys.KeyChecks = museum.fake_keys()

type Review = waiting | good | bad
data Photo { id: Int, session: Int, review: Review = :waiting }
data Surface { photos: List<Photo> = [], pin: Int? = none, text: Text? = none }
data Sheet { id: Int, found_in: Int?, is_plate: Bool, surfaces: [Surface; 2] }
data Chapter { first: (Int, Face), last: (Int, Face) }
data Model { sheets: List<Sheet> = [], open: List<Int>, chapters: List<Chapter> = [] }

fn Model.is_bound(self, sheet: Sheet) -> Bool { not @open.any(id => sheet.found_in == id) }

fn Model.is_usable(self, photo: Photo) -> Bool {
  photo.review is :good and not @open.has(photo.session)
}

fn Model.position(self, side: (Int, Face)) -> Int? {
  at = try @sheets.filter(sheet => @is_bound(sheet)).find_where(sheet => sheet.id == side.0)
  2 * at + Int(side.1) + 1
}

fn Model.range(self, chapter: Chapter) -> (Int, Int)? {
  (first, last) = (try @position(chapter.first), try @position(chapter.last))
  if first <= last { (first, last) } else { none }
}

// Returns none if the fold should be refused.
fn Model.folded(self, from: Int, into: Int) -> Model? {
  (double, kept) = (@sheets[from], @sheets[into])
  if not @is_bound(kept) and kept.found_in != double.found_in { return none }

  var next = copy self
  next.sheets[into].is_plate = kept.is_plate or double.is_plate
  for face, moved in double.surfaces {
    edit surface = next.sheets[into].surfaces[face]
    if surface.text is some(a) and moved.text is some(b) and a != b { return none }
    surface = Surface {
      photos: surface.photos + moved.photos,
      pin: surface.pin else moved.pin,
      text: surface.text else moved.text,
    }
  }

  for edit chapter in next.chapters {
    if chapter.first.0 == double.id { chapter.first.0 = kept.id }
    if chapter.last.0 == double.id { chapter.last.0 = kept.id }
  }

  _ = next.sheets.remove(from)
  if next.chapters.all(chapter => next.range(chapter) is not none) { next } else { none }
}

fn Model.insert(edit self, desk: Desk, at: Int, found_in: Int?, is_plate: Bool) {
  kind = json.object().put("type", if is_plate { "unnumbered" } else { "continues" })
  body = json.object().put("before", @sheets.get(at)?.id).object("numbering", kind).finish()
  reply = if found_in is some(session) { desk.find_leaf(session, body) } else { desk.insert(body) }
  id = reply.int_at("leaves.0")
  @sheets.insert(at, Sheet { id, found_in, is_plate, surfaces: [Surface {}, Surface {}] })
}

fn expect_done_if(is_allowed: Bool, reply: Reply, status: Int = 204) {
  expect reply.status() == if is_allowed { status } else { 409 }
}

type Step = insert | shoot | accept | reject | pin | merge | transcribe | add_chapter | fold

fn Model.take_step(edit self, desk: Desk, step: Step, edit rng: random.Rng) {
  (at, other, face) = (rng.below(@sheets.size), rng.below(@sheets.size), Face.all[rng.below(2)])
  (sheet, session) = (copy @sheets[at], @open[rng.below(@open.size)])
  match step {
    :insert => {
      found_in: Int? = if rng.below(2) == 0 { session } else { none }
      @insert(desk, rng.below(@sheets.size + 1), found_in, is_plate: rng.below(5) == 0)
    }
    :shoot => {
      reply = desk.shoot(session, sheet.id, face)
      is_allowed = @is_bound(sheet) or sheet.found_in == session
      expect_done_if(is_allowed, reply, 201)
      if is_allowed {
        @sheets[at].surfaces[Int(face)].photos.push(Photo { id: reply.int_at("id"), session })
      }
    }
    :accept | :reject | :pin => {
      photos = sheet.surfaces[Int(face)].photos
      if not photos.is_empty() { @review(desk, step, at, face, rng.below(photos.size)) }
    }
    :merge => {
      expect desk.merge([session]).status() == 204
      @open = @open.filter(id => id != session) + [desk.open()]
    }
    :transcribe => {
      text = "text{rng.below(3)}"
      expect desk.transcribe(sheet.id, face, text).status() == 204
      @sheets[at].surfaces[Int(face)].text = text
    }
    :add_chapter => {
      chapter = Chapter {
        first: (sheet.id, face),
        last: (@sheets[other].id, Face.all[rng.below(2)]),
      }

      is_allowed = @range(chapter) is not none
      expect_done_if(is_allowed, desk.add_entry("Herbs", chapter.first, chapter.last), 201)
      if is_allowed { @chapters.push(chapter) }
    }
    :fold => if at != other {
      outcome = @folded(at, other)
      expect_done_if(outcome is not none, desk.fold(sheet.id, into: @sheets[other].id))
      if outcome is some(next) { self = next }
    }
  }
}

fn Model.review(edit self, desk: Desk, step: Step, at: Int, face: Face, which: Int) {
  photo = copy @sheets[at].surfaces[Int(face)].photos[which]
  is_usable = @is_usable(photo)
  edit surface = @sheets[at].surfaces[Int(face)]
  if step is :accept {
    expect_done_if(photo.review is not :bad, desk.accept(photo.id))
    if photo.review is :waiting { surface.photos[which].review = :good }
  } else if step is :reject {
    expect desk.reject(photo.id).status() == 204
    surface.photos[which].review = :bad
    if surface.pin == photo.id { surface.pin = none }
  } else {
    expect_done_if(is_usable, desk.pin(photo.id))
    if is_usable { surface.pin = photo.id }
  }
}

fn Model.compare(self, desk: Desk) {
  book = json.parse(desk.get("").body)
  var position = 0, number = 0, to_shoot = List<Text>()
  for sheet in @sheets.filter(each => @is_bound(each)) {
    for face, surface in sheet.surfaces {
      page = book.at("pages").item(position)
      position += 1
      if not sheet.is_plate { number += 1 }
      if surface.photos.all(photo => photo.review is :bad) { to_shoot.push("{position}") }
      latest = surface.photos.filter(photo => @is_usable(photo)).map(photo => photo.id).max()

      expect page.at("side").at("leaf").int() == sheet.id
      expect page.at("side").at("face").text() == ["front", "back"][face]
      expect page.at("label").opt_text() == if sheet.is_plate { none } else { some("{number}") }
      expect page.at("capture").at("id").opt_int() == (surface.pin else latest)
      expect page.at("transcription").opt_text() == surface.text
    }
  }

  expect book.at("pages").items().count() == position
  expect desk.column("/shooting-list", "to_shoot", "position") == to_shoot.join(" ")
  ranges = book.at("contents")
    .items()
    .map(entry => (entry.at("first").at("position").int(), entry.at("last").at("position").int()))
  expect ranges.size == @chapters.size
  expect ranges
    == @chapters.filter_map(chapter => @range(chapter)).sorted_by(ends => (ends.0, -ends.1))
}

test "the book agrees with a plain model after every step" {
  set_time_limit(5m)
  seed = each(0..8)
  with_server(() => {
    desk = Desk(leaves: 0)
    var rng = random.new(u64(seed)), model = Model { open: [desk.open(), desk.open()] }
    model.insert(desk, 0, none, is_plate: false)

    // Extra shots and acceptances give most sides several captures to choose among.
    steps: List<Step> = Step.all + [:shoot, :shoot, :accept, :accept]
    for _ in 0..200 {
      model.take_step(desk, steps[rng.below(steps.size)], edit rng)
      model.compare(desk)
    }
  })
}
