// Counts along a session's sides, to find where its captures land.
import sql { Row }
import server/row_ids { Id }
import ./access { Captures, Leaves, Sessions }
import ./pages { Leaf }
import ./sides { Side }

pub data OffTheBook {}
pub data EndsElsewhere {}

// A session can shoot the book's leaves, and those that it found.
pub fn can_shoot(session: Id<Sessions>, leaf: Leaf) -> Bool {
  leaf.awaits_session is none or leaf.awaits_session == session
}

pub fn leaves_of(session: Id<Sessions>, leaves: [Leaf]) -> List<Id<Leaves>> {
  claim every leaf in leaves {
    if (leaf.awaits_session else session) == session { result.has(leaf.id) }
  }

  // No capture can land on a leaf that awaits another session.
  claim every id in result {
    any leaf in leaves {
      leaf.id == id and (leaf.awaits_session else session) == session
    }
  }

  leaves.filter(leaf => can_shoot(session, leaf)).map(leaf => leaf.id)
}

pub fn sides_of(leaves: [Id<Leaves>]) -> List<Side> {
  claim result.size == 2 * leaves.size
  claim every i, leaf in leaves {
    result[2 * i] == Side { leaf, face: :front } and result[2 * i + 1] == Side { leaf, face: :back }
  }

  List.filled_by(2 * leaves.size, at => Side {
    leaf: leaves[at / 2],
    face: if at % 2 == 0 { :front } else { :back },
  })
}

fn side_at(sides: [Side], at: Int) -> Side { sides.get(at) else fail OffTheBook {} }

pub type Step = Int where -2 <= it <= 2 and it != 0, "must be 1, -1, 2 or -2"

// Gives each of a run's images its side. An item that's none needs no side, unless it's the final
// one and `last` names it.
pub fn place_run<T: Copy>(
  sides: [Side],
  start: Size,
  step: Step,
  items: [T?],
  last: Side?,
) -> List<(Side, T)> {
  claim (fails OffTheBook) == any at, item in items {
    item is not none and not (0 <= start + at * step < sides.size)
  }

  // A run that names its last side ends there. There's no other reason to refuse one.
  claim if not (fails OffTheBook) {
    succeeds == (last is none or sides.get(start + (items.size - 1) * step) == last)
  }

  // The images keep their order, and a null doesn't shift those after it.
  claim if succeeds { result.size == items.count(item => item is not none) }
  claim if succeeds {
    every at, item in items {
      if item is some(image) {
        result.get(items[..at].count(each => each is not none)) == (sides[start + at * step], image)
      }
    }
  }

  var placed = List<(Side, T)>()
  for at, item in items {
    invariant placed.size == items[..at].count(each => each is not none)

    if item is some(image) { placed.push((side_at(sides, start + at * step), image)) }
  }

  if last is not none and sides.get(start + (items.size - 1) * step) != last {
    fail EndsElsewhere {}
  }

  placed
}

pub type Distance = Int
  where -10_000 <= it <= 10_000 and it != 0, "must be -10000 to 10000, and not 0"

// All that a shift needs to know of a capture.
pub data Placement { id: Id<Captures>, side: Side, is_pinned: Bool }
pub Placement is Row

pub spec fn are_distinct(sides: [Side]) -> Bool {
  every i, one in sides {
    every j, other in sides { i == j or one != other }
  }
}

pub fn shift(sides: [Side], moving: [Placement], distance: Distance) -> List<Placement> {
  claim if are_distinct(sides) {
    succeeds == every capture in moving {
      every at, side in sides { side != capture.side or 0 <= at + distance < sides.size }
    }
  }

  claim if succeeds { result.size == moving.size }
  claim if succeeds {
    every i, capture in moving {
      result[i].id == capture.id and any at, side in sides {
        side == capture.side and sides.get(at + distance) == result[i].side
      }
    }
  }

  claim if succeeds {
    every i, capture in moving { result[i].is_pinned == capture.is_pinned }
  }

  // Two moving pins never clash, since captures only meet if they were together before.
  claim if succeeds and are_distinct(sides) {
    every i, one in moving {
      every j, other in moving {
        (result[i].side == result[j].side) == (one.side == other.side)
      }
    }
  }

  var positions = Map<Side, Size>()
  for at, side in sides {
    invariant every known, position in positions { sides.get(position) == known }

    positions[side] = at
  }

  moving.map(capture => {
    from = positions.get(capture.side) else panic("a session's captures are on its own sides")
    Placement { ..capture, side: side_at(sides, from + distance) }
  })
}

// Shifting straight back stays on the book, and puts each capture on its old side, with its pin.
pub fn shift_can_be_undone(sides: [Side], moving: [Placement], distance: Distance) -> Bool {
  claim if are_distinct(sides) { result }

  moved = shift(sides, moving, distance) catch _ { return true }
  back = shift(sides, moved, -distance) catch _ { return false }
  back == moving
}

// The lowest id of those whose pin has landed on another. `held` has the sides where a capture that
// isn't moving is pinned.
pub fn first_clash(moved: [Placement], held: Set<Side>) -> Id<Captures>? {
  claim if result is some(id) {
    any capture in moved {
      capture.id == id and capture.is_pinned and held.has(capture.side)
    }
  }

  claim every capture in moved {
    if capture.is_pinned and held.has(capture.side) { result is some(id) and id <= capture.id }
  }

  moved
    .filter(capture => capture.is_pinned and held.has(capture.side))
    .min_by(capture => capture.id)?.id
}
