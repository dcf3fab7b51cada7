// Counts along a session's sides, to find where its captures land.
import sql { Row }
import server/row_ids { Id }
import ./access { Leaves, Sessions }
import ./pages { Leaf }
import ./sides { Side }

pub data OffTheBook {}

// The book's leaves and those that this session found.
pub fn leaves_of(session: Id<Sessions>, leaves: [Leaf]) -> List<Id<Leaves>> {
  leaves
    .filter(leaf => leaf.awaits_session is none or leaf.awaits_session == session)
    .map(leaf => leaf.id)
}

pub fn sides_of(leaves: [Id<Leaves>]) -> List<Side> {
  List.filled_by(2 * leaves.size, at => Side {
    leaf: leaves[at / 2],
    face: if at % 2 == 0 { :front } else { :back },
  })
}

fn side_at(sides: [Side], at: Int) -> Side { sides.get(at) else fail OffTheBook {} }

pub type Step = Int where -2 <= it <= 2 and it != 0

// Gives each of a run's images its side. An item that's none needs no side.
pub fn place_run<T: Copy>(sides: [Side], start: Size, step: Step, items: [T?]) -> List<(Side, T)> {
  var placed = List<(Side, T)>()
  for at, item in items {
    if item is some(image) { placed.push((side_at(sides, start + at * step), image)) }
  }

  placed
}

pub type Distance = Int where -10_000 <= it <= 10_000 and it != 0

// All that a shift may change of a capture.
pub data Placement { id: Int, side: Side, is_pinned: Bool }
pub Placement is Row

// `held` has the sides where a capture that isn't moving is pinned.
pub fn shift(
  sides: [Side],
  moving: [Placement],
  distance: Distance,
  held: Set<Side>,
) -> List<Placement> {
  var positions = Map<Side, Size>()
  for at, side in sides { positions[side] = at }

  moving.map(capture => {
    from = positions.get(capture.side) else panic("a session's captures are on its own sides")
    side = side_at(sides, from + distance)
    Placement { id: capture.id, side, is_pinned: capture.is_pinned and not held.has(side) }
  })
}
