// The shooting list: every side that the book has no picture of.
import json { Json }
import server/row_ids { Id }
import ./access { Sessions }
import ./pages { Gap, Leaf, Page, are_gaps_of, gap_of, max_rows }
import ./shots { Shot, Status }
import ./sides { Face, Side }

// A side of a leaf that isn't in the book yet, so it has no position or label.
pub data FoundSide { side: Side, status: Status, awaits_session: Id<Sessions> }

// `waiting` and `found` keep a forgotten review or an abandoned session from hiding a gap.
pub data ShootingList { to_shoot: List<Gap>, waiting: List<Gap>, found: List<FoundSide> }
pub ShootingList is Json

spec fn is_listed(list: ShootingList, side: Side) -> Bool {
  (any gap in list.to_shoot { gap.side == side })
    or (any gap in list.waiting { gap.side == side })
    or any found in list.found { found.side == side }
}

spec fn has_usable_shot(side: Side, taken: [Shot]) -> Bool {
  any shot in taken {
    shot.side == side and shot.verdict is :accepted and shot.is_merged
  }
}

// Takes all of a volume's leaves, in order.
pub fn list(leaves: [Leaf], taken: [Shot]) -> ShootingList {
  require leaves.size <= max_rows, taken.size <= max_rows

  claim never panics

  // No side goes without a picture unnoticed, whether or not its leaf is in the book yet.
  claim every leaf in leaves {
    every face: Face {
      side = Side { leaf: leaf.id, face }
      has_usable_shot(side, taken) or is_listed(result, side)
    }
  }

  // Nobody is sent to shoot a side that has a capture which may yet be used.
  claim every gap in result.to_shoot {
    every shot in taken { shot.side != gap.side or shot.verdict is :rejected }
  }

  claim every gap in result.waiting { not has_usable_shot(gap.side, taken) }

  claim (result.to_shoot, result.waiting)
    == gaps(pages.lay_out(leaves.filter(leaf => leaf.awaits_session is none), taken, Map()))
  claim result.found == found_sides(leaves, taken)

  (to_shoot, waiting) = gaps(pages.lay_out(pages.in_book(leaves), taken, Map()))
  ShootingList { to_shoot, waiting, found: found_sides(leaves, taken) }
}

// The front and then the back of each leaf that awaits a session.
fn found_sides(leaves: [Leaf], taken: [Shot]) -> List<FoundSide> {
  spec awaiting = leaves.filter(leaf => leaf.awaits_session is not none)
  claim result.size == 2 * awaiting.size
  claim every i, leaf in awaiting {
    result[2 * i].side == Side { leaf: leaf.id, face: :front }
      and result[2 * i + 1].side == Side { leaf: leaf.id, face: :back }
  }

  claim every i, found in result {
    awaiting[i / 2].awaits_session == found.awaits_session
      and shots.fits(found.status, taken.filter(shot => shot.side == found.side))
  }

  by_side = taken.group_by(shot => shot.side)
  finds = leaves.filter_map(leaf => leaf.awaits_session.map(session => (leaf.id, session)))
  List.filled_by(2 * finds.size, at => {
    (leaf, awaits_session) = finds[at / 2]
    side = Side { leaf, face: if at % 2 == 0 { :front } else { :back } }
    own: [Shot] = by_side.get(side) else []
    FoundSide { side, status: shots.status(own), awaits_session }
  })
}

// Returns the pages to shoot, and those that wait.
fn gaps(book: [Page]) -> (List<Gap>, List<Gap>) {
  claim are_gaps_of(result.0, book.filter(page => page.status is :never_shot | :all_rejected))
  claim are_gaps_of(
    result.1,
    book.filter(page => page.status is :awaiting_review | :awaiting_merge),
  )

  // This follows from those two, but `list` needs it to prove that every unshot side is listed.
  claim every page in book {
    if page.status.needs_shooting {
      any gap in result.0 { gap.side == page.side }
    } else {
      page.status is :ready or any gap in result.1 { gap.side == page.side }
    }
  }

  to_shoot = book.filter(page => page.status.needs_shooting)
  waiting = book.filter(page => page.status is :awaiting_review | :awaiting_merge)
  (to_shoot.map(gap_of), waiting.map(gap_of))
}
