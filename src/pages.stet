// Lays a volume's leaves out as pages.
import json { Json }
import server/row_ids { Id }
import ./access { Captures, Leaves, Sessions }
import ./labels { Numbering }
import ./shots { Shot, Status }
import ./sides { Side }

// The proofs that nothing panics need some limit, as a Map has one. This is far above the quotas.
pub const max_rows = 1 << 30

// A leaf that awaits a session isn't in the book until that's merged.
pub data Leaf { id: Id<Leaves>, numbering: Numbering, awaits_session: Id<Sessions>? }
pub Leaf is Json { writes_null = true }

pub fn in_book(leaves: [Leaf]) -> List<Leaf> { leaves.filter(leaf => leaf.awaits_session is none) }

pub data Picture { id: Id<Captures>, image: Text }

// `position` counts every side of the book from 1, whatever its label is.
pub data Page {
  position: Int,
  side: Side,
  label: Text?,
  status: Status,
  capture: Picture?,
  transcription: Text?,
}

pub Page is Json { writes_null = true }

pub fn lay_out(leaves: [Leaf], taken: [Shot], texts: Map<Side, Text>) -> List<Page> {
  // Each leaf gives its front and then its back, and there are no other pages.
  claim result.size == 2 * leaves.size
  claim every i, leaf in leaves {
    result[2 * i].side == Side { leaf: leaf.id, face: :front }
      and result[2 * i + 1].side == Side { leaf: leaf.id, face: :back }
  }

  claim every i, page in result { page.position == i + 1 }

  // Labels come from the leaves' numbering alone.
  claim every i, mark in labels.marks(leaves.map(leaf => leaf.numbering)) {
    result[i].label == mark?.label()
  }

  claim every page in result { is_pictured_right(page, taken) }
  claim every page in result { page.transcription == texts.get(page.side) }

  claim every page in result {
    shots.fits(page.status, taken.filter(shot => shot.side == page.side))
  }

  // A side needs shooting exactly if it has no capture but rejected ones.
  claim every page in result {
    page.status.needs_shooting
      == every shot in taken { shot.side != page.side or shot.verdict is :rejected }
  }

  claim every page in result { (page.status is :ready) == (page.capture is not none) }

  by_side = taken.group_by(shot => shot.side)
  marks = labels.marks(leaves.map(leaf => leaf.numbering))
  List.filled_by(2 * leaves.size, at => {
    side = Side { leaf: leaves[at / 2].id, face: if at % 2 == 0 { :front } else { :back } }
    own: [Shot] = by_side.get(side) else []
    Page {
      position: at + 1,
      side,
      label: marks[at]?.label(),
      status: shots.status(own),
      capture: shots.preferred(own).map(shot => Picture { id: shot.id, image: shot.image }),
      transcription: texts.get(side),
    }
  })
}

spec fn may_show(page: Page, shot: Shot) -> Bool {
  shot.side == page.side and shot.verdict is :accepted and shot.is_merged
}

spec fn is_best(page: Page, chosen: Shot, taken: [Shot]) -> Bool {
  may_show(page, chosen) and every rival in taken {
    if may_show(page, rival) {
      if rival.is_pinned == chosen.is_pinned { rival.id <= chosen.id } else { chosen.is_pinned }
    }
  }
}

// A page shows the best accepted and merged capture of its own side, unless there's none.
spec fn is_pictured_right(page: Page, taken: [Shot]) -> Bool {
  shown = page.capture else return every shot in taken { not may_show(page, shot) }
  any shot in taken {
    shot.id == shown.id and shot.image == shown.image and is_best(page, shot, taken)
  }
}

// A page with no picture, as the shooting list and the delivery give it.
pub data Gap { position: Int, side: Side, label: Text?, status: Status }
pub Gap is Json { writes_null = true }

pub fn gap_of(page: Page) -> Gap {
  Gap { position: page.position, side: page.side, label: page.label, status: page.status }
}

// The gaps are just these pages, in the same order.
pub spec fn are_gaps_of(listed: [Gap], wanted: [Page]) -> Bool {
  listed.size == wanted.size and every i, page in wanted {
    listed[i].position == page.position
      and listed[i].side == page.side
      and listed[i].label == page.label
      and listed[i].status == page.status
  }
}
