// Lays a volume's leaves out as pages.
import json { Json }
import server/row_ids { Id }
import ./access { Leaves }
import ./labels { Numbering }
import ./shots { Shot }
import ./sides { Side }

pub data Leaf { id: Id<Leaves>, numbering: Numbering }

pub data Picture { id: Int, image: Text }

// `position` counts every side of the book from 1, whatever its label is.
pub data Page { position: Int, side: Side, label: Text?, capture: Picture? }
pub Page is Json { writes_null = true }

pub fn lay_out(leaves: [Leaf], taken: [Shot]) -> List<Page> {
  // Each leaf gives its front and then its back, and there are no other pages.
  claim result.size == 2 * leaves.size
  claim every i, leaf in leaves {
    result[2 * i].side == Side { leaf: leaf.id, face: :front }
      and result[2 * i + 1].side == Side { leaf: leaf.id, face: :back }
  }

  claim every i, page in result { page.position == i + 1 }

  // Labels come from the leaves' numbering alone.
  claim every i, mark in labels.marks(leaves.map(leaf => leaf.numbering)) {
    result[2 * i].label == mark?.front() and result[2 * i + 1].label == mark?.back()
  }

  claim every page in result { is_pictured_right(page, taken) }

  by_side = taken.group_by(shot => shot.side)
  marks = labels.marks(leaves.map(leaf => leaf.numbering))
  List.filled_by(2 * leaves.size, at => {
    side = Side { leaf: leaves[at / 2].id, face: if at % 2 == 0 { :front } else { :back } }
    mark = marks[at / 2]
    label = if side.face is :front { mark?.front() } else { mark?.back() }
    page_of(at + 1, side, label, by_side.get(side) else [])
  })
}

fn page_of(position: Int, side: Side, take label: Text?, own: [Shot]) -> Page {
  capture = shots.preferred(own).map(shot => Picture { id: shot.id, image: shot.image })
  Page { position, side, label, capture }
}

spec fn may_show(page: Page, shot: Shot) -> Bool {
  shot.side == page.side and shot.verdict is :accepted and shot.is_merged
}

// A page shows an accepted and merged capture of its own side, unless there's none.
spec fn is_pictured_right(page: Page, taken: [Shot]) -> Bool {
  shown = page.capture else return every shot in taken { not may_show(page, shot) }
  any shot in taken {
    shot.id == shown.id and shot.image == shown.image and may_show(page, shot)
  }
}
