// Lays a volume's leaves out as pages.
import json { Json }
import server/row_ids { Id }
import ./access { Leaves }
import ./labels { Numbering }
import ./sides { Side }

pub data Leaf { id: Id<Leaves>, numbering: Numbering }

// `position` counts every side of the book from 1, whatever its label is.
pub data Page { position: Int, side: Side, label: Text? }
pub Page is Json { writes_null = true }

pub fn lay_out(leaves: [Leaf]) -> List<Page> {
  // Each leaf gives its front and then its back, and there are no other pages.
  claim result.size == 2 * leaves.size
  claim every i, leaf in leaves {
    result[2 * i].side == Side { leaf: leaf.id, face: :front }
      and result[2 * i + 1].side == Side { leaf: leaf.id, face: :back }
  }

  claim every i, page in result { page.position == i + 1 }

  // Labels come from the leaves' numbering alone.
  claim every i, mark in labels.marks(leaves.map(leaf => leaf.numbering)) {
    result[2 * i].label == mark?.front() and result[2 * i + 1].label == mark?.back()
  }

  marks = labels.marks(leaves.map(leaf => leaf.numbering))
  List.filled_by(2 * leaves.size, at => {
    side = Side { leaf: leaves[at / 2].id, face: if at % 2 == 0 { :front } else { :back } }
    mark = marks[at / 2]
    Page {
      position: at + 1,
      side,
      label: if side.face is :front { mark?.front() } else { mark?.back() },
    }
  })
}
