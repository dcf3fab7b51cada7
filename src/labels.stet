// Page labels, such as "iv", "17" or "9v". They depend only on the leaves' order and numbering.
import json { Json }
import ./sides { Face }

// `per_leaf` is how many numbers a leaf uses. A folio's two sides share one, as in 9r and 9v.
pub table Style | per_leaf: Int {
  arabic        | 2
  roman         | 2
  folio         | 1
}

pub type FirstNumber = Int where 1 <= it <= 100_000
pub data Restart { style: Style, first: FirstNumber = 1 }

// An unnumbered leaf, such as a plate, has no labels and uses no numbers.
pub type Numbering = continues | unnumbered | restarts(Restart)

pub Numbering is Json {
  tag = :member("type")
  is_saved = true
}

// The number on one side.
pub data Mark { style: Style, number: Int, face: Face }

spec fn last_mark(marks: [Mark?]) -> Mark? {
  if marks.size == 0 { return none }
  marks[marks.size - 1] else last_mark(marks[..marks.size - 1])
}

// Whether `mark` comes straight after `previous`, with no number skipped or repeated.
spec fn follows(previous: Mark?, mark: Mark) -> Bool {
  earlier = previous else return mark.style is :arabic and mark.number == 1
  step = if earlier.style is :folio and earlier.face is :front { 0 } else { 1 }
  mark.style == earlier.style and mark.number == earlier.number + step
}

spec fn is_marked_right(leaf: Numbering, face: Face, previous: Mark?, given: Mark?) -> Bool {
  mark = given else return leaf is :unnumbered
  mark.face == face and match leaf {
    :unnumbered => false
    :restarts(at) if face is :front => mark.style == at.style and mark.number == at.first
    else => follows(previous, mark)
  }
}

spec fn is_numbered(leaves: [Numbering], given: [Mark?]) -> Bool {
  given.size == 2 * leaves.size and every at, mark in given {
    face: Face = if at % 2 == 0 { :front } else { :back }
    is_marked_right(leaves[at / 2], face, last_mark(given[..at]), mark)
  }
}

// Numbers the front and then the back of each of a book's leaves, which are given in order.
pub fn marks(leaves: [Numbering]) -> List<Mark?> {
  claim is_numbered(leaves, result)

  var done = List<Mark?>(), next = Mark { style: :arabic, number: 1, face: :front }
  for at, leaf in leaves {
    invariant done.size == 2 * at and next.face is :front and follows(last_mark(done), next)

    if leaf is :restarts(restart) {
      next = Mark { style: restart.style, number: restart.first, face: :front }
    }

    if leaf is :unnumbered {
      done.push(none)
      done.push(none)
    } else {
      done.push(next)
      next.number += next.style.per_leaf
      done.push(Mark { style: next.style, number: next.number - 1, face: :back })
    }
  }

  done
}

// Unless the numbering restarts between them, the later of two sides has the higher number. Only a
// folio's two sides share one, and their faces differ.
pub proof fn never_repeats(leaves: [Numbering], from: Int, to: Int) {
  require 0 <= from < to < 2 * leaves.size
  require every i in from / 2 + 1..=to / 2 { leaves[i] is not :restarts(_) }

  claim if marks(leaves)[from] is some(earlier) and marks(leaves)[to] is some(later) {
    is_before(earlier, later)
  }

  if marks(leaves)[from] is some(earlier) { only_rises(leaves, marks(leaves), from, to, earlier) }
}

proof fn only_rises(leaves: [Numbering], given: [Mark?], from: Int, to: Int, earlier: Mark) {
  require 0 <= from <= to < given.size, given[from] == some(earlier), is_numbered(leaves, given)
  require every i in from / 2 + 1..=to / 2 { leaves[i] is not :restarts(_) }

  claim last_mark(given[..to + 1]) is some(last) and (last == earlier or is_before(earlier, last))
  claim if to % 2 == 1 or given[to] is none { last_mark(given[..to + 1])?.face == some(Face.back) }
  claim if from < to and given[to] is some(later) { is_before(earlier, later) }

  if from < to { only_rises(leaves, given, from, to - 1, earlier) }
}

spec fn is_before(earlier: Mark, later: Mark) -> Bool {
  earlier.style == later.style
    and if earlier.number == later.number {
      earlier.style is :folio and earlier.face is :front and later.face is :back
    } else {
      earlier.number < later.number
    }
}

pub fn Mark.label(self) -> Text {
  claim if @style is :arabic { result == signed_decimal(@number) }
  claim if @style is :folio {
    result == signed_decimal(@number) + if @face is :front { "r" } else { "v" }
  }

  claim if @style is :roman { result == roman(@number) }

  match (@style, @face) {
    (:arabic, _) => "{@number}"
    (:roman, _) => roman(@number)
    (:folio, :front) => "{@number}r"
    (:folio, :back) => "{@number}v"
  }
}

const numerals: List<(Int, Text)> = [
  (1000, "m"),
  (900, "cm"),
  (500, "d"),
  (400, "cd"),
  (100, "c"),
  (90, "xc"),
  (50, "l"),
  (40, "xl"),
  (10, "x"),
  (9, "ix"),
  (5, "v"),
  (4, "iv"),
  (1, "i"),
]

fn roman(number: Int) -> Text {
  var text = "", left = number
  for (value, letters) in numerals {
    while left >= value {
      text.add(letters)
      left -= value
    }
  }

  text
}
