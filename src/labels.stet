// Page labels, such as "iv", "17" or "9v". They depend only on the leaves' order and numbering.
import json { Json }

// `per_leaf` is how many numbers a leaf uses. A folio's two sides share one, as in 9r and 9v.
pub table Style | per_leaf: Int {
  arabic        | 2
  roman         | 2
  folio         | 1
}

pub type FirstNumber = Int where 1 <= it <= 100_000
pub data Restart { style: Style, first: FirstNumber = 1 }

// An unnumbered leaf, such as a plate, has no labels and uses no numbers.
pub type Numbering = continues | unnumbered | restarts(Restart)

pub Numbering is Json {
  tag = :member("type")
  is_saved = true
}

// The number on a leaf's front.
pub data Mark { style: Style, number: Int }

spec fn last_mark(marks: [Mark?]) -> Mark? {
  if marks.size == 0 { return none }
  marks[marks.size - 1] else last_mark(marks[..marks.size - 1])
}

// Whether `mark` comes straight after `previous`, with no number skipped or repeated.
spec fn follows(previous: Mark?, mark: Mark) -> Bool {
  earlier = previous else return mark.style is :arabic and mark.number == 1
  step = if earlier.style is :folio { 1 } else { 2 }
  mark.style == earlier.style and mark.number == earlier.number + step
}

spec fn is_marked_right(leaf: Numbering, previous: Mark?, given: Mark?) -> Bool {
  match leaf {
    :unnumbered => given is none
    :continues => given is some(mark) and follows(previous, mark)
    :restarts(at) => given is some(mark) and mark.style == at.style and mark.number == at.first
  }
}

// Numbers the leaves of a book, which are given in order.
pub fn marks(leaves: [Numbering]) -> List<Mark?> {
  claim result.size == leaves.size
  claim every i in 0..leaves.size {
    is_marked_right(leaves[i], last_mark(result[..i]), result[i])
  }

  var done = List<Mark?>(), next = Mark { style: :arabic, number: 1 }
  for at, leaf in leaves {
    invariant done.size == at and follows(last_mark(done), next)

    if leaf is :restarts(restart) { next = Mark { style: restart.style, number: restart.first } }
    if leaf is :unnumbered {
      done.push(none)
    } else {
      done.push(next)
      next.number += next.style.per_leaf
    }
  }

  done
}

pub fn Mark.front(self) -> Text {
  match @style {
    :arabic => "{@number}"
    :roman => roman(@number)
    :folio => "{@number}r"
  }
}

pub fn Mark.back(self) -> Text {
  match @style {
    :arabic => "{@number + 1}"
    :roman => roman(@number + 1)
    :folio => "{@number}v"
  }
}

const numerals: List<(Int, Text)> = [
  (1000, "m"),
  (900, "cm"),
  (500, "d"),
  (400, "cd"),
  (100, "c"),
  (90, "xc"),
  (50, "l"),
  (40, "xl"),
  (10, "x"),
  (9, "ix"),
  (5, "v"),
  (4, "iv"),
  (1, "i"),
]

fn roman(number: Int) -> Text {
  var text = "", left = number
  for (value, letters) in numerals {
    while left >= value {
      text.add(letters)
      left -= value
    }
  }

  text
}
