// What one side's captures amount to.
import json { Json }
import sql { Row }
import server/row_ids { Id }
import ./access { Captures, Sessions }
import ./sides { Side }

pub type Verdict = pending | accepted | rejected
pub Verdict is Json
pub Verdict is Row

// What the book needs of a capture. A whole volume's are loaded at once, so this leaves out a
// rejection's reason, which can be long.
pub data Shot {
  id: Id<Captures>,  // Ids rise in the order of registration.
  session: Id<Sessions>,
  side: Side,
  image: Text,
  verdict: Verdict,
  is_pinned: Bool,
  is_merged: Bool = false,
}

// `is_merged` comes from the session's row, so captures.load_shots fills it in.
pub Shot is Row { skip is_merged }

pub fn Shot.is_usable(self) -> Bool { @verdict is :accepted and @is_merged }

// Chooses among one side's shots: the pinned one, or else the latest.
pub fn preferred(shots: [Shot]) -> Shot? {
  claim (result is not none) == any shot in shots { shot.verdict is :accepted and shot.is_merged }
  claim if result is some(chosen) {
    shots.has(chosen) and chosen.verdict is :accepted and chosen.is_merged
  }

  claim every shot in shots {
    if result is some(chosen) and shot.verdict is :accepted and shot.is_merged {
      if shot.is_pinned == chosen.is_pinned { shot.id <= chosen.id } else { chosen.is_pinned }
    }
  }

  shots.filter(shot => shot.is_usable()).max_by(shot => (shot.is_pinned, shot.id))
}

pub table Status  | needs_shooting: Bool {
  never_shot      | true
  all_rejected    | true
  awaiting_review | false
  awaiting_merge  | false
  ready           | false
}

pub Status is Json

// Only one status fits any shots.
pub spec fn fits(given: Status, shots: [Shot]) -> Bool {
  accepted = shots.filter(shot => shot.verdict is :accepted)
  match given {
    :never_shot => shots.size == 0
    :all_rejected => shots.size > 0 and every shot in shots { shot.verdict is :rejected }
    :awaiting_review => accepted.size == 0 and any shot in shots { shot.verdict is :pending }
    :awaiting_merge => accepted.size > 0 and every shot in accepted { not shot.is_merged }
    :ready => any shot in accepted { shot.is_merged }
  }
}

// How far the best of one side's shots has come.
pub fn status(shots: [Shot]) -> Status {
  claim fits(result, shots)
  claim result.needs_shooting == every shot in shots { shot.verdict is :rejected }
  claim (result is :ready) == (preferred(shots) is not none)

  if shots.any(shot => shot.is_usable()) { return :ready }
  if shots.any(shot => shot.verdict is :accepted) { return :awaiting_merge }
  if shots.any(shot => shot.verdict is :pending) { return :awaiting_review }
  if shots.is_empty() { :never_shot } else { :all_rejected }
}
