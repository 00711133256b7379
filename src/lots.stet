// Sorts pieces into lots, whose pieces may be laid side by side.
import ./pieces { Piece }
import ./survey { Survey }

pub type Lot = Int where it >= 1

// Returns each piece's lot, or none if it isn't fully approved.
pub fn assign_lots(survey: Survey, pieces: [Piece]) -> List<Lot?> {
  var lots = List<Lot?>()
  for piece in pieces {
    lots.push(if piece.grade == :approve { lowest_lot(survey, pieces, lots, piece) } else { none })
  }

  lots
}

// `lots` has those of the earlier pieces. A lot that has no piece yet is open to any, so this
// starts the next lot if it has to.
fn lowest_lot(survey: Survey, pieces: [Piece], lots: [Lot?], piece: Piece) -> Lot {
  var closed = Set<Lot>()
  for at, earlier in lots {
    if earlier is some(lot) and not survey.can_meet(pieces[at].span, piece.span) {
      _ = closed.add(lot)
    }
  }

  var lot: Lot = 1
  while closed.has(lot) { lot += 1 }
  lot
}
