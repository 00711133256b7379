// Sorts pieces into lots, whose pieces may be laid side by side.
import ./pieces { Piece }
import ./survey { Survey, stretches_match }

pub type Lot = Int where it >= 1

// Returns each piece's lot, or none if it isn't fully approved.
pub fn assign_lots(survey: Survey, pieces: [Piece]) -> List<Lot?> {
  require every piece in pieces { survey.has(piece.span) }

  claim result.size == pieces.size
  claim every at, piece in pieces { (result[at] is none) == (piece.grade != :approve) }
  claim every at, piece in pieces {
    if result[at] is some(lot) { is_lowest_open(survey, pieces, result[..at], piece, lot) }
  }

  var lots = List<Lot?>()
  for done, piece in pieces {
    invariant lots.size == done

    lots.push(if piece.grade == :approve { lowest_lot(survey, pieces, lots, piece) } else { none })
  }

  lots
}

// `lots` has those of the earlier pieces. A lot that has no piece yet is open to any, so this
// starts the next lot if it has to.
fn lowest_lot(survey: Survey, pieces: [Piece], lots: [Lot?], piece: Piece) -> Lot {
  proved require lots.size <= pieces.size

  claim is_lowest_open(survey, pieces, lots, piece, result)

  var closed = Set<Lot>()
  for at, earlier in lots {
    invariant every lot: Lot {
      closed.has(lot) == is_closed(survey, pieces, lots[..at], piece, lot)
    }

    if earlier is some(lot) and not survey.can_meet(pieces[at].span, piece.span) {
      _ = closed.add(lot)
    }
  }

  var lot: Lot = 1
  while closed.has(lot) { lot += 1 }
  lot
}

pub spec fn is_lowest_open(
  survey: Survey,
  pieces: [Piece],
  lots: [Lot?],
  piece: Piece,
  lot: Lot,
) -> Bool {
  not is_closed(survey, pieces, lots, piece, lot)
    and every lower in 1..lot { is_closed(survey, pieces, lots, piece, lower) }
}

// Whether the lot already has a piece that this one doesn't match.
pub spec fn is_closed(
  survey: Survey,
  pieces: [Piece],
  lots: [Lot?],
  piece: Piece,
  lot: Int,
) -> Bool {
  lots.size <= pieces.size and any at in 0..lots.size {
    earlier = survey.between(pieces[at].span.start, pieces[at].span.end)
    later = survey.between(piece.span.start, piece.span.end)
    lots[at] is some(its)
      and its == lot
      and not stretches_match(survey.standard, survey.roll, earlier, later, :approve)
  }
}
