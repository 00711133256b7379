// Chooses the pieces that save the most of a roll.
import ./buyer { Grade }
import ./roll { Length }
import ./survey { Span, Survey }

pub type PositiveMeters = Length where it > 0

// `cut` is the shortest piece that the buyer takes, and `max_gap` is the longest unread stretch
// that a piece may have.
pub data CutRules { cut: PositiveMeters, max_gap: PositiveMeters = default_max_gap }

pub const default_max_gap: PositiveMeters = 5

pub data Piece { span: Span, grade: Grade }

// The best set of pieces from some distance on. Its other pieces are those of the best set from
// where `first` ends.
data Choice { saved: Length = 0, approved: Length = 0, count: Int = 0, first: Piece? = none }

// Returns the pieces in order from 0 m.
pub fn best_pieces(survey: Survey, rules: CutRules) -> List<Piece> {
  // Going backward lets a tie be settled by the first piece alone.
  var best = List.filled(survey.distances.size, Choice {})
  for start in reverse 0..best.size - 1 { best[start] = choose_from(survey, rules, best, start) }

  var pieces = List<Piece>(), at = 0
  while best[at].first is some(piece) {
    pieces.push(piece)
    at = piece.span.end
  }

  pieces
}

// `best` has to be filled in for every distance after `start`.
fn choose_from(survey: Survey, rules: CutRules, best: [Choice], start: Size) -> Choice {
  distances = survey.distances
  var choice = best[start + 1]
  for end in start + 1..distances.size {
    // No longer piece can get past a gap or a redye.
    if distances[end] - distances[end - 1] > rules.max_gap { break }
    span = Span { start, end }
    grade = Grade.of(survey.verdict(span)) else break

    meters = distances[end] - distances[start]
    if meters < rules.cut { continue }
    rest = best[end]
    candidate = Choice {
      saved: rest.saved + meters,
      approved: if grade == :approve { rest.approved + meters } else { rest.approved },
      count: rest.count + 1,
      first: Piece { span, grade },
    }

    if candidate.rank() > choice.rank() { choice = candidate }
  }

  choice
}

// A higher rank is better.
fn Choice.rank(self) -> (Length, Length, Int, Int, Int) {
  span = @first?.span else Span { start: 0, end: 0 }
  (@saved, @approved, -@count, -span.start, span.end)
}
