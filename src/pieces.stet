// Chooses the pieces that save the most of a roll.
part pieces_terms, pieces_lemmas

import ./buyer { Grade }
import ./roll { Length, Meters, Roll, Stretch }
import ./standard { Standard }
import ./survey { Span, Survey, verdict_of }

pub type PositiveMeters = Length where it > 0

// `cut` is the shortest piece that the buyer takes, and `max_gap` is the longest unread stretch
// that a piece may have.
pub data CutRules { cut: PositiveMeters, max_gap: PositiveMeters = default_max_gap }

pub const default_max_gap: PositiveMeters = 5

pub data Piece { span: Span, grade: Grade }

// The best set of pieces from some distance on. Its other pieces are those of the best set from
// where `first` ends.
data Choice { saved: Length = 0, approved: Length = 0, count: Int = 0, first: Piece? = none }

// Returns the pieces in order from 0 m.
pub fn best_pieces(survey: Survey, rules: CutRules) -> List<Piece> {
  claim every piece in result { is_piece(survey, rules, piece) }
  claim every i in 1..result.size { result[i - 1].span.end <= result[i].span.start }
  claim is_best_set(survey.standard, survey.roll, rules, stretches_of(survey, result))

  // Going backward lets a tie be settled by the first piece alone.
  var best = List.filled(survey.distances.size, Choice {})
  for start in reverse 0..best.size - 1 {
    // Each choice rests only on those for later distances, which are final.
    invariant is_filled_from(survey, rules, best, start)

    best[start] = choose_from(survey, rules, best, start)
  }

  proof the_chosen_pieces_are_the_best(survey, rules, best)

  var pieces = List<Piece>(), at = 0
  while best[at].first is some(piece) {
    invariant stretches_of(survey, pieces) + chosen(survey, best, at) == chosen(survey, best, 0)

    prove adds_up(survey, rules, best, at, best[at])
    pieces.push(piece)
    at = piece.span.end
  }

  pieces
}

fn choose_from(survey: Survey, rules: CutRules, best: [Choice], start: Size) -> Choice {
  proved require start + 1 < best.size, is_filled_from(survey, rules, best, start + 1)

  claim is_settled(survey, rules, best, start, result)

  distances = survey.distances
  var choice = best[start + 1]
  for end in start + 1..distances.size {
    invariant adds_up(survey, rules, best, start, choice)
    invariant every i in start..end - 1 { distances[i + 1] - distances[i] <= rules.max_gap }
    invariant every done in start + 1..end {
      is_no_worse(survey, rules, choice, start, done, best[done])
    }

    invariant every later in start + 1..best.size {
      every stop in later + 1..best.size {
        is_no_worse(survey, rules, choice, later, stop, best[stop])
      }
    }

    span = Span { start, end }

    // A gap or a redye rules out every longer piece too.
    proof no_piece_gets_past(survey, rules, start, end)
    if distances[end] - distances[end - 1] > rules.max_gap { break }
    grade = Grade.of(survey.verdict(span)) else break

    proof what_makes_a_span_allowed(survey, rules, start, end)
    meters = distances[end] - distances[start]
    if meters < rules.cut { continue }
    rest = best[end]
    prove adds_up(survey, rules, best, end, rest)
    candidate = Choice {
      saved: rest.saved + meters,
      approved: if grade == :approve { rest.approved + meters } else { rest.approved },
      count: rest.count + 1,
      first: Piece { span, grade },
    }

    if candidate.rank() > choice.rank() { choice = candidate }
  }

  choice
}

// A higher rank is better.
fn Choice.rank(self) -> (Length, Length, Int, Int, Int) {
  span = @first?.span else Span { start: 0, end: 0 }
  (@saved, @approved, -@count, -span.start, span.end)
}
