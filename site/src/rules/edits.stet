// Changes to the words of a step, and the pieces that they leave it in.

// A forbidden piece names something avoided that has no replacement in the ingredient list.
pub type Piece = plain(Text) | reworded(Text) | forbidden(Text)

// The pieces take the place of a step's words from `start` to `end`.
pub data Edit { start: Size, end: Size, pieces: List<Piece> }

pub fn edited(step: Str, edits: [Edit]) -> List<Piece> {
  claim is_edited(result, step, edits)

  var pieces = List<Piece>(), done = 0
  for at, change in edits {
    invariant done == end_of(edits[..at]) and is_edited_so_far(pieces, step, edits[..at])

    pieces.extend([Piece.plain(step[done..change.start])] + change.pieces)
    done = change.end
  }

  pieces + [:plain(step[done..])]
}

// The pieces are those of the edits, in order, with just the words that no edit took out between
// them.
pub spec fn is_edited(pieces: [Piece], step: Str, edits: [Edit]) -> Bool {
  pieces.size > 0
    and is_gap(pieces[pieces.size - 1], step, end_of(edits), step.size)
    and is_edited_so_far(pieces[..pieces.size - 1], step, edits)
}

spec fn is_edited_so_far(pieces: [Piece], step: Str, edits: [Edit]) -> Bool {
  if edits.is_empty() { return pieces.is_empty() }
  (earlier, last) = (edits[..edits.size - 1], edits[edits.size - 1])
  gap_at = pieces.size - last.pieces.size - 1
  gap_at >= 0
    and pieces[gap_at + 1..] == last.pieces
    and is_gap(pieces[gap_at], step, end_of(earlier), last.start)
    and is_edited_so_far(pieces[..gap_at], step, earlier)
}

spec fn is_gap(piece: Piece, step: Str, start: Int, end: Int) -> Bool {
  0 <= start <= end <= step.size and piece is :plain(words) and words == step.bytes[start..end]
}

spec fn end_of(edits: [Edit]) -> Int { edits.last()?.end else 0 }
