// The pieces of a shield while its blazon is being read, when some may not have a color yet.
import ./problems { Refusal, Span }
import ./shield { Piece, Place }
import ./vocabulary { Color, Count, Figure, Line }

pub data Draft {
  span: Span,  // its count and its name
  count: Count,
  figure: Figure,
  line: Line? = none,
  color: Color? = none,
  place: Place = :middle,
}

// Gives the color to the drafts that are waiting for one, and returns how many there were.
pub fn paint(edit drafts: [Draft], color: Color) -> Size {
  var painted = 0
  for edit draft in drafts {
    if draft.color is none {
      draft.color = color
      painted += 1
    }
  }

  painted
}

pub fn finish(drafts: [Draft]) -> Map<Place, Piece> {
  var pieces = Map<Place, Piece>()
  for draft in drafts {
    color = draft.color else fail Refusal { span: draft.span, problem: :no_color }
    if pieces.has(draft.place) { fail Refusal { span: draft.span, problem: :place_taken } }
    pieces[draft.place] = Piece {
      count: draft.count,
      figure: draft.figure,
      line: draft.line,
      color,
    }
  }

  pieces
}
