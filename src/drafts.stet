// The pieces of a shield while its blazon is being read, when some may not have a color yet.
import ./counterchange { tallies_agree, worked_out }
import ./group { Arrangement, Group, is_same_arrangement }
import ./parts { Parts }
import ./problems { Problem, Refusal, Span }
import ./shield { Field, Paint, Piece, Place, contrasting, number_shown }
import ./vocabulary { Figure, Line }

pub data Draft {
  span: Span,  // its count and its name
  group: Group,
  figure: Figure,
  line: Line? = none,
  color: Paint? = none,
  parts: Parts = Parts {},  // all that were named, even in the beast's own color
  place: Place = :middle,
}
  where (figure.is_beast() or parts.is_empty())
    and if figure is :band(_) { group.arrangement is none } else { line is none }

// This is none while the draft waits for a color.
pub spec fn Draft.piece(self, field: Field) -> Piece? {
  color = worked_out(field, @place, try @color)
  Piece { group: @group, figure: @figure, line: @line, color, parts: contrasting(@parts, color) }
}

pub spec fn number_drafted(drafts: [Draft], figure: Figure, color: Paint) -> Int {
  drafts.sum(draft => if draft.figure == figure and draft.color == color {
    draft.group.count
  } else {
    0
  })
}

pub fn Draft.arrange(edit self, arrangement: Arrangement) {
  // It takes this arrangement, and never in place of an earlier one.
  claim if succeeds {
    (old @group).arrangement is none
      and @group.arrangement is some(kept)
      and is_same_arrangement(@group.count, kept, arrangement)
  }

  if @place is :strewn { fail Problem.strewn_detail }
  if @group.count == 1 or @figure is :band(_) { fail Problem.not_arrangeable }
  if @group.arrangement is not none { fail Problem.already_arranged }
  @group = Group.arranged(@group.count, arrangement)
}

// Gives the color to the drafts that are waiting for one, and returns how many there were.
pub fn paint(edit drafts: [Draft], color: Paint) -> Size {
  claim drafts.size == (old drafts).size
  claim every at, before in old drafts {
    drafts[at] == Draft { ..before, color: before.color else color }
  }

  claim result == (old drafts).count(draft => draft.color is none)

  var painted = 0
  for edit draft in drafts {
    if draft.color is none {
      draft.color = color
      painted += 1
    }
  }

  painted
}

// This has to wait until every draft has its place.
pub fn work_out_colors(field: Field, drafts: [Draft]) -> List<Draft> {
  claim result.size == drafts.size
  claim every at, draft in drafts { result[at] == draft.with_color_worked_out(field) }
  claim every figure: Figure {
    tallies_agree(
      field,
      color => number_drafted(result, figure, color),
      color => number_drafted(drafts, figure, color),
    )
      and 0
        <= number_drafted(result, figure, :counterchanged)
        <= number_drafted(drafts, figure, :counterchanged)
  } by {
    working_out_keeps_tallies(field, drafts, result, figure)
  }

  drafts.map(draft => draft.with_color_worked_out(field))
}

fn Draft.with_color_worked_out(self, field: Field) -> Draft {
  Draft { ..self, color: @color.map(color => worked_out(field, @place, color)) }
}

proof fn working_out_keeps_tallies(field: Field, given: [Draft], worked: [Draft], figure: Figure) {
  require worked.size == given.size
  require every at, draft in given { worked[at] == draft.with_color_worked_out(field) }
  claim tallies_agree(
    field,
    color => number_drafted(worked, figure, color),
    color => number_drafted(given, figure, color),
  )
  claim 0
    <= number_drafted(worked, figure, :counterchanged)
    <= number_drafted(given, figure, :counterchanged)

  if given.size > 0 {
    working_out_keeps_tallies(field, given[..given.size - 1], worked[..given.size - 1], figure)
  }
}

// Whether a figure over all is named after a bordure.
pub fn is_top_after_bordure(drafts: [Draft]) -> Bool {
  drafts.find_where(draft => draft.place is :bordure) is some(at)
    and drafts[at..].any(draft => draft.place is :over_all)
}

pub fn finish(drafts: [Draft]) -> Map<Place, Piece> {
  // Each draft becomes a piece at its own place, and there are no other pieces.
  claim if succeeds { result.size == drafts.size }
  claim if succeeds {
    every place, _ in result {
      any draft in drafts { draft.place == place }
    }
  }

  claim if succeeds {
    every draft in drafts {
      result.get(draft.place) is some(piece)
        and piece.color == draft.color
        and piece.parts == contrasting(draft.parts, piece.color)
        and piece.figure == draft.figure
        and piece.line == draft.line
        and piece.group == draft.group
    }
  }

  claim if succeeds {
    every figure: Figure, color: Paint {
      number_shown(result, figure, color) == number_drafted(drafts, figure, color)
    }
  }

  var pieces = Map<Place, Piece>()
  for draft in drafts {
    color = draft.color else fail Refusal { span: draft.span, problem: :no_color }
    if pieces.has(draft.place) { fail Refusal { span: draft.span, problem: :place_taken } }
    pieces[draft.place] = Piece {
      group: draft.group,
      figure: draft.figure,
      line: draft.line,
      color,
      parts: contrasting(draft.parts, color),
    }
  }

  pieces
}
