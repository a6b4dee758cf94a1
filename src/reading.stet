// Turns a blazon into a shield, by finishing the parser's sketch of it.
import ./counterchange { lies_on_two_colors, tallies_agree }
import ./custom
import ./drafts { Draft, finish, is_top_after_bordure, number_drafted, work_out_colors }
import ./implied { Inference }
import ./parser { Sketch, read_sketch }
import ./problems { Refusal }
import ./rules
import ./shield { Paint, Piece, Place, Shield, is_as_given, number_shown }
import ./simplify { is_shown, is_simplified, simplify, stays_over_all }
import ./tokens { tokenize }
import ./vocabulary { Figure }

pub data Reading { shield: Shield, inferences: List<Inference> }

pub fn read_blazon(blazon: Str) -> Reading {
  // The shield has the field that was read, and every piece that was read, and no other figures.
  claim if succeeds {
    read_sketch(tokenize(blazon)) returns sketch and is_finished(result.shield, sketch)
  }

  // It has just as many of each figure, in each color, as the words name.
  claim if succeeds and tokenize(blazon) returns typed and read_sketch(typed) returns sketch {
    tokens = rules.spelled_out(typed, sketch.bare_numbers)
    every figure: Figure {
      tallies_agree(
        sketch.field,
        color => number_shown(result.shield.pieces, figure, color),
        color => rules.number_named(tokens, figure, color),
      )
    }
  }

  claim if succeeds { is_simplified(result.shield) }

  complete(read_sketch(tokenize(blazon)))
}

fn complete(sketch: Sketch) -> Reading {
  claim if succeeds { is_finished(result.shield, sketch) }
  claim if succeeds { is_simplified(result.shield) }

  // A figure stays over all exactly when another lies under it.
  claim if succeeds {
    result.shield.pieces.has(:over_all) == has_overlap(sketch.drafts)
  }

  pieces = finish(work_out_colors(sketch.field, sketch.drafts))
  var shield = Shield { field: sketch.field, pieces }
  custom.fill_in_arrangements(edit shield)

  var inferences = sketch.inferences
  for draft in sketch.drafts {
    if draft.color is some(:counterchanged) {
      if not lies_on_two_colors(shield, draft.place) {
        fail Refusal { span: draft.span, problem: :one_color_beneath }
      }

      if shield.pieces[draft.place].color is :plain(color) {
        inferences.push(Inference { span: draft.span, filling: :counterchange(color) })
      }
    }

    if draft.group.count > 1 and draft.figure is :emblem(_) and draft.group.arrangement is none {
      usual = shield.pieces[draft.place].group.arrangement
      inferences.push(Inference { span: draft.span, filling: :arrangement(usual) })
    }
  }

  spec filled = shield.pieces
  proof overlap_shows_in_pieces(sketch.drafts, filled)
  simplify(edit shield, is_top_after_bordure(sketch.drafts))
  prove every draft in sketch.drafts {
    draft.piece(sketch.field) is some(given)
      and is_shown(shield.field, shield.pieces, draft.place, given)
  } by {
    prove draft.piece(sketch.field) is some(given)
      and filled.get(draft.place) is some(piece)
      and is_as_given(piece, given)
      and is_shown(shield.field, shield.pieces, draft.place, piece)
  }

  Reading { shield, inferences }
}

spec fn is_finished(shield: Shield, sketch: Sketch) -> Bool {
  opaque
  shield.field == sketch.field
    and every draft in sketch.drafts {
      draft.piece(sketch.field) is some(given)
        and is_shown(shield.field, shield.pieces, draft.place, given)
    }
    and every figure: Figure {
      tallies_agree(
        sketch.field,
        color => number_shown(shield.pieces, figure, color),
        color => number_drafted(sketch.drafts, figure, color),
      )
    }
}

// Whether a figure over all has another under it. A bordure is only under a band that follows it.
spec fn has_overlap(drafts: [Draft]) -> Bool {
  any top_at, top in drafts {
    top.place is :over_all and any at, under in drafts {
      match under.place {
        :strewn | :on_bordure | :over_all | :on_over_all => false
        :bordure => top.figure is :band(_) and at < top_at
        else => true
      }
    }
  }
}

proof fn overlap_shows_in_pieces(drafts: [Draft], pieces: Map<Place, Piece>) {
  require every draft in drafts { pieces.get(draft.place)?.figure == draft.figure }
  require every place, _ in pieces {
    any draft in drafts { draft.place == place }
  }

  claim has_overlap(drafts) == stays_over_all(pieces, is_top_after_bordure(drafts))
}
