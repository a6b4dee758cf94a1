// Two colors that alternate, on the field or on a figure.
import ./problems { Problem }
import ./vocabulary { Color, Count, Line, Motif }

pub type Pattern {
  pub readonly motif: Motif,
  pub readonly line: Line?,
  pub readonly piece_count: Count?,  // none if the motif's pieces aren't numbered
  pub readonly first: Color,
  pub readonly second: Color,
}
  claim @first != @second
  claim if @piece_count is some(count) { count % 2 == 0 and count >= 4 }
  claim (@piece_count is none) == (@motif.usual_pieces is none)

// `stated` is the number of pieces, if the blazon gives one.
pub fn Pattern.new(
  motif: Motif,
  line: Line?,
  stated: Int?,
  first: Color,
  second: Color,
) -> Pattern {
  // These don't use the vocabulary's table, so that a slip in it shows.
  spec is_straight = motif is :barry | :paly | :bendy
  spec is_numbered = is_straight or motif is :chevronny | :gyronny
  spec fewest = if motif is :gyronny { 6 } else { 4 }
  spec usual = if motif is :gyronny { 8 } else { 6 }
  claim succeeds
    == (first != second
      and (line is none or is_straight)
      and if stated is some(count) { is_numbered and count % 2 == 0 and count >= fewest })
  claim if succeeds {
    (result.motif, result.line, result.first, result.second) == (motif, line, first, second)
      and if is_numbered {
        result.piece_count == (stated else usual)
      } else {
        result.piece_count is none
      }
  }

  if line is not none and not motif.takes_line { fail Problem.takes_no_line(motif) }

  var piece_count = motif.usual_pieces
  if stated is some(count) {
    if piece_count is none { fail Problem.takes_no_number(motif) }
    if count % 2 != 0 or count < motif.fewest_pieces { fail Problem.bad_piece_count(motif) }
    piece_count = count
  }

  if first == second { fail Problem.same_pattern_colors }
  Pattern { motif, line, piece_count, first, second }
}
