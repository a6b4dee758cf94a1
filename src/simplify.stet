// Some shields can be described with their pieces in either of two places. This picks one way for
// each, so that such shields compare as equal.
import ./counterchange { have_same_figures, worked_out }
import ./group { Group, rows_drawn }
import ./layout { group_in_rows, is_pair_around }
import ./lone {
  has_lone_band_with_bordure, has_lone_figure, has_nothing_else, is_lone_top, may_cross_bordure,
  move_lone_figure,
}
import ./parts { Parts }
import ./shield { Field, Paint, Piece, Place, Shield, is_as_given, is_part_alike, number_shown }
import ./vocabulary { Count, Figure, Part }

// Whether a piece that was given at `place` is there, or else is where it makes the same picture.
pub spec fn is_shown(field: Field, pieces: Map<Place, Piece>, place: Place, given: Piece) -> Bool {
  if pieces.get(place) is some(piece) { return is_as_given(piece, given) }

  is_alone = has_nothing_else(pieces, :middle)
  match place {
    :over_all => is_alone and pieces.get(:middle) is some(piece) and is_as_given(piece, given)
    :on_over_all => is_alone and pieces.get(:on_middle) is some(piece) and is_as_given(piece, given)
    :in_chief | :in_base => is_row_of(field, none, pieces.get(:middle), place, given)
      or is_row_of(field, pieces.get(:middle)?.figure, pieces.get(:around), place, given)
    else => false
  }
}

// Whether `joined` has two rows, and `given` is the one at `place`, which is in chief or in base.
// `host` is the figure that they lie around, if there is one.
spec fn is_row_of(field: Field, host: Figure?, joined: Piece?, place: Place, given: Piece) -> Bool {
  piece = joined else return false
  given.figure == piece.figure
    and (given.color == piece.color or given.color == worked_out(field, place, piece.color))
    and has_part_of(piece, given, :claws)
    and has_part_of(piece, given, :tongue)
    and match given.figure {
      :emblem(_) => has_row(piece.group, place, given.group)
      :band(_) => is_pair_around(host, given.figure)
        and given.line == piece.line
        and given.group.count == 1
        and piece.group.count == 2
    }
}

spec fn has_row(whole: Group, place: Place, row: Group) -> Bool {
  arrangement = whole.arrangement else return false
  rows = rows_drawn(whole.count, arrangement) else return false
  row.arrangement is none | some(:formation(:in_fess))
    and rows.size == 2
    and rows.get(if place is :in_chief { 0 } else { 1 }) == row.count
}

// Whether a row's part has the color that its group gives it, which is otherwise the row's own.
spec fn has_part_of(whole: Piece, row: Piece, part: Part) -> Bool {
  row.color_of(part) == if whole.parts.get(part) is some(color) { :plain(color) } else { row.color }
}

pub spec fn stays_over_all(pieces: Map<Place, Piece>, is_after_bordure: Bool) -> Bool {
  pieces.has(:over_all)
    and (not is_lone_top(pieces) or (is_after_bordure and may_cross_bordure(pieces)))
}

// Whether there's no lone piece over all, apart from a band across a bordure, and no like rows in
// chief and in base that have room to be one group.
pub spec fn is_simplified(shield: Shield) -> Bool {
  Shield { field, pieces } = shield
  is_needlessly_high = is_lone_top(pieces) and not may_cross_bordure(pieces)
  has_room = not (pieces.has(:middle) and pieces.has(:around))
  has_like_rows = pieces.get(:in_chief) is some(upper)
    and pieces.get(:in_base) is some(lower)
    and upper.figure == lower.figure
    and (upper.color == lower.color or are_counterchanged(field, upper.color, lower.color))
    and can_share_part(upper, lower, :claws)
    and can_share_part(upper, lower, :tongue)
    and (are_emblem_rows(upper, lower) or are_band_pair(pieces.get(:middle)?.figure, upper, lower))
  not is_needlessly_high and not (has_room and has_like_rows)
}

spec fn are_counterchanged(field: Field, upper: Paint, lower: Paint) -> Bool {
  field is :divided(partition)
    and partition.division is :per_fess | :per_chevron
    and upper == :plain(partition.second)
    and lower == :plain(partition.first)
}

spec fn can_share_part(upper: Piece, lower: Piece, part: Part) -> Bool {
  has_part_of(upper, lower, part) or has_part_of(lower, upper, part)
}

spec fn are_emblem_rows(upper: Piece, lower: Piece) -> Bool {
  is_one_row(upper)
    and is_one_row(lower)
    and upper.group.count <= Int.max_value() - lower.group.count
}

spec fn are_band_pair(host: Figure?, upper: Piece, lower: Piece) -> Bool {
  is_pair_around(host, upper.figure)
    and upper.line == lower.line
    and upper.group.count == 1
    and lower.group.count == 1
}

spec fn is_one_row(piece: Piece) -> Bool {
  piece.figure is :emblem(_)
    and (piece.group.count == 1 or piece.group.arrangement is some(:formation(:in_fess)))
}

// The usual arrangements have to be filled in first. `is_after_bordure` says whether a piece over
// all was named after a bordure.
pub fn simplify(edit shield: Shield, is_after_bordure: Bool) {
  claim is_simplified(shield)
  claim shield.field == (old shield).field
  claim shield.pieces.has(:over_all) == stays_over_all((old shield).pieces, is_after_bordure)
  claim every place, given in (old shield).pieces {
    is_shown(shield.field, shield.pieces, place, given)
  }

  // No figure is lost, added or recolored.
  claim have_same_figures(shield.field, shield.pieces, (old shield).pieces)

  lies_across_bordure = is_after_bordure and has_lone_band_with_bordure(shield.pieces)
  if not lies_across_bordure { lower_lone_top_piece(edit shield.pieces) }
  join_chief_and_base(shield.field, edit shield.pieces)
}

// With nothing under it but the field, "over all a bend" is just a bend.
fn lower_lone_top_piece(edit pieces: Map<Place, Piece>) {
  claim identical(pieces, old pieces) or not pieces.has(:in_chief)
  claim every field: Field {
    every place, given in old pieces { is_shown(field, pieces, place, given) }
  }

  claim every figure: Figure, color: Paint {
    number_shown(pieces, figure, color) == number_shown(old pieces, figure, color)
  }

  if has_lone_figure(pieces, :over_all) {
    move_lone_figure(edit pieces, from: :over_all, to: :middle)
  }
}

// "A fess between two roses in chief and a rose in base" is a fess between three roses.
fn join_chief_and_base(field: Field, edit pieces: Map<Place, Piece>) {
  claim identical(pieces, old pieces) or (old pieces).has(:in_chief)
  claim every place, given in old pieces { is_shown(field, pieces, place, given) }
  claim have_same_figures(field, pieces, old pieces)

  place: Place = if pieces.has(:middle) { :around } else { :middle }
  if pieces.has(place) { return }

  upper = pieces.get(:in_chief) else return
  lower = pieces.get(:in_base) else return
  joined = stacked(field, pieces.get(:middle)?.figure, upper, lower) else return
  pieces.retain((key, _) => key is not :in_chief | :in_base)
  pieces[place] = joined
  prove every figure: Figure, color: Paint {
    number_shown(pieces, figure, color)
      == number_shown(old pieces, figure, color)
        + pieces[place].number_of(figure, color)
        - (old pieces)[:in_chief].number_of(figure, color)
        - (old pieces)[:in_base].number_of(figure, color)
  }
}

// Returns two rows of the same figure as one piece. With more rows than that, it would no longer
// be known which of them lie above the middle.
fn stacked(field: Field, host: Figure?, upper: Piece, lower: Piece) -> Piece? {
  claim if result is some(joined) {
    is_row_of(field, host, joined, :in_chief, upper)
      and is_row_of(field, host, joined, :in_base, lower)
      and joined.group.count == upper.group.count + lower.group.count
  }

  if upper.figure != lower.figure or upper.line != lower.line { return none }

  color = try joint_color(field, upper.color, lower.color)
  parts = try joint_parts(upper, lower)
  top = try row_size(upper.group)
  bottom = try row_size(lower.group)
  group = try group_in_rows(host, upper.figure, top, bottom)
  Piece { ..upper, group, color, parts }
}

// The one color that gives these two to a row in chief and a row in base, if there is one.
fn joint_color(field: Field, upper: Paint, lower: Paint) -> Paint? {
  if upper == lower { return upper }

  is_counterchanged = upper == worked_out(field, :in_chief, :counterchanged)
    and lower == worked_out(field, :in_base, :counterchanged)
  if is_counterchanged { :counterchanged } else { none }
}

// The parts that give both rows theirs, if there are any. In a counterchanged group, a part's color
// may be one row's own, so that only the other row has it.
fn joint_parts(upper: Piece, lower: Piece) -> Parts? {
  if not is_part_alike(upper, lower, :claws) or not is_part_alike(upper, lower, :tongue) {
    return none
  }

  Parts {
    claws: upper.parts.claws else lower.parts.claws,
    tongue: upper.parts.tongue else lower.parts.tongue,
  }
}

// Returns none unless the group is a single row.
fn row_size(group: Group) -> Count? {
  if group.count == 1 or group.arrangement is some(:formation(:in_fess)) {
    group.count
  } else {
    none
  }
}
