// Some shields can be described with their pieces in either of two places. This picks one way for
// each, so that such shields compare as equal.
import ./group { Group, rows_drawn }
import ./shield { Paint, Piece, Place, Shield, is_as_given, number_shown }
import ./vocabulary { Count, Figure }

// Whether a piece that was given at `place` is there, or else is where it makes the same picture.
pub spec fn is_shown(pieces: Map<Place, Piece>, place: Place, given: Piece) -> Bool {
  if pieces.get(place) is some(piece) { return is_as_given(piece, given) }

  is_alone = every other, _ in pieces { other is :strewn | :middle | :on_middle }
  match place {
    :over_all => is_alone and pieces.get(:middle) is some(piece) and is_as_given(piece, given)
    :on_over_all => is_alone and pieces.get(:on_middle) is some(piece) and is_as_given(piece, given)
    :in_chief =>
      is_row_of(pieces.get(:middle), 0, given) or is_row_of(pieces.get(:around), 0, given)
    :in_base => is_row_of(pieces.get(:middle), 1, given) or is_row_of(pieces.get(:around), 1, given)
    else => false
  }
}

// Whether `joined` has two rows, and `given` is the one at index `row`.
spec fn is_row_of(joined: Piece?, row: Int, given: Piece) -> Bool {
  piece = joined else return false
  arrangement = piece.group.arrangement else return false
  rows = rows_drawn(piece.group.count, arrangement) else return false
  given.figure is :emblem(_)
    and given.figure == piece.figure
    and given.color == piece.color
    and given.group.arrangement is none | some(:formation(:in_fess))
    and rows.size == 2
    and rows.get(row) == given.group.count
}

// Whether there's no lone piece over all, and no like rows in chief and in base that have room to
// be one group.
pub spec fn is_simplified(pieces: Map<Place, Piece>) -> Bool {
  is_lone_top = pieces.has(:over_all)
    and every place, _ in pieces { place is :strewn | :over_all | :on_over_all }
  has_room = not (pieces.has(:middle) and pieces.has(:around))
  has_like_rows = pieces.get(:in_chief) is some(upper)
    and pieces.get(:in_base) is some(lower)
    and upper.figure == lower.figure
    and upper.color == lower.color
    and is_one_row(upper)
    and is_one_row(lower)
    and upper.group.count <= Int.max_value() - lower.group.count
  not is_lone_top and not (has_room and has_like_rows)
}

spec fn is_one_row(piece: Piece) -> Bool {
  piece.figure is :emblem(_)
    and (piece.group.count == 1 or piece.group.arrangement is some(:formation(:in_fess)))
}

// The usual arrangements have to be filled in first.
pub fn simplify(edit shield: Shield) {
  claim is_simplified(shield.pieces)
  claim shield.field == (old shield).field
  claim every place, given in (old shield).pieces { is_shown(shield.pieces, place, given) }

  // No figure is lost, added or recolored.
  claim every figure: Figure, color: Paint {
    number_shown(shield.pieces, figure, color) == number_shown((old shield).pieces, figure, color)
  }

  lower_lone_top_piece(edit shield.pieces)
  join_chief_and_base(edit shield.pieces)
}

// With nothing under it but the field, "over all a bend" is just a bend. Strewn emblems are part of
// the field.
fn lower_lone_top_piece(edit pieces: Map<Place, Piece>) {
  claim identical(pieces, old pieces) or not pieces.has(:in_chief)
  claim every place, given in old pieces { is_shown(pieces, place, given) }
  claim every figure: Figure, color: Paint {
    number_shown(pieces, figure, color) == number_shown(old pieces, figure, color)
  }

  if pieces.keys().any(place => place is not :strewn | :over_all | :on_over_all) { return }
  if pieces.swap_remove(:over_all) is some(piece) { pieces[:middle] = piece }
  if pieces.swap_remove(:on_over_all) is some(piece) { pieces[:on_middle] = piece }
}

// "A fess between two roses in chief and a rose in base" is a fess between three roses.
fn join_chief_and_base(edit pieces: Map<Place, Piece>) {
  claim identical(pieces, old pieces) or (old pieces).has(:in_chief)
  claim every place, given in old pieces { is_shown(pieces, place, given) }
  claim every figure: Figure, color: Paint {
    number_shown(pieces, figure, color) == number_shown(old pieces, figure, color)
  }

  place: Place = if pieces.has(:middle) { :around } else { :middle }
  if pieces.has(place) { return }

  upper = pieces.get(:in_chief) else return
  lower = pieces.get(:in_base) else return
  joined = stacked(upper, lower) else return
  pieces.retain((key, _) => key is not :in_chief | :in_base)
  pieces[place] = joined
}

// Returns two rows of the same emblem as one piece. With more rows than that, it would no longer
// be known which of them lie above the middle.
fn stacked(upper: Piece, lower: Piece) -> Piece? {
  claim if result is some(joined) {
    is_row_of(joined, 0, upper)
      and is_row_of(joined, 1, lower)
      and joined.group.count == upper.group.count + lower.group.count
  }

  if upper.figure is :band(_) or upper.figure != lower.figure or upper.color != lower.color {
    return none
  }

  top = try row_size(upper.group)
  bottom = try row_size(lower.group)
  group = Group.arranged(try top.checked_add(bottom), :rows([top, bottom])) catch _ {
    panic("two rows add up to their sum")
  }

  Piece { ..upper, group }
}

// Returns none unless the group is a single row.
fn row_size(group: Group) -> Count? {
  if group.count == 1 or group.arrangement is some(:formation(:in_fess)) {
    group.count
  } else {
    none
  }
}
