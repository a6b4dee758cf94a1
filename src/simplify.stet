// Some shields can be described with their pieces in either of two places. This picks one way for
// each, so that such shields compare as equal.
import ./group { Group }
import ./shield { Piece, Place, Shield }
import ./vocabulary { Count }

// The usual arrangements have to be filled in first.
pub fn simplify(edit shield: Shield) {
  lower_lone_top_piece(edit shield.pieces)
  join_chief_and_base(edit shield.pieces)
}

// With nothing under it but the field, "over all a bend" is just a bend.
fn lower_lone_top_piece(edit pieces: Map<Place, Piece>) {
  if pieces.keys().any(place => place is not :over_all | :on_over_all) { return }
  if pieces.swap_remove(:over_all) is some(piece) { pieces[:middle] = piece }
  if pieces.swap_remove(:on_over_all) is some(piece) { pieces[:on_middle] = piece }
}

// "A fess between two roses in chief and a rose in base" is a fess between three roses.
fn join_chief_and_base(edit pieces: Map<Place, Piece>) {
  place: Place = if pieces.has(:middle) { :around } else { :middle }
  if pieces.has(place) { return }

  upper = pieces.get(:in_chief) else return
  lower = pieces.get(:in_base) else return
  joined = stacked(upper, lower) else return
  pieces.retain((key, _) => key is not :in_chief | :in_base)
  pieces[place] = joined
}

// Returns two rows of the same emblem as one piece. With more rows than that, it would no longer
// be known which of them lie above the middle.
fn stacked(upper: Piece, lower: Piece) -> Piece? {
  if upper.figure is :band(_) or upper.figure != lower.figure or upper.color != lower.color {
    return none
  }

  top = try row_size(upper.group)
  bottom = try row_size(lower.group)
  group = Group.arranged(try top.checked_add(bottom), :rows([top, bottom])) catch _ {
    panic("two rows add up to their sum")
  }

  Piece { ..upper, group }
}

// Returns none unless the group is a single row.
fn row_size(group: Group) -> Count? {
  if group.count == 1 or group.arrangement is some(:formation(:in_fess)) {
    group.count
  } else {
    none
  }
}
