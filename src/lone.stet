// A lone figure has only the field under it, so it looks the same in the middle as over all. Strewn
// emblems belong to the field and a bordure lies around the figure, so neither counts as another.
import ./shield { Paint, Piece, Place, number_shown }
import ./vocabulary { Figure }

// The two heights at which a lone figure can lie. `upon` is the place of what it bears.
pub table Level | place: Place | upon: Place {
  middle        | :middle      | :on_middle
  over_all      | :over_all    | :on_over_all
}

// Whether no figure that counts lies anywhere but at this level. It doesn't use the table, so that
// a slip in that shows.
pub spec fn has_nothing_else(pieces: Map<Place, Piece>, level: Level) -> Bool {
  every place, _ in pieces {
    match place {
      :strewn | :bordure | :on_bordure => true
      :middle | :on_middle => level is :middle
      :over_all | :on_over_all => level is :over_all
      else => false
    }
  }
}

pub fn has_lone_figure(pieces: Map<Place, Piece>, level: Level) -> Bool {
  claim result == (pieces.has(level.place) and has_nothing_else(pieces, level))

  pieces.has(level.place) and pieces.all((place, _) => {
    place == level.place or place == level.upon or place is :strewn | :bordure | :on_bordure
  })
}

// Whether a piece is over all, with no figure but a bordure that could lie under it.
pub spec fn is_lone_top(pieces: Map<Place, Piece>) -> Bool {
  pieces.has(:over_all) and has_nothing_else(pieces, :over_all)
}

// Whether a lone piece over all is a band, and has a bordure that it may lie across.
pub spec fn may_cross_bordure(pieces: Map<Place, Piece>) -> Bool {
  is_lone_top(pieces) and pieces.has(:bordure) and pieces[:over_all].figure is :band(_)
}

// Whether the lone figure over all is a band, on a shield with a bordure. Only then does its level
// show, since it can lie inside the bordure or across it. This doesn't say which.
pub fn has_lone_band_with_bordure(pieces: Map<Place, Piece>) -> Bool {
  claim result == may_cross_bordure(pieces)

  has_lone_figure(pieces, :over_all)
    and pieces.has(:bordure)
    and pieces[:over_all].figure is :band(_)
}

// Moves a lone figure to the other level, with what it bears.
pub fn move_lone_figure(edit pieces: Map<Place, Piece>, from: Level, to: Level) {
  proved require from != to and has_nothing_else(pieces, from)
  claim has_nothing_else(pieces, to)
  claim every figure: Figure, color: Paint {
    number_shown(pieces, figure, color) == number_shown(old pieces, figure, color)
  }

  move_piece(edit pieces, from.place, to.place)
  move_piece(edit pieces, from.upon, to.upon)
}

fn move_piece(edit pieces: Map<Place, Piece>, from: Place, to: Place) {
  proved require not pieces.has(to)
  claim every figure: Figure, color: Paint {
    number_shown(pieces, figure, color) == number_shown(old pieces, figure, color)
  }

  if pieces.swap_remove(from) is some(piece) { pieces[to] = piece }
}
