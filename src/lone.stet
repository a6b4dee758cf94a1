// A lone figure has only the field under it, so it looks the same in the middle as over all. Strewn
// emblems belong to the field and a bordure lies around the figure, so neither counts as another.
import ./shield { Paint, Piece, Place, number_shown }
import ./vocabulary { Figure }

// The two heights at which a lone figure can lie. `upon` is the place of what it bears.
pub table Level | place: Place | upon: Place {
  middle        | :middle      | :on_middle
  over_all      | :over_all    | :on_over_all
}

// Whether no figure that counts lies anywhere but at this level. It doesn't use the table, so that
// a slip in that shows.
pub spec fn has_nothing_else(pieces: Map<Place, Piece>, level: Level) -> Bool {
  every place, _ in pieces {
    match place {
      :strewn | :bordure | :on_bordure => true
      :middle | :on_middle => level is :middle
      :over_all | :on_over_all => level is :over_all
      else => false
    }
  }
}

pub fn has_lone_figure(pieces: Map<Place, Piece>, level: Level) -> Bool {
  claim result == (pieces.has(level.place) and has_nothing_else(pieces, level))

  pieces.has(level.place) and pieces.all((place, _) => {
    place == level.place or place == level.upon or place is :strewn | :bordure | :on_bordure
  })
}

// This is the one lone figure whose level shows, since it can lie inside the bordure or across it.
pub fn has_lone_band_with_bordure(pieces: Map<Place, Piece>, level: Level) -> Bool {
  has_lone_figure(pieces, level) and pieces.has(:bordure) and pieces[level.place].figure is :band(_)
}

// Moves a lone figure to the other level, with what it bears.
pub fn move_lone_figure(edit pieces: Map<Place, Piece>, from: Level, to: Level) {
  proved require from != to and has_nothing_else(pieces, from)
  claim has_nothing_else(pieces, to)
  claim every figure: Figure, color: Paint {
    number_shown(pieces, figure, color) == number_shown(old pieces, figure, color)
  }

  move_piece(edit pieces, from.place, to.place)
  move_piece(edit pieces, from.upon, to.upon)
}

fn move_piece(edit pieces: Map<Place, Piece>, from: Place, to: Place) {
  proved require not pieces.has(to)
  claim every figure: Figure, color: Paint {
    number_shown(pieces, figure, color) == number_shown(old pieces, figure, color)
  }

  if pieces.swap_remove(from) is some(piece) { pieces[to] = piece }
}
