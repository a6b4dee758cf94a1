// What a blazon means, with nothing left of how it was worded.
import ./vocabulary { Color, Count, Division, Figure, Line }

pub data Partition { division: Division, line: Line?, second_color: Color }

// The shield's background.
pub data Field { color: Color, partition: Partition? = none }

// One band or emblem, or several that are alike. Only a band has a `line`.
pub data Piece { count: Count, figure: Figure, line: Line?, color: Color }

// Where a piece can lie. Each place holds at most one piece.
pub type Place =
  | middle
  | around  // around the piece in the middle
  | chief
  | canton
  | bordure

// The bands at the shield's edge each have a place of their own, and can lie nowhere else.
pub table edge_place(figure: Figure) -> Place? {
  :band(:chief)   => :chief
  :band(:canton)  => :canton
  :band(:bordure) => :bordure
  else            => none
}

pub data Shield { field: Field, pieces: Map<Place, Piece> }
