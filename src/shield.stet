// What a blazon means, with nothing left of how it was worded.
import ./group { Group }
import ./vocabulary { Color, Division, Figure, Line }

pub data Partition { division: Division, line: Line?, second_color: Color }

// The shield's background.
pub data Field { color: Color, partition: Partition? = none }

// One band or emblem, or several that are alike. Only a band has a `line`.
pub data Piece { group: Group, figure: Figure, line: Line?, color: Color }

// Where a piece can lie. Each place holds at most one piece. `prefix` is the words that a blazon
// uses to put one there, if there are any.
pub table Place     | prefix: Str = ""    | synonyms: Str = "" {
  middle
  on_middle
  around
  in_chief          | "in chief"
  in_dexter_chief   | "in dexter chief"   | "in canton, in dexter canton"
  in_sinister_chief | "in sinister chief" | "in sinister canton"
  in_base           | "in base"
  chief
  on_chief
  canton
  on_canton
  bordure
  on_bordure
  over_all          | "over all"          | "overall"
  on_over_all
}

// The place on top of this one, if a piece that lies here can bear another.
pub table place_upon(place: Place) -> Place? {
  :middle   => :on_middle
  :chief    => :on_chief
  :canton   => :on_canton
  :bordure  => :on_bordure
  :over_all => :on_over_all
  else      => none
}

pub fn place_beneath(place: Place) -> Place? {
  Place.all.first_where(beneath => place_upon(beneath) == place)
}

// The bands at the shield's edge each have a place of their own, and can lie nowhere else.
pub table edge_place(figure: Figure) -> Place? {
  :band(:chief)   => :chief
  :band(:canton)  => :canton
  :band(:bordure) => :bordure
  else            => none
}

pub data Shield { field: Field, pieces: Map<Place, Piece> }
