// What a blazon means, with nothing left of how it was worded.
import ./group { Group }
import ./parts { Parts }
import ./pattern { Pattern }
import ./vocabulary { Color, Count, Division, Figure, Line, Part }

pub data Partition { division: Division, line: Line?, first: Color, second: Color }
  where first != second

// The shield's background.
pub type Field = plain(Color) | divided(Partition) | patterned(Pattern)

pub fn Field.colors(self) -> (Color, Color?) {
  match self {
    :plain(color) => (color, none)
    :divided(partition) => (partition.first, partition.second)
    :patterned(pattern) => (pattern.first, pattern.second)
  }
}

pub fn Field.line(self) -> Line? {
  match self {
    :plain(_) => none
    :divided(partition) => partition.line
    :patterned(pattern) => pattern.line
  }
}

pub fn Field.piece_count(self) -> Count? {
  if self is :patterned(pattern) { pattern.piece_count } else { none }
}

// What can stand as a figure's color.
pub type Paint = plain(Color) | patterned(Pattern) | counterchanged

// One band or emblem, or several that are alike. Strewn emblems have no number, and are kept as a
// group of one.
pub data Piece { group: Group, figure: Figure, line: Line?, color: Paint, parts: Parts = Parts {} }
  where (figure.is_beast() or parts.is_empty())
    and (if figure is :band(_) { group.arrangement is none } else { line is none })
    and if color is :plain(own) { parts.claws != own and parts.tongue != own }

// Leaves out the parts that have the beast's own color, so that pieces can be compared with `==`.
pub fn contrasting(parts: Parts, own: Paint) -> Parts {
  :plain(color) = own else return parts
  Parts {
    claws: if parts.claws == color { none } else { parts.claws },
    tongue: if parts.tongue == color { none } else { parts.tongue },
  }
}

pub fn Piece.color_of(self, part: Part) -> Paint {
  if @parts.get(part) is some(color) { :plain(color) } else { @color }
}

pub proof fn parts_keep_their_colors(piece: Piece, named: Parts) {
  require piece.parts == contrasting(named, piece.color)
  claim piece.color_of(:claws) == (named.claws.map(color => Paint.plain(color)) else piece.color)
  claim piece.color_of(:tongue) == (named.tongue.map(color => Paint.plain(color)) else piece.color)
}

// Whether this part has the same color in both pieces, or else each piece's own.
pub fn is_part_alike(a: Piece, b: Piece, part: Part) -> Bool {
  a.parts.get(part) == b.parts.get(part) or a.color_of(part) == b.color_of(part)
}

// Whether `piece` has all that `given` says. It may have an arrangement where `given` has none.
pub spec fn is_as_given(piece: Piece, given: Piece) -> Bool {
  piece.figure == given.figure
    and piece.line == given.line
    and piece.color == given.color
    and piece.parts == given.parts
    and piece.group.count == given.group.count
    and (given.group.arrangement is none or piece.group.arrangement == given.group.arrangement)
}

// Where a piece can lie. Each place holds at most one piece. `prefix` is the words that a blazon
// uses to put one there, if there are any.
pub table Place     | prefix: Str = ""    | synonyms: Str = "" {
  strewn
  middle
  on_middle
  around
  in_chief          | "in chief"
  in_dexter_chief   | "in dexter chief"   | "in canton, in dexter canton"
  in_sinister_chief | "in sinister chief" | "in sinister canton"
  in_base           | "in base"
  chief
  on_chief
  canton
  on_canton
  bordure
  on_bordure
  over_all          | "over all"          | "overall"
  on_over_all
}

// The place on top of this one, if a piece that lies here can bear another.
pub table place_upon(place: Place) -> Place? {
  :middle   => :on_middle
  :chief    => :on_chief
  :canton   => :on_canton
  :bordure  => :on_bordure
  :over_all => :on_over_all
  else      => none
}

pub fn place_beneath(place: Place) -> Place? {
  Place.all.first_where(beneath => place_upon(beneath) == place)
}

// The bands at the shield's edge each have a place of their own, and can lie nowhere else.
pub table edge_place(figure: Figure) -> Place? {
  :band(:chief)   => :chief
  :band(:canton)  => :canton
  :band(:bordure) => :bordure
  else            => none
}

pub data Shield { field: Field, pieces: Map<Place, Piece> }

// How many of this figure there are in this color, wherever they lie.
pub spec fn number_shown(pieces: Map<Place, Piece>, figure: Figure, color: Paint) -> Int {
  pieces.values().sum(piece => piece.number_of(figure, color))
}

pub spec fn Piece.number_of(self, figure: Figure, color: Paint) -> Int {
  if @figure == figure and @color == color { @group.count } else { 0 }
}
