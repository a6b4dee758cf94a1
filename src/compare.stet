// Finds where two shields differ.
import ./align { align, keeps_arrangements }
import ./layout { arrangement_at, arrangement_drawn }
import ./shield { Field, Piece, Place, Shield, is_part_alike }
import ./simplify { is_simplified }
import ./vocabulary { Color, Part }

pub type FieldAspect = division | pieces | line | colors
pub type PieceAspect = figure | line | count | color | claws | tongue | arrangement

pub type Difference =
  | field(FieldAspect)
  | presence(Place)  // only one of the shields has a piece there
  | piece(Place, PieceAspect)

// `first` and `second` are the forms of the shields that the differences refer to.
pub data Comparison { first: Shield, second: Shield, differences: List<Difference> }

pub fn compare(first: Shield, second: Shield) -> Comparison {
  proved require is_simplified(first) and is_simplified(second)
  claim result.differences.is_empty() == (first == second)
  claim (result.first, result.second) == align(first, second)
  claim result.differences == differences(result.first, result.second)

  // Emblems keep their arrangement. Only a pair of bands gains one, in `arrangement_drawn`.
  claim keeps_arrangements(result.first, first) and keeps_arrangements(result.second, second)

  // Whatever one difference may stand for, claws or tongues of different colors never match.
  claim if result.differences.is_empty() {
    every place, piece in first.pieces {
      second.pieces.get(place) is some(other)
        and every part: Part { piece.color_of(part) == other.color_of(part) }
    }
  }

  (a, b) = align(first, second)
  Comparison { first: a, second: b, differences: differences(a, b) }
}

// The shields match if this is empty.
fn differences(first: Shield, second: Shield) -> List<Difference> {
  claim result.is_empty() == (first == second)

  // A difference is listed exactly when it's real.
  claim every place: Place {
    result.has(:presence(place)) == (first.pieces.has(place) != second.pieces.has(place))
  }

  claim every place: Place, aspect: PieceAspect {
    result.has(:piece(place, aspect)) != pieces_agree(first, second, place, aspect)
  }

  claim every aspect: FieldAspect {
    result.has(:field(aspect)) != fields_agree(first.field, second.field, aspect)
  }

  // None is listed twice.
  claim every difference in result { result.count(other => other == difference) == 1 }

  found = every_difference().filter(difference => differs(first, second, difference))
  prove if found.is_empty() { first == second } by { equal_if_nothing_differs(first, second) }
  found
}

// These three say what each aspect means. They're kept apart from `fields_differ` and
// `pieces_differ`, so that a slip in those can't change the claims too.
spec fn fields_agree(a: Field, b: Field, aspect: FieldAspect) -> Bool {
  match (a, b) {
    (:plain(x), :plain(y)) => aspect is not :colors or x == y
    (:divided(x), :divided(y)) => match aspect {
      :division => x.division == y.division
      :pieces => true
      :line => x.line == y.line
      :colors => (x.first, x.second) == (y.first, y.second)
    }
    (:patterned(x), :patterned(y)) => match aspect {
      :division => x.motif == y.motif
      :pieces => x.piece_count is none or y.piece_count is none or x.piece_count == y.piece_count
      :line => x.line == y.line
      :colors => (x.first, x.second) == (y.first, y.second)
    }
    (:divided(x), :patterned(y)) | (:patterned(y), :divided(x)) => match aspect {
      :division => false
      :pieces => true
      :line => x.line == y.line
      :colors => (x.first, x.second) == (y.first, y.second)
    }

    // An undivided field has no pieces or line to compare.
    else => aspect is :pieces | :line
  }
}

spec fn pieces_agree(first: Shield, second: Shield, place: Place, aspect: PieceAspect) -> Bool {
  a = first.pieces.get(place) else return true
  b = second.pieces.get(place) else return true
  match aspect {
    :figure => a.figure == b.figure
    :line => a.line == b.line
    :count => a.group.count == b.group.count
    :color => a.color == b.color
    :claws => parts_agree(a, b, a.parts.claws, b.parts.claws)
    :tongue => parts_agree(a, b, a.parts.tongue, b.parts.tongue)
    :arrangement => arrangement_drawn(first, place, a) == arrangement_drawn(second, place, b)
      or (a.figure is :band(_) and b.figure is :band(_))
      or (a.group.count == 1 and b.group.count > 1)
      or (a.group.count > 1 and b.group.count == 1)
  }
}

// `in_a` and `in_b` are the colors of one part, where it doesn't have the beast's own.
spec fn parts_agree(a: Piece, b: Piece, in_a: Color?, in_b: Color?) -> Bool {
  if not a.figure.is_beast() or not b.figure.is_beast() { return true }
  match (in_a, in_b) {
    (none, none) => true
    (some(x), none) => b.color == :plain(x)
    (none, some(y)) => a.color == :plain(y)
    (some(x), some(y)) => x == y
  }
}

proof fn equal_if_nothing_differs(first: Shield, second: Shield) {
  require every difference: Difference { not differs(first, second, difference) }
  claim first == second

  prove not differs(first, second, :field(:division))
  prove not differs(first, second, :field(:pieces))
  prove not differs(first, second, :field(:line))
  prove not differs(first, second, :field(:colors))
  prove every place: Place { first.pieces.get(place) == second.pieces.get(place) } by {
    prove not differs(first, second, :presence(place))
    prove not differs(first, second, :piece(place, :figure))
    prove not differs(first, second, :piece(place, :line))
    prove not differs(first, second, :piece(place, :count))
    prove not differs(first, second, :piece(place, :color))
    prove not differs(first, second, :piece(place, :claws))
    prove not differs(first, second, :piece(place, :tongue))
    prove not differs(first, second, :piece(place, :arrangement))
  }
}

// This is the order in which they're reported.
fn every_difference() -> List<Difference> {
  claim every difference: Difference { result.has(difference) }
  claim every difference in result { result.count(other => other == difference) == 1 }

  var all = FieldAspect.all.map(aspect => Difference.field(aspect))
  for place in Place.all {
    all.push(:presence(place))
    for aspect in PieceAspect.all { all.push(:piece(place, aspect)) }
  }

  all
}

fn differs(first: Shield, second: Shield, difference: Difference) -> Bool {
  match difference {
    :field(aspect) => fields_differ(first.field, second.field, aspect)
    :presence(place) => first.pieces.has(place) != second.pieces.has(place)
    :piece(place, aspect) => pieces_differ(first, second, place, aspect)
  }
}

fn fields_differ(a: Field, b: Field, aspect: FieldAspect) -> Bool {
  match aspect {
    :division => match (a, b) {
      (:plain(_), :plain(_)) => false
      (:divided(x), :divided(y)) => x.division != y.division
      (:patterned(x), :patterned(y)) => x.motif != y.motif
      else => true
    }
    :pieces => a.piece_count() is some(x) and b.piece_count() is some(y) and x != y
    :line => a is not :plain(_) and b is not :plain(_) and a.line() != b.line()
    :colors => a.colors() != b.colors()
  }
}

fn pieces_differ(first: Shield, second: Shield, place: Place, aspect: PieceAspect) -> Bool {
  a = first.pieces.get(place) else return false
  b = second.pieces.get(place) else return false
  match aspect {
    :figure => a.figure != b.figure
    :line => a.line != b.line
    :count => a.group.count != b.group.count
    :color => a.color != b.color
    :claws => parts_differ(a, b, :claws)
    :tongue => parts_differ(a, b, :tongue)

    // One figure has no arrangement to compare with that of several. Nor do bands, with other
    // bands.
    :arrangement => (a.group.count == 1) == (b.group.count == 1)
      and (a.figure is :emblem(_) or b.figure is :emblem(_))
      and arrangement_at(first, place, a) != arrangement_at(second, place, b)
  }
}

fn parts_differ(a: Piece, b: Piece, part: Part) -> Bool {
  a.figure.is_beast() and b.figure.is_beast() and not is_part_alike(a, b, part)
}
