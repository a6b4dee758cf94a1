// Writes a shield as a blazon, in the one standard wording that it has.
import ./shield { Field, Piece, Place, Shield, place_upon }
import ./vocabulary { Line, counted }

pub fn wording(shield: Shield) -> Text {
  clauses = Place.all.filter_map(place => clause(shield, place))
  ([field_wording(shield.field)] + clauses).join(", ")
}

fn field_wording(field: Field) -> Text {
  partition = field.partition else return field.color.term
  division = with_line(partition.division.term, partition.line)
  "{division} {field.color.term} and {partition.second_color.term}"
}

// Returns none if the place is empty, or if another place's clause covers it.
fn clause(shield: Shield, place: Place) -> Text? {
  piece = try shield.pieces.get(place)
  var text = match place {
    :around | :on_middle | :on_chief | :on_canton | :on_bordure | :on_over_all => return none
    :middle => with_surroundings(piece, shield.pieces.get(:around))
    else => colored(piece)
  }

  if place_upon(place) is some(upon) and shield.pieces.get(upon) is some(borne) {
    text = "on {text} {colored(borne)}"
  }

  if place.prefix.is_empty() { text } else { "{place.prefix} {text}" }
}

// A color that the two pieces share is named once, after both.
fn with_surroundings(piece: Piece, surroundings: Piece?) -> Text {
  around = surroundings else return colored(piece)
  middle = if piece.color == around.color { uncolored(piece) } else { colored(piece) }
  "{middle} between {colored(around)}"
}

fn colored(piece: Piece) -> Text { "{uncolored(piece)} {piece.color.term}" }

fn uncolored(piece: Piece) -> Text {
  with_line(counted(piece.count, piece.figure.term(piece.count > 1)), piece.line)
}

fn with_line(term: Str, line: Line?) -> Text {
  if line is some(shaped) { "{term} {shaped.term}" } else { term }
}
