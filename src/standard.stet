// Writes a shield as a blazon, in the one standard wording that it has.
import ./custom { usual_group }
import ./group { Arrangement }
import ./parts { Parts }
import ./pattern { Pattern }
import ./shield { Field, Paint, Piece, Place, Shield, place_beneath, place_upon }
import ./vocabulary { Figure, Line, Part, counted, listed, number_word }

pub fn wording(shield: Shield) -> Text {
  var field = field_wording(shield.field)
  if shield.pieces.get(:strewn) is some(strewn) { field += " {colored(shield, :strewn, strewn)}" }

  clauses = Place.all.filter_map(place => clause(shield, place))
  ([field] + clauses).join(", ")
}

fn field_wording(field: Field) -> Text {
  match field {
    :plain(color) => color.term
    :divided(partition) => {
      division = with_line(partition.division.term, partition.line)
      "{division} {partition.first.term} and {partition.second.term}"
    }
    :patterned(pattern) => {
      words = pattern_wording(pattern)
      "{words[..1].upper_ascii()}{words[1..]}"
    }
  }
}

pub fn paint_wording(paint: Paint) -> Text {
  match paint {
    :plain(color) => color.term
    :patterned(pattern) => pattern_wording(pattern)
    :counterchanged => "counterchanged"
  }
}

fn pattern_wording(pattern: Pattern) -> Text {
  var name = with_line(pattern.motif.name, pattern.line)
  if pattern.piece_count is some(count) { name += " of {number_word(count)}" }
  "{name} {pattern.first.term} and {pattern.second.term}"
}

// Returns none if the place is empty, or if the field or another place's clause covers it.
fn clause(shield: Shield, place: Place) -> Text? {
  if place is :strewn | :around or place_beneath(place) is not none { return none }

  piece = try shield.pieces.get(place)
  var text = colored(shield, place, piece)
  if place is :middle and shield.pieces.get(:around) is some(around) {
    // A color that the two share is named once, after both, unless parts have to follow it.
    if around.color == piece.color and piece.parts.is_empty() {
      text = uncolored(shield, place, piece)
    }

    text += " between {colored(shield, :around, around)}"
  }

  if place_upon(place) is some(upon) and shield.pieces.get(upon) is some(borne) {
    text = "on {text} {colored(shield, upon, borne)}"
  }

  if place.prefix.is_empty() { text } else { "{place.prefix} {text}" }
}

pub fn colored(shield: Shield, place: Place, piece: Piece) -> Text {
  text = "{uncolored(shield, place, piece)} {paint_wording(piece.color)}"
  if piece.parts.is_empty() { text } else { "{text} {parts_wording(piece.parts)}" }
}

fn parts_wording(parts: Parts) -> Text {
  if parts.claws is some(color) and parts.tongue == color {
    return "armed and langued {color.term}"
  }

  listed(Part.all.filter_map(part => parts.get(part).map(color => "{part.term} {color.term}")))
}

// The usual arrangement goes without saying.
fn uncolored(shield: Shield, place: Place, piece: Piece) -> Text {
  if place is :strewn { return strewing_wording(piece.figure) }

  count = piece.group.count
  name = with_line(counted(count, piece.figure.term(count > 1)), piece.line)
  arrangement = piece.group.arrangement else return name
  if piece.group == usual_group(shield, place, piece) { return name }
  "{name} {arrangement_wording(arrangement)}"
}

pub fn strewing_wording(figure: Figure) -> Text { "semy of {figure.term(is_plural: true)}" }

pub fn arrangement_wording(arrangement: Arrangement) -> Text {
  match arrangement {
    :formation(formation) => formation.term
    :rows(rows) => listed(rows.map(row => number_word(row)))
  }
}

fn with_line(term: Str, line: Line?) -> Text {
  if line is some(shaped) { "{term} {shaped.term}" } else { term }
}
